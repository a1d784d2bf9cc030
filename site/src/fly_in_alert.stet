// What has to be flown in, and how much of it a planner should book.
import icons { Icon }
import time { Date }
import ../../share/weeks { flies_this_week }
import ../../src/calendar { Deadline }
import ../../src/flights { Listed }
import ../../src/sheet { Outlook }
import ./common/lookups { booked_on }
import ./common/words

// `flights` are the booked ones.
pub view FlyInAlert(outlooks: [Outlook], flights: [Listed], is_planner: Bool) {
  live this_week = flights.filter(it => it.first_week is some(week) and flies_this_week(week))
  live shortages = outlooks.filter_map(outlook => shortage_of(outlook, @this_week))
  live needing_a_booking = @shortages.filter(it => it.awaited.is_empty())
  live needing_a_landing = @shortages.filter(it => not it.awaited.is_empty())

  if not @shortages.is_empty() {
    <div class="alert danger fly-in">
      <Icon name={icons.plane}/>
      <div>
        <ShortageList shortages={@needing_a_booking} is_planner={is_planner}>
          "Even the essentials won't last until the ship. A flight has yet to be arranged for this much:"
        </ShortageList>
        <ShortageList shortages={@needing_a_landing} is_planner={is_planner}>
          "The store is short of essentials this week, and flights are on their way:"
        </ShortageList>
      </div>
    </div>
  }
}

// A supply of which some must be flown in, beyond what its booked flights already count for.
data Shortage {
  key supply_id: Text,
  name: Text,
  unit: Text,
  to_fly_in: Int,
  needed_by: Deadline?,
  to_arrange: Int,
  awaited: List<Awaited>,
}

// One of this week's flights, with a supply that's needed now. It doesn't count for this week, so
// the amount to fly in stays above 0 until it's landed.
data Awaited { key id: Text, date: Date, quantity: Int }

fn shortage_of(outlook: Outlook, this_week: [Listed]) -> Shortage? {
  Outlook { id, name, unit, to_fly_in, needed_by, to_arrange, .. } = outlook
  if to_fly_in == 0 { return none }
  awaited = if needed_by is some(:now) { flights_with(id, this_week) } else { [] }
  Shortage { supply_id: id, name, unit, to_fly_in, needed_by, to_arrange, awaited }
}

fn flights_with(supply_id: Str, flights: [Listed]) -> List<Awaited> {
  flights
    .map(it => Awaited { id: it.id, date: it.date, quantity: booked_on(it, supply_id) })
    .filter(it => it.quantity > 0)
}

view ShortageList(shortages: [Shortage], is_planner: Bool, children: view()) {
  if shortages.is_empty() { return }
  <p>children()</p>
  <ul>
    for shortage in shortages {
      <li>
        <span class="lack">
          "{shortage.name}: " <strong>{words.amount(shortage.to_fly_in, shortage.unit)}</strong>
          {words.needed(shortage.needed_by)}
        </span>
        for flight in shortage.awaited {
          <span class="awaited">
            <a href="/flights">"The flight of {words.short_date(flight.date)}"</a>
            ", with {words.amount(flight.quantity, shortage.unit)}, helps this week only once it's landed."
          </span>
        }
        if shortage.to_arrange > 0 {
          if not shortage.awaited.is_empty() {
            <span>
              "Another "
              <strong>{words.amount(shortage.to_arrange, shortage.unit)}</strong>
              " have yet to be arranged."
            </span>
          }
          if is_planner { <BookingLink shortage={shortage}/> }
        }
      </li>
    }
  </ul>
}

view BookingLink(shortage: Shortage) {
  live date = if shortage.needed_by is some(:sunday(day)) { "{day}" } else { "" }

  <a
    class="button small"
    aria-label="Book a flight of {shortage.name}"
    href="/new-flight?supply={shortage.supply_id}&amount={shortage.to_arrange}&date={@date}"
  >
    "Book a flight"
  </a>
}
