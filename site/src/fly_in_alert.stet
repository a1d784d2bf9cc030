// What has to be flown in, and how much of it a planner should book.
import icons { Icon }
import time { Date }
import ../../src/flights { Listed }
import ../../src/sheet { Outlook }
import ./flight_list { booked_on }
import ./words

// `flights` are the booked ones.
pub view FlyInAlert(outlooks: [Outlook], flights: [Listed], is_planner: Bool) {
  live short = outlooks.filter(outlook => outlook.to_fly_in > 0)
  live this_week = flights.filter(flight => flight.first_week == 2)  // from today to Sunday
  live unbooked = @short.filter(outlook => awaited_by(outlook, @this_week).is_empty())
  live waiting = @short.filter(outlook => not awaited_by(outlook, @this_week).is_empty())

  if not @short.is_empty() {
    <div class="alert danger fly-in">
      <Icon name={icons.plane}/>
      <div>
        <ShortList outlooks={@unbooked} this_week={@this_week} is_planner={is_planner}>
          "Even the essentials won't last until the ship. A flight has yet to be arranged for this much:"
        </ShortList>
        <ShortList outlooks={@waiting} this_week={@this_week} is_planner={is_planner}>
          "The store is short of essentials this week, and flights are on their way:"
        </ShortList>
      </div>
    </div>
  }
}

data Awaited { key id: Text, date: Date, quantity: Int }

// Those of this week's flights that would bring a supply that's needed now. They don't count for
// this week, so its amount to fly in stays above 0 until they're landed.
fn awaited_by(outlook: Outlook, this_week: [Listed]) -> List<Awaited> {
  if outlook.needed_by is not some(:now) { return [] }
  this_week
    .map(flight => Awaited {
      id: flight.id,
      date: flight.date,
      quantity: booked_on(flight, outlook.id),
    })
    .filter(flight => flight.quantity > 0)
}

view ShortList(outlooks: [Outlook], this_week: [Listed], is_planner: Bool, children: view()) {
  if outlooks.is_empty() { return }
  <p>children()</p>
  <ul>
    for outlook in outlooks {
      awaited = awaited_by(outlook, this_week)
      <li>
        <span class="lack">
          "{outlook.name}: " <strong>{words.amount(outlook.to_fly_in, outlook.unit)}</strong>
          {words.needed(outlook.needed_by)}
        </span>
        for flight in awaited {
          <span class="awaited">
            <a href="/flights">"The flight of {words.short_date(flight.date)}"</a>
            ", with {words.amount(flight.quantity, outlook.unit)}, helps this week only once it's landed."
          </span>
        }
        if outlook.to_arrange > 0 {
          if not awaited.is_empty() {
            <span>
              "Another "
              <strong>{words.amount(outlook.to_arrange, outlook.unit)}</strong>
              " have yet to be arranged."
            </span>
          }
          if is_planner { <BookingLink outlook={outlook}/> }
        }
      </li>
    }
  </ul>
}

view BookingLink(outlook: Outlook) {
  live date = if outlook.needed_by is some(:sunday(day)) { "{day}" } else { "" }

  <a
    class="button small"
    aria-label="Book a flight of {outlook.name}"
    href="/new-flight?supply={outlook.id}&amount={outlook.to_arrange}&date={@date}"
  >
    "Book a flight"
  </a>
}
