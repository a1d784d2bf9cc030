// How many weeks a supply would last at each rate of use, against the weeks until the ship.
import icons { Icon }
import ../../src/flights { Listed }
import ../../src/sheet { Outlook, Runway }
import ./common/lookups { booked_on }
import ./common/words

// The bars are for the stock alone, and each of the booked `flights` is marked below them.
pub view RunwayChart(supply: Outlook, flights: [Listed], weeks_to_cover: Int) {
  live runway = supply.runway

  // A bar that would dwarf the wait for the ship is cut off at the chart's edge.
  live longest = max(@runway.at_essential else 0, @runway.at_allowance else 0)
  live span = @longest.clamp(weeks_to_cover + weeks_to_cover.ceil_div(5), 2 * weeks_to_cover)

  <section>
    <h2>"How long it would last"</h2>
    <p class="muted leeway">
      if not flights.is_empty() { "This is the stock alone, without its flights. " }
      {leeway(@runway, weeks_to_cover)}
    </p>
    <div class="runway">
      <div class="wait" style.width="{100 * weeks_to_cover / @span}%">
        <span><Icon name={icons.ship}/>"{words.weeks(weeks_to_cover)} to cover"</span>
      </div>
      <RateBar
        label="At normal use"
        weeks={@runway.at_normal}
        needed={weeks_to_cover}
        span={@span}
      />
      <RateBar
        label="On the allowances"
        weeks={@runway.at_allowance}
        needed={weeks_to_cover}
        span={@span}
      />
      <RateBar
        label="On essentials alone"
        weeks={@runway.at_essential}
        needed={weeks_to_cover}
        span={@span}
      />
      for flight in flights {
        <FlightMark
          flight={flight}
          amount={words.amount(booked_on(flight, supply.id), supply.unit)}
          span={@span}
        />
      }
    </div>
  </section>
}

view RateBar(label: Str, weeks: Int?, needed: Int, span: Int) {
  if weeks is some(count) {
    <div class="rate">
      <p>"{label}: " <strong>{words.weeks(count)}</strong></p>
      <div
        class={if count < needed { "length fill-danger" } else { "length fill-primary" }}
        style.width="{min(100, 100 * count / span)}%"
      ></div>
    </div>
  }
}

// The mark stands where the flight begins to count, or at the chart's edge if that's beyond it.
view FlightMark(flight: Listed, amount: Str, span: Int) {
  <div class="flight-mark">
    <p>
      "Flight of {words.short_date(flight.date)}: " <strong>{amount}</strong>
      if flight.first_week is not none {
        ", counting from {words.monday_after(flight.date)}"
      } else {
        ", overdue"
      }
    </p>
    if flight.first_week is some(week) {
      <div class="approach" style.width="{min(100, 100 * (week - 1) / span)}%">
        <Icon name={icons.plane}/>
      </div>
    }
  </div>
}

fn leeway(runway: Runway, weeks_to_cover: Int) -> Text {
  lasts = runway.at_essential else return "None of its use is essential."
  spare = lasts - weeks_to_cover
  if spare < 0 { return "The essentials are {words.weeks(-spare)} short." }
  if spare == 0 {
    return "The essentials are covered, without a week to spare."
  }

  "The essentials would still be covered if the ship slipped by {words.weeks(spare)}."
}
