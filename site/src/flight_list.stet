// How flights are shown, on their own screen and on others.
import calls
import icons { Icon }
import ../../src/flights { Listed, Load, Stage }
import ./common/form_parts { FormDialog }
import ./common/words
import ./previews { FlightPreview }

pub view FlightList(flights: [Listed], is_planner: Bool) {
  <ul class="list flights">
    for flight in flights { <FlightRow flight={flight} is_planner={is_planner}/> }
  </ul>
}

view FlightRow(flight: Listed, is_planner: Bool) {
  <li>
    <div class="flight">
      <p><strong>{words.long_date(flight.date)}</strong> " " <StageBadge stage={flight.stage}/></p>
      for load in flight.loads {
        <p class="load">"{load.supply}: {amount_on(flight, load)}"</p>
      }
      if not flight.note.is_blank() { <small>{flight.note}</small> }
    </div>
    if is_planner and flight.stage is :booked | :overdue { <FlightButtons flight={flight}/> }
  </li>
}

view FlightButtons(flight: Listed) {
  live subject = "the flight of {words.short_date(flight.date)}"
  live decision = calls.deciding_on(flight)
  var is_cancelling = false

  <div class="row">
    <a class="button small" aria-label="Land {@subject}" href="/flights/{flight.id}/landing">
      "Land"
    </a>
    <a class="button small" aria-label="Change {@subject}" href="/flights/{flight.id}/edit">
      "Change"
    </a>
    <button class="small" aria-label="Cancel {@subject}" on.click={@is_cancelling = true}>
      "Cancel"
    </button>
  </div>
  if @is_cancelling {
    <FormDialog title="Cancel {@subject}?" on.close={@is_cancelling = false}>
      <form on.submit={await Server.flights.cancel(@decision.seen)}>
        <FlightPreview id={flight.id} plan={none}/>
        <footer>
          <button type="button" on.click={@is_cancelling = false}>"Keep it"</button>
          <button class="danger">"Cancel the flight"</button>
        </footer>
      </form>
    </FormDialog>
  }
}

fn amount_on(flight: Listed, load: Load) -> Text {
  booked = words.amount(load.booked, load.unit)
  if flight.stage is not :landed(_) or load.came == load.booked { return booked }
  "{words.amount(load.came, load.unit)} came, of {load.booked.with_commas()} booked"
}

view StageBadge(stage: Stage) {
  match stage {
    :booked => <span class="badge primary">"Booked"</span>
    :overdue => <span class="badge danger">"Overdue"</span>
    :landed(day) => <span class="badge success">"Landed {words.short_date(day)}"</span>
    :cancelled => <span class="badge">"Cancelled"</span>
  }
}

pub view OverdueAlert(flights: [Listed]) {
  for flight in flights if flight.stage is :overdue {
    <div class="alert warning overdue">
      <Icon name={icons.plane}/>
      <p>
        <a href="/flights">"The flight of {words.short_date(flight.date)}"</a>
        " is overdue. It counts for nothing until it's landed or given a new date."
      </p>
    </div>
  }
}
