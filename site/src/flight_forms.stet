// The screens where a planner books a flight, changes one or lands one.
import calls
import editing { Draft }
import router
import time { Date }
import ../../src/flights { Plan }
import ../../src/sheet { Outlook }
import ../../src/ship { Cargo }
import ./common/form_parts { Field, FormButtons }
import ./common/form_rows
import ./common/words
import ./layout { Shell }
import ./previews { FlightPreview }

// A link can begin the form with an amount of one supply, and a date. With no date, that's today.
view NewFlightScreen(
  supply: Text = "",
  amount: Text = "",
  date: Date? = none,
) at "/new-flight" in Shell {
  live supplies = await Server.sheet.all()
  live empty = await Server.flights.empty_plan()
  var draft = Draft<Plan>.blank().preset((edit new) => {
    new.cargo.set(@empty.cargo)
    if @empty.cargo.find_where(line => line.supply_id == supply) is some(i) {
      editing.enter(edit new.cargo[i].quantity, amount)
      new.date.set(date else @empty.date)
    }
  })

  live _in_step = form_rows.follow(
    current: @empty.cargo.map(it => it.supply_id),
    drafted: () => @draft.cargo.map(row => Text(row.supply_id.text())),
    on.remove: @draft.cargo.remove(value),
    on.add: @draft.cargo.push(Draft.of(@empty.cargo[value])),
  )

  <title>"Book a flight"</title>
  <h1>"Book a flight"</h1>
  <form
    class="card flight-form"
    edits={edit @draft}
    key={(supply, amount, date)}
    on.submit={
      _ = await Server.flights.book(form)
      router.push("/flights")
    }
  >
    <PlanFields id={none} plan={edit @draft} supplies={@supplies}/>
    <FormButtons accept="Book the flight" on.cancel={router.push("/flights")}/>
  </form>
}

view EditFlightScreen(id: Text) at "/flights/{id}/edit" in Shell {
  live supplies = await Server.sheet.all()
  live flight = await Server.flights.one(id)
  live saved = await Server.flights.details(id)
  var draft = Draft.of(@saved)
  live _in_step = form_rows.drop_gone(
    current: @saved.cargo.map(it => it.supply_id),
    drafted: () => @draft.cargo.map(row => Text(row.supply_id.text())),
    on.remove: @draft.cargo.remove(value),
  )

  <title>"Change a flight"</title>
  <h1>"Change a flight"</h1>
  if @flight.stage is :landed(_) | :cancelled {
    <ClosedAlert stage={@flight.stage}/>
    return
  }
  <form
    class="card flight-form"
    edits={edit @draft}
    key={id}
    on.submit={
      await Server.flights.update(id, form)
      router.push("/flights")
    }
  >
    <PlanFields id={id} plan={edit @draft} supplies={@supplies}/>
    <FormButtons accept="Save" on.cancel={router.push("/flights")}/>
  </form>
}

// Unlike the other forms with rows, this has no draft. A draft of the booking would stop a press by
// itself, ahead of `decision`, and not say that nothing was saved. Named fields follow the booking
// until they're typed in, and go when their supply does.
view LandFlightScreen(id: Text) at "/flights/{id}/landing" in Shell {
  live flight = await Server.flights.one(id)
  live decision = calls.deciding_on(@flight)

  fn land(hold: List<Cargo>) {
    await Server.flights.land(@decision.seen, hold) catch e {
      if e.code != "changed_elsewhere" { fail e }
      fail calls.invalid(
        "This flight has changed, so nothing was saved. Check the amounts, and press again."
      )
    }

    router.push("/flights")
  }

  <title>"Land a flight"</title>
  <hgroup>
    <h1>"The flight of {words.long_date(@flight.date)}"</h1>
    if not @flight.note.is_blank() { <p>{@flight.note}</p> }
  </hgroup>
  if @flight.stage is :landed(_) | :cancelled {
    <ClosedAlert stage={@flight.stage}/>
    return
  }
  <p class="muted">
    "Enter what really came, or 0 for none. It goes into stock at once, and nothing more is expected from this flight."
  </p>

  // allow(unchecked-edit): The booking isn't overwritten, and `decision` notices a change to it.
  <form class="card short-form" key={id} on.submit={await land(form)}>
    for load in @flight.loads {
      row = form_rows.row_number(load.supply_id)
      <input type="hidden" name="hold[{row}].supply_id" value={load.supply_id}/>
      <Field
        label="{load.supply} landed ({load.unit})"
        name="hold[{row}].quantity"
        inputmode="numeric"
        value={load.booked}
      />
    }
    <FormButtons accept="Add the cargo" on.cancel={router.push("/flights")}/>
  </form>
}

view ClosedAlert(stage: flights.Stage) {
  <p class="alert warning">
    if stage is :cancelled {
      "This flight has been cancelled."
    } else {
      "This flight has been landed, and what came is in " <a href="/ledger">"the ledger"</a> "."
    }
  </p>
}

view PlanFields(id: Text?, edit plan: Draft<Plan>, supplies: [Outlook]) {
  live proposed = proposal(@plan)

  <div class="side-by-side">
    <Field label="Date" type="date" value={edit @plan.date} required/>
    <Field label="Note (optional)" value={edit @plan.note} placeholder="Such as its number"/>
  </div>
  <hgroup>
    <h2>"Cargo"</h2>
    <p>
      "Leave a supply blank if it isn't on the flight. Cargo counts from the Monday after the date, so it helps this week only once it's landed."
    </p>
  </hgroup>
  <div class="cargo-fields">
    for i, line in @plan.cargo {
      supply = supplies.first_where(it => it.id == line.supply_id.value()) else continue
      <Field
        label="{supply.name} ({supply.unit})"
        inputmode="numeric"
        value={edit @plan.cargo[i].quantity}
      />
    }
  </div>
  if @proposed is some(proposed) {
    <h3>"What it would do"</h3>
    <FlightPreview id={id} plan={proposed}/>
  } else {
    <p class="muted">"Enter a date and an amount to see what it would do to the allowances."</p>
  }
}

// What's been entered, once it has a date and some cargo. The note has no part in a preview.
fn proposal(draft: Draft<Plan>) -> Plan? {
  cargo = (try draft.cargo.value()).filter(line => line.quantity is not none)
  if cargo.is_empty() { return none }
  Plan { date: try draft.date.value(), note: "", cargo }
}
