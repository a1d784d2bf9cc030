// The end of a season: the planner enters the ship's cargo, and when the next ship is expected.
import editing { Draft }
import router
import ../../src/sheet
import ../../src/ship { Cargo }
import ./common/form_parts { Field, FormButtons }
import ./common/form_rows
import ./common/words
import ./layout { Shell }

// The voyage's id is in the address, so the form is still that ship's after a reload or Back.
view UnloadShipScreen(id: Text) at "/ship/{id}/landing" in Shell {
  live voyage = await Server.ship.voyage()
  live supplies = await Server.sheet.all()
  live empty_hold = await Server.ship.empty_hold()
  var hold = Draft<List<Cargo>>.blank().preset((edit new) => new.set(@empty_hold))
  live _in_step = form_rows.follow(
    current: @empty_hold.map(it => it.supply_id),
    drafted: () => @hold.map(row => Text(row.supply_id.text())),
    on.remove: @hold.remove(value),
    on.add: @hold.push(Draft.of(@empty_hold[value])),
  )

  <title>"The ship is in"</title>
  <h1>"The ship is in"</h1>
  if @voyage is some(voyage) and voyage.id == id {
    <p class="muted">
      "This is the ship that was expected on {words.long_date(voyage.due)}. Its cargo is added to the stock, and rationed until the next ship."
    </p>
  } else {
    <p class="alert warning">
      "This ship has been unloaded, and its cargo is in " <a href="/ledger">"the ledger"</a> "."
    </p>
    return
  }
  <form
    class="card short-form"
    edits={edit @hold}
    key={1}
    on.submit={
      await Server.ship.unload(id, form)
      router.push("/")
    }
  >
    for i, cargo in @hold {
      supply = @supplies.first_where(it => it.id == cargo.supply_id.value()) else continue
      <Field
        label="{supply.name} landed ({supply.unit})"
        inputmode="numeric"
        value={edit @hold[i].quantity}
      />
    }
    <Field label="The next ship's expected date" name="due" type="date" required/>
    <FormButtons accept="Add the cargo" on.cancel={router.push("/ship")}/>
  </form>
}
