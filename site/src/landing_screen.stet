// The end of a season: the planner enters the ship's cargo, and when the next ship is expected.
import calls
import editing { Draft }
import router
import ../../src/sheet
import ../../src/ship { Cargo }
import ./layout { Field, FormButtons, Shell }

view LandingScreen() at "/ship/landing" in Shell {
  live voyage = await Server.ship.voyage()
  live supplies = await Server.sheet.all()
  live empty_hold = await Server.ship.empty_hold()
  live decision = calls.deciding_on(@voyage?.due)
  var hold = Draft<List<Cargo>>.blank().preset((edit new) => new.set(@empty_hold))

  <title>"The ship is in"</title>
  <hgroup>
    <h1>"The ship is in"</h1>
    <p>"Its cargo is added to the stock, and rationed until the next ship."</p>
  </hgroup>
  <form
    class="card short-form"
    edits={edit @hold}
    key={1}
    on.submit={
      await Server.ship.unload(@decision.seen, form)
      router.push("/")
    }
  >
    for i, cargo in @hold {
      supply = @supplies.first_where(it => it.id == cargo.supply_id.value()) else continue
      <Field
        label="{supply.name} landed ({supply.unit})"
        inputmode="numeric"
        value={edit @hold[i].quantity}
      />
    }
    <Field label="The next ship's expected date" name="due" type="date" required/>
    <FormButtons accept="Add the cargo" on.cancel={router.push("/ship")}/>
  </form>
}
