// What a planner does to a supply's stock: take in a delivery, correct it by a count, or write it
// off.
import calls
import router
import widgets/dialog
import ../../src/flights { Listed }
import ../../src/sheet { Outlook }
import ../../src/supplies
import ./common/form_parts { Field, FormButtons, FormDialog }
import ./common/lookups { booked_on }
import ./common/words

type OpenForm = delivery | count

// `flights` are the booked ones that have this supply.
pub view StockButtons(supply: Outlook, flights: [Listed]) {
  var open_form: OpenForm? = none

  <div class="row">
    <a class="button" href="/supplies/{supply.id}/edit">"Edit weekly use"</a>
    <button on.click={@open_form = :count}>"Count the stock"</button>
    <button class="primary" on.click={@open_form = :delivery}>"Record a delivery"</button>
  </div>
  if @open_form == :delivery {
    <DeliveryForm supply={supply} flights={flights} on.close={@open_form = none}/>
  }
  if @open_form == :count {
    <CountForm supply={supply} on.close={@open_form = none}/>
  }
}

view DeliveryForm(supply: Outlook, flights: [Listed], on.close) {
  <FormDialog title="A delivery of {supply.name}" on.close={on.close()}>
    <form
      on.submit={
        await Server.supplies.receive(supply.id, form)
        on.close()
      }
    >
      <p class="muted">"Record it once it has landed. It's shared out at once."</p>
      if not flights.is_empty() {
        <div class="alert warning">
          <div>
            <p>"If it came on a booked flight, land that instead, or it will be counted twice."</p>
            <ul>
              for flight in flights {
                <li>
                  <a href="/flights/{flight.id}/landing">
                    "The flight of {words.short_date(flight.date)}"
                  </a>
                  ", with {words.amount(booked_on(flight, supply.id), supply.unit)}"
                </li>
              }
            </ul>
          </div>
        </div>
      }
      <Field
        label="Delivered ({supply.unit})"
        name="quantity"
        inputmode="numeric"
        required
        autofocus
      />
      <Field label="Note (optional)" name="note" placeholder="Such as how it came"/>
      <FormButtons accept="Add to stock" on.cancel={on.close()}/>
    </form>
  </FormDialog>
}

view CountForm(supply: Outlook, on.close) {
  live decision = calls.deciding_on(supply.stock)

  <FormDialog title="A count of {supply.name}" on.close={on.close()}>
    <form
      on.submit={
        await Server.supplies.recount(supply.id, @decision.seen, form)
        on.close()
      }
    >
      <p class="muted">"By the ledger, the store has {words.amount(supply.stock, supply.unit)}."</p>
      <p>"Leave out goods that are drawn or approved but not yet collected."</p>
      <Field label="Counted ({supply.unit})" name="counted" inputmode="numeric" required autofocus/>
      <Field label="Note (optional)" name="note" placeholder="Such as why it differs"/>
      <FormButtons accept="Save the count" on.cancel={on.close()}/>
    </form>
  </FormDialog>
}

pub view RemoveButton(supply: Outlook) {
  live decision = calls.deciding_on(supply.stock)

  fn remove() {
    detail =
      "Its {words.amount(supply.stock, supply.unit)} are written off. The ledger keeps its history."
    if await dialog.confirm(
      "Remove {supply.name}?",
      detail: detail,
      accept: "Remove it",
      is_destructive: true,
    ) {
      await Server.supplies.remove(supply.id, @decision.seen)
      router.push("/")
    }
  }

  <button class="ghost end" on.click={await remove()}>"Remove from the sheet"</button>
}
