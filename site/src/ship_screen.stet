// The ship's date and its history. A planner moves the date here.
import calls
import time { Date }
import ../../src/account
import ../../src/ship { DateChange }
import ./common/form_parts { Field }
import ./common/words
import ./layout { Shell }
import ./previews { SlipPreview }
import ./ship_banner { ShipBanner }

view ShipScreen() at "/ship" in Shell {
  live voyage = await Server.ship.voyage()
  live history = await Server.ship.history()
  live is_planner = await Server.account.is_planner()

  <title>"The ship"</title>
  <header>
    <h1>"The ship"</h1>
    if @is_planner and @voyage is some(voyage) {
      <a class="button" href="/ship/{voyage.id}/landing">"The ship is in"</a>
    }
  </header>
  if @voyage is some(voyage) {
    <ShipBanner voyage={voyage}/>
  } else {
    <p class="empty">"The ship has no date yet, so there are no allowances."</p>
  }
  if @is_planner { <DateForm current={@voyage?.due}/> }
  if not @history.is_empty() {
    <section>
      <h2>"How the date has moved"</h2>
      <ul class="list history">
        for change in @history { <DateChangeRow change={change}/> }
      </ul>
    </section>
  }
}

view DateForm(current: Date?) {
  var due: Date? = none
  live decision = calls.deciding_on(current)

  <section>
    <h2>
      if current is none { "When is it expected?" } else { "Has the date moved?" }
    </h2>
    <form
      class="inline-form"
      on.submit={
        await Server.ship.set_date(@decision.seen, form)
        form.reset()
        @due = none
      }
    >
      <Field label="Expected date" name="due" type="date" value={edit @due} required/>
      <Field label="Reason (optional)" name="note" placeholder="Such as the latest ice report"/>
      <button class="primary">"Set the date"</button>
    </form>
    if @due is some(due) {
      <SlipPreview due={due}/>
    } else {
      <p class="muted">
        "Pick a date to see what it would do to the allowances, before you set it."
      </p>
    }
  </section>
}

view DateChangeRow(change: DateChange) {
  <li>
    <div>
      <strong>{words.long_date(change.due)}</strong>
      <small>
        "{change.author}, {words.short_date(change.day)}"
        if not change.note.is_blank() { ": {change.note}" }
      </small>
    </div>
    if change.days_moved is some(days) {
      <span class="badge" class.warning={days > 0} class.success={days < 0}>
        {words.moved_by(days)}
      </span>
    } else {
      <span class="badge">"First date"</span>
    }
  </li>
}
