// A head's allowances for this week, each with a form to draw on it.
import widgets/toasts
import ../../src/draws
import ../../src/requests
import ../../src/rows { Quantity, Reason }
import ../../src/sheet { DepartmentName, Outlook, Share }
import ./common/form_parts { Field }
import ./common/lookups { share_of }
import ./common/standings { StandingBadge }
import ./common/words

pub view DepartmentAllowances(department: DepartmentName, outlooks: [Outlook]) {
  <section aria-label={department.name}>
    <h2>"Allowances for {department.name}"</h2>
    if outlooks.all(supply => share_of(supply, department.id) is none) {
      <p class="empty">"The planner hasn't entered this department's weekly use yet."</p>
    }
    <ul class="allowances">
      for supply in outlooks {
        share = share_of(supply, department.id) else continue
        <AllowanceCard supply={supply} share={share}/>
      }
    </ul>
  </section>
}

view AllowanceCard(supply: Outlook, share: Share) {
  live percent_left = 100 * share.left / max(1, share.allowance)
  live waiting = Server.requests.waiting()
  live request = (@waiting else []).first_where(
    it => it.supply_id == supply.id and it.department_id == share.department_id
  )

  <li class="card allowance">
    <div class="row">
      <h3><a href="/supplies/{supply.id}">{supply.name}</a></h3>
      <span class="end"><StandingBadge standing={supply.standing}/></span>
    </div>
    <p class="left"><strong>{share.left.with_commas()}</strong> " {supply.unit} left"</p>
    <div class="bar"><span class="fill-primary" style.width="{@percent_left}%"></span></div>
    <dl class="terms">
      <div><dt>"Allowance"</dt><dd>{share.allowance.with_commas()}</dd></div>
      <div><dt>"Drawn"</dt><dd>{share.drawn.with_commas()}</dd></div>
      <div><dt>"Normal use"</dt><dd>{share.normal.with_commas()}</dd></div>
    </dl>
    <DrawForm supply={supply} share={share}/>
    if @request is some(request) {
      <a class="status warning" href="/requests">"Waiting for approval: {request.amount}"</a>
    }
  </li>
}

// Typing more than is left turns the draw into a request.
view DrawForm(supply: Outlook, share: Share) {
  var typed: Quantity? = none
  live over_by = (@typed else 0) - share.left
  live subject = "{supply.name} for {share.department}"

  fn send(quantity: Quantity, reason: Reason?) {
    if reason is some(why) {
      _ = await Server.requests.ask(supply.id, share.department_id, quantity, why)
    } else {
      await Server.draws.record(supply.id, share.department_id, quantity)
      toasts.show("Drew {words.amount(quantity, supply.unit)} of {@subject}.", kind: :success)
    }

    @typed = none
  }

  <form key={(supply.id, share.department_id)} on.submit={await send(form)}>
    <div class="draw-row">
      <div>
        <input
          name="quantity"
          aria-label="How much {@subject}"
          placeholder="How many {supply.unit}"
          inputmode="numeric"
          autocomplete="off"
          value={edit @typed}
          required
        />
      </div>
      if @over_by <= 0 { <button aria-label="Draw {@subject}">"Draw"</button> }
    </div>
    <fieldset name="reason">
      if @over_by > 0 {
        <p class="warning">
          "That's {@over_by.with_commas()} over the allowance, so it takes approval."
        </p>
        <Field label="Why is it needed?" name="reason" required/>
        <button class="primary">"Ask the planner"</button>
      }
    </fieldset>
  </form>
}
