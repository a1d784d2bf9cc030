// A head's allowances for this week, each with a form to draw on it.
import widgets/toasts
import ../../src/draws
import ../../src/rows { Quantity }
import ../../src/sheet { DepartmentName, Outlook, Share }
import ./supply_table { StandingBadge }
import ./words

pub view DepartmentAllowances(department: DepartmentName, outlooks: [Outlook]) {
  <section aria-label={department.name}>
    <h2>"Allowances for {department.name}"</h2>
    if outlooks.all(supply => share_of(supply, department.id) is none) {
      <p class="empty">"The planner hasn't entered this department's weekly use yet."</p>
    }
    <ul class="allowances">
      for supply in outlooks {
        share = share_of(supply, department.id) else continue
        <AllowanceCard supply={supply} share={share}/>
      }
    </ul>
  </section>
}

pub fn share_of(supply: Outlook, department_id: Str) -> Share? {
  supply.shares.first_where(share => share.department_id == department_id)
}

view AllowanceCard(supply: Outlook, share: Share) {
  live percent_left = 100 * share.left / max(1, share.allowance)

  <li class="card allowance">
    <div class="row">
      <h3><a href="/supplies/{supply.id}">{supply.name}</a></h3>
      <span class="end"><StandingBadge standing={supply.standing}/></span>
    </div>
    <p class="left"><strong>{share.left.with_commas()}</strong> " {supply.unit} left"</p>
    <div class="bar"><span class="fill-primary" style.width="{@percent_left}%"></span></div>
    <dl class="terms">
      <div><dt>"Allowance"</dt><dd>{share.allowance.with_commas()}</dd></div>
      <div><dt>"Drawn"</dt><dd>{share.drawn.with_commas()}</dd></div>
      <div><dt>"Normal use"</dt><dd>{share.normal.with_commas()}</dd></div>
    </dl>
    <DrawForm supply={supply} share={share}/>
  </li>
}

view DrawForm(supply: Outlook, share: Share) {
  var quantity: Quantity? = none
  live subject = "{supply.name} for {share.department}"

  fn draw(count: Quantity) {
    await Server.draws.record(supply.id, share.department_id, count)
    toasts.show("Drew {words.amount(count, supply.unit)} of {@subject}.", kind: :success)
  }

  <form
    key={(supply.id, share.department_id)}
    on.submit={
      await draw(form)
      @quantity = none
    }
  >
    <div class="draw-row">
      <div>
        <input
          name="count"
          aria-label="How much {@subject}"
          placeholder="How many {supply.unit}"
          inputmode="numeric"
          value={edit @quantity}
          required
        />
      </div>
      <button aria-label="Draw {@subject}">"Draw"</button>
    </div>
  </form>
}
