// What a new server still needs before there can be any allowances.
import icons { Icon }
import ../../src/departments

pub view FirstSteps(has_date: Bool, has_supplies: Bool) {
  live listed = Server.departments.list()

  <div class="card stack">
    <h2>"Three steps to the first allowances"</h2>
    <ol class="list steps">
      <Step is_done={@listed?.is_empty() == false}>
        <a href="/mine">"Add the departments and their heads, and set the time zone"</a>
      </Step>
      <Step is_done={has_date}><a href="/ship">"Set the ship's expected date"</a></Step>
      <Step is_done={has_supplies}>
        <a href="/new-supply">"Enter each supply's stock and weekly use"</a>
      </Step>
    </ol>
  </div>
}

view Step(is_done: Bool, children: view()) {
  <li class.done={is_done}>
    <Icon name={if is_done { icons.circle_check } else { icons.circle_dashed }}/>
    <div>children()</div>
    if is_done { <span class="badge success">"Done"</span> }
  </li>
}
