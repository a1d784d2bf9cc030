// The countdown to the ship, over a floe of ice for each week that the stock has to cover.
import icons { Icon }
import time
import ../../src/ship { Voyage }
import ./common/words

pub view ShipBanner(voyage: Voyage) {
  live days_left = time.days_between(voyage.today, voyage.due)
  live slip = time.days_between(voyage.first_due, voyage.due)
  live days_first_planned = time.days_between(voyage.today.monday(), voyage.first_due)

  <aside class="banner" aria-label="The ship">
    <div class="summary">
      <div>
        <p class="countdown">{countdown(@days_left)}</p>
        <p class="due">"Expected {words.long_date(voyage.due)}"</p>
      </div>
      <div class="facts">
        if not voyage.is_overdue and voyage.weeks > 0 {
          <p>"{words.weeks(voyage.weeks)} to cover, counting this one"</p>
        }
        if @slip != 0 {
          <p class.slip={@slip > 0}>"{words.moved_by(@slip)} than first expected"</p>
        }
      </div>
    </div>
    <div class="crossing" aria-hidden="true">
      <Icon name={icons.mountain_snow} class="shore"/>
      <div class="ice" class.packed={voyage.weeks > 30}>
        for week in 0..voyage.weeks key week {
          <span class="floe" class.added={7 * week >= @days_first_planned and @slip > 0}></span>
        }
      </div>
      <Icon name={icons.ship} class="shore"/>
    </div>
  </aside>
  if voyage.is_overdue {
    <p class="alert warning">
      "Allowances are held to essential use until the planner gives the ship a new date."
    </p>
  }
}

fn countdown(days_left: Int) -> Text {
  if days_left == 0 { return "The ship is due today" }
  if days_left < 0 { return "The ship is {words.days(-days_left)} overdue" }
  "{words.days(days_left)} until the ship"
}
