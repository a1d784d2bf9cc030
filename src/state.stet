// What the server saves, and the rules that it follows. Rows are held in memory, and each change is
// synced to a log on disk before the reply is sent.
part allowances
part arrivals
part invariants
part rules
part stock

import calls
import time { Date }
import server/members
import server/private_rows { Private }
import server/saved_state
import server/store
import ./access
import ./calendar
import ./rationing { Arrival, Demand, Ration, Situation, Units }
import ./roles { Role }
import ./rows {
  Cause, Department, Entry, EntryIndexes, Flight, FlightIndexes, Forecast, Note, Request,
  RequestIndexes, Supply,
}

pub type UserName = Text
  where not it.is_blank() and it.char_count() <= 100, "Enter a name of up to 100 characters."

pub type State {
  // By user id. Show these to others, and not email addresses.
  pub names: store.Table<Text, UserName> = store.Table(),
  pub departments: store.Table<Text, Department> = store.Table(),
  pub time_zone: Text = "UTC",
  pub ship_due: Date? = none,
  pub forecasts: store.Table<Text, Forecast> = store.Table(),
  pub supplies: store.Table<Text, Supply> = store.Table(),
  pub ledger: store.Table<Text, Entry, store.InMemory, EntryIndexes> = store.Table(),
  pub flights: store.Table<Text, Flight, store.InMemory, FlightIndexes> = store.Table(),

  // These are no longer on the sheet, but the ledger and old requests still name them.
  pub removed_departments: store.Table<Text, Department> = store.Table(),
  pub removed_supplies: store.Table<Text, Supply> = store.Table(),

  // How much has been drawn, by supply, department and week.
  pub drawn: store.Table<(Text, Text, Date), Size> = store.Table(),
  pub requests: store.Table<Text, Request, store.InMemory, RequestIndexes> = store.Table(),

  // These are by request id, and each is owned by the department that asked.
  pub reasons: store.Table<Text, Private<Text>> = store.Table(),
  pub replies: store.Table<Text, Private<Text>> = store.Table(),
}

pub fn State.date_at(self, moment: Moment) -> Date { calendar.date_in(@time_zone, moment) }
pub fn State.week_at(self, moment: Moment) -> Date { @date_at(moment).monday() }

pub fn State.department_name(self, id: Str) -> Text {
  @departments.get(id)?.name
    else @removed_departments.get(id)?.name
    else panic("a removed department is kept")
}

pub fn State.supply_on_record(self, id: Str) -> Supply {
  @supplies.get(id) else @removed_supplies.get(id) else panic("a removed supply is kept")
}

pub fn State.is_head(self, user_id: Str, department_id: Str) -> Bool {
  // The rules and the mutations both call this, so only this claim would notice a mistake in it.
  claim result
    == (@departments.row(department_id) is some(it) and any id in it.head_ids { id == user_id })

  @departments.get(department_id) is some(department) and department.head_ids.has(user_id)
}

pub State is store.Tables

pub const database = saved_state.Database<State>.new()

// Users sign in with an email address that they've shown is theirs. Their session is in a cookie.
pub const store_options: saved_state.Options = saved_state.Options {
  members: members.Options {
    token_transport: :cookie,
    names: :confirmed_emails,
    // So that an admin who leaves can be removed by another. Any admin can then demote or disable
    // the rest.
    top_role: Role.admin.rank(),
  },
}

pub State is saved_state.Stored {
  keeps_members = true
  keeps_jobs = true
  staff_role = Role.planner.rank()  // The lowest rank for an export that takes `Staff`.

  // This runs after every change, whichever mutation made it. If a rule is broken, nothing is
  // saved. Each rule here has just its name and the rows that it looks at, and rules.stet has its
  // test. A `proved require` also has `stet prove` show that no mutation can break the rule. That
  // only works from this body, so the rules can't be shared out among other functions.
  fn rules(before: State, after: State, edit tx: saved_state.Tx) {
    // A new table won't compile until it's listed here.
    State {
      names,
      departments: _,
      time_zone: _,
      ship_due: _,
      forecasts: _,
      supplies: _,
      ledger,
      flights,
      removed_departments: _,
      removed_supplies: _,
      drawn: _,
      requests,
      reasons,
      replies,
    } = after

    // ## People and the plan
    is_named_fairly = names.all_changes(before.names, (id, _, _) => may_rename(tx, id))
    tx.guard_rule("only a planner sets someone else's name", is_named_fairly)

    kept_plan = tx.keeps_rule("only a planner changes the plan", may_change_plan(before, after, tx))
    proved require kept_plan

    kept_record =
      tx.keeps_rule("what's removed from the sheet stays on record", stays_on_record(before, after))
    proved require kept_record

    // ## The ledger
    is_honest = ledger.all_changes(before.ledger, (_, was, now) => is_new_and_own(tx, was, now))
    kept_ledger = tx.keeps_rule("the ledger is only added to, in one's own name", is_honest)
    proved require kept_ledger

    is_entitled = ledger.all_new_values(before.ledger, it => it, it => may_enter(before, tx, it))
    kept_entitled =
      tx.keeps_rule("heads draw for their own departments, and planners do the rest", is_entitled)
    proved require kept_entitled

    today = before.date_at(tx.now)
    is_allowed =
      ledger.all_new_values(before.ledger, it => it, it => is_covered(before, after, today, it))
    kept_allowances = tx.keeps_rule("going over an allowance takes approval", is_allowed)
    proved require kept_allowances

    is_onward = keeps_a_drawn_week(before, after, today, tx.now)
    kept_week = tx.keeps_rule("the mine never goes back from a week that has had a draw", is_onward)
    proved require kept_week

    is_uncounted =
      ledger.all_new_values(before.ledger, it => it, it => undoes_nothing_counted(after, it))
    kept_counts = tx.keeps_rule("a draw isn't undone after a count", is_uncounted)
    proved require kept_counts

    // ## Flights
    stays_closed = flights.all_changes(before.flights, (_, was, now) => may_change_flight(was, now))
    kept_flights =
      tx.keeps_rule("a flight is booked, and then landed or cancelled for good", stays_closed)
    proved require kept_flights

    is_landed =
      ledger.all_new_values(before.ledger, it => it, it => comes_with_landing(before, after, it))
    kept_landings =
      tx.keeps_rule("a flight's cargo enters the stock only as it's landed", is_landed)
    proved require kept_landings

    // ## Requests
    in_turn = requests.all_changes(
      before.requests,
      (_, was, now) => may_change_request(before, tx, was, now),
    )
    kept_requests = tx.keeps_rule("a head asks, and a planner answers once", in_turn)
    proved require kept_requests

    with_request = reasons.all_changes(
      before.reasons,
      (id, was, _) => comes_with_request(before, after, id, was),
    )
    kept_reasons = tx.keeps_rule("a reason is written once, with its request", with_request)
    proved require kept_reasons

    with_answer = replies.all_changes(
      before.replies,
      (id, was, _) => comes_with_refusal(before, after, id, was),
    )
    kept_replies = tx.keeps_rule("a reply is written once, as its request is declined", with_answer)
    proved require kept_replies
  }

  // These run after every change too, and a new release tests them on the rows that it starts with.
  fn invariants(before: State, after: State, edit checks: saved_state.Checks) {
    kept_stock =
      checks.keeps_rule("the stock is what the ledger adds up to", stock_adds_up(before, after))
    proved require kept_stock

    kept_draws = checks.keeps_rule(
      "a week's draws are what the ledger adds up to",
      draws_add_up(before, after),
    )
    proved require kept_draws

    kept_approvals = checks.keeps_rule(
      "an approved request has been drawn in full, and no other has",
      approvals_add_up(before, after),
    )
    proved require kept_approvals

    kept_owners = checks.keeps_rule(
      "a request has a reason, and both that and any reply belong to its department",
      texts_are_filed(before, after),
    )
    proved require kept_owners

    kept_cargo = checks.keeps_rule(
      "a supply that's on a booked flight is on the sheet",
      cargo_is_on_sheet(before, after),
    )
    proved require kept_cargo

    has_one_line = after.supplies.all_new_values(
      before.supplies,
      it => it.needs,
      it => rows.has_one_line_each(it),
    )
    kept_lines = checks.keeps_rule("a department has one line under a supply", has_one_line)
    proved require kept_lines

    // This spells out that last test. Without it, no proof is found for a start's rows.
    proved require if checks.have_passed() {
      every id: Text {
        if after.supplies.row(id) is some(it) {
          before.supplies.row(id)?.needs == it.needs or rows.has_one_line_each(it.needs)
        }
      }
    }

    // These are the two halves of `is_valid`, which are easier to prove apart.
    proved require if before.has_single_lines() and checks.have_passed() {
      after.has_single_lines()
    }

    proved require if before.has_filed_texts() and checks.have_passed() { after.has_filed_texts() }
  }
}
