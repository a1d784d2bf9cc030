// What the server saves, and the rules that it follows. Rows are held in memory, and each change is
// synced to a log on disk before the reply is sent.
import time { Date }
import server/members
import server/saved_state
import server/store
import ./calendar
import ./roles { Role }

// A form shows the message that follows each `where`.
pub type UserName = Text
  where not it.is_blank() and it.char_count() <= 100, "Enter a name of up to 100 characters."

pub type Name = Text
  where not it.is_blank() and it.char_count() <= 40, "Enter a name of up to 40 characters."

pub type Note = Text where it.char_count() <= 300, "Keep it to 300 characters."

// A date that the ship was given. `previous` is none if it was that ship's first.
pub data Forecast { due: Date, previous: Date?, note: Note, author_id: Text, at: Moment }

pub data Department { name: Name, head_ids: List<Text> = [] }

pub type State {
  // By user id. Show these to others, and not email addresses.
  pub names: store.Table<Text, UserName> = store.Table(),
  pub departments: store.Table<Text, Department> = store.Table(),
  pub time_zone: Text = "UTC",
  pub ship_due: Date? = none,
  pub forecasts: store.Table<Text, Forecast> = store.Table(),
}

pub fn State.date_at(self, moment: Moment) -> Date { calendar.date_in(@time_zone, moment) }

pub State is store.Tables

pub const database = saved_state.Database<State>.new()

// Users sign in with an email address that they've shown is theirs. Their session is in a cookie.
pub const store_options: saved_state.Options = saved_state.Options {
  members: members.Options {
    token_transport: :cookie,
    names: :confirmed_emails,
    // So that an admin who leaves can be removed by another. Any admin can then demote or disable
    // the rest.
    top_role: Role.admin.rank(),
  },
}

pub State is saved_state.Stored {
  keeps_members = true
  keeps_jobs = true
  staff_role = Role.planner.rank()  // The lowest rank for an export that takes `Staff`.

  // This runs after every change, whichever mutation made it. If a rule is broken, nothing is
  // saved. Each `proved require` also has `stet prove` show that no mutation can break that rule.
  fn rules(before: State, after: State, edit tx: saved_state.Tx) {
    State { names, departments, time_zone, ship_due, forecasts } = after
    is_planner = roles.is_planner(tx.role)

    only_own_name = names.all_changes(before.names, (member_id, _, _) => member_id == tx.user_id)
    tx.guard_rule("only a planner sets someone else's name", only_own_name or is_planner)

    same_plan = departments.all_changes(before.departments, (_, _, _) => false)
      and forecasts.all_changes(before.forecasts, (_, _, _) => false)
      and time_zone == before.time_zone
      and ship_due == before.ship_due
    kept_plan = tx.keeps_rule("only a planner changes the plan", is_planner or same_plan)
    proved require kept_plan
  }
}
