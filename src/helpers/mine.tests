// A small mine for scenes to start from, with figures that are easy to work out by hand.
import calls { Edit, ExportCall, Seen }
import extra/data_table { Query }
import server/scenarios { TestClient }
import ../departments
import ../draws
import ../ledger
import ../rationing { Units, WeeklyUse }
import ../requests
import ../rows { Need, Note, Quantity, Reason }
import ../sheet
import ../ship
import ../supplies
import ./dates { on }
import ./users { invited, signed_in }

// `mill`, `camp` and `diesel` are ids.
pub data Mine {
  planner: TestClient,
  ann: TestClient,
  bo: TestClient,
  mill: Text,
  camp: Text,
  diesel: Text,
}

// It's Monday 1 March, and 1,000 drums of diesel have to last 10 weeks.
//
//              essential  normal  allowance
//   Ann's mill        10      50         30
//   Bo's camp         60      80         70
pub fn small_mine() -> Mine {
  (planner, (ann, ann_id), (bo, bo_id)) = (signed_in("admin"), invited("ann"), invited("bo"))
  mill = add_department(planner, "Mill", [ann_id])
  camp = add_department(planner, "Camp", [bo_id])
  move_ship(planner, "2027-05-10")
  diesel = add_supply(planner, "Diesel", "drums", 1_000, [need(mill, 10, 50), need(camp, 60, 80)])
  Mine { planner, ann, bo, mill, camp, diesel }
}

// The small mine, with its 1,000 drums having to last 16 weeks. The essentials take 1,120.
pub fn short_mine() -> Mine {
  mine = small_mine()
  move_ship(mine.planner, "2027-06-21")
  mine
}

// ## Any mine

pub fn add_department(planner: TestClient, name: Str, head_ids: [Text] = []) -> Text {
  planner.send(Server.departments.add(departments.Details { name, head_ids }))
}

pub fn need(department_id: Str, essential: Units, normal: Units) -> Need {
  Need { department_id, weekly: WeeklyUse { essential, normal } }
}

pub fn add_supply(planner: TestClient, name: Str, unit: Str, stock: Units, needs: [Need]) -> Text {
  planner.send(Server.supplies.add(supplies.Details { name, unit, needs }, stock))
}

pub fn move_ship(planner: TestClient, due: Str, note: Note = "") {
  seen = Seen.of(planner.send(Server.ship.voyage())?.due)
  planner.send(Server.ship.set_date(seen, on(due), note))
}

pub fn voyage_id(planner: TestClient) -> Text {
  planner.send(Server.ship.voyage())?.id else panic("a ship is expected")
}

// Returns the allowances, the amount to fly in, and when that's needed by.
pub fn figures(shown: sheet.Outlook) -> Text {
  allowances = shown.shares.map(it => "{it.allowance}").join(" and ")
  match shown.needed_by {
    none => "{allowances}, {shown.to_fly_in}"
    some(:now) => "{allowances}, {shown.to_fly_in} now"
    some(:sunday(date)) => "{allowances}, {shown.to_fly_in} by {date}"
  }
}

// ## The small mine

// A session doesn't outlast a long wait.
pub fn Mine.sign_in_again(edit self) {
  (@planner, @ann, @bo) = (signed_in("admin"), signed_in("ann"), signed_in("bo"))
}

pub fn Mine.outlook(self) -> sheet.Outlook { @planner.send(Server.sheet.one(@diesel)) }
pub fn Mine.allowances(self) -> List<Int> { @outlook().shares.map(share => share.allowance) }
pub fn Mine.stocks(self) -> List<Int> { @planner.send(Server.sheet.all()).map(it => it.stock) }

// Has the planner count the diesel. That's refused unless `from` is its stock.
pub fn Mine.recount(self, from: Int, to: Units, note: Note = "") {
  @planner.send(Server.supplies.recount(@diesel, Seen.of(from), to, note))
}

pub fn Mine.set_mill_heads(self, head_ids: [Text]) {
  saved = copy @planner.send(Server.departments.list())[0].details
  edited = departments.Details { ..saved, head_ids }
  _ = @planner.send(Server.departments.update(@mill, Edit.of(saved, edited)))
}

// The id of the ledger's newest entry.
pub fn Mine.last_entry(self) -> Text { copy @planner.send(Server.ledger.page(Query {})).rows[0].id }

pub fn Mine.draw(self, department_id: Str, quantity: Quantity) -> ExportCall<()> {
  Server.draws.record(@diesel, department_id, quantity)
}

// Has Ann draw 25 drums, and returns the call that undoes it.
pub fn Mine.mistaken_draw(self) -> ExportCall<()> {
  @ann.send(@draw(@mill, 25))
  Server.draws.undo(@last_entry())
}

// Has Ann ask for diesel for the mill, and returns the request's id.
pub fn Mine.ask(self, quantity: Quantity) -> Text {
  @ann.send(Server.requests.ask(@diesel, @mill, quantity, "A pipe has frozen"))
}

// The call that approves the oldest request, as the planner sees it now.
pub fn Mine.approval(self) -> ExportCall<()> {
  oldest = copy @planner.send(Server.requests.waiting())[0]
  Server.requests.approve(Seen.of(requests.Decision { id: oldest.id, effect: oldest.effect }))
}

// Has a department's head ask for diesel, and the planner approve it.
pub fn Mine.approved_draw(self, department_id: Str, quantity: Quantity, reason: Reason) {
  asking = Server.requests.ask(@diesel, department_id, quantity, reason)
  _ = if department_id == @mill { @ann.send(asking) } else { @bo.send(asking) }
  @planner.send(@approval())
}
