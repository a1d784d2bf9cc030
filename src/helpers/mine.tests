// A small mine for scenes to start from, with figures that are easy to work out by hand.
import calls { ExportCall, Seen }
import extra/data_table { Query }
import server/scenarios { TestClient }
import ../departments
import ../draws
import ../ledger
import ../rationing { Units, WeeklyUse }
import ../requests
import ../rows { Need, Note, Quantity, Reason }
import ../sheet
import ../ship
import ../supplies
import ./dates { on }
import ./users { invited, signed_in }

// `mill`, `camp` and `diesel` are ids.
pub data Mine {
  planner: TestClient,
  ann: TestClient,
  bo: TestClient,
  mill: Text,
  camp: Text,
  diesel: Text,
}

// It's Monday 1 March, and 1,000 drums of diesel have to last 10 weeks.
//
//              essential  normal  allowance
//   Ann's mill        10      50         30
//   Bo's camp         60      80         70
pub fn small_mine() -> Mine {
  (planner, (ann, ann_id), (bo, bo_id)) = (signed_in("admin"), invited("ann"), invited("bo"))
  mill =
    planner.send(Server.departments.add(departments.Details { name: "Mill", head_ids: [ann_id] }))
  camp =
    planner.send(Server.departments.add(departments.Details { name: "Camp", head_ids: [bo_id] }))
  move_ship(planner, "2027-05-10")
  diesel = add_supply(planner, "Diesel", "drums", 1_000, [need(mill, 10, 50), need(camp, 60, 80)])
  Mine { planner, ann, bo, mill, camp, diesel }
}

// The small mine, with its 1,000 drums having to last 16 weeks. The essentials take 1,120.
pub fn short_mine() -> Mine {
  mine = small_mine()
  move_ship(mine.planner, "2027-06-21")
  mine
}

pub fn need(department_id: Str, essential: Units, normal: Units) -> Need {
  Need { department_id, weekly: WeeklyUse { essential, normal } }
}

pub fn add_supply(planner: TestClient, name: Str, unit: Str, stock: Units, needs: [Need]) -> Text {
  planner.send(Server.supplies.add(supplies.Details { name, unit, needs }, stock))
}

pub fn move_ship(planner: TestClient, due: Str, note: Note = "") {
  seen = Seen.of(planner.send(Server.ship.voyage())?.due)
  planner.send(Server.ship.set_date(seen, on(due), note))
}

// Returns the allowances, the amount to fly in, and when that's needed by.
pub fn figures(shown: sheet.Outlook) -> Text {
  allowances = shown.shares.map(it => "{it.allowance}").join(" and ")
  match shown.needed_by {
    none => "{allowances}, {shown.to_fly_in}"
    some(:now) => "{allowances}, {shown.to_fly_in} now"
    some(:sunday(date)) => "{allowances}, {shown.to_fly_in} by {date}"
  }
}

pub fn Mine.outlook(self) -> sheet.Outlook { @planner.send(Server.sheet.one(@diesel)) }
pub fn Mine.allowances(self) -> List<Int> { @outlook().shares.map(share => share.allowance) }

pub fn Mine.draw(self, department_id: Str, quantity: Quantity) -> ExportCall<()> {
  Server.draws.record(@diesel, department_id, quantity)
}

// Has Ann draw 25 drums, and returns the call that undoes it.
pub fn mistaken_draw(mine: Mine) -> ExportCall<()> {
  mine.ann.send(mine.draw(mine.mill, 25))
  Server.draws.undo(mine.ann.send(Server.ledger.page(Query {})).rows[0].id)
}

// Has Ann ask for diesel for the mill, and returns the request's id.
pub fn Mine.ask(self, quantity: Quantity) -> Text {
  @ann.send(Server.requests.ask(@diesel, @mill, quantity, "A pipe has frozen"))
}

// The call that approves the oldest request, as the planner sees it now.
pub fn Mine.approval(self) -> ExportCall<()> {
  oldest = copy @planner.send(Server.requests.waiting())[0]
  Server.requests.approve(Seen.of(requests.Decision { id: oldest.id, effect: oldest.effect }))
}

// Has a department's head ask for diesel, and the planner approve it.
pub fn Mine.approved_draw(self, department_id: Str, quantity: Quantity, reason: Reason) {
  asking = Server.requests.ask(@diesel, department_id, quantity, reason)
  _ = if department_id == @mill { @ann.send(asking) } else { @bo.send(asking) }
  @planner.send(@approval())
}
