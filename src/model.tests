// Plays random weeks at `small_mine` on both the server and a plain model, which is written from
// NOTES.md and shares no code with it. After each step, they have to agree on the whole sheet.
import calls { Seen }
import random { Rng }
import extra/data_table { Query }
import server/scenarios { Reply, TestClient, day, move_clock, power_loss, start }
import ./account { signed_in }
import ./calendar { on }
import ./draws
import ./ledger
import ./main { play }
import ./mine { Mine, small_mine }
import ./requests
import ./ship { move_ship }
import ./supplies

// `who` is 0 for the mill and 1 for the camp.
data Asked { id: Text, who: Size, quantity: Int }
data Taken { id: Text, who: Size, quantity: Int, may_undo: Bool = true }

// Days are counted from Monday 1 March.
data Model {
  today: Int = 0,
  due: Int = 70,
  stock: Int = 1_000,
  drawn: List<Int> = [0, 0],
  waiting: List<Asked> = [],
  taken: List<Taken> = [],
}

const essential: List<Int> = [10, 60]
const normal: List<Int> = [50, 80]

// What the store has to hold for these weekly amounts, counted one Monday at a time.
fn Model.needed(self, weekly: [Int]) -> Int {
  var total = max(0, weekly[0] - @drawn[0]) + max(0, weekly[1] - @drawn[1])
  for later in @today + 1..@due {
    if later % 7 == 0 { total += weekly.sum() }
  }

  total
}

// A week doesn't count if the ship is due on its Monday.
fn Model.to_fly_in(self) -> Int {
  if @today == @due and @due % 7 == 0 { 0 } else { max(0, @needed(essential) - @stock) }
}

// Lowers everyone's use together until it lasts. 240 steps are fine enough for these figures.
fn Model.allowances(self) -> List<Int> {
  var step = if @today > @due { 240 } else { 480 }
  while @needed(use_at(step)) > @stock { step -= 1 }
  use_at(step)
}

fn use_at(step: Int) -> List<Int> {
  [0, 1].map(who => {
    further = (normal[who] - essential[who]) * max(0, step - 240)
    (essential[who] * min(step, 240) + further + 120) / 240
  })
}

fn Model.left(self, who: Size) -> Int { max(0, @allowances()[who] - @drawn[who]) }

fn Model.take(edit self, mine: Mine, who: Size, quantity: Int) {
  @stock -= quantity
  @drawn[who] += quantity
  id = copy mine.planner.send(Server.ledger.page(Query {})).rows[0].id
  @taken.push(Taken { id, who, quantity })
}

fn Model.close_draws(edit self) { @taken = @taken.map(it => Taken { ..it, may_undo: false }) }

type Step =
  | draw
  | ask
  | approve
  | decline
  | withdraw
  | undo
  | count
  | deliver
  | slip
  | sleep
  | crash

const steps: List<Step> = [
  :draw, :draw, :draw, :draw, :ask, :ask, :ask, :approve, :approve, :decline, :withdraw, :undo,
  :undo, :undo, :count, :deliver, :slip, :sleep, :sleep, :crash,
]

// Returns `is_fair`, once it has checked that the server thought the same.
fn accepted(reply: Reply, is_fair: Bool) -> Bool {
  expect if is_fair { reply.status() == 200 } else { 400 <= reply.status() < 500 }
  is_fair
}

fn Model.take_step(edit self, edit mine: Mine, edit rng: Rng) {
  who = rng.below(2)
  (head, department) = if who == 0 {
    (copy mine.ann, copy mine.mill)
  } else {
    (copy mine.bo, copy mine.camp)
  }

  left = @left(who)
  quantity = max(1, [1, left / 2, left, left + 1, left + 30, @stock, @stock + 1][rng.below(7)])
  match steps[rng.below(steps.size)] {
    :draw => if accepted(head.post_call(mine.draw(department, quantity)), quantity <= left) {
      before = @allowances()
      @take(mine, who, quantity)
      expect mine.allowances() == before
    }
    :ask => {
      reply = head.post_call(Server.requests.ask(mine.diesel, department, quantity, "A leak"))
      if accepted(reply, left < quantity <= @stock and @waiting.all(it => it.who != who)) {
        id = copy head.send(Server.requests.waiting())[0].id
        @waiting.push(Asked { id, who, quantity })
      }
    }
    :approve => if copy @waiting.first() is some(oldest) {
      if accepted(mine.planner.post_call(mine.approval()), oldest.quantity <= @stock) {
        @waiting.remove(0)
        @take(mine, oldest.who, oldest.quantity)
      }
    }
    :decline => if @waiting.pop() is some(newest) {
      mine.planner.send(Server.requests.decline(newest.id, "No"))
    }
    :withdraw => if copy @waiting.first() is some(oldest) {
      reply = head.post_call(Server.requests.withdraw(oldest.id))
      if accepted(reply, oldest.who == who) { @waiting.remove(0) }
    }
    :undo => if not @taken.is_empty() {
      i = max(0, @taken.size - 1 - rng.below(2))
      draw = copy @taken[i]
      if accepted(head.post_call(Server.draws.undo(draw.id)), draw.may_undo and draw.who == who) {
        @stock += draw.quantity
        @drawn[who] -= draw.quantity
        @taken[i].may_undo = false
      }
    }
    :count => {
      counted = rng.below(1_500)
      mine.planner.send(Server.supplies.recount(mine.diesel, Seen.of(@stock), counted, ""))
      @stock = counted
      @close_draws()
    }
    :deliver => {
      delivered = 1 + rng.below(500)
      mine.planner.send(Server.supplies.receive(mine.diesel, delivered, ""))
      @stock += delivered
    }
    :slip => {
      due = @today + [0, 1, 7, 30, 70][rng.below(5)]
      date = on("2027-03-01").plus_days(due) else panic("that's within a few years")
      if due != @due { move_ship(mine.planner, "{date}") }
      @due = due
    }
    :sleep => {
      days = 1 + rng.below(6)
      move_clock(day * days)
      (mine.planner, mine.ann, mine.bo) = (signed_in("admin"), signed_in("ann"), signed_in("bo"))
      if (@today + days) / 7 > @today / 7 {
        @drawn = [0, 0]
        @close_draws()
      }

      @today += days
    }
    :crash => {
      power_loss()
      start([])
    }
  }
}

test "the server agrees with a plain model of the mine" (seed: u64) with scenarios {
  set_time_limit(5m)
  play(() => {
    var mine = small_mine(), model = Model {}, rng = random.new(seed)
    for _ in 0..120 {
      model.take_step(edit mine, edit rng)
      shown = mine.outlook()
      expect shown.stock == model.stock
      expect shown.to_fly_in == model.to_fly_in()
      expect shown.shares.map(it => (it.allowance, it.drawn, it.left))
        == [0, 1].map(who => (model.allowances()[who], model.drawn[who], model.left(who)))
      expect mine.planner.send(Server.requests.waiting()).map(it => it.id)
        == model.waiting.map(it => it.id)
    }
  })
}
