// Plays random weeks at `small_mine` on both the server and a plain model, which is written from
// NOTES.md and shares no code with it. After each step, they have to agree on the whole sheet,
// and on a search of the ledger.
import random { Rng }
import time
import zone
import extra/data_table { Query }
import server/scenarios { Reply, TestClient, day, move_clock, power_loss, start }
import ./calendar { Deadline }
import ./draws
import ./flights
import ./helpers/dates { date_of }
import ./helpers/flight_calls { cancellation, change, landing, plan }
import ./helpers/mine { Mine, move_ship, small_mine }
import ./ledger
import ./main { play }
import ./requests
import ./supplies

// `who` is 0 for the mill and 1 for the camp.
data Asked { id: Text, who: Size, quantity: Int, reason: Text }
data Taken { id: Text, who: Size, quantity: Int, may_undo: Bool = true }
data Flown { id: Text, day: Int, quantity: Int, is_booked: Bool = true }
data Entered { change: Int, kind: Text, author: Text, who: Size? = none, note: Text = "" }

// Days are counted from Monday 1 March.
data Model {
  today: Int = 0,
  due: Int = 70,
  stock: Int = 1_000,
  drawn: List<Int> = [0, 0],
  waiting: List<Asked> = [],
  taken: List<Taken> = [],
  flights: List<Flown> = [],
  ledger: List<Entered> = [
    Entered { change: 1_000, kind: "Count", author: "Admin", note: "Opening stock" },
  ],
}

const essential: List<Int> = [10, 60]
const normal: List<Int> = [50, 80]
const head_names: List<Text> = ["ann", "bo"]
const department_names: List<Text> = ["Mill", "Camp"]

// Lives through the weeks one Monday at a time, and returns what's left at the end of each.
fn Model.balances(self, weekly: [Int], with_flights: Bool) -> List<Int> {
  var balance = @stock - max(0, weekly[0] - @drawn[0]) - max(0, weekly[1] - @drawn[1])
  var balances: List<Int> = [balance]
  for later in @today + 1..@due {
    if later % 7 != 0 { continue }
    for flight in @flights {
      is_expected = with_flights and flight.is_booked and flight.day >= @today
      if is_expected and later - 7 <= flight.day < later { balance += flight.quantity }
    }

    balance -= weekly.sum()
    balances.push(balance)
  }

  balances
}

fn Model.lasts(self, weekly: [Int], with_flights: Bool) -> Bool {
  @balances(weekly, with_flights).all(balance => balance >= 0)
}

// A week doesn't count if the ship is due on its Monday.
fn Model.to_fly_in(self, with_flights: Bool = true) -> Int {
  if @today == @due and @due % 7 == 0 { return 0 }
  max(0, -(@balances(essential, with_flights).min() else panic("there's always this week")))
}

// If it's needed now, this lands the flights from today to Sunday, and asks again.
fn Model.to_arrange(self) -> Int {
  if @needed_by() is not some(:now) { return @to_fly_in() }
  var landed = copy self
  for edit flight in landed.flights {
    if flight.is_booked and flight.day >= @today and flight.day / 7 == @today / 7 {
      flight.is_booked = false
      landed.stock += flight.quantity
    }
  }

  landed.to_fly_in()
}

fn Model.needed_by(self) -> Deadline? {
  if @to_fly_in() == 0 { return none }
  weeks_from_now = try @balances(essential, true).find_where(balance => balance < 0)
  if weeks_from_now == 0 { :now } else { :sunday(date_of((@today / 7 + weeks_from_now) * 7 - 1)) }
}

// Lowers everyone's use together until it lasts. 240 steps are fine enough for these figures.
fn Model.allowances(self) -> List<Int> {
  is_short = not @lasts(essential, false)
  var step = if @today > @due or is_short { 240 } else { 480 }
  while not @lasts(use_at(step), is_short) { step -= 1 }
  use_at(step)
}

fn use_at(step: Int) -> List<Int> {
  [0, 1].map(who => {
    further = (normal[who] - essential[who]) * max(0, step - 240)
    (essential[who] * min(step, 240) + further + 120) / 240
  })
}

fn Model.left(self, who: Size) -> Int { max(0, @allowances()[who] - @drawn[who]) }

fn Model.take(edit self, mine: Mine, who: Size, quantity: Int) {
  @stock -= quantity
  @drawn[who] += quantity
  id = mine.last_entry()
  @taken.push(Taken { id, who, quantity })
}

fn Model.close_draws(edit self) { @taken = @taken.map(it => Taken { ..it, may_undo: false }) }

fn Model.enter(edit self, change: Int, kind: Str, who: Size? = none, note: Str = "") {
  author = if kind is "Draw" | "Draw undone" and who is some(head) {
    head_names[head]
  } else {
    "Admin"
  }

  @ledger.push(Entered { change, kind, author, who, note })
}

// What a reader sees on a line. `reader` is none for the planner.
fn Entered.words(self, reader: Size?) -> List<Text> {
  is_hidden = @kind == "Approved draw" and reader is not none and reader != @who
  department = @who.map(who => department_names[who]) else ""
  ["Diesel", department, @kind, @author, if is_hidden { "" } else { @note }]
}

// Has someone search for a piece of one of the ledger's words, which they may not be able to see.
fn Model.check_search(self, mine: Mine, edit rng: Rng) {
  word = copy @ledger[rng.below(@ledger.size)].words(none)[[0, 1, 2, 3, 4, 4, 4][rng.below(7)]]
  from = rng.below(word.size + 1)
  piece = word[from..from + rng.below(word.size - from + 1)]
  (reader, only) = (either_or_none(edit rng), either_or_none(edit rng))
  wanted = @ledger.reversed()
    .filter(it => only is none or it.who == only)
    .map(it => (it.change, it.words(reader)))
    .filter(((_, words)) => words.any(it => it.lower_ascii().contains(piece.trim().lower_ascii())))

  number = 1 + rng.below(max(1, wanted.size.ceil_div(10)))
  filter = only.map(who => "department:{mine.department(who)}") else ""
  query = Query { search: " {piece.upper_ascii()}", filter, page: number, page_size: 10 }
  client = reader.map(who => mine.head(who)) else mine.planner
  shown = client.send(Server.ledger.page(query))
  expect shown.total == wanted.size
  expect shown.rows.map(
    it => (it.change, [it.supply, it.department, it.event, it.author, it.note].list())
  ) == wanted[10 * (number - 1)..min(10 * number, wanted.size)]
}

fn either_or_none(edit rng: Rng) -> Size? {
  if rng.below(2) == 0 { none } else { rng.below(2) }
}

// ## Steps
// Each is taken on both the server and the model.

type Step =
  | draw
  | ask
  | approve
  | decline
  | withdraw
  | undo
  | count
  | deliver
  | slip
  | book
  | book_as_shown
  | rebook
  | cancel
  | land
  | sleep
  | crash

const steps: List<Step> = [
  :draw, :draw, :draw, :draw, :ask, :ask, :ask, :approve, :approve, :decline, :withdraw, :undo,
  :undo, :undo, :count, :deliver, :slip, :sleep, :sleep, :crash, :count, :slip, :book, :book,
  :book_as_shown, :rebook, :cancel, :land,
]

fn Model.take_step(edit self, edit mine: Mine, edit rng: Rng) {
  who = rng.below(2)
  left = @left(who)
  quantity = max(1, [1, left / 2, left, left + 1, left + 30, @stock, @stock + 1][rng.below(7)])
  match steps[rng.below(steps.size)] {
    :draw => @draw(mine, who, quantity)
    :ask => @ask(mine, who, quantity, "A leak in Pipe {rng.below(30)}")
    :approve => @approve_oldest(mine)
    :decline => @decline_newest(mine)
    :withdraw => @withdraw_oldest(mine, who)
    :undo => @undo(mine, who, edit rng)
    :count => @count(mine, rng.below(1_500))
    :deliver => @deliver(mine, 1 + rng.below(500))
    :slip => @slip(mine, @today + [0, 1, 7, 30, 70][rng.below(5)])
    :book => @book(mine, @flight_day(edit rng), 1 + rng.below(400))
    :book_as_shown => @book_as_shown(mine)
    :rebook => @rebook(mine, edit rng)
    :cancel => @cancel(mine, edit rng)
    :land => @land(mine, edit rng)
    :sleep => @sleep(edit mine, 1 + rng.below(6))
    :crash => {
      power_loss()
      start([])
    }
  }
}

// Returns `is_fair`, once it has checked that the server thought the same.
fn accepted(reply: Reply, is_fair: Bool) -> Bool {
  expect if is_fair { reply.status() == 200 } else { 400 <= reply.status() < 500 }
  is_fair
}

fn Mine.head(self, who: Size) -> TestClient {
  if who == 0 { @ann } else { @bo }
}

fn Mine.department(self, who: Size) -> Text {
  if who == 0 { @mill } else { @camp }
}

fn Model.draw(edit self, mine: Mine, who: Size, quantity: Int) {
  reply = mine.head(who).post_call(mine.draw(mine.department(who), quantity))
  if not accepted(reply, quantity <= @left(who)) { return }
  before = @allowances()
  @take(mine, who, quantity)
  @enter(-quantity, "Draw", who: who)
  expect mine.allowances() == before
}

fn Model.ask(edit self, mine: Mine, who: Size, quantity: Int, reason: Str) {
  asking = Server.requests.ask(mine.diesel, mine.department(who), quantity, reason)
  is_fair = @left(who) < quantity <= @stock and @waiting.all(it => it.who != who)
  if not accepted(mine.head(who).post_call(asking), is_fair) { return }
  id = copy mine.head(who).send(Server.requests.waiting())[0].id
  @waiting.push(Asked { id, who, quantity, reason })
}

fn Model.approve_oldest(edit self, mine: Mine) {
  oldest = copy @waiting.first() else return
  if not accepted(mine.planner.post_call(mine.approval()), oldest.quantity <= @stock) { return }
  @waiting.remove(0)
  @take(mine, oldest.who, oldest.quantity)
  @enter(-oldest.quantity, "Approved draw", who: oldest.who, note: oldest.reason)
}

fn Model.decline_newest(edit self, mine: Mine) {
  newest = @waiting.pop() else return
  mine.planner.send(Server.requests.decline(newest.id, "No"))
}

fn Model.withdraw_oldest(edit self, mine: Mine, who: Size) {
  oldest = copy @waiting.first() else return
  reply = mine.head(who).post_call(Server.requests.withdraw(oldest.id))
  if accepted(reply, oldest.who == who) { @waiting.remove(0) }
}

fn Model.undo(edit self, mine: Mine, who: Size, edit rng: Rng) {
  if @taken.is_empty() { return }
  i = max(0, @taken.size - 1 - rng.below(2))
  mistake = copy @taken[i]
  reply = mine.head(who).post_call(Server.draws.undo(mistake.id))
  if not accepted(reply, mistake.may_undo and mistake.who == who) { return }
  @stock += mistake.quantity
  @drawn[who] -= mistake.quantity
  @taken[i].may_undo = false
  @enter(mistake.quantity, "Draw undone", who: who)
}

fn Model.count(edit self, mine: Mine, counted: Int) {
  mine.recount(from: @stock, to: counted)
  @enter(counted - @stock, "Count")
  @stock = counted
  @close_draws()
}

fn Model.deliver(edit self, mine: Mine, quantity: Int) {
  mine.planner.send(Server.supplies.receive(mine.diesel, quantity, "A pipe load"))
  @stock += quantity
  @enter(quantity, "Delivery", note: "A pipe load")
}

fn Model.slip(edit self, mine: Mine, due: Int) {
  if due != @due { move_ship(mine.planner, "{date_of(due)}") }
  @due = due
}

fn Model.flight_day(self, edit rng: Rng) -> Int {
  @today + [-1, 0, 1, 6, 7, rng.below(80)][rng.below(6)]
}

fn Model.recent_flight(self, edit rng: Rng) -> Int? {
  if @flights.is_empty() { none } else { max(0, @flights.size - 1 - rng.below(3)) }
}

fn Model.book(edit self, mine: Mine, on_day: Int, quantity: Int) {
  wanted = plan("{date_of(on_day)}", [(mine.diesel, quantity)])
  previewed = mine.planner.send(Server.flights.preview(none, wanted))
  if on_day < @today {
    expect mine.planner.send(Server.flights.book(wanted)) fails e and e.kind is :invalid
    return
  }

  @flights.push(Flown { id: mine.planner.send(Server.flights.book(wanted)), day: on_day, quantity })
  expect previewed == [mine.outlook()]
}

fn Model.book_as_shown(edit self, mine: Mine) {
  shown = mine.outlook()
  some(:sunday(date)) = shown.needed_by else return
  @book(mine, time.days_between(date_of(0), date), shown.to_fly_in)
  expect mine.allowances() == essential
}

fn Model.rebook(edit self, mine: Mine, edit rng: Rng) {
  i = @recent_flight(edit rng) else return
  moved = Flown { ..@flights[i], day: @flight_day(edit rng), quantity: 1 + rng.below(400) }
  wanted = plan("{date_of(moved.day)}", [(mine.diesel, moved.quantity)])
  previewed = mine.planner.send(Server.flights.preview(moved.id, wanted))
  is_fair = moved.is_booked and (moved.day >= @today or moved.day == @flights[i].day)
  if not accepted(mine.planner.post_call(change(mine, moved.id, wanted)), is_fair) { return }
  @flights[i] = moved
  expect previewed == [mine.outlook()]
}

fn Model.cancel(edit self, mine: Mine, edit rng: Rng) {
  i = @recent_flight(edit rng) else return
  previewed = mine.planner.send(Server.flights.preview(@flights[i].id, none))
  reply = mine.planner.post_call(cancellation(mine, @flights[i].id))
  if not accepted(reply, @flights[i].is_booked) { return }
  @flights[i].is_booked = false
  expect previewed == [mine.outlook()]
}

fn Model.land(edit self, mine: Mine, edit rng: Rng) {
  i = @recent_flight(edit rng) else return
  came = [0, @flights[i].quantity, rng.below(500)][rng.below(3)]
  reply = mine.planner.post_call(landing(mine, @flights[i].id, [(mine.diesel, came)]))
  if not accepted(reply, @flights[i].is_booked) { return }
  @flights[i].is_booked = false
  @stock += came
  date = zone.format("%-d %b %Y", date_of(@flights[i].day).start_of_day())
  if came > 0 { @enter(came, "Delivery", note: "By the flight of {date}") }
}

fn Model.sleep(edit self, edit mine: Mine, days: Int) {
  move_clock(day * days)
  mine.sign_in_again()
  if (@today + days) / 7 > @today / 7 {
    @drawn = [0, 0]
    @close_draws()
  }

  @today += days
}

test "the server agrees with a plain model of the mine" (seed: u64) with scenarios {
  set_time_limit(5m)
  play(() => {
    var mine = small_mine(), model = Model {}, rng = random.new(seed)
    for _ in 0..170 {
      model.take_step(edit mine, edit rng)
      shown = mine.outlook()
      expect shown.stock == model.stock
      expect shown.to_fly_in == model.to_fly_in() and shown.needed_by == model.needed_by()
      expect shown.to_arrange == model.to_arrange()
      expect (shown.standing is :short) == (model.to_fly_in() > 0)
      expect (shown.standing is :relies_on_flight)
        == (model.to_fly_in() == 0 and model.to_fly_in(with_flights: false) > 0)
      expect mine.ann.send(Server.flights.booked(none)).map(it => (it.id, it.stage is :overdue))
        == model.flights
          .filter(it => it.is_booked)
          .sorted_by(it => it.day)
          .map(it => (it.id, it.day < model.today))
      expect shown.shares.map(it => (it.allowance, it.drawn, it.left))
        == [0, 1].map(who => (model.allowances()[who], model.drawn[who], model.left(who)))
      expect mine.planner.send(Server.requests.waiting()).map(it => it.id)
        == model.waiting.map(it => it.id)
      model.check_search(mine, edit rng)
    }
  })
}
