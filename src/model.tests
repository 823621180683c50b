// Compares the server with a slow, plain model that's written from NOTES.md. The model keeps every
// picture for good, and tries every strip and every window of dates.
import json
import random
import server/scenarios { TestClient, kill, start, wait }
import ./grid { Cell, Heading }
import ./scenes { cells_at, customer, moment_at, operator, with_server }

// The world is two columns of three cells, and a Mask picks some of them.
const world: List<Cell> = List.filled_by(6, n => Cell { x: n / 3, y: n % 3 })
type Mask = Int where 0 <= it <= 63
type Few = Int where 1 <= it <= 3

fn picked(mask: Int) -> List<Cell> {
  world.filter(cell => (mask >> (cell.x * 3 + cell.y)) % 2 == 1)
}

// A pass that names its time flies on a tick, so pictures are often exactly a span apart. The clock
// is a minute further past its tick in each round, so the milliseconds that requests take never
// matter.
const tick = 8h
type Ticks = Int where 0 <= it <= 3

// An order's dates, in ticks from the last one. Some are refused.
type StartTicks = Int where -1 <= it <= 4
type EndTicks = Int where 0 <= it <= 24

fn ticks_from_last(ticks: Int) -> Moment { Clock.now().round_down(tick) + tick * ticks }

// One of the two customers, or one of the two operators.
type Who = Int where 0 <= it <= 1

// Somebody asks to delete one of the last few orders or passes, which may not be theirs.
type Removal = order(Who, Few) | pass(Who, Few)

// Most rounds claim a strip and report one, so that short runs finish mosaics.
data Round {
  order: (Who, Mask, Few, Few)? = none,  // its customer, cells, span in days and priority
  starts: StartTicks? = none,
  ends: EndTicks? = none,
  operator: Who = 0,
  heading: Heading = :north_south,
  out_of_reach: Mask = 0,
  overcast: Mask = 0,
  borderline: Mask = 0,  // These are only just overcast, or only just not.
  hopeless: Mask = 0,
  max_length: Few = 3,
  lead: Ticks = 1,  // With 0, the pass names no time.
  removal: Removal? = none,
  pause: Ticks = 1,
  is_report_late: Bool = false,
  reports_oldest_first: Bool = false,
  cloudy: Mask = 0,
  crashes: Bool = false,
  move: (Who, Few, EndTicks)? = none,  // who asks, for which of the last few orders, and its end
  // The customer of each order whose end has passed asks for this one.
  extension: EndTicks? = none,
}

fn Round.cloud(self, cell: Cell) -> Int {
  if picked(@hopeless).has(cell) { return 100 }
  match (picked(@overcast).has(cell), picked(@borderline).has(cell)) {
    (false, false) => 10
    (false, true) => 50
    (true, true) => 51
    (true, false) => 70
  }
}

type Rounds = List<Round> where it.size <= 12

// One cell of a picture.
data Shot { cell: Cell, pass_id: Text, at: Moment }

// `held` is what the order should show, oldest first. Worth and completion don't depend on it, and
// a partial mosaic is chosen from `credited`.
data ModelOrder {
  id: Text,
  customer: Who,
  cells: List<Cell>,
  span: Duration,
  priority: Int,
  placed_at: Moment,
  starts_at: Moment?,
  ends_at: Moment?,
  held: List<Shot> = [],
  credited: List<Shot> = [],
  dropped: List<Shot> = [],
  may_be_passed_over: List<Shot> = [],
  retired_count: Int = 0,
  is_complete: Bool = false,
  is_expired: Bool = false,
  is_deleted: Bool = false,
}

data ModelPass {
  id: Text,
  operator: Who,
  at: Moment,
  strip: List<Cell>,
  targets: List<Cell>,
  clear: List<Cell>? = none,
  is_deleted: Bool = false,
}

data Model {
  customers: List<TestClient>,
  operators: List<TestClient>,
  orders: List<ModelOrder> = [],
  passes: List<ModelPass> = [],
  missed_count: Int = 0,  // how many shots a move has brought into a window
}

fn ModelPass.saw(self, cell: Cell) -> Bool { @clear is some(cells) and cells.has(cell) }

fn ModelPass.status(self) -> Str {
  if @clear is not none {
    "reported"
  } else if Clock.now() < @at + 24h {
    "waiting"
  } else {
    "lapsed"
  }
}

fn ModelPass.is_waiting(self) -> Bool { not @is_deleted and @status() == "waiting" }

fn ModelOrder.status(self) -> Str {
  if @is_complete { "complete" } else if @is_expired { "expired" } else { "open" }
}

fn ModelOrder.is_in_window(self, at: Moment) -> Bool {
  at >= @placed_at and at >= (@starts_at else at) and at <= (@ends_at else at)
}

fn Model.missing(self, order: ModelOrder, end: Moment) -> List<Cell> {
  order.cells.filter(cell => {
    not @passes.any(flown => {
      flown.saw(cell) and order.is_in_window(flown.at) and end - order.span <= flown.at <= end
    })
  })
}

fn Model.worth(self, cell: Cell, at: Moment, cloud: Int) -> Int {
  if @passes.any(other => other.is_waiting() and other.targets.has(cell)) { return 0 }
  @orders.sum(order => {
    missing = @missing(order, at)
    if order.status() != "open" or order.is_deleted or not missing.has(cell) { return 0 }
    if not order.is_in_window(at) { return 0 }
    order.priority * 1_000_000 / missing.size * (100 - cloud)
  })
}

// Goes through the lanes from the lowest, and each lane's strips by where they end, so that the
// first of equals wins.
fn Model.best_strip(self, round: Round, at: Moment) -> List<Cell> {
  lanes = match round.heading {
    :north_south => [0, 1].map(x => world.filter(cell => cell.x == x))
    :east_west => [0, 1, 2].map(y => world.filter(cell => cell.y == y))
  }

  var best = List<Cell>(), most = 0
  for lane in lanes {
    worths = lane.map(cell => @worth(cell, at, round.cloud(cell)))
    for last in 0..lane.size {
      for first in max(last + 1 - round.max_length, 0)..=last {
        (strip, worth) = (lane[first..last + 1], worths[first..last + 1].sum())
        is_in_reach = not strip.any(cell => picked(round.out_of_reach).has(cell))
        if is_in_reach and worths[first] > 0 and worths[last] > 0 and worth > most {
          best = copy strip
          most = worth
        }
      }
    }
  }

  best
}

fn Model.place(
  edit self,
  customer: Who,
  cells: [Cell],
  span_days: Int,
  priority: Int,
  starts_at: Moment? = none,
  ends_at: Moment? = none,
) {
  reply = scenes.place(@customers[customer], cells, span_days, priority, starts_at, ends_at)
  is_refused = ends_at is some(end) and (end <= Clock.now() or end <= (starts_at else Clock.now()))
  expect reply.status() == if is_refused { 400 } else { 201 }
  if is_refused { return }

  (id, placed_at) = (reply.text_at("id"), moment_at(reply, "placed_at"))
  @orders.push(ModelOrder {
    id,
    customer,
    cells: copy cells,
    span: 24h * span_days,
    priority,
    placed_at,
    starts_at,
    ends_at,
  })
}

data Forecast is json.Json { x: Int, y: Int, cloud: Int }

fn Model.claim_strip(edit self, round: Round) {
  at = if round.lead == 0 { Clock.now() } else { ticks_from_last(round.lead) }
  strip = @best_strip(round, at)
  targets =
    strip.filter(cell => @worth(cell, at, round.cloud(cell)) > 0 and round.cloud(cell) <= 50)

  reach = world
    .filter(cell => not picked(round.out_of_reach).has(cell))
    .map(cell => Forecast { x: cell.x, y: cell.y, cloud: round.cloud(cell) })
  body = json.object()
    .put("satellite", "satellite {round.operator}")
    .put("at", if round.lead == 0 { none } else { some(at) })
    .put("heading", round.heading.name)
    .put("max_length", round.max_length)
  reply = @operators[round.operator].post("/passes", body.put("reach", reach).finish())
  expect reply.status() == if reach.is_empty() { 400 } else if strip.is_empty() { 204 } else { 201 }
  if strip.is_empty() { return }

  expect cells_at(reply, "strip") == strip and cells_at(reply, "targets") == targets
  if round.lead > 0 { expect moment_at(reply, "at") == at }
  id = reply.text_at("id")
  @passes.push(ModelPass {
    id,
    operator: round.operator,
    at: moment_at(reply, "at"),
    strip,
    targets,
  })
}

fn Model.remove(edit self, removal: Removal) {
  match removal {
    :order(who, back) => {
      edit order = @orders.get(@orders.size - back) else return
      is_allowed = order.customer == who and not order.is_deleted
      expect @customers[who].delete("/orders/{order.id}").status()
        == if is_allowed { 204 } else { 404 }
      if is_allowed { order.is_deleted = true }
    }
    :pass(who, back) => {
      edit claimed = @passes.get(@passes.size - back) else return
      is_allowed = claimed.operator == who and not claimed.is_deleted
      expect @operators[who].delete("/passes/{claimed.id}").status()
        == if is_allowed { 204 } else { 404 }
      if is_allowed { claimed.is_deleted = true }
    }
  }
}

fn Model.report(edit self, index: Int, cloudy: [Cell]) {
  flown = copy @passes[index]
  clear = flown.strip.filter(cell => not cloudy.has(cell))
  is_in_time = flown.is_waiting() and flown.at <= Clock.now()
  if is_in_time {
    expect scenes.report(@operators[1 - flown.operator], flown.id, clear).status() == 404
  }

  reply = scenes.report(@operators[flown.operator], flown.id, clear, image: "{flown.id}.tif")
  expect reply.status() == if is_in_time { 200 } else if flown.is_deleted { 404 } else { 409 }
  if not is_in_time { return }

  @passes[index].clear = clear
  for at in 0..@orders.size {
    if @orders[at].status() != "open" { continue }
    @orders[at].receive(flown, clear)
    if @passes.any(last => @missing(@orders[at], last.at).is_empty()) {
      @orders[at].finish()
    } else {
      @orders[at].drop_needless()
    }
  }
}

fn Model.move_end(edit self, who: Who, index: Int, end: Moment) {
  var order = copy (@orders.get(index) else return)
  status = if order.customer != who or order.is_deleted {
    404
  } else if end <= Clock.now() or end <= (order.starts_at else Clock.now()) {
    400
  } else if order.status() != "open" {
    409
  } else {
    200
  }

  expect scenes.move_end(@customers[who], "/orders/{order.id}", end).status() == status
  if status != 200 { return }

  // A picture serves every open order whose window it's in, whatever has become of its pass.
  before = copy order
  order.ends_at = end
  for flown in @passes.sorted_by(flown => flown.at) {
    if flown.clear is some(clear) and not before.is_in_window(flown.at) {
      order.receive(flown, clear)
    }
  }

  order.drop_needless()
  if @passes.any(last => @missing(order, last.at).is_empty()) { order.finish() }
  missed_count = order.credited.size - before.credited.size
  if before.ends_at is none or missed_count > 0 { order.may_be_passed_over += copy order.dropped }
  @missed_count += missed_count
  @orders[index] = order
}

fn ModelOrder.receive(edit self, flown: ModelPass, clear: [Cell]) {
  shots = clear
    .filter(cell => @cells.has(cell) and @is_in_window(flown.at))
    .map(cell => Shot { cell, pass_id: flown.id, at: flown.at })

  if not shots.is_empty() and @credited.any(shot => shot.at > flown.at) {
    @may_be_passed_over = @credited.filter(
      shot => shot.at >= flown.at - @span and not @held.has(shot)
    ) + @may_be_passed_over
  }

  @held = (@held + shots).sorted_by(shot => shot.at)
  @credited = (@credited + shots).sorted_by(shot => shot.at)
}

fn ModelOrder.drop_needless(edit self) {
  for cell in copy @cells {
    loop {
      shots = @held.filter(shot => shot.cell == cell)
      middle = shots.first_where(shot => is_between(shot, shots, @span)) else break
      @dropped.push(middle)
      @held.retain(shot => shot != @dropped.last())
    }
  }
}

fn is_between(shot: Shot, shots: [Shot], span: Duration) -> Bool {
  place = shots.find(shot) else return false
  shots[..place].any(older => shots[place + 1..].any(newer => newer.at - older.at <= span))
}

// Takes each cell from the newest of these that fits.
fn ModelOrder.mosaic(self, shots: [Shot], end: Moment) -> List<Shot> {
  newest = @cells.filter_map(cell => {
    shots.filter(shot => shot.cell == cell and end - @span <= shot.at <= end).pop()
  })

  shots.filter(shot => newest.has(shot))
}

fn ModelOrder.best_partial(self) -> List<Shot> {
  var best = List<Shot>()
  for last in @credited {
    rival = @mosaic(@credited, last.at)
    if rival.size >= best.size { best = rival }
  }

  best
}

// Keeps the newest mosaic.
fn ModelOrder.finish(edit self) {
  for last in @held.reversed() {
    sources = @mosaic(@held, last.at)
    if sources.size == @cells.size {
      @held.retain(shot => sources.has(shot))
      @is_complete = true
      return
    }
  }

  panic("a picture that the mosaic needs was dropped or retired")
}

fn ModelOrder.age(edit self) {
  if @status() != "open" { return }
  var now = Clock.now()
  if @ends_at is some(end) and now >= end + 24h {
    @is_expired = true
    now = end + 24h
  }

  old_shots = @held.filter(shot => now >= shot.at + @span + 24h)
  @retired_count += Set.of(old_shots.map(shot => copy shot.pass_id)).size
  @held.retain(shot => not old_shots.has(shot))
}

data Shown is json.Json {
  pass_id: Text,
  satellite: Text,
  image: Text,
  taken_at: Moment,
  cells: List<Cell>,
}

fn Model.pass(self, id: Str) -> ModelPass {
  @passes.first_where(flown => flown.id == id) else panic("there's no such pass")
}

fn Model.pictures(self, shots: [Shot]) -> List<Shown> {
  var pass_ids = shots.reversed().map(shot => copy shot.pass_id)
  pass_ids.dedup()
  pass_ids.map(id => Shown {
    pass_id: id,
    satellite: "satellite {@pass(id).operator}",
    image: "{id}.tif",
    taken_at: @pass(id).at,
    cells: shots.filter(shot => shot.pass_id == id).map(shot => shot.cell).sorted(),
  })
}

data Listed is json.Json { id: Text, status: Text }

fn listed(client: TestClient, name: Str) -> List<Listed> {
  json.try_decode<List<Listed>>(client.get("/{name}?limit=200").json_at(name))
    else panic("that isn't a list")
}

fn Model.check_lists(self, who: Who) {
  orders = @orders.filter(order => order.customer == who and not order.is_deleted)
  expect listed(@customers[who], "orders")
    == orders.map(order => Listed { id: order.id, status: order.status() })

  passes = @passes.filter(claimed => claimed.operator == who and not claimed.is_deleted)
  expect listed(@operators[who], "passes")
    == passes.map(claimed => Listed { id: claimed.id, status: claimed.status() })
}

fn Model.check_order(self, order: ModelOrder) {
  reply = @customers[order.customer].get("/orders/{order.id}")
  expect reply.status() == if order.is_deleted { 404 } else { 200 }
  if order.is_deleted { return }

  expect reply.text_at("status") == order.status()
  if order.ends_at is some(end) { expect moment_at(reply, "ends_at") == end }
  expect reply.int_at("retired_count") == order.retired_count
  is_open = order.status() == "open"
  shown = reply.json_at(if is_open { "pictures" } else { "sources" })
  shots = if order.is_expired { order.best_partial() } else { copy order.held }

  // NOTES.md lets a partial mosaic pass over a picture that was dropped before a late report or a
  // move.
  if not shots.any(shot => order.is_expired and order.may_be_passed_over.has(shot)) {
    expect json.try_decode<List<Shown>>(shown) == @pictures(shots)
  }

  if is_open {
    expect cells_at(reply, "missing") == @missing(order, Clock.now())
    return
  }

  var cells = List<Cell>(), dates = List<Moment>()
  for n in 0..reply.int_at("sources.size") {
    source = @pass(reply.text_at("sources.{n}.pass_id"))
    given = cells_at(reply, "sources.{n}.cells")
    expect given.all(cell => source.saw(cell)) and order.is_in_window(source.at)
    expect moment_at(reply, "sources.{n}.taken_at") == source.at
    cells.extend(given)
    dates.push(source.at)
  }

  expect dates.all(a => dates.all(b => a - b <= order.span))
  if order.is_complete {
    expect cells.sorted() == order.cells
    return
  }

  expect cells.sorted() == shots.map(shot => shot.cell).sorted()
  expect cells_at(reply, "missing") == order.cells.filter(cell => not cells.has(cell))
  expect moment_at(reply, "expired_at") - 24h == order.ends_at
}

// Hands the model to `check` at the end.
fn play(rounds: [Round], check: fn(Model)) {
  with_server(() => {
    var model = Model {
      customers: [customer("ann"), customer("bo")],
      operators: [operator("op"), operator("rival")],
    }

    wait(Clock.now().round_up(tick) + 1m - Clock.now())
    model.place(0, world, span_days: 2, priority: 1)
    for round in rounds {
      if round.order is some((who, mask, span_days, priority)) and mask != 0 {
        starts_at = round.starts.map(ticks => ticks_from_last(ticks))
        ends_at = round.ends.map(ticks => ticks_from_last(ticks))
        model.place(who, picked(mask), span_days, priority, starts_at, ends_at)
      }

      model.claim_strip(round)
      if round.removal is some(removal) { model.remove(removal) }
      if round.crashes { kill() }
      wait(tick * round.pause + 1m, jumps: 10)
      if round.crashes { start([]) }
      wait(3s)  // The server does what's due.
      for edit order in model.orders { order.age() }

      if not round.is_report_late {
        for n in 0..model.passes.size {
          index = if round.reports_oldest_first { n } else { model.passes.size - 1 - n }
          if model.passes[index].clear is none { model.report(index, picked(round.cloudy)) }
        }
      }

      if round.move is some((who, back, ticks)) {
        model.move_end(who, model.orders.size - back, ticks_from_last(ticks))
      }

      for index, order in copy model.orders {
        if round.extension is some(ticks) and order.ends_at is some(end) and end < Clock.now() {
          model.move_end(order.customer, index, ticks_from_last(ticks))
        }
      }

      for who in 0..2 { model.check_lists(who) }
      for order in model.orders { model.check_order(order) }
    }

    check(model)
  })
}

test "the server agrees with a plain model" (rounds: Rounds) with scenarios {
  set_time_limit(120s)
  play(rounds, _ => {})
}

test "a mosaic's pictures may be exactly a span apart, even if the last is reported late"
    with scenarios {
  spare_ticks = each(0, 1)
  rounds = [
    Round { pause: 3 },
    Round { out_of_reach: 63, pause: 2 + spare_ticks },
    Round { out_of_reach: 0b000_111, lead: 2, pause: 3, is_report_late: true },
    Round { out_of_reach: 63 },
  ]

  play(rounds, model => {
    expect model.passes[1].at - model.passes[0].at == 48h + tick * spare_ticks
    expect model.orders[0].is_complete == (spare_ticks == 0)
  })
}

// Generated runs are mostly too short for pictures to age. These last about two weeks.
fn long_run(seed: Int) -> List<Round> {
  var rng = random.new(seed), rounds = List<Round>()
  for number in 0..48 {
    order: (Who, Mask, Few, Few) =
      (rng.below(2), rng.below(64), rng.between(1, 2), rng.between(1, 3))
    (who, back) = (rng.below(2), rng.between(1, 3))
    removal: Removal = if rng.chance(0.3) { :order(who, back) } else { :pass(who, back) }
    rounds.push(Round {
      order: if rng.chance(0.25) { order } else { none },
      operator: rng.below(2),
      heading: if rng.chance(0.6) { :north_south } else { :east_west },
      out_of_reach: if rng.chance(0.3) { rng.below(64) } else { 0 },
      overcast: rng.below(64),
      borderline: rng.below(64) & rng.below(64),
      hopeless: if rng.chance(0.2) { rng.below(64) } else { 0 },
      max_length: rng.between(1, 3),
      lead: rng.between(0, 3),
      removal: if rng.chance(0.25) { removal } else { none },
      pause: rng.between(0, 2),
      is_report_late: rng.chance(0.3),
      reports_oldest_first: rng.chance(0.5),
      cloudy: rng.below(64) & rng.below(64),
      crashes: rng.chance(0.05),
    })

    // In some runs a column's ends seldom clear, so its middle is taken again and again.
    if seed >= 12 and number % 16 < 12 {
      rounds[number] = Round {
        ..rounds[number],
        heading: :north_south,
        out_of_reach: 0b111_000,
        max_length: 3,
        lead: rng.below(2),
        cloudy: 0b000_101,
      }
    }
  }

  rounds
}

test "the server agrees with the model over long, cloudy runs" with scenarios {
  set_time_limit(120s)
  play(long_run(each(0..16)), _ => {})
}

test "the server agrees with the model over long runs of orders with dates" with scenarios {
  set_time_limit(120s)
  seed = each(8..16)
  var rng = random.new(seed), rounds = long_run(seed)
  for edit round in rounds {
    if rng.chance(0.4) { round.starts = rng.between(-1, 4) }
    if rng.chance(0.9) { round.ends = rng.between(0, 24) }

    // One cell never clears, so most orders that want it run out of time.
    round.cloudy = round.cloudy | 1
  }

  play(rounds, model => { expect model.orders.any(order => order.is_expired) })
}

test "the server agrees with the model over long runs in which ends are moved" with scenarios {
  set_time_limit(120s)
  seed = each(8..16)
  var rng = random.new(seed), rounds = long_run(seed)
  for edit round in rounds {
    // More orders for the same ground draw long, prompt passes that the others miss.
    round.max_length = 3
    round.lead = min(round.lead, 1)
    if rng.chance(0.5) { round.order = (rng.below(2), 63, 1, 1) }
    if rng.chance(0.2) { round.starts = rng.between(-1, 2) }
    if rng.chance(0.7) { round.ends = rng.between(1, 4) }
    if rng.chance(0.3) {
      round.move = (rng.below(2), rng.between(1, 3), rng.between(0, 6))
    }

    if rng.chance(0.4) { round.extension = rng.between(0, 2) }
    round.cloudy = round.cloudy | 1
  }

  play(rounds, model => {
    expect model.missed_count > 0 and model.orders.any(order => order.is_expired)
  })
}
