// Compares the server with a slow, plain model that's written from NOTES.md. The model keeps every
// picture for good, and tries every strip and every window of dates.
import json
import random
import time
import server/scenarios { Reply, TestClient, kill, start, wait }
import ./grid { Cell, Heading }
import ./scenes { cells_at, customer, operator, with_server }

// The world is two columns of three cells, and a Mask picks some of them.
const world: List<Cell> = List.filled_by(6, n => Cell { x: n / 3, y: n % 3 })
type Mask = Int where 0 <= it <= 63
type Few = Int where 1 <= it <= 3

fn picked(mask: Int) -> List<Cell> {
  world.filter(cell => (mask >> (cell.x * 3 + cell.y)) % 2 == 1)
}

// A few of these never add up to whole days, where the milliseconds that requests take would
// matter.
const tick = 7h + 1m

// One of the two customers, or one of the two operators.
type Who = Int where 0 <= it <= 1

// Somebody asks to delete one of the last few orders or passes, which may not be theirs.
type Removal = order(Who, Few) | pass(Who, Few)

// Most rounds claim a strip and report one, so that short runs finish mosaics.
data Round {
  order: (Who, Mask, Few, Few)? = none,  // its customer, cells, span in days and priority
  operator: Who = 0,
  heading: Heading = :north_south,
  out_of_reach: Mask = 0,
  overcast: Mask = 0,
  hopeless: Mask = 0,
  max_length: Few = 3,
  lead: Few = 1,
  removal: Removal? = none,
  pause: Few = 1,
  is_report_late: Bool = false,
  cloudy: Mask = 0,
  crashes: Bool = false,
}

fn Round.cloud(self, cell: Cell) -> Int {
  if picked(@hopeless).has(cell) { 100 } else if picked(@overcast).has(cell) { 70 } else { 10 }
}

type Rounds = List<Round> where it.size <= 12

data ModelOrder {
  id: Text,
  customer: Who,
  cells: List<Cell>,
  span: Duration,
  priority: Int,
  placed_at: Moment,
  is_complete: Bool = false,
  is_deleted: Bool = false,
}

data ModelPass {
  id: Text,
  operator: Who,
  at: Moment,
  strip: List<Cell>,
  targets: List<Cell>,
  clear: List<Cell>? = none,
  is_deleted: Bool = false,
}

data Model {
  customers: List<TestClient>,
  operators: List<TestClient>,
  orders: List<ModelOrder> = [],
  passes: List<ModelPass> = [],
}

fn moment_at(reply: Reply, path: Str) -> Moment {
  time.parse(reply.text_at(path)) else panic("that isn't a time")
}

fn ModelPass.saw(self, cell: Cell) -> Bool { @clear is some(cells) and cells.has(cell) }

fn ModelPass.status(self) -> Str {
  if @clear is not none {
    "reported"
  } else if Clock.now() < @at + 24h {
    "waiting"
  } else {
    "lapsed"
  }
}

fn ModelPass.is_waiting(self) -> Bool { not @is_deleted and @status() == "waiting" }

fn ModelOrder.status(self) -> Str {
  if @is_complete { "complete" } else { "open" }
}

fn Model.missing(self, order: ModelOrder, end: Moment) -> List<Cell> {
  earliest = max(order.placed_at, end - order.span)
  order.cells.filter(
    cell => not @passes.any(flown => flown.saw(cell) and earliest <= flown.at <= end)
  )
}

fn Model.worth(self, cell: Cell, at: Moment, cloud: Int) -> Int {
  if @passes.any(other => other.is_waiting() and other.targets.has(cell)) { return 0 }
  @orders.sum(order => {
    missing = @missing(order, at)
    if order.is_complete or order.is_deleted or not missing.has(cell) { return 0 }
    order.priority * 1_000_000 / missing.size * (100 - cloud)
  })
}

// Goes through the lanes from the lowest, and each lane's strips by where they end, so that the
// first of equals wins.
fn Model.best_strip(self, round: Round, at: Moment) -> List<Cell> {
  lanes = match round.heading {
    :north_south => [0, 1].map(x => world.filter(cell => cell.x == x))
    :east_west => [0, 1, 2].map(y => world.filter(cell => cell.y == y))
  }

  var best = List<Cell>(), most = 0
  for lane in lanes {
    worths = lane.map(cell => @worth(cell, at, round.cloud(cell)))
    for last in 0..lane.size {
      for first in max(last + 1 - round.max_length, 0)..=last {
        (strip, worth) = (lane[first..last + 1], worths[first..last + 1].sum())
        is_in_reach = not strip.any(cell => picked(round.out_of_reach).has(cell))
        if is_in_reach and worths[first] > 0 and worths[last] > 0 and worth > most {
          best = copy strip
          most = worth
        }
      }
    }
  }

  best
}

fn Model.place(edit self, customer: Who, cells: [Cell], span_days: Int, priority: Int) {
  reply = scenes.place(@customers[customer], cells, span_days, priority)
  (id, placed_at) = (reply.text_at("id"), moment_at(reply, "placed_at"))
  @orders.push(ModelOrder {
    id,
    customer,
    cells: copy cells,
    span: 24h * span_days,
    priority,
    placed_at,
  })
}

data Forecast is json.Json { x: Int, y: Int, cloud: Int }

fn Model.claim_strip(edit self, round: Round) {
  at = Clock.now() + tick * (round.lead - 1) + 1s
  strip = @best_strip(round, at)
  targets = strip.filter(cell => @worth(cell, at, round.cloud(cell)) > 0)

  reach = world
    .filter(cell => not picked(round.out_of_reach).has(cell))
    .map(cell => Forecast { x: cell.x, y: cell.y, cloud: round.cloud(cell) })
  body = json.object()
    .put("satellite", "satellite {round.operator}")
    .put("at", at)
    .put("heading", round.heading.name)
    .put("max_length", round.max_length)
  reply = @operators[round.operator].post("/passes", body.put("reach", reach).finish())
  expect reply.status() == if reach.is_empty() { 400 } else if strip.is_empty() { 204 } else { 201 }
  if strip.is_empty() { return }

  expect cells_at(reply, "strip") == strip and cells_at(reply, "targets") == targets
  id = reply.text_at("id")
  @passes.push(ModelPass {
    id,
    operator: round.operator,
    at: moment_at(reply, "at"),
    strip,
    targets,
  })
}

fn Model.remove(edit self, removal: Removal) {
  match removal {
    :order(who, back) => {
      edit order = @orders.get(@orders.size - back) else return
      is_allowed = order.customer == who and not order.is_deleted
      expect @customers[who].delete("/orders/{order.id}").status()
        == if is_allowed { 204 } else { 404 }
      if is_allowed { order.is_deleted = true }
    }
    :pass(who, back) => {
      edit claimed = @passes.get(@passes.size - back) else return
      is_allowed = claimed.operator == who and not claimed.is_deleted
      expect @operators[who].delete("/passes/{claimed.id}").status()
        == if is_allowed { 204 } else { 404 }
      if is_allowed { claimed.is_deleted = true }
    }
  }
}

fn Model.report(edit self, index: Int, cloudy: [Cell]) {
  flown = copy @passes[index]
  clear = flown.strip.filter(cell => not cloudy.has(cell))
  is_in_time = flown.is_waiting() and flown.at <= Clock.now()
  if is_in_time {
    expect scenes.report(@operators[1 - flown.operator], flown.id, clear).status() == 404
  }

  reply = scenes.report(@operators[flown.operator], flown.id, clear, image: "{flown.id}.tif")
  expect reply.status() == if is_in_time { 200 } else if flown.is_deleted { 404 } else { 409 }
  if not is_in_time { return }

  @passes[index].clear = clear
  for at in 0..@orders.size {
    if @passes.any(last => @missing(@orders[at], last.at).is_empty()) {
      @orders[at].is_complete = true
    }
  }
}

data Listed is json.Json { id: Text, status: Text }

fn listed(client: TestClient, name: Str) -> List<Listed> {
  json.try_decode<List<Listed>>(client.get("/{name}?limit=200").json_at(name))
    else panic("that isn't a list")
}

fn Model.check_lists(self, who: Who) {
  orders = @orders.filter(order => order.customer == who and not order.is_deleted)
  expect listed(@customers[who], "orders")
    == orders.map(order => Listed { id: order.id, status: order.status() })

  passes = @passes.filter(claimed => claimed.operator == who and not claimed.is_deleted)
  expect listed(@operators[who], "passes")
    == passes.map(claimed => Listed { id: claimed.id, status: claimed.status() })
}

fn Model.check_order(self, order: ModelOrder) {
  reply = @customers[order.customer].get("/orders/{order.id}")
  expect reply.status() == if order.is_deleted { 404 } else { 200 }
  if order.is_deleted { return }

  expect reply.text_at("status") == order.status()
  if not order.is_complete {
    expect cells_at(reply, "missing") == @missing(order, Clock.now())
    return
  }

  var cells = List<Cell>(), dates = List<Moment>()
  for n in 0..reply.int_at("sources.size") {
    pass_id = reply.text_at("sources.{n}.pass_id")
    source = @passes.first_where(flown => flown.id == pass_id) else panic("there's no such pass")
    given = cells_at(reply, "sources.{n}.cells")
    expect given.all(cell => source.saw(cell)) and source.at >= order.placed_at
    expect moment_at(reply, "sources.{n}.taken_at") == source.at
    cells.extend(given)
    dates.push(source.at)
  }

  expect cells.sorted() == order.cells
  expect dates.all(a => dates.all(b => a - b <= order.span))
}

fn play(rounds: [Round]) {
  with_server(() => {
    var model = Model {
      customers: [customer("ann"), customer("bo")],
      operators: [operator("op"), operator("rival")],
    }

    model.place(0, world, span_days: 2, priority: 1)
    for round in rounds {
      if round.order is some((who, mask, span_days, priority)) and mask != 0 {
        model.place(who, picked(mask), span_days, priority)
      }

      model.claim_strip(round)
      if round.removal is some(removal) { model.remove(removal) }
      wait(tick * (round.pause - 1) + 2s)
      if round.crashes {
        kill()
        start([])
      }

      if not round.is_report_late {
        for index in reverse 0..model.passes.size {
          if model.passes[index].clear is none { model.report(index, picked(round.cloudy)) }
        }
      }

      for who in 0..2 { model.check_lists(who) }
      for order in model.orders { model.check_order(order) }
    }
  })
}

test "the server agrees with a plain model" (rounds: Rounds) with scenarios {
  set_time_limit(120s)
  play(rounds)
}

// Generated runs are mostly too short for pictures to age. These last about two weeks.
test "the server agrees with the model over long, cloudy runs" with scenarios {
  set_time_limit(120s)
  var rng = random.new(each(0..12)), rounds = List<Round>()
  for _ in 0..48 {
    order: (Who, Mask, Few, Few) =
      (rng.below(2), rng.below(64), rng.between(1, 2), rng.between(1, 3))
    (who, back) = (rng.below(2), rng.between(1, 3))
    removal: Removal = if rng.chance(0.3) { :order(who, back) } else { :pass(who, back) }
    rounds.push(Round {
      order: if rng.chance(0.25) { order } else { none },
      operator: rng.below(2),
      heading: if rng.chance(0.6) { :north_south } else { :east_west },
      out_of_reach: if rng.chance(0.3) { rng.below(64) } else { 0 },
      overcast: rng.below(64),
      hopeless: if rng.chance(0.2) { rng.below(64) } else { 0 },
      max_length: rng.between(1, 3),
      lead: rng.between(1, 3),
      removal: if rng.chance(0.25) { removal } else { none },
      pause: rng.between(1, 3),
      is_report_late: rng.chance(0.3),
      cloudy: rng.below(64) & rng.below(64),
      crashes: rng.chance(0.05),
    })
  }

  play(rounds)
}
