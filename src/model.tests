// Compares the server with a slow, plain model that's written from NOTES.md. The model keeps every
// picture for good, and tries every strip and every window of dates.
import json
import random
import time
import server/scenarios { Reply, TestClient, kill, start, wait }
import ./grid { Cell }
import ./scenes { cells_at, customer, operator, with_server }

// The world is two columns of three cells, and a Mask picks some of them.
const world: List<Cell> = List.filled_by(6, n => Cell { x: n / 3, y: n % 3 })
type Mask = Int where 0 <= it <= 63
type Few = Int where 1 <= it <= 3

fn picked(mask: Int) -> List<Cell> {
  world.filter(cell => (mask >> (cell.x * 3 + cell.y)) % 2 == 1)
}

// A few of these never add up to whole days, where the milliseconds that requests take would
// matter.
const tick = 7h + 1m

// Most rounds claim a strip and report one, so that short runs finish mosaics.
data Round {
  order: (Mask, Few, Few)?,  // its cells, span in days and priority
  overcast: Mask,
  max_length: Few,
  lead: Few,
  pause: Few,
  is_report_late: Bool,
  cloudy: Mask,
  crashes: Bool,
}

type Rounds = List<Round> where it.size <= 12

data ModelOrder {
  id: Text,
  cells: List<Cell>,
  span: Duration,
  priority: Int,
  placed_at: Moment,
  is_complete: Bool = false,
}

data ModelPass {
  id: Text,
  at: Moment,
  strip: List<Cell>,
  targets: List<Cell>,
  clear: List<Cell>? = none,
}

data Model { orders: List<ModelOrder> = [], passes: List<ModelPass> = [] }

fn moment_at(reply: Reply, path: Str) -> Moment {
  time.parse(reply.text_at(path)) else panic("that isn't a time")
}

fn ModelPass.saw(self, cell: Cell) -> Bool { @clear is some(cells) and cells.has(cell) }
fn ModelPass.is_waiting(self) -> Bool { @clear is none and Clock.now() < @at + 24h }

fn Model.missing(self, order: ModelOrder, end: Moment) -> List<Cell> {
  earliest = max(order.placed_at, end - order.span)
  order.cells.filter(
    cell => not @passes.any(flown => flown.saw(cell) and earliest <= flown.at <= end)
  )
}

fn Model.worth(self, cell: Cell, at: Moment, cloud: Int) -> Int {
  if @passes.any(other => other.is_waiting() and other.targets.has(cell)) { return 0 }
  @orders.sum(order => {
    missing = @missing(order, at)
    if order.is_complete or not missing.has(cell) { return 0 }
    order.priority * 1_000_000 / missing.size * (100 - cloud)
  })
}

fn Model.place(edit self, client: TestClient, cells: [Cell], span_days: Int, priority: Int) {
  reply = scenes.place(client, cells, span_days, priority)
  (id, placed_at) = (reply.text_at("id"), moment_at(reply, "placed_at"))
  @orders.push(ModelOrder { id, cells: copy cells, span: 24h * span_days, priority, placed_at })
}

data Forecast is json.Json { x: Int, y: Int, cloud: Int }

fn Model.claim_strip(edit self, client: TestClient, round: Round) {
  at = Clock.now() + tick * (round.lead - 1) + 1s
  clouds = world.map(cell => if picked(round.overcast).has(cell) { 70 } else { 10 })
  worths = List.filled_by(6, n => @worth(world[n], at, clouds[n]))
  var most = 0
  for first in 0..6 {
    for last in first..min(first + round.max_length, first / 3 * 3 + 3) {
      most = max(most, worths[first..last + 1].sum())
    }
  }

  reach = List.filled_by(6, n => Forecast { x: world[n].x, y: world[n].y, cloud: clouds[n] })
  body = json.object().put("satellite", "s").put("at", at).put("max_length", round.max_length)
  reply = client.post("/passes", body.put("reach", reach).finish())
  expect reply.status() == if most == 0 { 204 } else { 201 }
  if most == 0 { return }

  (strip, targets) = (cells_at(reply, "strip"), cells_at(reply, "targets"))
  expect strip.sum(cell => worths[cell.x * 3 + cell.y]) == most
  expect targets == strip.filter(cell => worths[cell.x * 3 + cell.y] > 0)
  @passes.push(ModelPass { id: reply.text_at("id"), at: moment_at(reply, "at"), strip, targets })
}

fn Model.report(edit self, client: TestClient, index: Int, cloudy: [Cell]) {
  flown = copy @passes[index]
  clear = flown.strip.filter(cell => not cloudy.has(cell))
  is_in_time = flown.is_waiting() and flown.at <= Clock.now()
  expect scenes.report(client, flown.id, clear).status() == if is_in_time { 200 } else { 409 }
  if not is_in_time { return }

  @passes[index].clear = clear
  for at in 0..@orders.size {
    if @passes.any(last => @missing(@orders[at], last.at).is_empty()) {
      @orders[at].is_complete = true
    }
  }
}

fn Model.check_order(self, client: TestClient, order: ModelOrder) {
  reply = client.get("/orders/{order.id}")
  expect reply.text_at("status") == if order.is_complete { "complete" } else { "open" }
  if not order.is_complete {
    expect cells_at(reply, "missing") == @missing(order, Clock.now())
    return
  }

  var cells = List<Cell>(), dates = List<Moment>()
  for n in 0..reply.int_at("sources.size") {
    pass_id = reply.text_at("sources.{n}.pass_id")
    source = @passes.first_where(flown => flown.id == pass_id) else panic("there's no such pass")
    given = cells_at(reply, "sources.{n}.cells")
    expect given.all(cell => source.saw(cell)) and source.at >= order.placed_at
    expect moment_at(reply, "sources.{n}.taken_at") == source.at
    cells.extend(given)
    dates.push(source.at)
  }

  expect cells.sorted() == order.cells
  expect dates.all(a => dates.all(b => a - b <= order.span))
}

fn play(rounds: [Round]) {
  with_server(() => {
    (ann, op) = (customer("ann"), operator("op"))
    var model = Model {}
    model.place(ann, world, span_days: 2, priority: 1)
    for round in rounds {
      if round.order is some((mask, span_days, priority)) and mask != 0 {
        model.place(ann, picked(mask), span_days, priority)
      }

      model.claim_strip(op, round)
      wait(tick * (round.pause - 1) + 2s)
      if round.crashes {
        kill()
        start([])
      }

      if not round.is_report_late {
        for index in reverse 0..model.passes.size {
          if model.passes[index].clear is none { model.report(op, index, picked(round.cloudy)) }
        }
      }

      for order in model.orders { model.check_order(ann, order) }
    }
  })
}

test "the server agrees with a plain model" (rounds: Rounds) with scenarios {
  set_time_limit(120s)
  play(rounds)
}

// Generated runs are mostly too short for pictures to age. These last about two weeks.
test "the server agrees with the model over long, cloudy runs" with scenarios {
  set_time_limit(120s)
  var rng = random.new(each(0..12)), rounds = List<Round>()
  for _ in 0..48 {
    order: (Mask, Few, Few) = (rng.below(64), rng.between(1, 2), rng.between(1, 3))
    rounds.push(Round {
      order: if rng.chance(0.25) { order } else { none },
      overcast: rng.below(64),
      max_length: rng.between(1, 3),
      lead: rng.between(1, 3),
      pause: rng.between(1, 3),
      is_report_late: rng.chance(0.3),
      cloudy: rng.below(64) & rng.below(64),
      crashes: rng.chance(0.05),
    })
  }

  play(rounds)
}
