// Where passes meet orders. This is the only code that looks at every customer's orders.
import error
import ./grid { Cell }
import ./order { Order, Picture }
import ./pass { Opportunity, Pass, Report }
import ./state { Delivery, RowKey, State }
import ./strip { Worth }

// What finishing an order of priority 1 is worth. It's large so that little is lost by rounding
// when it's shared among cells.
const order_worth = 1_000_000

// How many bytes of orders one change rewrites, which takes a tenth of a second or so.
const usual_budget = 10_000_000

// Gives a pass its strip, and takes its targets off offer. Returns none if it has nothing to do.
pub fn assign(edit state: State, key: RowKey, opportunity: Opportunity) -> Pass? {
  planned = try pass.plan(opportunity, demand(state, opportunity))
  state.passes.insert(key, planned)
  planned
}

// Returns what a clear picture would be worth, for each cell that's in reach and on offer. An
// order's worth is shared among its gaps, so they count for more as it nears its end.
fn demand(state: State, opportunity: Opportunity) -> Map<Cell, Worth> {
  var worths = Map<Cell, Worth>()
  for row in state.orders.all_with_key(it => it.is_open, true) {
    order = row.value()
    gaps = order.gaps(opportunity.at)
    for cell in gaps {
      if opportunity.clouds.has(cell) {
        worths.get_or_insert(cell, 0) += order.terms.priority * order_worth / gaps.size
      }
    }
  }

  worths.retain((cell, _) => not state.is_promised(cell))

  // These have been seen clear, though some orders haven't been told yet.
  for row in state.deliveries.all() {
    picture = row.value().picture
    worths.retain((cell, _) => not picture.cells.has(cell))
  }

  worths
}

// Credits the clear cells to every open order that wants them, whether or not the strip was chosen
// for it. The pass stops waiting, so its cloudy cells are on offer again.
pub fn settle(
  edit state: State,
  key: RowKey,
  report: Report,
  now: Moment,
  budget: Int = usual_budget,
) -> Pass {
  var flown = error.found(state.passes.get(key))
  if flown.refusal(report, now) is some(refusal) { fail refusal.to_error() }
  flown.status = :reported(report)
  state.passes.put(key, flown)

  picture = Picture {
    pass_id: key.1,
    satellite: flown.satellite,
    image: report.image,
    taken_at: flown.at,
    cells: report.clear,
  }

  order_keys = orders_served(state, picture)
  deliver(edit state, Delivery { picture, order_keys, due_at: now }, now, budget)
  flown
}

// Credits orders until about `budget` bytes of them have been rewritten, and saves the rest for
// later, since one change can only write so much.
pub fn deliver(
  edit state: State,
  take delivery: Delivery,
  now: Moment,
  budget: Int = usual_budget,
) {
  var spent = 0
  while spent < budget {
    order_key = delivery.order_keys.pop() else break

    // The order may have been removed since the report.
    _ = state.orders.update(order_key, order => {
      order.credit(delivery.picture, now)
      spent += rough_bytes(order)
    })
  }

  pass_id = copy delivery.picture.pass_id
  if delivery.order_keys.is_empty() {
    state.deliveries.remove(pass_id)
  } else {
    delivery.due_at += 1ms
    state.deliveries.put(pass_id, delivery)
  }
}

fn rough_bytes(order: Order) -> Int {
  8 * order.terms.region.size + order.pictures.sum(picture => 700 + 8 * picture.cells.size)
}

// Retires an order's old pictures, but first gives them their chance with any that are on the way.
pub fn retire_pictures(edit state: State, key: RowKey, now: Moment) {
  var order = state.orders.get(key) else panic("an order that's due is there")
  for row in state.deliveries.all() {
    delivery = row.value()
    if delivery.order_keys.has(key) { order.credit(delivery.picture, now) }
  }

  order.retire(now)
  state.orders.put(key, order)
}

fn orders_served(state: State, picture: Picture) -> List<RowKey> {
  var keys = List<RowKey>()
  for row in state.orders.all_with_key(it => it.is_open, true) {
    if row.value().can_use(picture) { keys.push(row.key()) }
  }

  keys
}
