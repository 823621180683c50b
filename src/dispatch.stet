// Where passes meet orders. This is the only code that looks at every customer's orders.
import error
import ./grid { Cell }
import ./order { Picture }
import ./pass { Opportunity, Pass, Report }
import ./state { RowKey, State }
import ./strip { Worth }

// What finishing an order of priority 1 is worth. It's large so that little is lost by rounding
// when it's shared among cells.
const order_worth = 1_000_000

// Gives a pass its strip, and takes its targets off offer. Returns none if it has nothing to do.
pub fn assign(edit state: State, key: RowKey, opportunity: Opportunity) -> Pass? {
  planned = try pass.plan(opportunity, demand(state, opportunity))
  state.passes.insert(key, planned)
  planned
}

// Returns what a clear picture would be worth, for each cell that's in reach and on offer. An
// order's worth is shared among its gaps, so they count for more as it nears its end.
fn demand(state: State, opportunity: Opportunity) -> Map<Cell, Worth> {
  var worths = Map<Cell, Worth>()
  for row in state.orders.all_with_key(it => it.is_open, true) {
    order = row.value()
    gaps = order.gaps(opportunity.at)
    for cell in gaps {
      if opportunity.clouds.has(cell) {
        worths.get_or_insert(cell, 0) += order.terms.priority * order_worth / gaps.size
      }
    }
  }

  worths.retain((cell, _) => not state.is_promised(cell))
  worths
}

// Credits the clear cells to every open order that wants them, whether or not the strip was chosen
// for it. The pass stops waiting, so its cloudy cells are on offer again.
pub fn settle(edit state: State, key: RowKey, report: Report, now: Moment) -> Pass {
  var flown = error.found(state.passes.get(key))
  if flown.refusal(report, now) is some(refusal) { fail refusal.to_error() }
  flown.status = :reported(report)
  state.passes.put(key, flown)

  picture = Picture {
    pass_id: key.1,
    satellite: flown.satellite,
    image: report.image,
    taken_at: flown.at,
    cells: report.clear,
  }

  for order_key in orders_served(state, picture) {
    _ = state.orders.update(order_key, order => order.credit(picture, now))
  }

  flown
}

fn orders_served(state: State, picture: Picture) -> List<RowKey> {
  var keys = List<RowKey>()
  for row in state.orders.all_with_key(it => it.is_open, true) {
    if row.value().can_use(picture) { keys.push(row.key()) }
  }

  keys
}
