// The steps that this folder's tests take on a State, with no server. Every order is Ann's.
import ../grid { Cell }
import ../order { Order }
import ../pass { Opportunity, Pass, Report }
import ../samples { column }
import ../state { State }
import ./line
import ./pricing
import ./reports
import ./workload

pub fn save_order(edit state: State, id: Str, take order: Order) {
  state.orders.insert(("ann", id), order)
}

// Claims a strip over the first ten rows of some columns, each of which has its own forecast.
pub fn claim_over(edit state: State, id: Str, clouds_by_column: [Int], max_length: Int) -> Pass? {
  var clouds = Map<Cell, pass.Percent>()
  for x, cloud in clouds_by_column {
    for y in 0..10 { clouds[Cell { x, y }] = cloud }
  }

  at = Moment.epoch()
  pricing.assign(edit state, ("op", id), Opportunity {
    satellite: "s",
    at,
    heading: :north_south,
    max_length,
    clouds,
  })
}

pub fn spots(cells: [Cell]) -> List<(Int, Int)> { cells.map(cell => (Int(cell.x), Int(cell.y))) }

pub fn next_strip(edit state: State, clouds_by_column: [Int], max_length: Int) -> List<(Int, Int)> {
  planned =
    claim_over(edit state, "{state.passes.size()}", clouds_by_column, max_length) else return []
  spots(planned.strip)
}

pub fn clear_rows(rows: [Int]) -> Report { Report { image: "i", clear: Set.of(column(0, rows)) } }

// Saves a pass that flew over these rows at the start, and reports them all clear.
pub fn see(edit state: State, rows: [Int], budget: Int = workload.usual_budget) {
  key = ("op", "{state.passes.size()}")
  (cells, at) = (column(0, rows), Moment.epoch())
  state.passes.insert(key, Pass { satellite: "s", at, strip: cells, targets: cells })
  _ = reports.settle(edit state, key, clear_rows(rows), at, budget)
}

pub fn deliver_more(edit state: State) { line.deliver(edit state, Moment.epoch(), budget: 1) }

pub fn open_count(state: State) -> Int { state.orders.count_by(it => it.is_open, true) }
