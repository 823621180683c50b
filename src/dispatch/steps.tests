// The steps that this folder's tests take on a State, with no server. Every order is Ann's.
import /src/grid { Cell }
import /src/order { Order }
import /src/pass { Opportunity, Pass }
import /src/state { State }
import ./pricing

pub fn save_order(edit state: State, id: Str, take order: Order) {
  state.orders.insert(("ann", id), order)
}

// Claims a strip over the first ten rows of some columns, each of which has its own forecast.
pub fn claim_over(edit state: State, id: Str, clouds_by_column: [Int], max_length: Int) -> Pass? {
  var clouds = Map<Cell, pass.Percent>()
  for x, cloud in clouds_by_column {
    for y in 0..10 { clouds[Cell { x, y }] = cloud }
  }

  at = Moment.epoch()
  pricing.assign(edit state, ("op", id), Opportunity {
    satellite: "s",
    at,
    heading: :north_south,
    max_length,
    clouds,
  })
}

pub fn spots(cells: [Cell]) -> List<(Int, Int)> { cells.map(cell => (Int(cell.x), Int(cell.y))) }

pub fn next_strip(edit state: State, clouds_by_column: [Int], max_length: Int) -> List<(Int, Int)> {
  planned =
    claim_over(edit state, "{state.passes.size()}", clouds_by_column, max_length) else return []
  spots(planned.strip)
}
