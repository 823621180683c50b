import ../samples { column, order_for }
import ./steps { open_count, save_order, see }

test "large orders are credited in parts, even by a picture that replaces all of theirs" {
  var state = State {}
  rows = List.filled_by(50, y => y)
  for id in ["a", "b", "c", "d"] { save_order(edit state, id, order_for(column(0, rows))) }
  for y in 1..49 { see(edit state, [y]) }

  see(edit state, rows, budget: 10_000)
  expect open_count(state) == 3
}

type SmallBudget = Int where 1 <= it <= 20_000
type WideRow = Int where 0 <= it <= 15

// Names may take 600 bytes for each picture, and a cell may take 6.
fn saved_bytes(order: Order) -> Int {
  6 * order.terms.region.size + order.pictures.sum(picture => 600 + 6 * picture.cells.size)
}

test "a change reads and writes at most one order more than its budget" (
  earlier: List<WideRow>,
  cloudy: Set<WideRow>,
  budget: SmallBudget,
) {
  var state = State {}
  rows = List.filled_by(16, y => y)
  for id in 0..20 { save_order(edit state, "{id}", order_for(column(0, rows))) }
  for y in earlier { see(edit state, [y]) }

  before = state.orders.all().values()
  see(edit state, rows.filter(y => not cloudy.has(y)), budget)
  after = state.orders.all().values()
  changed = List.filled_by(20, at => at).filter(at => before[at] != after[at])
  for orders in [before, after] {
    sizes = changed.map(at => saved_bytes(orders[at]))
    expect sizes.sum() - (sizes.max() else 0) <= budget
  }
}
