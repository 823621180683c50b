import ./order { Order, Terms }

fn State.add_order(edit self, id: Str, x: Int, rows: [Int], priority: Int = 1) {
  region = Set.of(rows.map(y => Cell { x, y }))
  terms = Terms { region, span_days: 3, priority, placed_at: Moment.epoch() }
  @orders.insert(("ann", id), Order(terms))
}

// Claims a strip over the first ten rows of some columns, each of which has its own forecast.
fn State.claim_over(edit self, id: Str, clouds_by_column: [Int], max_length: Int) -> Pass? {
  var clouds = Map<Cell, pass.Percent>()
  for x, cloud in clouds_by_column {
    for y in 0..10 { clouds[Cell { x, y }] = cloud }
  }

  at = Moment.epoch()
  assign(edit self, ("op", id), Opportunity {
    satellite: "s",
    at,
    heading: :north_south,
    max_length,
    clouds,
  })
}

fn spots(cells: [Cell]) -> List<(Int, Int)> { cells.map(cell => (Int(cell.x), Int(cell.y))) }

fn State.next_strip(edit self, clouds_by_column: [Int], max_length: Int) -> List<(Int, Int)> {
  planned = @claim_over("{@passes.size()}", clouds_by_column, max_length) else return []
  spots(planned.strip)
}

test "a strip goes where it serves the most orders" {
  var state = State {}
  state.add_order("a", 0, [0, 1, 2, 3])
  state.add_order("b", 1, [0, 1, 2, 3])
  state.add_order("c", 1, [2, 3, 4, 5])
  expect state.next_strip([0, 0], 2) == [(1, 2), (1, 3)]
}

test "priority is weighed against the forecast" {
  var state = State {}
  state.add_order("a", 0, [0])
  state.add_order("b", 1, [0], priority: 3)
  (cloud, column) = each((60, 1), (70, 0))
  expect state.next_strip([0, cloud], 5) == [(column, 0)]
}

test "finishing one order beats a small part of another" {
  var state = State {}
  state.add_order("a", 0, [0, 1, 2, 3, 4, 5])
  state.add_order("b", 1, [7])
  expect state.next_strip([0, 0], 3) == [(1, 7)]
}

test "a pass gets nothing if what's wanted is out of reach or sure to be cloudy" {
  var state = State {}
  state.add_order("a", 0, [0])
  state.add_order("b", 5, [0])
  expect state.claim_over("p", [100, 0], 5) is none and state.passes.size() == 0
}

test "a strip may cross another's cells, but isn't promised them" {
  var state = State {}
  state.add_order("a", 0, [1])
  expect state.next_strip([0], 5) == [(0, 1)]
  expect state.next_strip([0], 5) == []

  state.add_order("b", 0, [0, 1, 2])
  second = state.claim_over("second", [0], 5) else panic("two cells are on offer")
  expect spots(second.strip) == [(0, 0), (0, 1), (0, 2)]
  expect spots(second.targets) == [(0, 0), (0, 2)]
}
