import ../samples { column, order_for }
import ./steps { claim_over, next_strip, save_order, spots }

test "a strip goes where it serves the most orders" {
  var state = State {}
  save_order(edit state, "a", order_for(column(0, [0, 1, 2, 3])))
  save_order(edit state, "b", order_for(column(1, [0, 1, 2, 3])))
  save_order(edit state, "c", order_for(column(1, [2, 3, 4, 5])))
  expect next_strip(edit state, [0, 0], 2) == [(1, 2), (1, 3)]
}

test "priority is weighed against the forecast" {
  var state = State {}
  save_order(edit state, "a", order_for(column(0, [0])))
  save_order(edit state, "b", order_for(column(1, [0]), priority: 3))
  (cloud, x) = each((60, 1), (70, 0))
  expect next_strip(edit state, [0, cloud], 5) == [(x, 0)]
}

test "finishing one order beats a small part of another" {
  var state = State {}
  save_order(edit state, "a", order_for(column(0, [0, 1, 2, 3, 4, 5])))
  save_order(edit state, "b", order_for(column(1, [7])))
  expect next_strip(edit state, [0, 0], 3) == [(1, 7)]
}

test "shares are rounded down, so an order that divides evenly beats one that doesn't" {
  (rows, x) = each(([0, 1, 2, 3], 0), ([0, 1, 2], 1))
  var state = State {}
  save_order(edit state, "a", order_for(column(0, rows)))
  save_order(edit state, "b", order_for(column(1, [0])))
  expect next_strip(edit state, [0, 0], 5)[0] == (x, 0)
}

test "a pass gets nothing if what's wanted is out of reach or sure to be cloudy" {
  var state = State {}
  save_order(edit state, "a", order_for(column(0, [0])))
  save_order(edit state, "b", order_for(column(5, [0])))
  expect claim_over(edit state, "p", [100, 0], 5) is none and state.passes.size() == 0
}

test "a strip may cross another's cells, but isn't promised them" {
  var state = State {}
  save_order(edit state, "a", order_for(column(0, [1])))
  expect next_strip(edit state, [0], 5) == [(0, 1)]
  expect next_strip(edit state, [0], 5) == []

  save_order(edit state, "b", order_for(column(0, [0, 1, 2])))
  second = claim_over(edit state, "second", [0], 5) else panic("two cells are on offer")
  expect spots(second.strip) == [(0, 0), (0, 1), (0, 2)]
  expect spots(second.targets) == [(0, 0), (0, 2)]
}
