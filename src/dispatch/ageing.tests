import ../samples { column, order_for }
import ./reports { settle }
import ./steps { claim_over, clear_rows, deliver_more, open_count, save_order, see }

test "a picture isn't retired while the one that finishes its mosaic is on the way" {
  var state = State {}
  for id in ["a", "b"] { save_order(edit state, id, order_for(column(0, [0, 1]))) }
  _ = claim_over(edit state, "first", [0], 2)
  _ = settle(edit state, ("op", "first"), clear_rows([0]), Moment.epoch())
  _ = claim_over(edit state, "second", [0], 2)
  _ = settle(edit state, ("op", "second"), clear_rows([1]), Moment.epoch(), budget: 1)
  expect open_count(state) == 1

  age_order(edit state, ("ann", "a"), Moment.epoch() + 100h)
  expect open_count(state) == 0

  deliver_more(edit state)
  expect state.orders.all().values().all(order => order.pictures.size == 2)
}

test "a picture that's still on the way after a long outage is retired only once" {
  var state = State {}
  for id in ["a", "b"] { save_order(edit state, id, order_for(column(0, [0, 1, 2]))) }
  _ = claim_over(edit state, "first", [0], 3)
  _ = settle(edit state, ("op", "first"), clear_rows([0]), Moment.epoch())
  _ = claim_over(edit state, "second", [0], 3)
  _ = settle(edit state, ("op", "second"), clear_rows([1]), Moment.epoch(), budget: 1)

  later = Moment.epoch() + 100h
  for id in ["a", "b"] { age_order(edit state, ("ann", id), later) }
  deliver_more(edit state)
  age_order(edit state, ("ann", "a"), later)
  expect state.orders.all().values().map(order => order.retired_count) == [2, 2]
}

test "an order doesn't expire before it's credited with the reports that are on the way" {
  var state = State {}
  ends_at = Moment.epoch() + 1h
  for id in ["a", "b", "c"] {
    save_order(
      edit state,
      id,
      order_for(column(0, if id == "a" { [0, 1] } else { [0] }), ends_at: ends_at),
    )
  }

  see(edit state, [0], budget: 1)
  for id in ["a", "b"] { age_order(edit state, ("ann", id), ends_at + 24h) }
  ended = state.orders.all().values()
  expect ended.map(order => order.expired_at) == [ends_at + 24h, none, none]
  expect ended[0].best_partial.size == 1 and open_count(state) == 0

  for _ in 0..2 { deliver_more(edit state) }
  expect state.orders.all().values() == ended and state.deliveries.size() == 0
}
