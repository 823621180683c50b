import ../grid { Cell }
import ../pass { Pass }
import ../samples { column, order_for }
import ./line { deliver }
import ./reports { settle }
import ./steps { clear_rows, save_order, see }

test "an order that's in line and moves its end gets each picture once" {
  var state = State {}
  for id in ["a", "b", "c", "d"] {
    ends_at = Moment.epoch() + if id == "b" { 1h } else { 9h }
    save_order(edit state, id, order_for(column(0, [0, 1, 2]), ends_at: ends_at))
  }

  // The second picture comes after b's end, so b gets it by moving.
  see(edit state, [0], budget: 1)
  key = ("op", "1")
  (cells, now) = ([Cell { x: 0, y: 1 }], Moment.epoch() + 2h)
  state.passes.insert(key, Pass { satellite: "s", at: now, strip: cells, targets: [] })
  _ = settle(edit state, key, clear_rows([1]), now, budget: 1)
  expect state.line.has(("ann", "b"))
  _ = move_end(edit state, ("ann", "b"), now + 1h, now)

  deliver(edit state, now)
  for order in state.orders.all().values() {
    expect order.pictures.map(picture => copy picture.pass_id) == ["1", "0"]
  }
}
