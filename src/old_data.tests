// The server on data that only an earlier version would have saved.
import server/scenarios { day, hour, kill, minute, wait }
import ./grid { Cell }
import ./order { Picture }
import ./pass { Pass }
import ./prefilled { Delivery, Unruled, fill_almost_to_quota, region, with_saved_rows }
import ./samples { column, order_for }
import ./scenes { cells_at, claim_strip, log_in, operator, report }

fn promised(cell: Cell) -> Pass {
  Pass { satellite: "s", at: Clock.now(), strip: [cell], targets: [cell] }
}

// A pass is saved without its forecast, so this is how one that claimed at 99% cloud was saved.
test "a saved pass keeps its promises" with scenarios {
  cell = Cell { x: 1, y: 1 }
  with_saved_rows(
    :operator,
    (state, a) => {
      state.orders.insert(("ann", "1"), order_for([cell], placed_at: Clock.now()))
      state.passes.insert((a, "old"), promised(cell))
    },
    () => {
      expect cells_at(log_in("a").get("/passes/old"), "targets") == [cell]
      b = operator("b")
      expect claim_strip(b, [cell]).status() == 204

      expect log_in("a").delete("/passes/old").status() == 204
      expect claim_strip(b, [cell]).status() == 201
    },
  )
}

fn fill_past_quota(edit state: Unruled, operator_id: Str) {
  state.orders.insert(("ann", "1"), order_for(region, placed_at: Clock.now()))
  for y, id in ["reported", "deleted", "lapsed"] {
    state.passes.insert((operator_id, id), promised(region[y]))
  }

  // These fly a day later, so they're still there when the others are forgotten.
  strip = column(1, List.filled_by(1_000, y => y))
  longest = Pass { satellite: "s", at: Clock.now() + day, strip, targets: [], status: :lapsed }
  for number in 0..5_001 { state.passes.insert((operator_id, "{number}"), longest) }
}

test "an operator who's already over the quota of cells can do all but claim" with scenarios {
  set_time_limit(120s)
  with_saved_rows(:operator, fill_past_quota, () => {
    (a, b) = (log_in("a"), operator("b"))
    expect claim_strip(a, [region[3]]).status() == 409
    expect claim_strip(a, column(9, [9])).status() == 204
    expect cells_at(claim_strip(b, [region[3]]), "targets") == [region[3]]

    expect a.get("/passes").status() == 200
    expect report(a, "reported", [region[0]]).status() == 200
    expect a.delete("/passes/deleted").status() == 204

    wait(day + minute)
    expect a.get("/passes/lapsed").text_at("status") == "lapsed"

    wait(29 * day)
    again = log_in("a")
    expect again.get("/passes/lapsed").status() == 404
    expect claim_strip(again, [region[1]]).status() == 409

    // Once the rest are forgotten too, there's room.
    wait(day + minute)
    expect claim_strip(log_in("a"), [region[1]]).status() == 201
  })
}

fn fill_with_spare(edit state: Unruled, operator_id: Str) {
  fill_almost_to_quota(edit state, operator_id)
  (taken_at, cells) = (Clock.now() + 2 * hour, Set.of(column(0, [7, 8])))
  state.spares.insert("p", Picture { pass_id: "p", satellite: "s", image: "i", taken_at, cells })
}

test "a picture that an earlier version kept counts in no quota, and a move still gets it"
    with scenarios {
  set_time_limit(120s)
  with_saved_rows(:operator, fill_with_spare, () => {
    expect claim_strip(log_in("a"), region[..2]).int_at("strip.size") == 2

    bo = scenes.customer("bo")
    id = scenes.place(bo, column(0, [7]), ends_at: Clock.now() + minute).text_at("id")
    wait(3 * hour)
    moved = scenes.move_end(bo, "/orders/{id}", Clock.now() + hour)
    expect moved.text_at("sources.0.pass_id") == "p"
  })
}

fn fill_with_undated(edit state: Unruled, customer_id: Str) {
  now = Clock.now()
  for (id, rows) in [("open", column(0, [0])), ("complete", copy region)] {
    var order = order_for(region, placed_at: now)
    cells = Set.of(rows)
    order.credit(Picture { pass_id: "p", satellite: "s", image: "i", taken_at: now, cells }, now)
    state.orders.insert((customer_id, id), order)
  }
}

test "saved orders without dates show none, and never expire" with scenarios {
  with_saved_rows(:customer, fill_with_undated, () => {
    (open, complete) = (log_in("a").get("/orders/open"), log_in("a").get("/orders/complete"))
    expect open.text_at("status") == "open" and open.int_at("pictures.size") == 1
    expect complete.text_at("status") == "complete" and not complete.contains("missing")
    for name in ["starts_at", "ends_at", "expired_at"] {
      expect not open.contains(name) and not complete.contains(name)
    }

    wait(400 * day)
    expect log_in("a").get("/orders/open").text_at("status") == "open"
    expect log_in("a").get("/orders/complete").body == complete.body
  })
}

fn fill_with_early_start(edit state: Unruled, customer_id: Str) {
  starts_at = Moment.from_seconds(-62_167_219_200) - hour
  order = order_for(region, span_days: 1, placed_at: Clock.now(), starts_at: starts_at)
  state.orders.insert((customer_id, "early"), order)
}

test "a saved order that starts before the year 0000 is still served" with scenarios {
  with_saved_rows(:customer, fill_with_early_start, () => {
    (a, op) = (log_in("a"), operator("op"))
    expect scenes.move_end(a, "/orders/early", Clock.now() + hour).status() == 200
    _ = report(op, claim_strip(op, region).text_at("id"), region)
    expect a.get("/orders/early").text_at("status") == "complete"
  })
}

// Before ends could be moved, an order with no end kept nothing of a picture that it retired.
// `retire` alone still does that.
fn fill_with_retired(edit state: Unruled, customer_id: Str) {
  fill_with_undated(edit state, customer_id)
  var order = state.orders.get((customer_id, "open")) else panic("that was just saved")
  order.retire(Clock.now() + 4 * day)
  state.orders.insert((customer_id, "retired"), order)
}

test "a saved order may be given an end, unless pictures that it retired are lost" with scenarios {
  with_saved_rows(:customer, fill_with_retired, () => {
    (a, op) = (log_in("a"), operator("op"))
    before = a.get("/orders/retired").body
    refused = scenes.move_end(a, "/orders/retired", Clock.now() + hour)
    expect refused.status() == 409 and refused.contains("retired pictures")
    expect a.get("/orders/retired").body == before
    expect scenes.move_end(a, "/orders/open", Clock.now() + hour).status() == 200

    // Retiring a later picture doesn't make up for those.
    wait(2 * hour)
    _ = report(op, claim_strip(op, [region[1]]).text_at("id"), [region[1]])
    wait(5 * day)
    expect a.get("/orders/retired").int_at("retired_count") == 2
    expect scenes.move_end(a, "/orders/retired", Clock.now() + hour).status() == 409
    expect a.get("/orders/open").text_at("sources.0.pass_id") == "p"
  })
}

// Order "0" is listed for both pictures, "1" for the second alone, and "2" for neither.
fn fill_with_deliveries(edit state: Unruled, customer_id: Str) {
  now = Clock.now()
  pictures = [0, 1].map(y => {
    cells = Set.of([region[y]])
    Picture { pass_id: "p{y}", satellite: "s", image: "i", taken_at: now, cells }
  })

  for number in 0..3 {
    var order = order_for(region[..2], span_days: 1, placed_at: now)
    for picture in pictures[..number] { order.credit(picture, now) }
    state.orders.insert((customer_id, "{number}"), order)
  }

  for at, picture in pictures {
    order_keys = List.filled_by(at + 1, number => (copy customer_id, "{number}"))
    state.deliveries.insert(picture.pass_id, Delivery { picture, order_keys, due_at: now })
  }
}

test "reports that an earlier version had yet to credit reach their orders" with scenarios {
  with_saved_rows(:customer, fill_with_deliveries, () => {
    wait(5s)
    for number in 0..3 {
      expect log_in("a").get("/orders/{number}").int_at("sources.size") == 2
    }

    kill()
    expect scenarios.stored_rows("deliveries").is_empty()
      and scenarios.stored_rows("line").is_empty()
  })
}
