// A full service that has to catch up: after an outage, or when all its orders expire at once.
import tasks
import server/scenarios { day, hour, kill, minute, start, wait }
import ./grid { Cell }
import ./prefilled { Unruled, region, with_saved_rows }
import ./samples { column, order_for }
import ./scenes { cells_at, claim_strip, log_in, operator, report }

const wide_region: List<Cell> = column(0, List.filled_by(50, y => y))

// One change can't credit this many. A report reaches the first of them last.
fn fill_with_ending(edit state: Unruled, customer_id: Str) {
  ends_at = Clock.now().round_down(hour) + 2 * hour
  order = order_for(wide_region, span_days: 1, placed_at: Clock.now(), ends_at: ends_at)
  for number in 0..10_000 { state.orders.insert((customer_id, "{number}"), order) }
}

fn count_orders(client: scenarios.TestClient, status: Str) -> Int {
  var from = "", count = 0
  loop {
    page = client.get("/orders?limit=200&from={from}")
    count += page.body.count("\"status\":\"{status}\"")
    if not page.contains(`"next"`) { return count }
    from = page.text_at("next")
  }
}

test "a report that's accepted at the last moment completes every order, even after an outage"
    with scenarios {
  set_time_limit(120s)
  with_saved_rows(:customer, fill_with_ending, () => {
    (op, ends_at) = (operator("op"), scenes.moment_at(log_in("a").get("/orders/0"), "ends_at"))
    id = claim_strip(op, wide_region, max_length: 50, at: ends_at).text_at("id")
    wait(ends_at + day - 1s - Clock.now())
    expect report(op, id, wide_region).status() == 200
    kill()
    expect scenarios.stored_rows("deliveries").size == 1

    wait(74 * hour)
    start([])
    wait(minute)

    // An expired order never changes, so none of these was ever shown as one.
    expect count_orders(log_in("a"), "complete") == 10_000
  })
}

test "after an outage with a backlog, orders expire or retire their pictures, and free the ground"
    with scenarios {
  set_time_limit(120s)
  with_saved_rows(:customer, fill_with_ending, () => {
    (a, op) = (log_in("a"), operator("op"))
    ends_at = scenes.moment_at(a.get("/orders/0"), "ends_at")
    expect scenes.move_end(a, "/orders/1", ends_at + 9 * day).status() == 200
    reach = wide_region.map(cell => (cell, 60))
    ids = List.filled_by(3, _ => scenes.claim_under_cloud(op, reach).text_at("id"))
    statuses = tasks.map_index(3, y => report(op, ids[y], [wide_region[y + 1]]).status())
    kill()
    expect statuses == [200, 200, 200] and scenarios.stored_rows("deliveries").size > 0

    wait(50 * hour)
    since = scenarios.checkpoint()
    start([])
    wait(10s)
    expect count_orders(a, "expired") == 9_999 and not since.was_logged("stuck")
    (ended, open) = (a.get("/orders/0"), a.get("/orders/1"))
    expect ended.int_at("sources.size") == 3 and ended.int_at("missing.size") == 47
    expect scenes.moment_at(ended, "expired_at") == ends_at + day
    expect open.int_at("pictures.size") == 0 and open.int_at("retired_count") == 3
    expect cells_at(claim_strip(op, [wide_region[1]]), "targets") == [wide_region[1]]
  })
}

test "when all the orders expire at once, that's soon over and holds up no other change"
    with scenarios {
  set_time_limit(120s)
  with_saved_rows(:customer, fill_with_ending, () => {
    (a, op, bo) = (log_in("a"), operator("op"), scenes.customer("bo"))
    ends_at = scenes.moment_at(a.get("/orders/0"), "ends_at")
    _ = report(op, claim_strip(op, region).text_at("id"), region)
    expect scenes.place(bo, region).status() == 409

    since = scenarios.checkpoint()
    wait(ends_at + day - Clock.now())
    statuses = tasks.map_index(4, y => claim_strip(op, [wide_region[y + 10]]).status())
    expect statuses == [204, 204, 204, 204]
    wait(10s)
    expect count_orders(a, "expired") == 10_000 and not since.was_logged("make other changes wait")
    expect cells_at(a.get("/orders/0"), "sources.0.cells") == region
    expect scenes.place(bo, region).status() == 201
  })
}
