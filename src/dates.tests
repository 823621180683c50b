// An order's window and its expiry, on the whole server.
import tasks
import server/scenarios { kill, start, wait }
import ./samples { column }
import ./scenes {
  cells_at, claim_strip, customer, log_in, moment_at, operator, report, with_server,
}
import ./timeline {
  claim_for, delete_pass, place_by_hour, scene_hour, sources, take_picture, wait_until,
}

test "an order draws passes from the start of its window to the end, and takes a late report"
    with scenarios {
  with_server(() => {
    (ann, op, region) = (customer("ann"), operator("op"), column(1, [1]))
    path = place_by_hour(ann, region, from: 24, until: 48)
    expect claim_for(op, region, scene_hour(24) - 1s).status() == 204
    first = claim_for(op, region, scene_hour(24))
    expect first.status() == 201
    delete_pass(op, first)

    expect claim_for(op, region, scene_hour(48) + 1s).status() == 204
    last = claim_for(op, region, scene_hour(48))
    expect last.status() == 201
    wait_until(scene_hour(71))
    expect report(op, last.text_at("id"), region).status() == 200
    done = ann.get(path)
    expect done.text_at("status") == "complete"

    wait_until(scene_hour(100))
    expect ann.get(path).body == done.body
  })
}

test "a picture serves only the orders whose window it was taken in" with scenarios {
  with_server(() => {
    (ann, op, region) = (customer("ann"), operator("op"), column(1, [1]))
    (p, q, r) = (
      place_by_hour(ann, region),
      place_by_hour(ann, region, from: 24),
      place_by_hour(ann, region, until: 11),
    )
    id = claim_for(op, region, scene_hour(12)).text_at("id")
    wait_until(scene_hour(25))
    _ = report(op, id, region)
    expect ann.get(p).text_at("status") == "complete"
    for order in [ann.get(q), ann.get(r)] {
      expect order.text_at("status") == "open" and order.int_at("pictures.size") == 0
    }

    wait_until(scene_hour(36))
    ended = ann.get(r)
    expect ended.text_at("status") == "expired" and moment_at(ended, "expired_at") == scene_hour(35)
    expect sources(ended).is_empty() and cells_at(ended, "missing") == region
    expect ann.get(q).text_at("status") == "open"
  })
}

test "an order outweighs no other before its window" with scenarios {
  with_server(() => {
    (ann, op, later, undated) = (customer("ann"), operator("op"), column(0, [0]), column(5, [0]))
    _ = place_by_hour(ann, later, from: 48, priority: 10)
    _ = place_by_hour(ann, undated)
    early = claim_for(op, later + undated, scene_hour(2))
    expect cells_at(early, "strip") == undated
    delete_pass(op, early)
    expect cells_at(claim_for(op, later + undated, scene_hour(48)), "strip") == later
  })
}

test "an expired order's sources may have been retired, and outlast their passes" with scenarios {
  with_server(() => {
    (ann, op) = (customer("ann"), operator("op"))
    path = place_by_hour(ann, column(0, [0, 1, 2, 3]), until: 240)
    a = take_picture(op, column(0, [0, 1]), 2)
    b = take_picture(op, column(0, [2]), 26)
    c = take_picture(op, column(0, [3]), 230)
    wait_until(scene_hour(263))
    open = ann.get(path)
    expect open.text_at("status") == "open" and open.int_at("retired_count") == 2
    expect open.int_at("pictures.size") == 1 and open.text_at("pictures.0.pass_id") == c
    expect not open.contains("sources") and not open.contains("expired_at")

    wait_until(scene_hour(265))
    ended = ann.get(path)
    expect ended.text_at("status") == "expired" and ended.int_at("retired_count") == 2
    expect sources(ended) == [(b, column(0, [2])), (a, column(0, [0, 1]))]
    expect cells_at(ended, "missing") == column(0, [3])
    expect not ended.contains("pictures") and not ended.contains("completed_at")
    expect claim_strip(op, column(0, [0, 1, 2, 3])).status() == 204

    kill()
    start([])
    expect ann.get(path).body == ended.body
    wait_until(scene_hour(1_100))
    expect log_in("op").get("/passes").int_at("passes.size") == 0
    expect log_in("ann").get(path).body == ended.body
  })
}

test "a late report counts towards the best mosaic, and of equal ones the latest wins"
    with scenarios {
  with_server(() => {
    (ann, op) = (customer("ann"), operator("op"))
    first = place_by_hour(ann, column(0, [0, 1, 2, 3]), until: 32)
    second = place_by_hour(ann, column(7, [0, 1]), until: 32)
    a = take_picture(op, column(0, [0, 1]), 2)
    _ = take_picture(op, column(7, [0]), 3)
    c = claim_for(op, column(0, [2]), scene_hour(22)).text_at("id")
    d = take_picture(op, column(7, [1]), 30)
    _ = take_picture(op, column(0, [3]), 32)
    wait_until(scene_hour(45))
    _ = report(op, c, column(0, [2]))

    wait_until(scene_hour(57))
    expect [first, second].all(path => ann.get(path).text_at("status") == "expired")
    expect sources(ann.get(first)) == [(c, column(0, [2])), (a, column(0, [0, 1]))]
    expect cells_at(ann.get(first), "missing") == column(0, [3])
    expect sources(ann.get(second)) == [(d, column(7, [1]))]
    expect cells_at(ann.get(second), "missing") == column(7, [0])
  })
}

test "an order counts towards the quota before its window, and not once it has expired"
    with scenarios {
  with_server(() => {
    (ann, bo, large) = (customer("ann"), customer("bo"), column(0, List.filled_by(2_500, y => y)))
    path = place_by_hour(ann, large, until: 1)
    for _ in 1..40 { _ = place_by_hour(ann, large, from: 500) }
    wait_until(scene_hour(24))
    expect scenes.place(ann, column(1, [0])).status() == 409

    kill()
    wait_until(scene_hour(26))
    start([])
    wait(5s)
    list = ann.get("/orders")
    expect List.filled_by(40, at => list.text_at("orders.{at}.status")).find("open") == 1
    expect list.body.count(`"status":"expired"`) == 1
    expect moment_at(list, "orders.0.expired_at") == scene_hour(25)
    expect moment_at(ann.get(path), "expired_at") == scene_hour(25)
    expect scenes.place(ann, column(1, [0])).status() == 201

    expect bo.get(path).status() == 404 and bo.delete(path).status() == 404
    expect ann.delete(path).status() == 204
  })
}

test "whatever fails, an order is completed by a last report just when that's saved"
    with scenarios {
  set_time_limit(120s)
  with_server(() => {
    (ann, op, region) = (customer("ann"), operator("op"), column(0, [0, 1]))
    path = place_by_hour(ann, region, until: 2)
    first = take_picture(op, column(0, [0]), 1)
    last = claim_for(op, column(0, [1]), scene_hour(2)).text_at("id")
    wait_until(scene_hour(26) - each(1s, 1ms, 0s))
    statuses = simulate(() => tasks.map_index(2, _ => report(op, last, column(0, [1])).end))

    wait(2m)
    is_saved = op.get("/passes/{last}").text_at("status") == "reported"
    if statuses.any(end => end is :status(200)) { expect is_saved }
    order = ann.get(path)
    expect order.text_at("status") == if is_saved { "complete" } else { "expired" }
    expect sources(order).map(source => copy source.0)
      == if is_saved { [last, first] } else { [first] }
  })
}
