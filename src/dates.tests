// Orders with dates, on the whole server. Each is placed shortly before hour 0.
import json
import tasks
import time
import server/scenarios { Reply, TestClient, kill, start, wait }
import ./grid { Cell }
import ./samples { column }
import ./scenes {
  cells_at, claim_strip, customer, log_in, moment_at, move_end, operator, report, with_server,
}

// A scene begins an hour before hour 0.
fn hour(number: Int) -> Moment {
  (time.parse("2027-03-01T10:00:00Z") else panic("that's a time")) + 1h * number
}

fn wait_until(moment: Moment) {
  expect Clock.now() <= moment
  wait(moment - Clock.now())
}

// Places an order with a span of one day, and returns its path.
fn place(
  client: TestClient,
  cells: [Cell],
  from: Int? = none,
  until: Int? = none,
  priority: Int = 1,
) -> Text {
  placed = scenes.place(client, cells, 1, priority, from.map(hour), until.map(hour))
  "/orders/{placed.text_at("id")}"
}

// Claims these cells an hour before the pass flies.
fn claim_for(op: TestClient, cells: [Cell], at: Moment) -> Reply {
  if Clock.now() < at - 1h { wait_until(at - 1h) }
  claim_strip(op, cells, at: at)
}

// Claims just these cells for an hour, reports them clear a minute after it, and returns the pass's
// id.
fn picture(op: TestClient, cells: [Cell], at: Int) -> Text {
  id = claim_for(op, cells, hour(at)).text_at("id")
  wait_until(hour(at) + 1m)
  expect report(op, id, cells).status() == 200
  id
}

fn sources(order: Reply) -> List<(Text, List<Cell>)> {
  List.filled_by(order.int_at("sources.size"), at => {
    (order.text_at("sources.{at}.pass_id"), cells_at(order, "sources.{at}.cells"))
  })
}

fn delete_pass(op: TestClient, claimed: Reply) {
  expect op.delete("/passes/{claimed.text_at("id")}").status() == 204
}

test "an order draws passes from the start of its window to the end, and takes a late report"
    with scenarios {
  with_server(() => {
    (ann, op, region) = (customer("ann"), operator("op"), column(1, [1]))
    path = place(ann, region, from: 24, until: 48)
    expect claim_for(op, region, hour(24) - 1s).status() == 204
    first = claim_for(op, region, hour(24))
    expect first.status() == 201
    delete_pass(op, first)

    expect claim_for(op, region, hour(48) + 1s).status() == 204
    last = claim_for(op, region, hour(48))
    expect last.status() == 201
    wait_until(hour(71))
    expect report(op, last.text_at("id"), region).status() == 200
    done = ann.get(path)
    expect done.text_at("status") == "complete"

    wait_until(hour(100))
    expect ann.get(path).body == done.body
  })
}

test "a picture serves only the orders whose window it was taken in" with scenarios {
  with_server(() => {
    (ann, op, region) = (customer("ann"), operator("op"), column(1, [1]))
    (p, q, r) = (place(ann, region), place(ann, region, from: 24), place(ann, region, until: 11))
    id = claim_for(op, region, hour(12)).text_at("id")
    wait_until(hour(25))
    _ = report(op, id, region)
    expect ann.get(p).text_at("status") == "complete"
    for order in [ann.get(q), ann.get(r)] {
      expect order.text_at("status") == "open" and order.int_at("pictures.size") == 0
    }

    wait_until(hour(36))
    ended = ann.get(r)
    expect ended.text_at("status") == "expired" and moment_at(ended, "expired_at") == hour(35)
    expect sources(ended).is_empty() and cells_at(ended, "missing") == region
    expect ann.get(q).text_at("status") == "open"
  })
}

test "an order outweighs no other before its window" with scenarios {
  with_server(() => {
    (ann, op, later, undated) = (customer("ann"), operator("op"), column(0, [0]), column(5, [0]))
    _ = place(ann, later, from: 48, priority: 10)
    _ = place(ann, undated)
    early = claim_for(op, later + undated, hour(2))
    expect cells_at(early, "strip") == undated
    delete_pass(op, early)
    expect cells_at(claim_for(op, later + undated, hour(48)), "strip") == later
  })
}

test "an expired order's sources may have been retired, and outlast their passes" with scenarios {
  with_server(() => {
    (ann, op) = (customer("ann"), operator("op"))
    path = place(ann, column(0, [0, 1, 2, 3]), until: 240)
    a = picture(op, column(0, [0, 1]), 2)
    b = picture(op, column(0, [2]), 26)
    c = picture(op, column(0, [3]), 230)
    wait_until(hour(263))
    open = ann.get(path)
    expect open.text_at("status") == "open" and open.int_at("retired_count") == 2
    expect open.int_at("pictures.size") == 1 and open.text_at("pictures.0.pass_id") == c
    expect not open.contains("sources") and not open.contains("expired_at")

    wait_until(hour(265))
    ended = ann.get(path)
    expect ended.text_at("status") == "expired" and ended.int_at("retired_count") == 2
    expect sources(ended) == [(b, column(0, [2])), (a, column(0, [0, 1]))]
    expect cells_at(ended, "missing") == column(0, [3])
    expect not ended.contains("pictures") and not ended.contains("completed_at")
    expect claim_strip(op, column(0, [0, 1, 2, 3])).status() == 204

    kill()
    start([])
    expect ann.get(path).body == ended.body
    wait_until(hour(1_100))
    expect log_in("op").get("/passes").int_at("passes.size") == 0
    expect log_in("ann").get(path).body == ended.body
  })
}

test "a late report counts towards the best mosaic, and of equal ones the latest wins"
    with scenarios {
  with_server(() => {
    (ann, op) = (customer("ann"), operator("op"))
    first = place(ann, column(0, [0, 1, 2, 3]), until: 32)
    second = place(ann, column(7, [0, 1]), until: 32)
    a = picture(op, column(0, [0, 1]), 2)
    _ = picture(op, column(7, [0]), 3)
    c = claim_for(op, column(0, [2]), hour(22)).text_at("id")
    d = picture(op, column(7, [1]), 30)
    _ = picture(op, column(0, [3]), 32)
    wait_until(hour(45))
    _ = report(op, c, column(0, [2]))

    wait_until(hour(57))
    expect [first, second].all(path => ann.get(path).text_at("status") == "expired")
    expect sources(ann.get(first)) == [(c, column(0, [2])), (a, column(0, [0, 1]))]
    expect cells_at(ann.get(first), "missing") == column(0, [3])
    expect sources(ann.get(second)) == [(d, column(7, [1]))]
    expect cells_at(ann.get(second), "missing") == column(7, [0])
  })
}

test "an order counts towards the quota before its window, and not once it has expired"
    with scenarios {
  with_server(() => {
    (ann, bo, large) = (customer("ann"), customer("bo"), column(0, List.filled_by(2_500, y => y)))
    path = place(ann, large, until: 1)
    for _ in 1..40 { _ = place(ann, large, from: 500) }
    wait_until(hour(24))
    expect scenes.place(ann, column(1, [0])).status() == 409

    kill()
    wait_until(hour(26))
    start([])
    wait(5s)
    list = ann.get("/orders")
    expect List.filled_by(40, at => list.text_at("orders.{at}.status")).find("open") == 1
    expect list.body.count(`"status":"expired"`) == 1
    expect moment_at(list, "orders.0.expired_at") == hour(25)
    expect moment_at(ann.get(path), "expired_at") == hour(25)
    expect scenes.place(ann, column(1, [0])).status() == 201

    expect bo.get(path).status() == 404 and bo.delete(path).status() == 404
    expect ann.delete(path).status() == 204
  })
}

test "whatever fails, an order is completed by a last report just when that's saved"
    with scenarios {
  set_time_limit(120s)
  with_server(() => {
    (ann, op, region) = (customer("ann"), operator("op"), column(0, [0, 1]))
    path = place(ann, region, until: 2)
    first = picture(op, column(0, [0]), 1)
    last = claim_for(op, column(0, [1]), hour(2)).text_at("id")
    wait_until(hour(26) - each(1s, 1ms, 0s))
    statuses = simulate(() => tasks.map_index(2, _ => report(op, last, column(0, [1])).end))

    wait(2m)
    is_saved = op.get("/passes/{last}").text_at("status") == "reported"
    if statuses.any(end => end is :status(200)) { expect is_saved }
    order = ann.get(path)
    expect order.text_at("status") == if is_saved { "complete" } else { "expired" }
    expect sources(order).map(source => copy source.0)
      == if is_saved { [last, first] } else { [first] }
  })
}

test "an order whose end is moved later keeps its pictures, and draws passes up to the new end"
    with scenarios {
  with_server(() => {
    (ann, op, last) = (customer("ann"), operator("op"), column(0, [1]))
    path = place(ann, column(0, [0, 1]), until: 10)
    placed = ann.get(path)
    a = picture(op, column(0, [0]), 2)
    wait_until(hour(5))
    expect claim_strip(op, last, at: hour(20)).status() == 204

    moved = move_end(ann, path, hour(30))
    expect moved.status() == 200 and moved.body == ann.get(path).body
    for name in ["id", "placed_at", "span_days", "priority", "cells"] {
      expect moved.json_at(name) == placed.json_at(name)
    }

    expect moment_at(moved, "ends_at") == hour(30) and cells_at(moved, "missing") == last
    expect moved.int_at("pictures.size") == 1 and moved.text_at("pictures.0.pass_id") == a

    claimed = claim_strip(op, last, at: hour(20))
    expect claimed.status() == 201
    wait_until(hour(20) + 1m)
    _ = report(op, claimed.text_at("id"), last)
    expect ann.get(path).text_at("status") == "complete"
    expect sources(ann.get(path)) == [(claimed.text_at("id"), last), (a, column(0, [0]))]
  })
}

test "an order whose end is moved earlier has nothing from a pass after it, which keeps its strip"
    with scenarios {
  with_server(() => {
    (ann, op, first, second) = (customer("ann"), operator("op"), column(1, [1]), column(5, [1]))
    path = place(ann, first + second, until: 48)
    wait_until(hour(1))
    id = claim_strip(op, first, at: hour(20)).text_at("id")
    expect move_end(ann, path, hour(10)).status() == 200
    kept = op.get("/passes/{id}")
    expect kept.text_at("status") == "waiting"
    expect cells_at(kept, "strip") == first and cells_at(kept, "targets") == first

    expect claim_strip(op, second, at: hour(10) + 1s).status() == 204
    in_time = claim_strip(op, second, at: hour(10))
    expect in_time.status() == 201
    delete_pass(op, in_time)
    wait_until(hour(20) + 1m)
    expect report(op, id, first).status() == 200

    wait_until(hour(33))
    expect ann.get(path).text_at("status") == "open" and ann.get(path).int_at("pictures.size") == 0
    wait_until(hour(35))
    ended = ann.get(path)
    expect ended.text_at("status") == "expired" and moment_at(ended, "expired_at") == hour(34)
    expect sources(ended).is_empty()
  })
}

test "an end may be moved again and outlasts a kill, but can't be moved once the order has expired"
    with scenarios {
  with_server(() => {
    ann = customer("ann")
    path = place(ann, column(2, [2]), until: 10)
    for (at, until) in [(1, 20), (2, 60)] {
      wait_until(hour(at))
      expect move_end(ann, path, hour(until)).status() == 200
    }

    kill()
    start([])
    expect moment_at(ann.get("/orders"), "orders.0.ends_at") == hour(60)
    wait_until(hour(83))
    expect ann.get(path).text_at("status") == "open"

    wait_until(hour(85))
    ended = ann.get(path)
    expect ended.text_at("status") == "expired" and moment_at(ended, "expired_at") == hour(84)
    refused = move_end(ann, path, hour(200))
    expect refused.status() == 409 and refused.contains("time has run out")
    expect ann.get(path).body == ended.body
  })
}

test "an order that had no end may be given one" with scenarios {
  with_server(() => {
    (ann, region) = (customer("ann"), column(3, [3]))
    path = place(ann, region)
    wait_until(hour(1))
    expect move_end(ann, path, hour(5)).status() == 200

    wait_until(hour(30))
    ended = ann.get(path)
    expect ended.text_at("status") == "expired" and moment_at(ended, "expired_at") == hour(29)
    expect cells_at(ended, "missing") == region
  })
}

fn is_bad_time(reply: Reply) -> Bool {
  reply.status() == 400 and reply.text_at("error") == "bad_time"
}

test "a move with a bad time or a bad body changes nothing, and nor does one to the same end"
    with scenarios {
  with_server(() => {
    ann = customer("ann")
    path = place(ann, column(0, [0]), from: 24, until: 48)
    wait_until(hour(1))
    before = ann.get(path).body
    for end in [hour(1) - 1m, hour(24), hour(1 + 367 * 24)] {
      expect is_bad_time(move_end(ann, path, end))
    }

    with_priority = json.object().put("ends_at", hour(60)).put("priority", 2).finish()
    for body in [`{}`, `{"ends_at":null}`, `{"ends_at":"soon"}`, with_priority[..]] {
      expect ann.patch(path, body).status() == 400
    }

    expect ann.get(path).body == before
    expect move_end(ann, path, hour(48)).status() == 200
    expect ann.get(path).body == before
  })
}

test "a new end may be 366 days from now, however long ago the order was placed" with scenarios {
  with_server(() => {
    path = place(customer("ann"), column(0, [0]), until: 300 * 24)
    wait_until(hour(200 * 24))
    ann = log_in("ann")
    expect is_bad_time(move_end(ann, path, hour(567 * 24)))
    expect move_end(ann, path, hour(560 * 24)).status() == 200
  })
}

test "a move is refused first for whose order it is, then for its time, and then for its status"
    with scenarios {
  with_server(() => {
    (ann, bo, op) = (customer("ann"), customer("bo"), operator("op"))
    (done, open) = (place(ann, column(4, [4]), until: 48), place(ann, column(6, [6]), until: 48))
    _ = picture(op, column(4, [4]), 2)
    wait_until(hour(3))
    before = [done, open].map(path => copy ann.get(path).body)

    refused = move_end(ann, done, hour(60))
    expect refused.status() == 409 and refused.contains("is complete")
    expect is_bad_time(move_end(ann, done, hour(3) - 1m))
    for end in [hour(60), hour(3) - 1m] { expect move_end(bo, open, end).status() == 404 }
    expect bo.patch(open, `{}`).status() == 404
    expect move_end(op, open, hour(60)).status() == 403
    expect [done, open].map(path => copy ann.get(path).body) == before
  })
}

test "an order that's given an end expires with the best of the pictures that it had before"
    with scenarios {
  with_server(() => {
    (ann, op) = (customer("ann"), operator("op"))
    path = place(ann, column(0, [0, 1, 2, 3]))
    a = picture(op, column(0, [0, 1]), 2)
    b = picture(op, column(0, [2]), 26)
    _ = picture(op, column(0, [3]), 40)

    // By then, none of its pictures has been retired, or one has, or all of them.
    (at, retired_count) = each((41, 0), (51, 1), (100, 3))
    wait_until(hour(at))
    kill()
    start([])
    moved = move_end(ann, path, hour(at + 1))
    expect moved.status() == 200 and moved.int_at("retired_count") == retired_count

    wait_until(hour(at + 26))
    expect sources(ann.get(path)) == [(b, column(0, [2])), (a, column(0, [0, 1]))]
    expect cells_at(ann.get(path), "missing") == column(0, [3])
  })
}

test "an end that has passed may be moved, and the order gets the pictures that were taken since"
    with scenarios {
  with_server(() => {
    (ann, bo, op) = (customer("ann"), customer("bo"), operator("op"))
    whole = place(ann, column(0, [0, 1]), until: 10)
    part = place(ann, column(0, [1, 2, 3]), until: 10)
    elsewhere = place(ann, column(1, [0]), until: 10)
    _ = place(bo, column(0, [1, 2]))
    a = picture(op, column(0, [0]), 2)
    b = picture(op, column(0, [1]), 12)
    c = claim_for(op, column(0, [2]), hour(14)).text_at("id")
    wait_until(hour(15))
    expect ann.get(part).int_at("pictures.size") == 0

    done = move_end(ann, whole, hour(20))
    expect done.text_at("status") == "complete" and done.body == ann.get(whole).body
    expect sources(done) == [(b, column(0, [1])), (a, column(0, [0]))]
    expect move_end(ann, elsewhere, hour(20)).int_at("pictures.size") == 0
    for end in [hour(30), hour(20)] {
      moved = move_end(ann, part, end)
      expect moved.int_at("pictures.size") == 1 and moved.text_at("pictures.0.pass_id") == b
    }

    // This pass flew before the move, but reports after it.
    _ = report(op, c, column(0, [2]))
    wait_until(hour(45))
    expect sources(ann.get(part)) == [(c, column(0, [2])), (b, column(0, [1]))]
  })
}

test "a report that races with moves of a passed end is credited once" with scenarios {
  with_server(() => {
    (ann, op) = (customer("ann"), operator("op"))
    path = place(ann, column(0, [0, 1]), until: 1)
    _ = place(customer("bo"), column(0, [0]))
    id = claim_for(op, column(0, [0]), hour(2)).text_at("id")
    wait_until(hour(3))
    reporter = each(0..3)
    statuses = simulate(only: [], () => {
      tasks.map_index(3, i => {
        if i == reporter { return report(op, id, column(0, [0])).status() }
        move_end(ann, path, hour(10 + i)).status()
      })
    })

    expect statuses == [200, 200, 200]
    expect ann.get(path).int_at("pictures.size") == 1
  })
}

test "whatever fails, a last-moment move is saved with its pictures, or the order expires on time"
    with scenarios {
  set_time_limit(120s)
  with_server(() => {
    (ann, op) = (customer("ann"), operator("op"))
    path = place(ann, column(0, [0, 1]), until: 1)
    _ = place(ann, column(0, [0]))
    _ = picture(op, column(0, [0]), 2)
    wait_until(hour(25) - each(1s, 0s))
    reply = simulate(() => move_end(ann, path, hour(30)))

    wait(2m)
    order = ann.get(path)
    if reply.end is :status(200) or order.text_at("status") == "open" {
      expect moment_at(order, "ends_at") == hour(30) and order.int_at("pictures.size") == 1
    } else {
      expect moment_at(order, "ends_at") == hour(1) and moment_at(order, "expired_at") == hour(25)
      expect sources(order).is_empty()
    }
  })
}

test "a missed picture outlasts its pass and its operator, but only while an order could get it"
    with scenarios {
  with_server(() => {
    (ann, op, region) = (customer("ann"), operator("op"), column(0, [0]))
    path = place(ann, region, until: 10)
    _ = place(customer("bo"), column(0, [0, 1]))
    ids = [picture(op, region, 11), picture(op, column(0, [1]), 12)]
    if each(false, true) {
      expect op.call("DELETE", "/me", `{"password":"op password"}`).status() == 204
    } else {
      for id in ids { expect op.delete("/passes/{id}").status() == 204 }
    }

    wait(1m)
    kill()
    expect scenarios.stored_rows("passes").is_empty() and scenarios.stored_rows("spares").size == 1
    start([])
    wait_until(hour(34) - 1s)
    expect sources(move_end(ann, path, hour(40))) == [(ids[0], region)]

    wait_until(hour(35) + 1m)
    expect scenarios.stored_rows("spares").is_empty()
  })
}
