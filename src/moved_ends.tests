// Moving an order's end, on the whole server.
import json
import tasks
import server/scenarios { Reply, kill, start, wait }
import ./samples { column }
import ./scenes {
  cells_at, claim_strip, customer, log_in, moment_at, move_end, operator, report, with_server,
}
import ./timeline {
  claim_for, delete_pass, place_by_hour, scene_hour, sources, take_picture, wait_until,
}

test "an order whose end is moved later keeps its pictures, and draws passes up to the new end"
    with scenarios {
  with_server(() => {
    (ann, op, last) = (customer("ann"), operator("op"), column(0, [1]))
    path = place_by_hour(ann, column(0, [0, 1]), until: 10)
    placed = ann.get(path)
    a = take_picture(op, column(0, [0]), 2)
    wait_until(scene_hour(5))
    expect claim_strip(op, last, at: scene_hour(20)).status() == 204

    moved = move_end(ann, path, scene_hour(30))
    expect moved.status() == 200 and moved.body == ann.get(path).body
    for name in ["id", "placed_at", "span_days", "priority", "cells"] {
      expect moved.json_at(name) == placed.json_at(name)
    }

    expect moment_at(moved, "ends_at") == scene_hour(30) and cells_at(moved, "missing") == last
    expect moved.int_at("pictures.size") == 1 and moved.text_at("pictures.0.pass_id") == a

    claimed = claim_strip(op, last, at: scene_hour(20))
    expect claimed.status() == 201
    wait_until(scene_hour(20) + 1m)
    _ = report(op, claimed.text_at("id"), last)
    expect ann.get(path).text_at("status") == "complete"
    expect sources(ann.get(path)) == [(claimed.text_at("id"), last), (a, column(0, [0]))]
  })
}

test "an order whose end is moved earlier has nothing from a pass after it, which keeps its strip"
    with scenarios {
  with_server(() => {
    (ann, op, first, second) = (customer("ann"), operator("op"), column(1, [1]), column(5, [1]))
    path = place_by_hour(ann, first + second, until: 48)
    wait_until(scene_hour(1))
    id = claim_strip(op, first, at: scene_hour(20)).text_at("id")
    expect move_end(ann, path, scene_hour(10)).status() == 200
    kept = op.get("/passes/{id}")
    expect kept.text_at("status") == "waiting"
    expect cells_at(kept, "strip") == first and cells_at(kept, "targets") == first

    expect claim_strip(op, second, at: scene_hour(10) + 1s).status() == 204
    in_time = claim_strip(op, second, at: scene_hour(10))
    expect in_time.status() == 201
    delete_pass(op, in_time)
    wait_until(scene_hour(20) + 1m)
    expect report(op, id, first).status() == 200

    wait_until(scene_hour(33))
    expect ann.get(path).text_at("status") == "open" and ann.get(path).int_at("pictures.size") == 0
    wait_until(scene_hour(35))
    ended = ann.get(path)
    expect ended.text_at("status") == "expired" and moment_at(ended, "expired_at") == scene_hour(34)
    expect sources(ended).is_empty()
  })
}

test "an end may be moved again and outlasts a kill, but can't be moved once the order has expired"
    with scenarios {
  with_server(() => {
    ann = customer("ann")
    path = place_by_hour(ann, column(2, [2]), until: 10)
    for (at, until) in [(1, 20), (2, 60)] {
      wait_until(scene_hour(at))
      expect move_end(ann, path, scene_hour(until)).status() == 200
    }

    kill()
    start([])
    expect moment_at(ann.get("/orders"), "orders.0.ends_at") == scene_hour(60)
    wait_until(scene_hour(83))
    expect ann.get(path).text_at("status") == "open"

    wait_until(scene_hour(85))
    ended = ann.get(path)
    expect ended.text_at("status") == "expired" and moment_at(ended, "expired_at") == scene_hour(84)
    refused = move_end(ann, path, scene_hour(200))
    expect refused.status() == 409 and refused.contains("time has run out")
    expect ann.get(path).body == ended.body
  })
}

test "an order that had no end may be given one" with scenarios {
  with_server(() => {
    (ann, region) = (customer("ann"), column(3, [3]))
    path = place_by_hour(ann, region)
    wait_until(scene_hour(1))
    expect move_end(ann, path, scene_hour(5)).status() == 200

    wait_until(scene_hour(30))
    ended = ann.get(path)
    expect ended.text_at("status") == "expired" and moment_at(ended, "expired_at") == scene_hour(29)
    expect cells_at(ended, "missing") == region
  })
}

fn is_bad_time(reply: Reply) -> Bool {
  reply.status() == 400 and reply.text_at("error") == "bad_time"
}

test "a move with a bad time or a bad body changes nothing, and nor does one to the same end"
    with scenarios {
  with_server(() => {
    ann = customer("ann")
    path = place_by_hour(ann, column(0, [0]), from: 24, until: 48)
    wait_until(scene_hour(1))
    before = ann.get(path).body
    for end in [scene_hour(1) - 1m, scene_hour(24), scene_hour(1 + 367 * 24)] {
      expect is_bad_time(move_end(ann, path, end))
    }

    with_priority = json.object().put("ends_at", scene_hour(60)).put("priority", 2).finish()
    for body in [`{}`, `{"ends_at":null}`, `{"ends_at":"soon"}`, with_priority[..]] {
      expect ann.patch(path, body).status() == 400
    }

    expect ann.get(path).body == before
    expect move_end(ann, path, scene_hour(48)).status() == 200
    expect ann.get(path).body == before
  })
}

test "a new end may be 366 days from now, however long ago the order was placed" with scenarios {
  with_server(() => {
    path = place_by_hour(customer("ann"), column(0, [0]), until: 300 * 24)
    wait_until(scene_hour(200 * 24))
    ann = log_in("ann")
    expect is_bad_time(move_end(ann, path, scene_hour(567 * 24)))
    expect move_end(ann, path, scene_hour(560 * 24)).status() == 200
  })
}

test "a move is refused first for whose order it is, then for its time, and then for its status"
    with scenarios {
  with_server(() => {
    (ann, bo, op) = (customer("ann"), customer("bo"), operator("op"))
    (done, open) =
      (place_by_hour(ann, column(4, [4]), until: 48), place_by_hour(ann, column(6, [6]), until: 48))
    _ = take_picture(op, column(4, [4]), 2)
    wait_until(scene_hour(3))
    before = [done, open].map(path => copy ann.get(path).body)

    refused = move_end(ann, done, scene_hour(60))
    expect refused.status() == 409 and refused.contains("is complete")
    expect is_bad_time(move_end(ann, done, scene_hour(3) - 1m))
    for end in [scene_hour(60), scene_hour(3) - 1m] {
      expect move_end(bo, open, end).status() == 404
    }

    expect bo.patch(open, `{}`).status() == 404
    expect move_end(op, open, scene_hour(60)).status() == 403
    expect [done, open].map(path => copy ann.get(path).body) == before
  })
}

test "an order that's given an end expires with the best of the pictures that it had before"
    with scenarios {
  with_server(() => {
    (ann, op) = (customer("ann"), operator("op"))
    path = place_by_hour(ann, column(0, [0, 1, 2, 3]))
    a = take_picture(op, column(0, [0, 1]), 2)
    b = take_picture(op, column(0, [2]), 26)
    _ = take_picture(op, column(0, [3]), 40)

    // By then, none of its pictures has been retired, or one has, or all of them.
    (at, retired_count) = each((41, 0), (51, 1), (100, 3))
    wait_until(scene_hour(at))
    kill()
    start([])
    moved = move_end(ann, path, scene_hour(at + 1))
    expect moved.status() == 200 and moved.int_at("retired_count") == retired_count

    wait_until(scene_hour(at + 26))
    expect sources(ann.get(path)) == [(b, column(0, [2])), (a, column(0, [0, 1]))]
    expect cells_at(ann.get(path), "missing") == column(0, [3])
  })
}

test "an end that has passed may be moved, and the order gets the pictures that were taken since"
    with scenarios {
  with_server(() => {
    (ann, bo, op) = (customer("ann"), customer("bo"), operator("op"))
    whole = place_by_hour(ann, column(0, [0, 1]), until: 10)
    part = place_by_hour(ann, column(0, [1, 2, 3]), until: 10)
    elsewhere = place_by_hour(ann, column(1, [0]), until: 10)
    _ = place_by_hour(bo, column(0, [1, 2]))
    a = take_picture(op, column(0, [0]), 2)
    b = take_picture(op, column(0, [1]), 12)
    c = claim_for(op, column(0, [2]), scene_hour(14)).text_at("id")
    wait_until(scene_hour(15))
    expect ann.get(part).int_at("pictures.size") == 0

    done = move_end(ann, whole, scene_hour(20))
    expect done.text_at("status") == "complete" and done.body == ann.get(whole).body
    expect sources(done) == [(b, column(0, [1])), (a, column(0, [0]))]
    expect move_end(ann, elsewhere, scene_hour(20)).int_at("pictures.size") == 0
    for end in [scene_hour(30), scene_hour(20)] {
      moved = move_end(ann, part, end)
      expect moved.int_at("pictures.size") == 1 and moved.text_at("pictures.0.pass_id") == b
    }

    // This pass flew before the move, but reports after it.
    _ = report(op, c, column(0, [2]))
    wait_until(scene_hour(45))
    expect sources(ann.get(part)) == [(c, column(0, [2])), (b, column(0, [1]))]
  })
}

test "a report that races with moves of a passed end is credited once" with scenarios {
  with_server(() => {
    (ann, op) = (customer("ann"), operator("op"))
    path = place_by_hour(ann, column(0, [0, 1]), until: 1)
    _ = place_by_hour(customer("bo"), column(0, [0]))
    id = claim_for(op, column(0, [0]), scene_hour(2)).text_at("id")
    wait_until(scene_hour(3))
    reporter = each(0..3)
    statuses = simulate(only: [], () => {
      tasks.map_index(3, i => {
        if i == reporter { return report(op, id, column(0, [0])).status() }
        move_end(ann, path, scene_hour(10 + i)).status()
      })
    })

    expect statuses == [200, 200, 200]
    expect ann.get(path).int_at("pictures.size") == 1
  })
}

test "whatever fails, a last-moment move is saved with its pictures, or the order expires on time"
    with scenarios {
  set_time_limit(120s)
  with_server(() => {
    (ann, op) = (customer("ann"), operator("op"))
    path = place_by_hour(ann, column(0, [0, 1]), until: 1)
    _ = place_by_hour(ann, column(0, [0]))
    _ = take_picture(op, column(0, [0]), 2)
    wait_until(scene_hour(25) - each(1s, 0s))
    reply = simulate(() => move_end(ann, path, scene_hour(30)))

    wait(2m)
    order = ann.get(path)
    if reply.end is :status(200) or order.text_at("status") == "open" {
      expect moment_at(order, "ends_at") == scene_hour(30) and order.int_at("pictures.size") == 1
    } else {
      expect moment_at(order, "ends_at") == scene_hour(1)
        and moment_at(order, "expired_at") == scene_hour(25)
      expect sources(order).is_empty()
    }
  })
}

test "a missed picture outlasts its pass and its operator, but only while an order could get it"
    with scenarios {
  with_server(() => {
    (ann, op, region) = (customer("ann"), operator("op"), column(0, [0]))
    path = place_by_hour(ann, region, until: 10)
    _ = place_by_hour(customer("bo"), column(0, [0, 1]))
    ids = [take_picture(op, region, 11), take_picture(op, column(0, [1]), 12)]
    if each(false, true) {
      expect op.call("DELETE", "/me", `{"password":"op password"}`).status() == 204
    } else {
      for id in ids { expect op.delete("/passes/{id}").status() == 204 }
    }

    wait(1m)
    kill()
    expect scenarios.stored_rows("passes").is_empty() and scenarios.stored_rows("spares").size == 1
    start([])
    wait_until(scene_hour(34) - 1s)
    expect sources(move_end(ann, path, scene_hour(40))) == [(ids[0], region)]

    wait_until(scene_hour(35) + 1m)
    expect scenarios.stored_rows("spares").is_empty()
  })
}
