// Tests of the whole server: who may send each request, races and failures.
import tasks
import server/access_test { Customer }
import server/request_search
import server/scenarios { day, wait }
import ./samples { column }
import ./scenes { log_in, place, customer, with_server }

// Each customer orders a column of their own, so that their operator always finds work.
fn set_up_customer(name: Str) -> Customer {
  (owner, spare, pilot) = (customer(name), log_in(name), scenes.operator("{name}_pilot"))
  (small, large) = (column(name.size, [0]), column(name.size, [0, 1, 2, 3, 4]))
  _ = place(owner, small)
  open = place(owner, large).text_at("id")
  _ = scenes.move_end(owner, "/orders/{open}", Clock.now() + 30 * day)

  flown = scenes.claim_strip(pilot, small).text_at("id")
  _ = scenes.report(pilot, flown, small, image: "{name}.tif")
  _ = scenes.claim_strip(pilot, large, max_length: 1, at: Clock.now() + 20h)
  _ = scenes.claim_strip(pilot, large, max_length: 1)
  Customer {
    people: [owner, pilot],
    refused: [(owner, "/passes/*"), (pilot, "/orders/*")],
    staff: [scenes.admin()],
    staff_only: ["/members/*"],
    leavers: [(spare, spare.new_request("POST", "/logout", ""))],
  }
}

test "each route keeps customers apart" with scenarios {
  set_time_limit(5m)
  access_test.run(with_server, set_up_customer)
}

// This sends thousands of generated requests, and fails if one breaks a rule in state.stet, causes
// a panic or gets a 500.
test "no sequence of requests breaks a rule" (seed: request_search.Seed) with scenarios {
  request_search.run(with_server, seed, set_up_customer)
}

test "anyone may ask whether the server is ready" with scenarios {
  with_server(() => { expect scenarios.anonymous().get("/healthz").status() == 200 })
}

// This runs many times, each with a different fault: a crash, a power loss, a full disk or a failed
// sync, at each write in turn.
test "whatever fails, a report is credited to every order or none, and only once" with scenarios {
  set_time_limit(120s)
  with_server(() => {
    (ann, op) = (customer("ann"), scenes.operator("op"))
    paths = [[0, 1], [1, 2]].map(rows => "/orders/{place(ann, column(0, rows)).text_at("id")}")
    id = scenes.claim_strip(op, column(0, [1])).text_at("id")
    reply = simulate(() => scenes.report(op, id, column(0, [1])))

    is_saved = op.get("/passes/{id}").text_at("status") == "reported"
    if reply.end is :status(200) { expect is_saved }
    expect paths.all(path => ann.get(path).int_at("pictures.size") == if is_saved { 1 } else { 0 })

    expect scenes.report(op, id, column(0, [1])).status() == if is_saved { 409 } else { 200 }
    expect paths.all(path => ann.get(path).int_at("pictures.size") == 1)
  })
}

test "whatever fails, a claim that's sent again under its key gets one strip" with scenarios {
  set_time_limit(120s)
  with_server(() => {
    (op, region) = (scenes.operator("op").with_header("idempotency-key", "k"), column(0, [0, 1]))
    _ = place(customer("ann"), region)
    first = simulate(() => scenes.claim_strip(op, region, max_length: 1))

    again = scenes.claim_strip(op, region, max_length: 1)
    if first.end is :status(201) { expect again.body == first.body }
    expect again.status() == 201 and op.get("/passes").int_at("passes.size") == 1
  })
}

test "reports that arrive together each count once" with scenarios {
  with_server(() => {
    (ann, op) = (customer("ann"), scenes.operator("op"))
    path = "/orders/{place(ann, column(0, [0, 1])).text_at("id")}"
    ids = [0, 1].map(y => scenes.claim_strip(op, column(0, [y])).text_at("id"))
    statuses = simulate(only: [], () => {
      tasks.map_index(4, i => scenes.report(op, ids[i % 2], column(0, [i % 2])).status())
    })

    expect statuses.sorted() == [200, 200, 409, 409]
    expect ann.get(path).int_at("sources.size") == 2
  })
}

test "a removed member's orders are withdrawn, and their claims are given up" with scenarios {
  with_server(() => {
    (ann, bo, gone) = (customer("ann"), customer("bo"), scenes.operator("gone"))
    _ = place(ann, column(0, [0]))
    _ = place(bo, column(0, [1]))
    _ = scenes.claim_strip(gone, column(0, [1]))
    expect ann.delete("/me").status() == 204 and gone.delete("/me").status() == 204

    wait(1m)
    claimed = scenes.claim_strip(scenes.operator("op"), column(0, [0, 1]))
    expect scenes.cells_at(claimed, "strip") == column(0, [1])
  })
}

test "removing an operator who holds a lot of ground doesn't hold up other changes" with scenarios {
  with_server(() => {
    (ann, gone, op) = (customer("ann"), scenes.operator("gone"), scenes.operator("op"))
    strips = List.filled_by(25, x => column(x, List.filled_by(1_000, y => y)))
    for strip in strips {
      _ = place(ann, strip)
      expect scenes.claim_strip(gone, strip, max_length: 1_000).status() == 201
    }

    since = scenarios.checkpoint()
    expect gone.delete("/me").status() == 204
    wait(1m)
    for strip in strips {
      expect scenes.cells_at(scenes.claim_strip(op, strip, max_length: 1_000), "targets") == strip
    }

    // The store warns of a change that edits too many rows.
    expect not since.was_logged("make other changes wait")
  })
}
