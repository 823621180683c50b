import server/scenarios { day }
import ./samples { column }
import ./scenes { cells_at, customer, moment_at, with_server }

test "an order keeps its terms, and counts a repeated cell once" with scenarios {
  with_server(() => {
    placed = scenes.place(customer("ann"), column(4, [7, 8, 7]), span_days: 5, priority: 2)
    expect placed.status() == 201
    expect placed.json_at("cells") == `[{"x":4,"y":7},{"x":4,"y":8}]`
    expect placed.int_at("span_days") == 5 and placed.int_at("priority") == 2
  })
}

test "an order that's sent again under its key is placed once, with a priority of 1 by default"
    with scenarios {
  with_server(() => {
    ann = customer("ann")
    keyed = ann.with_header("idempotency-key", "k")
    body = json.object().put("cells", column(0, [0, 1, 2])).put("span_days", 1).finish()
    (placed, again) = (keyed.post("/orders", body), keyed.post("/orders", body))
    expect placed.status() == 201 and placed.int_at("priority") == 1
    expect again.status() == 201 and again.body == placed.body
    expect ann.get("/orders").int_at("orders.size") == 1

    other = scenes.place(keyed, column(0, [0, 1]), span_days: 1)
    expect other.status() == 409 and other.text_at("error") == "key_reused"
  })
}

test "an order with a misspelled field is refused" with scenarios {
  with_server(() => {
    body = json.object().put("cells", column(0, [0, 1, 2])).put("span_days", 1).put("priorty", 2)
    refused = customer("ann").post("/orders", body.finish())
    expect refused.status() == 400 and refused.text_at("error") == "unknown_name"
  })
}

test "an order outside the limits is refused" with scenarios {
  with_server(() => {
    ann = customer("ann")
    for body in [
      `{"cells":[],"span_days":3}`,
      `{"cells":[{"x":0,"y":0}]}`,
      `{"cells":[{"x":-1,"y":0}],"span_days":3}`,
      `{"cells":[{"x":0,"y":1000000}],"span_days":3}`,
      `{"cells":[{"x":0,"y":0}],"span_days":0}`,
      `{"cells":[{"x":0,"y":0}],"span_days":31}`,
      `{"cells":[{"x":0,"y":0}],"span_days":3,"priority":11}`,
    ] {
      expect ann.post("/orders", body).status() == 400
    }

    expect scenes.place(ann, List.filled_by(2_501, y => Cell { x: 0, y })).status() == 400
  })
}

test "an order shows just the dates that it was given, in the list too" with scenarios {
  with_server(() => {
    (ann, now) = (customer("ann"), Clock.now())
    (starts_at, ends_at) = (each(none, some(now - 7 * day)), each(none, some(now + 1h)))
    placed = scenes.place(ann, column(0, [0]), starts_at: starts_at, ends_at: ends_at)
    expect placed.status() == 201

    shown = ann.get("/orders/{placed.text_at("id")}")
    for (reply, path) in [(placed, ""), (shown, ""), (ann.get("/orders"), "orders.0.")] {
      for (name, given) in [("starts_at", starts_at), ("ends_at", ends_at)] {
        expect reply.contains(name) == (given is not none)
        if given is some(date) { expect moment_at(reply, "{path}{name}") == date }
      }
    }
  })
}

test "an order whose dates are over, out of order or too far ahead is refused" with scenarios {
  with_server(() => {
    (ann, now) = (customer("ann"), Clock.now())
    dates: List<(Moment?, Moment?)> = [
      (none, now - 1m),
      (now - day, now - 1m),
      (now + day, now + day),
      (now + day, now + 1h),
      (now + 367 * day, none),
      (none, now + 367 * day),
    ]

    for (starts_at, ends_at) in dates {
      reply = scenes.place(ann, column(0, [0]), starts_at: starts_at, ends_at: ends_at)
      expect reply.status() == 400 and reply.text_at("error") == "bad_time"
    }

    expect ann.post("/orders", dated_body("ends_at", "soon")).status() == 400
    expect ann.get("/orders").int_at("orders.size") == 0
  })
}

fn dated_body(name: Str, date: Str) -> Text {
  json.object().put("cells", column(0, [0])).put("span_days", 1).put(name, date).finish()
}

test "an order may start at any time since the year 0000, in any time zone" with scenarios {
  with_server(() => {
    ann = customer("ann")
    for (given, shown) in [
      ("2020-06-01T02:00:00.000001+02:00", "2020-06-01T00:00:00.000001Z"),
      ("0000-01-01T00:00:00Z", "0000-01-01T00:00:00.000Z"),
      ("0001-01-01T00:00:00+23:59", "0000-12-31T00:01:00.000Z"),
    ] {
      expect ann.post("/orders", dated_body("starts_at", given)).text_at("starts_at") == shown
    }
  })
}

test "an order that starts before the year 0000 in UTC is refused" with scenarios {
  with_server(() => {
    ann = customer("ann")
    for offset in ["+23:59", "+01:00", "+00:01"] {
      reply = ann.post("/orders", dated_body("starts_at", "0000-01-01T00:00:00{offset}"))
      expect reply.status() == 400 and reply.text_at("error") == "bad_time"
    }

    expect ann.get("/orders").int_at("orders.size") == 0
  })
}

test "a customer reads, lists and removes their own orders" with scenarios {
  with_server(() => {
    (ann, bo) = (customer("ann"), customer("bo"))
    ids = [1, 2, 3].map(x => scenes.place(ann, column(x, [0])).text_at("id"))
    expect ann.get("/orders/{ids[1]}").int_at("cells.0.x") == 2

    first_page = ann.get("/orders?limit=2")
    expect first_page.text_at("orders.0.id") == ids[0] and first_page.int_at("orders.size") == 2
    expect ann.get("/orders?from={first_page.text_at("next")}").text_at("orders.0.id") == ids[2]

    expect bo.get("/orders").int_at("orders.size") == 0
    expect bo.get("/orders/{ids[0]}").status() == 404
    expect bo.delete("/orders/{ids[0]}").status() == 404

    expect ann.delete("/orders/{ids[0]}").status() == 204
    expect ann.get("/orders/{ids[0]}").status() == 404
    expect ann.get("/orders").int_at("orders.size") == 2
  })
}

test "a mosaic fills in over two passes, and lists both as its sources" with scenarios {
  with_server(() => {
    (ann, op, region) = (customer("ann"), scenes.operator("op"), column(0, [0, 1, 2]))
    path = "/orders/{scenes.place(ann, region).text_at("id")}"
    first = scenes.claim_strip(op, region)
    _ = scenes.report(op, first.text_at("id"), column(0, [2, 0]), image: "monday.tif")
    partial = ann.get(path)
    expect partial.text_at("status") == "open" and not partial.contains("sources")
    expect cells_at(partial, "missing") == column(0, [1])
    expect cells_at(partial, "pictures.0.cells") == column(0, [0, 2])

    scenarios.wait(day)
    second = scenes.claim_strip(op, region)
    _ = scenes.report(op, second.text_at("id"), column(0, [1]), image: "tuesday.tif")
    done = ann.get(path)
    expect done.text_at("status") == "complete" and done.int_at("sources.size") == 2
    expect done.text_at("sources.0.image") == "tuesday.tif"
    expect cells_at(done, "sources.0.cells") == column(0, [1])
    expect done.text_at("sources.1.pass_id") == first.text_at("id")
    expect done.text_at("sources.1.taken_at") == first.text_at("at")
    expect done.text_at("sources.1.satellite") == "Heron"
    expect ann.get("/orders").text_at("orders.0.status") == "complete"
    expect scenes.claim_strip(op, region).status() == 204
  })
}

test "one picture serves every order that was placed before it was taken" with scenarios {
  with_server(() => {
    (ann, bo, op) = (customer("ann"), customer("bo"), scenes.operator("op"))
    anns = scenes.place(ann, column(0, [0, 1])).text_at("id")
    claimed = scenes.claim_strip(op, column(0, [0, 1]), at: Clock.now() + 1h).text_at("id")
    in_time = scenes.place(bo, column(0, [1, 2])).text_at("id")
    scenarios.wait(2h)
    too_late = scenes.place(bo, column(0, [1])).text_at("id")

    _ = scenes.report(op, claimed, column(0, [0, 1]))
    expect ann.get("/orders/{anns}").text_at("sources.0.pass_id") == claimed
    expect cells_at(bo.get("/orders/{in_time}"), "pictures.0.cells") == column(0, [1])
    expect bo.get("/orders/{too_late}").int_at("pictures.size") == 0
  })
}
