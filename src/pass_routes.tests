import tasks
import server/scenarios { hour, minute }
import ./samples { column }
import ./scenes { cells_at, claim_under_cloud, customer, operator, place, with_server }

test "a pass gets a strip along its heading, within its length limit" with scenarios {
  with_server(() => {
    _ = place(customer("ann"), [0, 1, 2].map(x => Cell { x, y: 5 }))
    reach = `[{"x":0,"y":5,"cloud":90},{"x":1,"y":5,"cloud":10},{"x":2,"y":5,"cloud":20}]`
    body = `{"satellite":"Heron","heading":"east_west","max_length":2,"reach":` + reach + "}"
    claimed = operator("op").post("/passes", body)
    expect claimed.status() == 201
    expect claimed.json_at("strip") == `[{"x":1,"y":5},{"x":2,"y":5}]`
  })
}

test "a pass that makes no sense is refused" with scenarios {
  with_server(() => {
    op = operator("op")
    expect scenes.claim_strip(op, []).status() == 400
    expect scenes.claim_strip(op, column(0, [0, 0])).text_at("error") == "repeated_cell"
    for max_length in [0, 1_001] {
      expect scenes.claim_strip(op, column(0, [0]), max_length).status() == 400
    }

    for lead in [-hour, 25 * hour] {
      expect scenes.claim_strip(op, column(0, [0]), at: Clock.now() + lead).text_at("error")
        == "bad_time"
    }

    body = `{"satellite":"Heron","max_length":2,"reach":[{"x":0,"y":0,"cloud":101}]}`
    expect op.post("/passes", body).status() == 400
    expect scenes.claim_strip(customer("ann"), column(0, [0])).status() == 403
    expect place(op, column(0, [0])).status() == 403
  })
}

test "only its operator can see a pass, or give its cells back" with scenarios {
  with_server(() => {
    (first, second, region) = (operator("first"), operator("second"), column(0, [0, 1]))
    _ = place(customer("ann"), region)
    id = scenes.claim_strip(first, region).text_at("id")
    expect scenes.claim_strip(second, region).status() == 204

    expect first.get("/passes").text_at("passes.0.id") == id
    expect cells_at(first.get("/passes/{id}"), "targets") == region
    expect second.get("/passes").int_at("passes.size") == 0
    expect second.get("/passes/{id}").status() == 404
    expect second.delete("/passes/{id}").status() == 404

    expect first.delete("/passes/{id}").status() == 204
    expect cells_at(scenes.claim_strip(second, region), "targets") == region
  })
}

test "passes that claim at the same time get different cells" with scenarios {
  with_server(() => {
    (operators, region) = ([operator("first"), operator("second")], column(0, [0, 1, 2, 3, 4, 5]))
    _ = place(customer("ann"), region)
    replies = simulate(only: [], () => {
      tasks.map_index(3, i => scenes.claim_strip(operators[i % 2], region, max_length: 2))
    })

    expect replies.flat_map(reply => cells_at(reply, "targets")).sorted() == region
  })
}

test "a report puts its cloudy cells back on offer" with scenarios {
  with_server(() => {
    (op, region) = (operator("op"), column(0, [0, 1, 2]))
    _ = place(customer("ann"), region)
    reported = scenes.report(op, scenes.claim_strip(op, region).text_at("id"), column(0, [1]))
    expect reported.text_at("status") == "reported"
      and cells_at(reported, "clear") == column(0, [1])
    expect cells_at(scenes.claim_strip(op, region), "targets") == column(0, [0, 2])
  })
}

test "a pass is reported once, by its operator, after it flies and within its strip"
    with scenarios {
  with_server(() => {
    (op, region) = (operator("op"), column(0, [0, 1]))
    _ = place(customer("ann"), region)
    id = scenes.claim_strip(op, region, max_length: 1, at: Clock.now() + hour).text_at("id")
    expect scenes.report(op, id, []).text_at("error") == "not_flown_yet"

    scenarios.wait(hour)
    expect scenes.report(operator("other"), id, []).status() == 404
    expect scenes.report(op, id, region).text_at("error") == "outside_strip"
    expect scenes.report(op, id, []).status() == 200
    expect scenes.report(op, id, column(0, [0])).text_at("error") == "already_reported"
  })
}

test "a report that's sent again under its key gets its first reply, even after a kill"
    with scenarios {
  with_server(() => {
    (ann, op, region) = (customer("ann"), operator("op"), column(0, [0, 1, 2]))
    path = "/orders/{place(ann, region, span_days: 1).text_at("id")}"
    id = scenes.claim_strip(op, region).text_at("id")
    (keyed, clear) = (op.with_header("idempotency-key", "r"), column(0, [2, 0, 2]))
    first = scenes.report(keyed, id, clear)
    expect first.status() == 200 and cells_at(first, "clear") == column(0, [2, 0])

    scenarios.kill()
    scenarios.start([])
    again = scenes.report(keyed, id, clear)
    expect again.status() == 200 and again.body == first.body
    unkeyed = scenes.report(op, id, clear)
    expect unkeyed.status() == 409 and unkeyed.text_at("error") == "already_reported"

    order = ann.get(path)
    expect order.int_at("pictures.size") == 1
    expect cells_at(order, "pictures.0.cells") == column(0, [0, 2])
    expect cells_at(order, "missing") == column(0, [1])
  })
}

test "a satellite's name has 1 to 100 bytes, and an image's 1 to 500" with scenarios {
  with_server(() => {
    (op, region) = (operator("op"), column(0, [0, 1, 2]))
    _ = place(customer("ann"), region, span_days: 1)
    reach = region.map(cell => (cell, 0))
    for satellite in ["", "s".repeat(101), "é".repeat(51)] {
      expect claim_under_cloud(op, reach, satellite: satellite).status() == 400
    }

    claimed = claim_under_cloud(op, reach, satellite: "é".repeat(50))
    expect claimed.status() == 201
    id = claimed.text_at("id")
    for image in ["", "s".repeat(501), "é".repeat(251)] {
      expect scenes.report(op, id, region, image).status() == 400
      expect op.get("/passes/{id}").text_at("status") == "waiting"
    }

    expect scenes.report(op, id, region, "é".repeat(250)).status() == 200
  })
}

fn listed_ids(page: scenarios.Reply) -> List<Text> {
  List.filled_by(page.int_at("passes.size"), at => page.text_at("passes.{at}.id"))
}

test "passes are listed as they were claimed, 50 to a page or up to 200 if asked" with scenarios {
  with_server(() => {
    (op, cell) = (operator("op"), Cell { x: 5, y: 5 })
    _ = place(customer("ann"), [cell], span_days: 1)
    ids = List.filled_by(51, _ => claim_under_cloud(op, [(cell, 60)]).text_at("id"))
    first = op.get("/passes")
    expect listed_ids(first) == ids[..50]
    second = op.get("/passes?from={first.text_at("next")}")
    expect listed_ids(second) == ids[50..] and not second.contains(`"next"`)

    expect listed_ids(op.get("/passes?limit=200")) == ids
    for limit in [0, 201] { expect op.get("/passes?limit={limit}").status() == 400 }
  })
}

test "a pass that expects cloud doesn't keep a clear one away" with scenarios {
  with_server(() => {
    (ann, a, b, cell) = (customer("ann"), operator("a"), operator("b"), Cell { x: 1, y: 1 })
    path = "/orders/{place(ann, [cell]).text_at("id")}"
    cloudy = claim_under_cloud(a, [(cell, 99)], at: Clock.now() + 23h)
    expect cloudy.status() == 201
    expect cells_at(cloudy, "strip") == [cell] and cloudy.json_at("targets") == "[]"

    clear = claim_under_cloud(b, [(cell, 0)])
    expect clear.status() == 201 and cells_at(clear, "targets") == [cell]
    expect scenes.report(b, clear.text_at("id"), [cell]).status() == 200
    expect ann.get(path).text_at("status") == "complete"
    expect a.get("/passes/{cloudy.text_at("id")}").text_at("status") == "waiting"

    scenarios.wait(23h + minute)
    expect scenes.report(a, cloudy.text_at("id"), [cell]).status() == 200
    order = ann.get(path)
    expect order.int_at("sources.size") == 1
    expect order.text_at("sources.0.pass_id") == clear.text_at("id")
  })
}

test "a cell is promised at 50% cloud, and stays on offer at 51%" with scenarios {
  with_server(() => {
    (a, b, region) = (operator("a"), operator("b"), column(0, [0, 1, 2]))
    _ = place(customer("ann"), region)
    first = claim_under_cloud(a, [(region[0], 51), (region[1], 50), (region[2], 99)])
    expect cells_at(first, "strip") == region and cells_at(first, "targets") == column(0, [1])

    second = claim_under_cloud(b, region.map(cell => (cell, 0)))
    expect cells_at(second, "strip") == region and cells_at(second, "targets") == column(0, [0, 2])
    for cloud in [0, 80] {
      expect claim_under_cloud(a, region.map(cell => (cell, cloud))).status() == 204
    }
  })
}

type Ending = reported | deleted | lapsed

test "a pass that ends gives up only its own promises" with scenarios {
  ending = each(Ending.all)
  with_server(() => {
    (a, b, cell) = (operator("a"), operator("b"), Cell { x: 1, y: 1 })
    _ = place(customer("ann"), [cell])
    id = claim_under_cloud(a, [(cell, 80)]).text_at("id")
    expect cells_at(claim_under_cloud(b, [(cell, 10)], at: Clock.now() + 12h), "targets") == [cell]

    match ending {
      :reported => expect scenes.report(a, id, []).status() == 200
      :deleted => expect a.delete("/passes/{id}").status() == 204
      :lapsed => {
        scenarios.wait(24h + minute)
        expect a.get("/passes/{id}").text_at("status") == "lapsed"
      }
    }

    expect claim_under_cloud(a, [(cell, 0)]).status() == 204
  })
}

test "cloudy ground may be claimed again, and is credited though it wasn't promised"
    with scenarios {
  with_server(() => {
    (ann, a, region) = (customer("ann"), operator("a"), column(1, [1, 2]))
    path = "/orders/{place(ann, region).text_at("id")}"
    reach = region.map(cell => (cell, 80))
    (first, second) = (claim_under_cloud(a, reach), claim_under_cloud(a, reach))
    expect a.get("/passes").int_at("passes.size") == 2
    for claimed in [first, second] {
      expect cells_at(claimed, "strip") == region and cells_at(claimed, "targets") == []
    }

    id = second.text_at("id")
    expect scenes.report(a, id, region).status() == 200
    order = ann.get(path)
    expect order.text_at("status") == "complete"
    expect order.int_at("sources.size") == 1 and order.text_at("sources.0.pass_id") == id
  })
}

test "the most valuable strip wins, even if none of it can be promised" with scenarios {
  with_server(() => {
    (ann, urgent, other) = (customer("ann"), Cell { x: 0, y: 0 }, Cell { x: 5, y: 0 })
    _ = place(ann, [urgent], priority: 10)
    _ = place(ann, [other])
    claimed = claim_under_cloud(operator("a"), [(urgent, 80), (other, 0)])
    expect cells_at(claimed, "strip") == [urgent] and cells_at(claimed, "targets") == []
  })
}

test "of passes that claim a cell at the same time, just one that expects it clear is promised it"
    with scenarios {
  with_server(() => {
    (operators, cell) = ([operator("a"), operator("b")], Cell { x: 0, y: 0 })
    _ = place(customer("ann"), [cell])
    clouds = [51, 50, 0]
    replies = simulate(only: [], () => {
      tasks.map_index(3, i => claim_under_cloud(operators[i % 2], [(cell, clouds[i])]))
    })

    expect replies[0].status() == 204 or cells_at(replies[0], "targets") == []
    expect replies[1..].map(reply => reply.status()).sorted() == [201, 204]
    expect replies[1..].any(reply => reply.status() == 201 and cells_at(reply, "targets") == [cell])
  })
}
