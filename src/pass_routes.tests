import tasks
import server/scenarios { hour }
import ./scenes { cells_at, column, customer, operator, place, with_server }

test "a pass gets a strip along its heading, within its length limit" with scenarios {
  with_server(() => {
    _ = place(customer("ann"), [0, 1, 2].map(x => Cell { x, y: 5 }))
    reach = `[{"x":0,"y":5,"cloud":90},{"x":1,"y":5,"cloud":10},{"x":2,"y":5,"cloud":20}]`
    body = `{"satellite":"Heron","heading":"east_west","max_length":2,"reach":` + reach + "}"
    claimed = operator("op").post("/passes", body)
    expect claimed.status() == 201
    expect claimed.json_at("strip") == `[{"x":1,"y":5},{"x":2,"y":5}]`
  })
}

test "a pass that makes no sense is refused" with scenarios {
  with_server(() => {
    op = operator("op")
    expect scenes.claim_strip(op, []).status() == 400
    expect scenes.claim_strip(op, column(0, [0, 0])).text_at("error") == "repeated_cell"
    for max_length in [0, 1_001] {
      expect scenes.claim_strip(op, column(0, [0]), max_length).status() == 400
    }

    for lead in [-hour, 25 * hour] {
      expect scenes.claim_strip(op, column(0, [0]), at: Clock.now() + lead).text_at("error")
        == "bad_time"
    }

    body = `{"satellite":"Heron","max_length":2,"reach":[{"x":0,"y":0,"cloud":101}]}`
    expect op.post("/passes", body).status() == 400
    expect scenes.claim_strip(customer("ann"), column(0, [0])).status() == 403
    expect place(op, column(0, [0])).status() == 403
  })
}

test "only its operator can see a pass, or give its cells back" with scenarios {
  with_server(() => {
    (first, second, region) = (operator("first"), operator("second"), column(0, [0, 1]))
    _ = place(customer("ann"), region)
    id = scenes.claim_strip(first, region).text_at("id")
    expect scenes.claim_strip(second, region).status() == 204

    expect first.get("/passes").text_at("passes.0.id") == id
    expect cells_at(first.get("/passes/{id}"), "targets") == region
    expect second.get("/passes").int_at("passes.size") == 0
    expect second.get("/passes/{id}").status() == 404
    expect second.delete("/passes/{id}").status() == 404

    expect first.delete("/passes/{id}").status() == 204
    expect cells_at(scenes.claim_strip(second, region), "targets") == region
  })
}

test "passes that claim at the same time get different cells" with scenarios {
  with_server(() => {
    (operators, region) = ([operator("first"), operator("second")], column(0, [0, 1, 2, 3, 4, 5]))
    _ = place(customer("ann"), region)
    replies = simulate(only: [], () => {
      tasks.map_index(3, i => scenes.claim_strip(operators[i % 2], region, max_length: 2))
    })

    expect replies.flat_map(reply => cells_at(reply, "targets")).sorted() == region
  })
}

test "a report puts its cloudy cells back on offer" with scenarios {
  with_server(() => {
    (op, region) = (operator("op"), column(0, [0, 1, 2]))
    _ = place(customer("ann"), region)
    reported = scenes.report(op, scenes.claim_strip(op, region).text_at("id"), column(0, [1]))
    expect reported.text_at("status") == "reported"
      and cells_at(reported, "clear") == column(0, [1])
    expect cells_at(scenes.claim_strip(op, region), "targets") == column(0, [0, 2])
  })
}

test "a pass is reported once, by its operator, after it flies and within its strip"
    with scenarios {
  with_server(() => {
    (op, region) = (operator("op"), column(0, [0, 1]))
    _ = place(customer("ann"), region)
    id = scenes.claim_strip(op, region, max_length: 1, at: Clock.now() + hour).text_at("id")
    expect scenes.report(op, id, []).text_at("error") == "not_flown_yet"

    scenarios.wait(hour)
    expect scenes.report(operator("other"), id, []).status() == 404
    expect scenes.report(op, id, region).text_at("error") == "outside_strip"
    expect scenes.report(op, id, []).status() == 200
    expect scenes.report(op, id, column(0, [0])).text_at("error") == "already_reported"
  })
}
