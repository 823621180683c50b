import server/scenarios { day, kill, minute, start, wait }
import ./samples { column }
import ./scenes { cells_at, claim_strip, customer, operator, place, report, with_server }

test "a pass that's never reported gives up its cells after a day, even across a restart"
    with scenarios {
  with_server(() => {
    (op, region) = (operator("op"), column(0, [0, 1]))
    _ = place(customer("ann"), region)
    id = claim_strip(op, region).text_at("id")
    wait(day - minute)
    expect claim_strip(op, region).status() == 204

    kill()
    wait(2 * minute)
    start([])
    wait(5s)
    expect op.get("/passes/{id}").text_at("status") == "lapsed"
    expect report(op, id, region).text_at("error") == "too_late"
    expect cells_at(claim_strip(op, region), "targets") == region
  })
}

test "a pass is forgotten after 30 days, but stays a mosaic's source" with scenarios {
  with_server(() => {
    (ann, op, region) = (customer("ann"), operator("op"), column(0, [0]))
    path = "/orders/{place(ann, region).text_at("id")}"
    id = claim_strip(op, region).text_at("id")
    _ = report(op, id, region)
    finished = ann.get(path).body
    wait(29 * day)
    expect op.get("/passes/{id}").status() == 200

    wait(2 * day)
    expect scenes.log_in("op").get("/passes/{id}").status() == 404
    expect scenes.log_in("ann").get(path).body == finished
  })
}

test "an old picture's cells go back on offer, and then it's retired" with scenarios {
  with_server(() => {
    (ann, op, region) = (customer("ann"), operator("op"), column(0, [0, 1]))
    path = "/orders/{place(ann, region, span_days: 2).text_at("id")}"
    _ = report(op, claim_strip(op, region).text_at("id"), column(0, [0]))
    wait(2 * day - minute)
    expect cells_at(ann.get(path), "missing") == column(0, [1])

    wait(2 * minute)
    expect cells_at(ann.get(path), "missing") == region
    retake = claim_strip(op, region)
    expect cells_at(retake, "targets") == region
    _ = report(op, retake.text_at("id"), column(0, [1]))

    wait(day)
    order = ann.get(path)
    expect order.text_at("status") == "open" and order.int_at("retired_count") == 1
    expect order.int_at("pictures.size") == 1 and cells_at(order, "missing") == column(0, [0])
  })
}

test "a picture waits for the report of a pass that flew within its span" with scenarios {
  with_server(() => {
    (ann, op, region) = (customer("ann"), operator("op"), column(0, [0, 1]))
    path = "/orders/{place(ann, region, span_days: 2).text_at("id")}"
    _ = report(op, claim_strip(op, region).text_at("id"), column(0, [0]))
    wait(2 * day - minute)
    id = claim_strip(op, region).text_at("id")
    wait(day - minute)
    _ = report(op, id, column(0, [1]))
    expect ann.get(path).text_at("status") == "complete"
  })
}
