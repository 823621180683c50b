import server/scenarios
import ./scenes { column, customer, with_server }

test "an order keeps its terms, and counts a repeated cell once" with scenarios {
  with_server(() => {
    placed = scenes.place(customer("ann"), column(4, [7, 8, 7]), span_days: 5, priority: 2)
    expect placed.status() == 201
    expect placed.json_at("cells") == `[{"x":4,"y":7},{"x":4,"y":8}]`
    expect placed.int_at("span_days") == 5 and placed.int_at("priority") == 2
  })
}

test "an order outside the limits is refused" with scenarios {
  with_server(() => {
    ann = customer("ann")
    for body in [
      `{"cells":[],"span_days":3}`,
      `{"cells":[{"x":0,"y":0}]}`,
      `{"cells":[{"x":-1,"y":0}],"span_days":3}`,
      `{"cells":[{"x":0,"y":1000000}],"span_days":3}`,
      `{"cells":[{"x":0,"y":0}],"span_days":0}`,
      `{"cells":[{"x":0,"y":0}],"span_days":31}`,
      `{"cells":[{"x":0,"y":0}],"span_days":3,"priority":11}`,
    ] {
      expect ann.post("/orders", body).status() == 400
    }

    expect scenes.place(ann, List.filled_by(2_501, y => Cell { x: 0, y })).status() == 400
  })
}

test "a customer reads, lists and removes their own orders" with scenarios {
  with_server(() => {
    (ann, bo) = (customer("ann"), customer("bo"))
    ids = [1, 2, 3].map(x => scenes.place(ann, column(x, [0])).text_at("id"))
    expect ann.get("/orders/{ids[1]}").int_at("cells.0.x") == 2

    first_page = ann.get("/orders?limit=2")
    expect first_page.text_at("orders.0.id") == ids[0] and first_page.int_at("orders.size") == 2
    expect ann.get("/orders?from={first_page.text_at("next")}").text_at("orders.0.id") == ids[2]

    expect bo.get("/orders").int_at("orders.size") == 0
    expect bo.get("/orders/{ids[0]}").status() == 404
    expect bo.delete("/orders/{ids[0]}").status() == 404

    expect ann.delete("/orders/{ids[0]}").status() == 204
    expect ann.get("/orders/{ids[0]}").status() == 404
    expect ann.get("/orders").int_at("orders.size") == 2
  })
}
