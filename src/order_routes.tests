import server/scenarios
import ./scenes { column, sign_up, with_server }

test "an order keeps its terms, and counts a repeated cell once" with scenarios {
  with_server(() => {
    placed = scenes.place(sign_up("ann"), column(4, [7, 8, 7]), span_days: 5, priority: 2)
    expect placed.status() == 201
    expect placed.json_at("cells") == `[{"x":4,"y":7},{"x":4,"y":8}]`
    expect placed.int_at("span_days") == 5 and placed.int_at("priority") == 2
  })
}

test "an order outside the limits is refused" with scenarios {
  with_server(() => {
    ann = sign_up("ann")
    for body in [
      `{"cells":[],"span_days":3}`,
      `{"cells":[{"x":0,"y":0}]}`,
      `{"cells":[{"x":-1,"y":0}],"span_days":3}`,
      `{"cells":[{"x":0,"y":1000000}],"span_days":3}`,
      `{"cells":[{"x":0,"y":0}],"span_days":0}`,
      `{"cells":[{"x":0,"y":0}],"span_days":31}`,
      `{"cells":[{"x":0,"y":0}],"span_days":3,"priority":11}`,
    ] {
      expect ann.post("/orders", body).status() == 400
    }

    expect scenes.place(ann, List.filled_by(2_501, y => Cell { x: 0, y })).status() == 400
  })
}
