// Orders with dates, on the whole server. Each is placed shortly before hour 0.
import time
import server/scenarios { Reply, TestClient, wait }
import ./grid { Cell }
import ./scenes { cells_at, claim_strip, column, customer, operator, report, with_server }

// A scene begins an hour before hour 0.
fn hour(number: Int) -> Moment {
  (time.parse("2027-03-01T10:00:00Z") else panic("that's a time")) + 1h * number
}

fn wait_until(moment: Moment) {
  expect Clock.now() <= moment
  wait(moment - Clock.now())
}

// Places an order with a span of one day, and returns its path.
fn place(
  client: TestClient,
  cells: [Cell],
  from: Int? = none,
  until: Int? = none,
  priority: Int = 1,
) -> Text {
  placed = scenes.place(client, cells, 1, priority, from.map(hour), until.map(hour))
  "/orders/{placed.text_at("id")}"
}

// Claims these cells an hour before the pass flies.
fn claim_for(op: TestClient, cells: [Cell], at: Moment) -> Reply {
  if Clock.now() < at - 1h { wait_until(at - 1h) }
  claim_strip(op, cells, at: at)
}

fn delete_pass(op: TestClient, claimed: Reply) {
  expect op.delete("/passes/{claimed.text_at("id")}").status() == 204
}

test "an order draws passes from the start of its window to the end, and takes a late report"
    with scenarios {
  with_server(() => {
    (ann, op, region) = (customer("ann"), operator("op"), column(1, [1]))
    path = place(ann, region, from: 24, until: 48)
    expect claim_for(op, region, hour(24) - 1s).status() == 204
    first = claim_for(op, region, hour(24))
    expect first.status() == 201
    delete_pass(op, first)

    expect claim_for(op, region, hour(48) + 1s).status() == 204
    last = claim_for(op, region, hour(48))
    expect last.status() == 201
    wait_until(hour(71))
    expect report(op, last.text_at("id"), region).status() == 200
    done = ann.get(path)
    expect done.text_at("status") == "complete"

    wait_until(hour(100))
    expect ann.get(path).body == done.body
  })
}

test "a picture serves only the orders whose window it was taken in" with scenarios {
  with_server(() => {
    (ann, op, region) = (customer("ann"), operator("op"), column(1, [1]))
    (p, q, r) = (place(ann, region), place(ann, region, from: 24), place(ann, region, until: 11))
    id = claim_for(op, region, hour(12)).text_at("id")
    wait_until(hour(25))
    _ = report(op, id, region)
    expect ann.get(p).text_at("status") == "complete"
    for order in [ann.get(q), ann.get(r)] {
      expect order.text_at("status") == "open" and order.int_at("pictures.size") == 0
    }
  })
}

test "an order outweighs no other before its window" with scenarios {
  with_server(() => {
    (ann, op, later, undated) = (customer("ann"), operator("op"), column(0, [0]), column(5, [0]))
    _ = place(ann, later, from: 48, priority: 10)
    _ = place(ann, undated)
    early = claim_for(op, later + undated, hour(2))
    expect cells_at(early, "strip") == undated
    delete_pass(op, early)
    expect cells_at(claim_for(op, later + undated, hour(48)), "strip") == later
  })
}
