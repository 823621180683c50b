// Steps for scenes that count in hours. Their orders are placed shortly before hour 0.
import time
import server/scenarios { Reply, TestClient, wait }
import ./grid { Cell }
import ./scenes { cells_at, claim_strip, report }

// A scene begins an hour before hour 0.
pub fn scene_hour(number: Int) -> Moment {
  (time.parse("2027-03-01T10:00:00Z") else panic("that's a time")) + 1h * number
}

pub fn wait_until(moment: Moment) {
  expect Clock.now() <= moment
  wait(moment - Clock.now())
}

// Places an order with a span of one day, and returns its path.
pub fn place_by_hour(
  client: TestClient,
  cells: [Cell],
  from: Int? = none,
  until: Int? = none,
  priority: Int = 1,
) -> Text {
  placed = scenes.place(client, cells, 1, priority, from.map(scene_hour), until.map(scene_hour))
  "/orders/{placed.text_at("id")}"
}

// Claims these cells an hour before the pass flies.
pub fn claim_for(op: TestClient, cells: [Cell], at: Moment) -> Reply {
  if Clock.now() < at - 1h { wait_until(at - 1h) }
  claim_strip(op, cells, at: at)
}

// Claims just these cells for an hour, reports them clear a minute after it, and returns the pass's
// id.
pub fn take_picture(op: TestClient, cells: [Cell], at: Int) -> Text {
  id = claim_for(op, cells, scene_hour(at)).text_at("id")
  wait_until(scene_hour(at) + 1m)
  expect report(op, id, cells).status() == 200
  id
}

pub fn sources(order: Reply) -> List<(Text, List<Cell>)> {
  List.filled_by(order.int_at("sources.size"), at => {
    (order.text_at("sources.{at}.pass_id"), cells_at(order, "sources.{at}.cells"))
  })
}

pub fn delete_pass(op: TestClient, claimed: Reply) {
  expect op.delete("/passes/{claimed.text_at("id")}").status() == 204
}
