// What the tests of routes share. They run the real server on a simulated network, disk and clock.
import json
import server/scenarios { Reply, TestClient, anonymous, as_user }
import ./grid { Cell }
import ./main

pub fn with_server(scene: fn()) { scenarios.run(main.main, scene) }

pub fn sign_up(name: Str) -> TestClient {
  as_user(name).with_login(anonymous().post("/join", "name={name}&password={name}+password", :form))
}

pub fn log_in(name: Str) -> TestClient {
  as_user(name)
    .with_login(anonymous().post("/login", "name={name}&password={name}+password", :form))
}

// Returns these rows of one column of the grid.
pub fn column(x: Int, rows: [Int]) -> List<Cell> { rows.map(y => Cell { x, y }) }

pub fn place(customer: TestClient, cells: [Cell], span_days: Int = 3, priority: Int = 1) -> Reply {
  body = json.object().put("cells", cells).put("span_days", span_days).put("priority", priority)
  customer.post("/orders", body.finish())
}
