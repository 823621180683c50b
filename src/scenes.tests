// What the tests of routes share. They run the real server on a simulated network, disk and clock.
import json
import time
import server/scenarios { Reply, TestClient, anonymous, as_user }
import ./grid { Cell }
import ./main

pub fn with_server(scene: fn()) {
  scenarios.run(main.main, settings: ["ADMIN_NAME=boss", "ADMIN_PASSWORD=boss password"], scene)
}

pub fn join(name: Str) -> Reply {
  anonymous().post("/join", "name={name}&password={name}+password", :form)
}

pub fn admin() -> TestClient { log_in("boss") }

pub fn customer(name: Str) -> TestClient { approved(name, `{"role":"customer"}`) }

pub fn operator(name: Str) -> TestClient { approved(name, `{"role":"operator"}`) }

fn approved(name: Str, approval: Str) -> TestClient {
  joined = join(name)
  expect admin().post("/members/{joined.text_at("id")}/approval", approval).status() == 204
  as_user(name).with_login(joined)
}

pub fn log_in(name: Str) -> TestClient {
  as_user(name)
    .with_login(anonymous().post("/login", "name={name}&password={name}+password", :form))
}

pub fn place(
  client: TestClient,
  cells: [Cell],
  span_days: Int = 3,
  priority: Int = 1,
  starts_at: Moment? = none,
  ends_at: Moment? = none,
) -> Reply {
  body = json.object().put("cells", cells).put("span_days", span_days).put("priority", priority)
  client.post("/orders", body.put("starts_at", starts_at).put("ends_at", ends_at).finish())
}

pub fn move_end(client: TestClient, path: Str, ends_at: Moment) -> Reply {
  client.patch(path, json.object().put("ends_at", ends_at).finish())
}

data Forecast is json.Json { x: Int, y: Int, cloud: Int }

// Claims a strip for a pass that can reach these cells, with a clear forecast.
pub fn claim_strip(
  client: TestClient,
  reach: [Cell],
  max_length: Int = 10,
  at: Moment? = none,
) -> Reply {
  claim_under_cloud(client, reach.map(cell => (cell, 0)), max_length, at)
}

// Claims a strip for a pass that can reach these cells, each with its chance of being cloudy.
pub fn claim_under_cloud(
  client: TestClient,
  reach: [(Cell, Int)],
  max_length: Int = 1_000,
  at: Moment? = none,
  satellite: Str = "Heron",
) -> Reply {
  forecasts = reach.map(((cell, cloud)) => Forecast { x: cell.x, y: cell.y, cloud })
  body = json.object().put("satellite", satellite).put("at", at).put("max_length", max_length)
  client.post("/passes", body.put("heading", "north_south").put("reach", forecasts).finish())
}

pub fn cells_at(reply: Reply, path: Str) -> List<Cell> {
  json.try_decode<List<Cell>>(reply.json_at(path)) else panic("that isn't a list of cells")
}

pub fn moment_at(reply: Reply, path: Str) -> Moment {
  time.parse(reply.text_at(path)) else panic("that isn't a time")
}

pub fn report(client: TestClient, pass_id: Str, clear: [Cell], image: Str = "scene.tif") -> Reply {
  body = json.object().put("image", image).put("clear", clear)
  client.post("/passes/{pass_id}/report", body.finish())
}
