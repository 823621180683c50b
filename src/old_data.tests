// Starts the server on rows that are already saved, even ones that this version wouldn't save.
import tasks
import server/members
import server/rules
import server/saved_state
import server/scenarios { day, hour, kill, minute, start, wait }
import server/store
import ./access { Role }
import ./grid { Cell }
import ./main
import ./order { Order, Picture }
import ./pass { Pass }
import ./samples { column, order_for }
import ./scenes { cells_at, claim_strip, log_in, operator, report }
import ./state { RowKey }

// Each delivery used to list the orders that it had yet to reach.
data Delivery { picture: Picture, order_keys: List<RowKey>, due_at: Moment }

// The same rows as the server's, with none of its indexes or rules.
type Unruled {
  orders: store.Table<RowKey, Order> = store.Table(),
  passes: store.Table<RowKey, Pass> = store.Table(),
  deliveries: store.Table<Text, Delivery> = store.Table(),
  spares: store.Table<Text, Picture> = store.Table(),
}

Unruled is store.Tables

Unruled is saved_state.Stored {
  keeps_members = true

  fn rules(_before: Unruled, _after: Unruled, edit _tx: saved_state.Tx) {}
}

const unruled = saved_state.Database<Unruled>.new()

// Saves a member, and whatever `fill` adds when it's given their id.
fn save_old_data(role: Role, fill: fn(edit Unruled, Str)) {
  with saved_state.Store = unruled.open() {
    members.add_admin_from_env("MEMBER_NAME", "MEMBER_PASSWORD", unruled, role: role.rank)
    member_id = copy unruled.members().list("", 1).items[0].id
    unruled.change(rules.no_caller(), (state, _) => fill(edit state, member_id))
  }
}

// Runs a scene on the real server, which starts on the member "a" and what `fill` adds.
fn with_old_data(role: Role, fill: concurrent fn(edit Unruled, Str), scene: fn()) {
  scenarios.run(
    () => {
      if Env.get("MEMBER_NAME") is none { return main.main() }
      save_old_data(role, fill)
      0
    },
    autostart: false,
    () => {
      saved = scenarios.run_command("DATA=data MEMBER_NAME=a MEMBER_PASSWORD='a password'")
      expect saved.exit_code == 0
      start(["ADMIN_NAME=boss", "ADMIN_PASSWORD=boss password"])
      scene()
    },
  )
}

fn promised(cell: Cell) -> Pass {
  Pass { satellite: "s", at: Clock.now(), strip: [cell], targets: [cell] }
}

// A pass is saved without its forecast, so this is how one that claimed at 99% cloud was saved.
test "a saved pass keeps its promises" with scenarios {
  cell = Cell { x: 1, y: 1 }
  with_old_data(
    :operator,
    (state, a) => {
      state.orders.insert(("ann", "1"), order_for([cell], placed_at: Clock.now()))
      state.passes.insert((a, "old"), promised(cell))
    },
    () => {
      expect cells_at(log_in("a").get("/passes/old"), "targets") == [cell]
      b = operator("b")
      expect claim_strip(b, [cell]).status() == 204

      expect log_in("a").delete("/passes/old").status() == 204
      expect claim_strip(b, [cell]).status() == 201
    },
  )
}

const region: List<Cell> = column(0, [0, 1, 2, 3])

fn fill_past_quota(edit state: Unruled, operator_id: Str) {
  state.orders.insert(("ann", "1"), order_for(region, placed_at: Clock.now()))
  for y, id in ["reported", "deleted", "lapsed"] {
    state.passes.insert((operator_id, id), promised(region[y]))
  }

  // These fly a day later, so they're still there when the others are forgotten.
  strip = column(1, List.filled_by(1_000, y => y))
  longest = Pass { satellite: "s", at: Clock.now() + day, strip, targets: [], status: :lapsed }
  for number in 0..5_001 { state.passes.insert((operator_id, "{number}"), longest) }
}

test "an operator who's already over the quota of cells can do all but claim" with scenarios {
  set_time_limit(120s)
  with_old_data(:operator, fill_past_quota, () => {
    (a, b) = (log_in("a"), operator("b"))
    expect claim_strip(a, [region[3]]).status() == 409
    expect claim_strip(a, column(9, [9])).status() == 204
    expect cells_at(claim_strip(b, [region[3]]), "targets") == [region[3]]

    expect a.get("/passes").status() == 200
    expect report(a, "reported", [region[0]]).status() == 200
    expect a.delete("/passes/deleted").status() == 204

    wait(day + minute)
    expect a.get("/passes/lapsed").text_at("status") == "lapsed"

    wait(29 * day)
    again = log_in("a")
    expect again.get("/passes/lapsed").status() == 404
    expect claim_strip(again, [region[1]]).status() == 409

    // Once the rest are forgotten too, there's room.
    wait(day + minute)
    expect claim_strip(log_in("a"), [region[1]]).status() == 201
  })
}

fn fill_almost_to_quota(edit state: Unruled, operator_id: Str) {
  state.orders.insert(("ann", "1"), order_for(region, placed_at: Clock.now()))
  strip = column(1, List.filled_by(1_000, y => y))
  longest = Pass { satellite: "s", at: Clock.now(), strip, targets: [] }
  for number in 0..4_999 { state.passes.insert((operator_id, "{number}"), longest) }
  state.passes.insert((operator_id, "short"), Pass { ..longest, strip: copy strip[..998] })
}

test "claims that arrive together don't take an operator past the quota of cells" with scenarios {
  set_time_limit(120s)
  with_old_data(:operator, fill_almost_to_quota, () => {
    a = log_in("a")
    statuses = tasks.map_index(4, y => claim_strip(a, [region[y]]).status())
    expect statuses.sorted() == [201, 201, 409, 409]
    expect claim_strip(operator("b"), region).int_at("targets.size") == 2
  })
}

test "a deleted pass counts in the quota for a day, just if an order has missed its picture"
    with scenarios {
  set_time_limit(120s)
  is_missed = each(true, false)
  with_old_data(:operator, fill_almost_to_quota, () => {
    (a, bo) = (log_in("a"), scenes.customer("bo"))
    wanted = column(0, [if is_missed { 1 } else { 9 }, 2_000])
    path = "/orders/{scenes.place(bo, wanted, ends_at: Clock.now() + minute).text_at("id")}"
    wait(2 * minute)
    claimed = claim_strip(a, region[..2])
    id = claimed.text_at("id")
    expect report(a, id, [region[1]]).status() == 200
    wait(hour)
    expect a.delete("/passes/{id}").status() == 204
    expect claim_strip(a, [region[0]]).status() == if is_missed { 409 } else { 201 }
    if not is_missed { return }

    kill()
    start([])
    expect claim_strip(a, [region[0]]).status() == 409
    expect claim_strip(operator("b"), [region[3]]).status() == 201
    expect cells_at(scenes.move_end(bo, path, Clock.now() + hour), "missing") == [wanted[1]]

    wait(scenes.moment_at(claimed, "at") + day - minute - Clock.now())
    expect claim_strip(a, [region[0]]).status() == 409
    wait(2 * minute)
    expect claim_strip(a, [region[0]]).status() == 201
  })
}

fn fill_with_spare(edit state: Unruled, operator_id: Str) {
  fill_almost_to_quota(edit state, operator_id)
  (taken_at, cells) = (Clock.now() + 2 * hour, Set.of(column(0, [7, 8])))
  state.spares.insert("p", Picture { pass_id: "p", satellite: "s", image: "i", taken_at, cells })
}

test "a picture that an earlier version kept counts in no quota, and a move still gets it"
    with scenarios {
  set_time_limit(120s)
  with_old_data(:operator, fill_with_spare, () => {
    expect claim_strip(log_in("a"), region[..2]).int_at("strip.size") == 2

    bo = scenes.customer("bo")
    id = scenes.place(bo, column(0, [7]), ends_at: Clock.now() + minute).text_at("id")
    wait(3 * hour)
    moved = scenes.move_end(bo, "/orders/{id}", Clock.now() + hour)
    expect moved.text_at("sources.0.pass_id") == "p"
  })
}

fn fill_with_undated(edit state: Unruled, customer_id: Str) {
  now = Clock.now()
  for (id, rows) in [("open", column(0, [0])), ("complete", copy region)] {
    var order = order_for(region, placed_at: now)
    cells = Set.of(rows)
    order.credit(Picture { pass_id: "p", satellite: "s", image: "i", taken_at: now, cells }, now)
    state.orders.insert((customer_id, id), order)
  }
}

test "saved orders without dates show none, and never expire" with scenarios {
  with_old_data(:customer, fill_with_undated, () => {
    (open, complete) = (log_in("a").get("/orders/open"), log_in("a").get("/orders/complete"))
    expect open.text_at("status") == "open" and open.int_at("pictures.size") == 1
    expect complete.text_at("status") == "complete" and not complete.contains("missing")
    for name in ["starts_at", "ends_at", "expired_at"] {
      expect not open.contains(name) and not complete.contains(name)
    }

    wait(400 * day)
    expect log_in("a").get("/orders/open").text_at("status") == "open"
    expect log_in("a").get("/orders/complete").body == complete.body
  })
}

fn fill_with_early_start(edit state: Unruled, customer_id: Str) {
  starts_at = Moment.from_seconds(-62_167_219_200) - hour
  order = order_for(region, span_days: 1, placed_at: Clock.now(), starts_at: starts_at)
  state.orders.insert((customer_id, "early"), order)
}

test "a saved order that starts before the year 0000 is still served" with scenarios {
  with_old_data(:customer, fill_with_early_start, () => {
    (a, op) = (log_in("a"), operator("op"))
    expect scenes.move_end(a, "/orders/early", Clock.now() + hour).status() == 200
    _ = report(op, claim_strip(op, region).text_at("id"), region)
    expect a.get("/orders/early").text_at("status") == "complete"
  })
}

// The last version retired a picture as `retire` does, and kept nothing of it.
fn fill_with_retired(edit state: Unruled, customer_id: Str) {
  fill_with_undated(edit state, customer_id)
  var order = state.orders.get((customer_id, "open")) else panic("that was just saved")
  order.retire(Clock.now() + 4 * day)
  state.orders.insert((customer_id, "retired"), order)
}

test "a saved order may be given an end, unless pictures that it retired are lost" with scenarios {
  with_old_data(:customer, fill_with_retired, () => {
    (a, op) = (log_in("a"), operator("op"))
    before = a.get("/orders/retired").body
    refused = scenes.move_end(a, "/orders/retired", Clock.now() + hour)
    expect refused.status() == 409 and refused.contains("retired pictures")
    expect a.get("/orders/retired").body == before
    expect scenes.move_end(a, "/orders/open", Clock.now() + hour).status() == 200

    // Retiring a later picture doesn't make up for those.
    wait(2 * hour)
    _ = report(op, claim_strip(op, [region[1]]).text_at("id"), [region[1]])
    wait(5 * day)
    expect a.get("/orders/retired").int_at("retired_count") == 2
    expect scenes.move_end(a, "/orders/retired", Clock.now() + hour).status() == 409
    expect a.get("/orders/open").text_at("sources.0.pass_id") == "p"
  })
}

const wide_region: List<Cell> = column(0, List.filled_by(50, y => y))

// One change can't credit this many. A report reaches the first of them last.
fn fill_with_ending(edit state: Unruled, customer_id: Str) {
  ends_at = Clock.now().round_down(hour) + 2 * hour
  order = order_for(wide_region, span_days: 1, placed_at: Clock.now(), ends_at: ends_at)
  for number in 0..10_000 { state.orders.insert((customer_id, "{number}"), order) }
}

fn count_orders(client: scenarios.TestClient, status: Str) -> Int {
  var from = "", count = 0
  loop {
    page = client.get("/orders?limit=200&from={from}")
    count += page.body.count("\"status\":\"{status}\"")
    if not page.contains(`"next"`) { return count }
    from = page.text_at("next")
  }
}

test "a report that's accepted at the last moment completes every order, even after an outage"
    with scenarios {
  set_time_limit(120s)
  with_old_data(:customer, fill_with_ending, () => {
    (op, ends_at) = (operator("op"), scenes.moment_at(log_in("a").get("/orders/0"), "ends_at"))
    id = claim_strip(op, wide_region, max_length: 50, at: ends_at).text_at("id")
    wait(ends_at + day - 1s - Clock.now())
    expect report(op, id, wide_region).status() == 200
    kill()
    expect scenarios.stored_rows("deliveries").size == 1

    wait(74 * hour)
    start([])
    wait(minute)

    // An expired order never changes, so none of these was ever shown as one.
    expect count_orders(log_in("a"), "complete") == 10_000
  })
}

test "when all the orders expire at once, that's soon over and holds up no other change"
    with scenarios {
  set_time_limit(120s)
  with_old_data(:customer, fill_with_ending, () => {
    (a, op, bo) = (log_in("a"), operator("op"), scenes.customer("bo"))
    ends_at = scenes.moment_at(a.get("/orders/0"), "ends_at")
    _ = report(op, claim_strip(op, region).text_at("id"), region)
    expect scenes.place(bo, region).status() == 409

    since = scenarios.checkpoint()
    wait(ends_at + day - Clock.now())
    statuses = tasks.map_index(4, y => claim_strip(op, [wide_region[y + 10]]).status())
    expect statuses == [204, 204, 204, 204]
    wait(10s)
    expect count_orders(a, "expired") == 10_000 and not since.was_logged("make other changes wait")
    expect cells_at(a.get("/orders/0"), "sources.0.cells") == region
    expect scenes.place(bo, region).status() == 201
  })
}

// Order "0" is listed for both pictures, "1" for the second alone, and "2" for neither.
fn fill_with_deliveries(edit state: Unruled, customer_id: Str) {
  now = Clock.now()
  pictures = [0, 1].map(y => {
    cells = Set.of([region[y]])
    Picture { pass_id: "p{y}", satellite: "s", image: "i", taken_at: now, cells }
  })

  for number in 0..3 {
    var order = order_for(region[..2], span_days: 1, placed_at: now)
    for picture in pictures[..number] { order.credit(picture, now) }
    state.orders.insert((customer_id, "{number}"), order)
  }

  for at, picture in pictures {
    order_keys = List.filled_by(at + 1, number => (copy customer_id, "{number}"))
    state.deliveries.insert(picture.pass_id, Delivery { picture, order_keys, due_at: now })
  }
}

test "reports that an earlier version had yet to credit reach their orders" with scenarios {
  with_old_data(:customer, fill_with_deliveries, () => {
    wait(5s)
    for number in 0..3 {
      expect log_in("a").get("/orders/{number}").int_at("sources.size") == 2
    }

    kill()
    expect scenarios.stored_rows("deliveries").is_empty()
      and scenarios.stored_rows("line").is_empty()
  })
}

test "after an outage with a backlog, orders expire or retire their pictures, and free the ground"
    with scenarios {
  set_time_limit(120s)
  with_old_data(:customer, fill_with_ending, () => {
    (a, op) = (log_in("a"), operator("op"))
    ends_at = scenes.moment_at(a.get("/orders/0"), "ends_at")
    expect scenes.move_end(a, "/orders/1", ends_at + 9 * day).status() == 200
    reach = wide_region.map(cell => (cell, 60))
    ids = List.filled_by(3, _ => scenes.claim_under_cloud(op, reach).text_at("id"))
    statuses = tasks.map_index(3, y => report(op, ids[y], [wide_region[y + 1]]).status())
    kill()
    expect statuses == [200, 200, 200] and scenarios.stored_rows("deliveries").size > 0

    wait(50 * hour)
    since = scenarios.checkpoint()
    start([])
    wait(10s)
    expect count_orders(a, "expired") == 9_999 and not since.was_logged("stuck")
    (ended, open) = (a.get("/orders/0"), a.get("/orders/1"))
    expect ended.int_at("sources.size") == 3 and ended.int_at("missing.size") == 47
    expect scenes.moment_at(ended, "expired_at") == ends_at + day
    expect open.int_at("pictures.size") == 0 and open.int_at("retired_count") == 3
    expect cells_at(claim_strip(op, [wide_region[1]]), "targets") == [wide_region[1]]
  })
}
