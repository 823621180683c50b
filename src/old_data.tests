// Starts the server on passes that are already saved, even ones that this version wouldn't save.
import tasks
import server/members
import server/rules
import server/saved_state
import server/scenarios { day, minute, start, wait }
import server/store
import ./access { Role }
import ./grid { Cell }
import ./main
import ./order { Order, Terms }
import ./pass { Pass }
import ./scenes { cells_at, claim_strip, column, log_in, operator, report }
import ./state { Delivery, RowKey }

// The same rows as the server's, with none of its indexes or rules.
type Unruled {
  orders: store.Table<RowKey, Order> = store.Table(),
  passes: store.Table<RowKey, Pass> = store.Table(),
  deliveries: store.Table<Text, Delivery> = store.Table(),
}

Unruled is store.Tables

Unruled is saved_state.Stored {
  keeps_members = true

  fn rules(_before: Unruled, _after: Unruled, edit _tx: saved_state.Tx) {}
}

const unruled = saved_state.Database<Unruled>.new()

// Saves an operator, and whatever `fill` adds when it's given their id.
fn save_old_data(fill: fn(edit Unruled, Str)) {
  with saved_state.Store = unruled.open() {
    members.add_admin_from_env(
      "OPERATOR_NAME",
      "OPERATOR_PASSWORD",
      unruled,
      role: Role.operator.rank,
    )
    operator_id = copy unruled.members().list("", 1).items[0].id
    unruled.change(rules.no_caller(), (state, _) => fill(edit state, operator_id))
  }
}

// Runs a scene on the real server, which starts on the operator "a" and what `fill` adds.
fn with_old_data(fill: concurrent fn(edit Unruled, Str), scene: fn()) {
  scenarios.run(
    () => {
      if Env.get("OPERATOR_NAME") is none { return main.main() }
      save_old_data(fill)
      0
    },
    autostart: false,
    () => {
      saved = scenarios.run_command("DATA=data OPERATOR_NAME=a OPERATOR_PASSWORD='a password'")
      expect saved.exit_code == 0
      start(["ADMIN_NAME=boss", "ADMIN_PASSWORD=boss password"])
      scene()
    },
  )
}

fn Unruled.add_order(edit self, cells: [Cell]) {
  terms = Terms { region: Set.of(cells), span_days: 3, priority: 1, placed_at: Clock.now() }
  @orders.insert(("ann", "1"), Order(terms))
}

fn promised(cell: Cell) -> Pass {
  Pass { satellite: "s", at: Clock.now(), strip: [cell], targets: [cell] }
}

// A pass is saved without its forecast, so this is how one that claimed at 99% cloud was saved.
test "a saved pass keeps its promises" with scenarios {
  cell = Cell { x: 1, y: 1 }
  with_old_data(
    (state, a) => {
      state.add_order([cell])
      state.passes.insert((a, "old"), promised(cell))
    },
    () => {
      expect cells_at(log_in("a").get("/passes/old"), "targets") == [cell]
      b = operator("b")
      expect claim_strip(b, [cell]).status() == 204

      expect log_in("a").delete("/passes/old").status() == 204
      expect claim_strip(b, [cell]).status() == 201
    },
  )
}

const region: List<Cell> = column(0, [0, 1, 2, 3])

fn fill_past_quota(edit state: Unruled, operator_id: Str) {
  state.add_order(region)
  for y, id in ["reported", "deleted", "lapsed"] {
    state.passes.insert((operator_id, id), promised(region[y]))
  }

  // These fly a day later, so they're still there when the others are forgotten.
  strip = column(1, List.filled_by(1_000, y => y))
  longest = Pass { satellite: "s", at: Clock.now() + day, strip, targets: [], status: :lapsed }
  for number in 0..5_001 { state.passes.insert((operator_id, "{number}"), longest) }
}

test "an operator who's already over the quota of cells can do all but claim" with scenarios {
  set_time_limit(120s)
  with_old_data(fill_past_quota, () => {
    (a, b) = (log_in("a"), operator("b"))
    expect claim_strip(a, [region[3]]).status() == 409
    expect claim_strip(a, column(9, [9])).status() == 204
    expect cells_at(claim_strip(b, [region[3]]), "targets") == [region[3]]

    expect a.get("/passes").status() == 200
    expect report(a, "reported", [region[0]]).status() == 200
    expect a.delete("/passes/deleted").status() == 204

    wait(day + minute)
    expect a.get("/passes/lapsed").text_at("status") == "lapsed"

    wait(29 * day)
    again = log_in("a")
    expect again.get("/passes/lapsed").status() == 404
    expect claim_strip(again, [region[1]]).status() == 409

    // Once the rest are forgotten too, there's room.
    wait(day + minute)
    expect claim_strip(log_in("a"), [region[1]]).status() == 201
  })
}

fn fill_almost_to_quota(edit state: Unruled, operator_id: Str) {
  state.add_order(region)
  strip = column(1, List.filled_by(1_000, y => y))
  longest = Pass { satellite: "s", at: Clock.now(), strip, targets: [] }
  for number in 0..4_999 { state.passes.insert((operator_id, "{number}"), longest) }
  state.passes.insert((operator_id, "short"), Pass { ..longest, strip: copy strip[..998] })
}

test "claims that arrive together don't take an operator past the quota of cells" with scenarios {
  set_time_limit(120s)
  with_old_data(fill_almost_to_quota, () => {
    a = log_in("a")
    statuses = tasks.map_index(4, y => claim_strip(a, [region[y]]).status())
    expect statuses.sorted() == [201, 201, 409, 409]
    expect claim_strip(operator("b"), region).int_at("targets.size") == 2
  })
}
