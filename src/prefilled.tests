// Starts a scene's server on rows that are already saved. That's much quicker than sending
// thousands of requests, and the rows may be ones that only an earlier version would save.
import server/members
import server/rules
import server/saved_state
import server/scenarios { start }
import server/store
import ./access { Role }
import ./grid { Cell }
import ./main
import ./order { Order, Picture }
import ./pass { Pass }
import ./samples { column, order_for }
import ./state { RowKey }

// Each delivery used to list the orders that it had yet to reach.
pub data Delivery { picture: Picture, order_keys: List<RowKey>, due_at: Moment }

// The server's rows, with none of its indexes or rules. Deliveries and spares have their old forms.
pub type Unruled {
  pub orders: store.Table<RowKey, Order> = store.Table(),
  pub passes: store.Table<RowKey, Pass> = store.Table(),
  pub deliveries: store.Table<Text, Delivery> = store.Table(),
  pub spares: store.Table<Text, Picture> = store.Table(),
}

Unruled is store.Tables

Unruled is saved_state.Stored {
  keeps_members = true

  fn rules(_before: Unruled, _after: Unruled, edit _tx: saved_state.Tx) {}
}

const unruled = saved_state.Database<Unruled>.new()

// Saves a member, and whatever `fill` adds when it's given their id.
fn save_rows(role: Role, fill: fn(edit Unruled, Str)) {
  with saved_state.Store = unruled.open() {
    members.add_admin_from_env("MEMBER_NAME", "MEMBER_PASSWORD", unruled, role: role.rank)
    member_id = copy unruled.members().list("", 1).items[0].id
    unruled.change(rules.no_caller(), (state, _) => fill(edit state, member_id))
  }
}

// Runs a scene on the real server, which starts on the member "a" and what `fill` adds.
pub fn with_saved_rows(role: Role, fill: concurrent fn(edit Unruled, Str), scene: fn()) {
  scenarios.run(
    () => {
      if Env.get("MEMBER_NAME") is none { return main.main() }
      save_rows(role, fill)
      0
    },
    autostart: false,
    () => {
      saved = scenarios.run_command("DATA=data MEMBER_NAME=a MEMBER_PASSWORD='a password'")
      expect saved.exit_code == 0
      start(["ADMIN_NAME=boss", "ADMIN_PASSWORD=boss password"])
      scene()
    },
  )
}

pub const region: List<Cell> = column(0, [0, 1, 2, 3])

// Someone wants `region`, and the operator has room for two more cells in their strips.
pub fn fill_almost_to_quota(edit state: Unruled, operator_id: Str) {
  state.orders.insert(("ann", "1"), order_for(region, placed_at: Clock.now()))
  strip = column(1, List.filled_by(1_000, y => y))
  longest = Pass { satellite: "s", at: Clock.now(), strip, targets: [] }
  for number in 0..4_999 { state.passes.insert((operator_id, "{number}"), longest) }
  state.passes.insert((operator_id, "short"), Pass { ..longest, strip: copy strip[..998] })
}
