// The stored data, and the rules that every change to it has to pass.
import server/saved_state { Tx }
import server/store
import ./dispatch/spares
import ./grid { Cell }
import ./history
import ./order { Order, Picture }
import ./pass { Pass }

// The id of the member who owns a row, and then the row's own id.
pub type RowKey = (Text, Text)

pub data OrderIndexes {
  is_open: store.Index<Bool>,
  open_cells: store.Index<Text>,  // by customer
  ages: store.Due,
}

pub OrderIndexes is store.Indexes<RowKey, Order> {
  fn add_keys(edit self, key: RowKey, order: Order) {
    @is_open.add_amount(order.is_open(), order.terms.region.size)
    if order.is_open() { @open_cells.add_amount(key.0, order.terms.region.size) }
    @ages.add(order.next_due())
  }
}

pub data PassIndexes {
  promised: store.Index<Cell>,
  has_promises: store.Index<Text>,  // by operator
  strip_cells: store.Index<Text>,   // by operator
  pictured_at: store.Index<Moment>,
  ages: store.Due,
}

pub PassIndexes is store.Indexes<RowKey, Pass> {
  fn add_keys(edit self, key: RowKey, pass: Pass) {
    claim every cell: Cell {
      @promised.has(cell) == ((old @promised).has(cell) or pass.is_promised(cell))
    }

    claim every id: Text {
      @has_promises.has(id)
        == ((old @has_promises).has(id) or (id == key.0 and pass.has_promises()))
    }

    @strip_cells.add_amount(key.0, pass.strip.size)
    @ages.add(pass.next_due())
    if pass.status is :reported(_) { @pictured_at.add(pass.at) }
    if not pass.has_promises() { return }
    @has_promises.add(key.0)

    // The store refuses any change that would promise a cell to two passes.
    for cell in pass.targets { @promised.add_unique(cell) }
  }
}

// A reported picture that some orders are still to be credited with. Most reports need none, since
// they're credited in the change that saves them. Deliveries are numbered as they come.
pub data Delivery {
  picture: Picture,
  number: Int = 0,
  due_at: Moment,
  order_keys: List<RowKey> = [],  // Only old data has any. See dispatch/old_deliveries.stet.
}

pub data DeliveryIndexes { due: store.Due }

pub DeliveryIndexes is store.Indexes<Text, Delivery> {
  fn add_keys(edit self, _pass_id: Text, delivery: Delivery) { @due.add(delivery.due_at) }
}

// The picture of a deleted pass that an order has missed, and would get by moving its end. The pass
// goes on counting in its operator's quotas, unless an earlier version deleted it.
pub data Spare { picture: Picture, operator_id: Text?, strip_size: Size }

pub Spare is store.Row {
  version = 2
  fn upgrade(take picture: Picture) -> Spare { Spare { picture, operator_id: none, strip_size: 0 } }
}

pub data SpareIndexes {
  strip_cells: store.Index<Text>,  // by operator
  forgotten: store.Due,
}

pub SpareIndexes is store.Indexes<Text, Spare> {
  fn add_keys(edit self, _pass_id: Text, spare: Spare) {
    if spare.operator_id is some(id) { @strip_cells.add_amount(id, spare.strip_size) }
    @forgotten.add(spare.picture.last_chance())
  }
}

pub type State {
  pub orders: store.Table<RowKey, Order, store.InMemory, OrderIndexes> = store.Table(),
  pub passes: store.Table<RowKey, Pass, store.InMemory, PassIndexes> = store.Table(),
  pub deliveries: store.Table<Text, Delivery, store.InMemory, DeliveryIndexes> = store.Table(),
  pub delivery_count: Int = 0,

  // The orders that are waiting. Each is in line for the delivery with this number, and every later
  // one, so it has one row however many there are.
  pub line: store.Table<RowKey, Int> = store.Table(),
  pub spares: store.Table<Text, Spare, store.InMemory, SpareIndexes> = store.Table(),
}

pub State is store.Tables

pub fn State.is_promised(self, cell: Cell) -> Bool {
  claim result == @has_promised(cell)

  @passes.count_by(it => it.promised, cell) > 0
}

pub spec fn State.has_promised(self, cell: Cell) -> Bool {
  any key: RowKey { @passes.row(key) is some(pass) and pass.is_promised(cell) }
}

pub const database = saved_state.Database<State>.new()

// How many orders, or passes, one change may remove, since other changes wait for it. Removing a
// reported pass takes a look at every open order.
const max_removed = 8

// One that has promises only has to be taken out of the indexes, so a change may remove as many of
// those as have this many entries.
const max_removed_entries = 8_000

// Such a pass has its own row, and an entry in each of `has_promises`, `strip_cells` and `ages`.
const entries_per_pass = 4

// It also has an entry in `promised` for each target.
fn entry_count(waiting: Pass) -> Int { entries_per_pass + waiting.targets.size }

// Deletes some of a removed member's rows, and returns whether there may be more. The library calls
// it as that member. A picture that they've reported is still delivered, or kept as a spare.
pub fn State.remove_member(edit self, edit tx: Tx, _member_id: Str) -> Bool {
  // A new table won't compile until it's listed here.
  State { orders: _, passes: _, deliveries: _, delivery_count: _, line: _, spares: _ } = self
  orders = @orders.remove_range(:under(tx.user_id), limit: max_removed)
  passes = @next_to_remove(tx.user_id)
  for key in passes {
    invariant every other: RowKey {
      identical(@passes.row(other), (old @passes).row(other))
        or (@passes.row(other) is none and other.0 == tx.user_id)
    }

    invariant every pass_id: Text {
      if @spares.row(pass_id) is some(spare) { history.is_true_spare(pass_id, spare, old self) }
    }

    spares.remove_pass(edit self, key, tx.now)
  }

  orders.size == max_removed or not passes.is_empty()
}

// The passes that keep ground off offer go first, since the rest may take minutes.
fn State.next_to_remove(self, operator_id: Str) -> List<RowKey> {
  claim every key in result { key.0 == operator_id }

  var keys = List<RowKey>(), entries = 0
  for row in @passes.all_with_key(it => it.has_promises, operator_id) {
    entries += row.read(entry_count)
    if entries > max_removed_entries { break }
    keys.push(row.key())
  }

  if keys.is_empty() { @passes.all().under(operator_id).limit(max_removed).keys() } else { keys }
}

pub State is saved_state.Stored {
  keeps_members = true

  fn rules(before: State, after: State, edit tx: Tx) {
    // A new table won't compile until it's listed here.
    State { orders, passes, deliveries: _, delivery_count: _, line: _, spares: _ } = after

    only_own_orders = orders.all_changes(before.orders, ((owner, _), old_order, new_order) => {
      owner == tx.user_id or old_order?.terms == new_order?.terms
    })

    kept_only_own_orders =
      tx.keeps_rule("only its customer can place, alter or remove an order", only_own_orders)
    proved require kept_only_own_orders

    only_own_passes = passes.all_changes(before.passes, ((owner, _), old_pass, new_pass) => {
      owner == tx.user_id
        or (old_pass is some(due) and due.next_due() <= tx.now and new_pass == due.aged())
    })

    kept_only_own_passes =
      tx.keeps_rule("only its operator can claim, report or remove a pass", only_own_passes)
    proved require kept_only_own_passes

    mosaics_last = orders.all_changes(before.orders, (_, old_order, new_order) => {
      new_order is none or old_order?.is_open() != false
    })

    kept_mosaics_last = tx.keeps_rule("a complete or expired order never changes", mosaics_last)
    proved require kept_mosaics_last

    reports_last = passes.all_changes(before.passes, (_, old_pass, new_pass) => {
      new_pass is none or old_pass?.status is none | some(:waiting)
    })

    kept_reports_last = tx.keeps_rule("a pass is reported only once", reports_last)
    proved require kept_reports_last

    only_frees_ground = passes.all_old_rows(before.passes, pass => pass.has_promises())
      and before.passes.total_change(passes, entry_count) <= max_removed_entries

    removes_few = before.orders.size() - orders.size() <= max_removed
      and (before.passes.size() - passes.size() <= max_removed or only_frees_ground)

    tx.guard_rule("one change removes only a few rows", removes_few)

    guard_quotas(before, after, edit tx)

    // Only the tests that break a rule on purpose skip these.
    if not tx.skips_proof {
      proved require history.invents_no_picture(before, after)
      proved require history.saves_only_true_reports(before, after)
      proved require history.moves_only_ends(before, after, tx.now)
      proved require history.sets_no_order_back(before, after, tx.now)
      proved require history.expires_no_order_early(before, after, tx.now)
      proved require history.serves_every_order(before, after)
      proved require history.drops_no_delivery(before, after, tx.now)
      proved require history.keeps_each_claim(before, after)
      proved require if history.promises_each_cell_once(before) {
        history.promises_each_cell_once(after)
      }
    }
  }
}

// A request may run into these, so each has a message, which is sent with a 409.
fn guard_quotas(before: State, after: State, edit tx: Tx) {
  if after.orders.size() > before.orders.size() {
    tx.guard_rule(
      "a customer's orders are within their quota",
      after.orders.count_under(tx.user_id) <= 2_000
        and after.orders.sum_by(it => it.open_cells, tx.user_id) <= 100_000,
      message: "You may keep 2,000 orders, with 100,000 cells in the open ones.",
    )

    // A claim or a report looks at every open order in one change, so this bounds how long it
    // takes.
    tx.guard_rule(
      "the open orders are within the service's capacity",
      after.orders.count_by(it => it.is_open, true) <= 10_000
        and after.orders.sum_by(it => it.is_open, true) <= 500_000,
      message: "The service has all the open orders that it can take.",
    )
  }

  used = after.quota_used(tx.user_id)
  tx.guard_rule(
    "an operator's passes are within their quota",
    used.passes <= 50_000,
    message: "You may keep 50,000 passes.",
  )

  // An earlier version may have saved more than this, which only stops that operator adding to it.
  tx.guard_rule(
    "an operator's strips are within their quota",
    used.strip_cells <= 5_000_000 or used.strip_cells <= before.quota_used(tx.user_id).strip_cells,
    message: "You may keep 5,000,000 cells in the strips of your passes.",
  )
}

data QuotaUsed { passes: Int, strip_cells: Int }

fn State.quota_used(self, operator_id: Str) -> QuotaUsed {
  QuotaUsed {
    passes: @passes.count_under(operator_id) + @spares.count_by(it => it.strip_cells, operator_id),
    strip_cells: @passes.sum_by(it => it.strip_cells, operator_id)
      + @spares.sum_by(it => it.strip_cells, operator_id),
  }
}
