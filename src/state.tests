// These tests break each rule in `State.rules` on purpose. The routes never do, so nothing else
// would notice if a rule were weakened or removed.
import ./dispatch/reports
import ./grid { Cell }
import ./order { Picture }
import ./pass { Report }
import ./samples { column, order_for }

const small_region: List<Cell> = column(0, [0, 1])

fn with_anns_order() -> State {
  var state = State {}
  state.orders.insert(("ann", "1"), order_for(small_region))
  state
}

// Returns whether the rules let `user_id` make this edit.
fn is_allowed(
  before: State,
  user_id: Str,
  make_edit: fn(edit State),
  after_start: Duration = 0s,
) -> Bool {
  var after = copy before, tx = saved_state.fake_tx(user_id, Moment.epoch() + after_start)
  make_edit(edit after)
  saved_state.run_rules(before, after, edit tx)
  tx.broken_rule is none
}

test "only its customer can place, alter or remove an order" {
  before = with_anns_order()
  expect is_allowed(before, "ann", state => state.orders.remove(("ann", "1")))
  expect not is_allowed(before, "bo", state => state.orders.remove(("ann", "1")))
  (altered, added) = (order_for(small_region, span_days: 9), order_for(small_region))
  expect not is_allowed(before, "bo", state => state.orders.put(("ann", "1"), altered))
  expect not is_allowed(before, "bo", state => state.orders.put(("ann", "2"), added))
}

fn small_pass(y: Int = 0) -> Pass {
  Pass {
    satellite: "s",
    at: Moment.epoch(),
    strip: [Cell { x: 0, y }],
    targets: [Cell { x: 0, y }],
  }
}

test "only its operator can claim, report or remove a pass" {
  var before = State {}
  before.passes.insert(("op", "1"), small_pass())
  expect is_allowed(before, "op", state => state.passes.remove(("op", "1")))
  expect not is_allowed(before, "bo", state => state.passes.remove(("op", "1")))
  expect not is_allowed(before, "bo", state => state.passes.put(("op", "2"), small_pass(1)))
}

test "a pass can lapse without its operator, but not early" {
  var before = State {}
  before.passes.insert(("op", "1"), small_pass())
  lapsed = Pass { ..small_pass(), status: :lapsed }
  expect is_allowed(before, "", state => state.passes.put(("op", "1"), lapsed), 24h)
  expect not is_allowed(before, "", state => state.passes.put(("op", "1"), lapsed), 23h)
  expect not is_allowed(before, "", state => state.passes.remove(("op", "1")), 24h)
}

test "a finished mosaic never changes" {
  var before = with_anns_order(), finished = order_for(small_region)
  (taken_at, cells) = (Moment.epoch(), finished.terms.region)
  finished.credit(Picture { pass_id: "1", satellite: "s", image: "i", taken_at, cells }, taken_at)
  expect is_allowed(before, "op", state => state.orders.put(("ann", "1"), finished))

  before.orders.put(("ann", "1"), finished)
  reopened = order_for(small_region)
  expect not is_allowed(before, "ann", state => state.orders.put(("ann", "1"), reopened))
  expect is_allowed(before, "ann", state => state.orders.remove(("ann", "1")))
}

test "an expired order never changes, and isn't open in a quota" {
  ending = order_for(small_region, ends_at: Moment.epoch() + 1h)
  var before = State {}, expired = copy ending
  expired.age(Moment.epoch() + 25h)
  before.orders.insert(("ann", "1"), expired)
  expect not is_allowed(before, "ann", state => state.orders.put(("ann", "1"), ending))
  expect is_allowed(before, "ann", state => state.orders.remove(("ann", "1")))

  for owner in ["a", "b", "c", "d"] { add_orders(edit before, owner, 2_000, 50) }
  add_orders(edit before, "e", 1, 50)
  expect is_allowed(before, "ann", state => add_orders(edit state, "ann", 1_999, 50))
  expect not is_allowed(before, "ann", state => add_orders(edit state, "ann", 2_000, 1))
}

test "a pass is reported only once" {
  var before = State {}
  reported = Pass { ..small_pass(), status: :reported(Report { image: "i", clear: Set() }) }
  before.passes.insert(("op", "1"), small_pass())
  expect is_allowed(before, "op", state => state.passes.put(("op", "1"), reported))

  before.passes.put(("op", "1"), reported)
  expect not is_allowed(before, "op", state => state.passes.put(("op", "1"), small_pass()))
}

test "the store won't promise a cell to two passes" {
  var state = State {}
  state.passes.insert(("op", "1"), small_pass())
  expect state.passes.has_conflict(("bo", "2"), small_pass())
}

type RowCount = Int where 0 <= it <= 30

test "a removed member's rows are deleted, and nobody else's are" (
  order_count: RowCount,
  pass_count: RowCount,
) {
  var state = State {}, tx = saved_state.fake_tx("ann", Moment.epoch())
  add_orders(edit state, "ann", order_count, 1)
  for y in 0..pass_count { state.passes.insert(("ann", "{y}"), small_pass(y)) }
  state.orders.insert(("bo", "2"), order_for(small_region))
  state.passes.insert(("bo", "4"), small_pass(pass_count))

  var has_more = true
  while has_more {
    before = copy state
    has_more = state.remove_member(edit tx, "ann")
    saved_state.run_rules(before, state, edit tx)
    expect tx.broken_rule is none
  }

  expect state.orders.all().keys() == [("bo", "2")] and state.passes.all().keys() == [("bo", "4")]
}

// A run of passes that are alike. They were each promised `target_count` cells, which may be none.
type RunLength = Int where 1 <= it <= 40
type TargetCount = Int where 0 <= it <= 1_000
data Run { length: RunLength, target_count: TargetCount, is_waiting: Bool }
type Runs = List<Run> where it.size <= 4

fn State.promised_count(self) -> Int {
  @passes.all().values().sum(held => if held.status is :waiting { held.targets.size } else { 0 })
}

test "how soon a removed operator's promises end depends only on how many there are" (runs: Runs) {
  var state = State {}, tx = saved_state.fake_tx("op", Moment.epoch())
  for run in runs {
    for _ in 0..run.length {
      x = state.passes.size()
      strip = List.filled_by(run.target_count, y => Cell { x, y })
      status: pass.Status = if run.is_waiting { :waiting } else { nothing_clear }
      claimed = Pass { ..small_pass(), strip, targets: strip, status }
      state.passes.insert(("op", x.zero_pad(3)), claimed)
    }
  }

  for _ in 0..state.promised_count().ceil_div(5_000) {
    before = copy state
    _ = state.remove_member(edit tx, "op")
    saved_state.run_rules(before, state, edit tx)
    expect tx.broken_rule is none
  }

  expect state.promised_count() == 0
}

fn add_orders(edit state: State, owner: Str, count: Int, cell_count: Int) {
  order = order_for(List.filled_by(cell_count, y => Cell { x: 0, y }), span_days: 1)
  for number in 0..count { state.orders.insert((owner, "{cell_count}-{number}"), order) }
}

test "one change removes only a few orders or passes" {
  (count, is_few) = each((8, true), (9, false))
  var before = State {}
  add_orders(edit before, "ann", count, 1)
  for y in 0..count { before.passes.insert(("ann", "{y}"), cloudy_pass(1)) }
  expect is_allowed(before, "ann", state => state.orders.clear()) == is_few
  expect is_allowed(before, "ann", state => state.passes.clear()) == is_few
}

test "one change removes more passes if they all have promises, but not too many of those" {
  (count, length, is_few) = each((1_600, 1, true), (1_601, 1, false), (9, 1_000, false))
  var before = State {}
  for x in 0..count {
    strip = List.filled_by(length, y => Cell { x, y })
    before.passes.insert(("op", "{x}"), Pass { ..small_pass(), strip, targets: strip })
  }

  expect is_allowed(before, "op", state => state.passes.clear()) == is_few
}

test "a customer can fill their quota, and no more" {
  (count, cell_count) = each((2_000, 1), (40, 2_500))
  var full = State {}
  add_orders(edit full, "ann", count, cell_count)
  expect is_allowed(State {}, "ann", state => add_orders(edit state, "ann", count, cell_count))
  expect not is_allowed(full, "ann", state => add_orders(edit state, "ann", 1, 2))
  expect is_allowed(full, "bo", state => add_orders(edit state, "bo", 1, 2))
}

test "the service takes open orders up to its capacity" {
  (count, cell_count) = each((2_000, 1), (40, 2_500))
  var state = State {}
  for owner in ["a", "b", "c", "d"] { add_orders(edit state, owner, count, cell_count) }
  expect is_allowed(state, "e", next => add_orders(edit next, "e", count, cell_count))

  add_orders(edit state, "e", count, cell_count)
  expect not is_allowed(state, "f", next => add_orders(edit next, "f", 1, 1))
}

test "an operator keeps at most 50,000 passes" {
  var full = State {}
  lapsed = Pass { ..small_pass(), status: :lapsed }
  for number in 1..50_000 { full.passes.insert(("op", "{number}"), lapsed) }
  expect is_allowed(full, "op", state => state.passes.insert(("op", "last"), small_pass()))

  full.passes.insert(("op", "last"), lapsed)
  expect not is_allowed(full, "op", state => state.passes.insert(("op", "extra"), small_pass()))
}

// Returns a pass that's promised none of its cells.
fn cloudy_pass(length: Int, take status: pass.Status = :waiting) -> Pass {
  strip = List.filled_by(length, y => Cell { x: 1, y })
  Pass { satellite: "s", at: Moment.epoch(), strip, targets: [], status }
}

const nothing_clear: pass.Status = :reported(Report { image: "i", clear: Set() })

// Passes "0", "1" and "2" are waiting, reported and lapsed, and so on.
fn with_longest_passes(count: Int) -> State {
  var state = State {}
  passes = [cloudy_pass(1_000), cloudy_pass(1_000, nothing_clear), cloudy_pass(1_000, :lapsed)]
  for number in 0..count { state.passes.insert(("op", "{number}"), passes[number % 3]) }
  state
}

test "an operator's strips have at most 5,000,000 cells, whatever has become of them" {
  var full = with_longest_passes(4_999)
  full.passes.insert(("op", "short"), cloudy_pass(999))
  expect not is_allowed(full, "op", state => state.passes.insert(("op", "last"), cloudy_pass(2)))
  expect is_allowed(full, "op", state => state.passes.insert(("op", "last"), small_pass()))

  full.passes.insert(("op", "last"), small_pass())
  expect not is_allowed(full, "op", state => state.passes.insert(("op", "extra"), cloudy_pass(1)))
  expect is_allowed(full, "bo", state => state.passes.insert(("bo", "extra"), cloudy_pass(1_000)))

  full.passes.remove(("op", "1"))
  expect is_allowed(full, "op", state => state.passes.insert(("op", "extra"), cloudy_pass(1_000)))
}

test "being at or over the quota of cells stops nothing but new strips" {
  full = with_longest_passes(each(5_000, 5_020))
  (reported, lapsed) = (cloudy_pass(1_000, nothing_clear), cloudy_pass(1_000, :lapsed))
  expect not is_allowed(full, "op", state => state.passes.insert(("op", "extra"), small_pass()))
  expect is_allowed(full, "op", _ => {})
  expect is_allowed(full, "op", state => state.passes.put(("op", "0"), reported))
  expect is_allowed(full, "op", state => state.passes.remove(("op", "0")))
  expect is_allowed(full, "", state => state.passes.put(("op", "0"), lapsed), 24h)
  expect is_allowed(full, "", state => state.passes.remove(("op", "1")), 720h)
}

type Length = Int where 1 <= it <= 4

// A pass flies along a column from row 0. It's reported if it has `clear`, and may then be deleted.
data Flight { is_rivals: Bool, length: Length, clear: Length?, is_deleted: Bool }

fn Flight.operator_id(self) -> Str {
  if @is_rivals { "rival" } else { "op" }
}

test "an operator's quotas count just the passes of which anything is kept" (
  flights: List<Flight>,
) {
  // This order has missed every picture of row 1.
  var state = State {}
  now = Moment.epoch() + 2h
  state.orders.insert(("ann", "1"), order_for(column(1, [1]), ends_at: now - 1h))

  for number, flight in flights {
    key: RowKey = (flight.operator_id(), "{number}")
    claimed = Pass { ..cloudy_pass(flight.length), at: now }
    state.passes.insert(key, claimed)
    if flight.clear is some(count) {
      clear = Set.of(claimed.strip.first_items(count))
      _ = reports.settle(edit state, key, Report { image: "i", clear }, now)
    }

    if flight.is_deleted { spares.remove_pass(edit state, key, now) }
  }

  for operator_id in ["op", "rival"] {
    var kept = List<Int>()
    for number, flight in flights {
      is_kept = state.passes.has((operator_id, "{number}")) or state.spares.has("{number}")
      if is_kept and flight.operator_id() == operator_id { kept.push(flight.length) }
    }

    expect state.quota_used(operator_id) == QuotaUsed { passes: kept.size, strip_cells: kept.sum() }
  }
}
