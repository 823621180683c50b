// Saving a pass's report, and crediting its picture to the orders that want it.
import error
import ../grid { Cell }
import ../history { is_on_the_way, is_served }
import ../order { Bundle, Order, Picture, credited_twice, is_part_of }
import ../pass { Pass, Report }
import ../state { Delivery, RowKey, State }

// How many bytes of orders one change rewrites, which takes a tenth of a second or so.
internal const usual_budget = 10_000_000

// Credits the clear cells to every open order that wants them, whether or not the strip was chosen
// for it. The pass stops waiting, so its cloudy cells are on offer again.
pub fn settle(
  edit state: State,
  key: RowKey,
  report: Report,
  now: Moment,
  budget: Int = usual_budget,
) -> Pass {
  claim succeeds
    == ((old state.passes).row(key) is some(claimed) and claimed.refusal(report, now) is none)
  claim if fails { identical(state, old state) }
  claim if succeeds {
    (old state.passes).row(key) is some(claimed)
      and identical(result, Pass { ..claimed, status: :reported(report) })
      and identical(state.passes.row(key), some(result))
      and state.passes.differs_only_at(old state.passes, key)
  }

  // No order is passed over.
  claim if succeeds {
    every order_key: RowKey {
      is_served(state, old state, order_key, picture_of(key.1, result, report))
    }
  }

  claim history.invents_no_picture(old state, state)
  claim history.drops_no_delivery(old state, state, now)
  claim identical(state.spares, old state.spares)
  claim every order_key: RowKey { only_gains(state, old state, order_key) }

  var flown = error.found(state.passes.get(key))
  if flown.refusal(report, now) is some(refusal) { fail refusal.to_error() }
  if state.deliveries.has(key.1) { panic("no two passes have the same id") }
  flown.status = :reported(report)
  state.passes.put(key, flown)

  picture = picture_of(key.1, flown, report)
  order_keys = orders_served(state, picture)
  if fits_one_change(state, order_keys, budget) {
    credit_each(edit state, order_keys, picture, now)
  } else {
    // This change does more of the line's work than it adds, so no run of reports can swamp it.
    put_in_line(edit state, order_keys, picture, now)
    deliver(edit state, now, budget)
  }

  flown
}

internal fn picture_of(pass_id: Str, flown: Pass, report: Report) -> Picture {
  Picture {
    pass_id,
    satellite: flown.satellite,
    image: report.image,
    taken_at: flown.at,
    cells: report.clear,
  }
}

fn fits_one_change(state: State, order_keys: [RowKey], budget: Int) -> Bool {
  var bytes = 0
  for key in order_keys {
    bytes += state.orders.read(key, most_bytes_credited) else panic("that order was just found")
    if bytes > budget { return false }
  }

  true
}

// An order may keep a new picture twice, and it may have all of its cells.
fn most_bytes_credited(order: Order) -> Int {
  rough_bytes(order) + 2 * (700 + 8 * order.terms.region.size)
}

fn credit_each(edit state: State, order_keys: [RowKey], picture: Picture, now: Moment) {
  claim identical(state, State { ..old state, orders: state.orders })
  claim are_credited(state, old state, order_keys, picture)

  for at, key in order_keys {
    invariant are_credited(state, old state, order_keys[..at], picture)

    _ = state.orders.update(key, order => {
      spec earlier = order
      order.credit(picture, now)
      prove if (old state.orders).row(key) is some(first) { order.is_credited(first, picture) } by {
        if (old state.orders).row(key) is some(first) {
          credited_twice(order, earlier, first, picture)
        }
      }
    })
  }
}

fn put_in_line(edit state: State, order_keys: [RowKey], take picture: Picture, now: Moment) {
  state.delivery_count += 1
  number = state.delivery_count
  join_line(edit state, order_keys, number)
  pass_id = copy picture.pass_id
  state.deliveries.insert(pass_id, Delivery { picture, number, due_at: now })
}

// An order that's already in line keeps its place.
fn join_line(edit state: State, order_keys: [RowKey], number: Int) {
  claim identical(state, State { ..old state, line: state.line })
  claim every key in order_keys { state.line.row(key) is some(since) and since <= number }
  claim every key: RowKey {
    if (old state.line).row(key) is some(was) {
      state.line.row(key) is some(since) and since <= was
    }
  }

  for key in order_keys {
    if not (state.line.get(key) is some(since) and since <= number) { state.line.put(key, number) }
  }
}

// Puts in line the orders that an earlier version listed in a delivery.
pub fn upgrade_delivery(edit state: State, pass_id: Str) {
  var delivery =
    state.deliveries.get(pass_id) else panic("a delivery that's to be upgraded is there")
  join_line(edit state, delivery.order_keys, delivery.number)
  delivery.order_keys = []
  state.deliveries.put(pass_id, delivery)
}

// Credits the orders that have waited longest with all that they're in line for. It stops after
// about `budget` bytes, since one change can only write so much.
pub fn deliver(edit state: State, now: Moment, budget: Int = usual_budget) {
  claim identical(state.passes, old state.passes) and identical(state.spares, old state.spares)
  claim every key: RowKey { has_had_turn_or_waits(state, old state, key) }
  claim ends_only_finished_deliveries(state, old state)

  // Each change gets further, so every order's turn comes.
  claim budget <= 0 or state.line.size() < max(old state.line.size(), 1)

  var spent = 0
  for at, (key, _) in state.line.all().reversed().to_list().sorted_by(((_, since)) => since) {
    invariant every other: RowKey { has_had_turn_or_waits(state, old state, other) }
    invariant state.line.size() == old state.line.size() - at and (at > 0 or spent == 0)

    if spent >= budget { break }
    since = state.line.get(key) else panic("an order is in line once")
    state.line.remove(key)

    // The order may have been removed or finished since the report.
    var order = state.orders.get(key) else continue
    if not order.is_open() { continue }
    bytes_before = rough_bytes(order)
    catch_up(edit order, state, since, now)

    // An order may shrink, since a finished one keeps only its sources. Each further picture takes
    // about as long as writing the order's cells.
    spent += max(bytes_before, rough_bytes(order))
      + max(state.deliveries.size() - 1, 0) * (200 + 8 * order.terms.region.size)
    state.orders.put(key, order)
  }

  end_finished_deliveries(edit state)
}

fn end_finished_deliveries(edit state: State) {
  claim identical(state, State { ..old state, deliveries: state.deliveries })
  claim ends_only_finished_deliveries(state, old state)

  first_awaited = state.line.all().values().min()
  for pass_id in state.deliveries.all().keys() {
    is_awaited =
      state.deliveries.read(pass_id, it => first_awaited is some(first) and first <= it.number)
    if is_awaited == false { state.deliveries.remove(pass_id) }
  }
}

fn rough_bytes(order: Order) -> Int {
  8 * order.terms.region.size + picture_bytes(order.pictures) + picture_bytes(order.best_partial)
}

fn picture_bytes(pictures: [Picture]) -> Int {
  pictures.sum(picture => 700 + 8 * picture.cells.size)
}

// Credits an order with the picture of each delivery whose number is `since` or more.
internal fn catch_up(edit order: Order, state: State, since: Int, now: Moment) {
  claim has_caught_up(order, old order, state, since)

  if not order.is_open() { return }
  bundle = awaited_by(order, state, since)
  prove every held: Picture {
    if bundle.holds(held) { is_on_the_way(held, state) }
  }

  // So a lone report does just what it would to an order that didn't have to wait.
  if bundle.parts is [only] { order.credit(only, now) } else { order.credit_all(bundle, now) }
  prove order.goes_on_from(old order)
  prove has_gone_on(order, old order, state)
}

fn awaited_by(order: Order, state: State, since: Int) -> Bundle {
  claim result.suits(order.terms) and are_awaited(result.parts, order, state)
  claim every pass_id: Text { is_in_bundle(pass_id, result, order, state, since) }

  var bundle = Bundle()
  for row in state.deliveries.all() {
    invariant bundle.suits(order.terms) and are_awaited(bundle.parts, order, state)
    invariant every pass_id: Text {
      _rest.rows_left().has(pass_id) or is_in_bundle(pass_id, bundle, order, state, since)
    }

    spec pass_id = row.key()
    prove identical(state.deliveries.row(pass_id), some(row.value()))
    row.read(delivery => {
      if delivery.number >= since and order.can_use(delivery.picture) {
        spec earlier = bundle
        bundle.add(delivery.picture, order.terms)
        proof are_still_awaited(bundle, earlier, order, state, pass_id)
      }
    })
  }

  bundle
}

fn orders_served(state: State, picture: Picture) -> List<RowKey> {
  claim every key: RowKey {
    result.has(key) == (state.orders.row(key) is some(order) and order.wants(picture))
  }

  var keys = List<RowKey>()
  for row in state.orders.all_with_key(it => it.is_open, true) {
    invariant every key: RowKey {
      keys.has(key)
        == (not _rest.rows_left().has(key)
          and state.orders.row(key) is some(order)
          and order.wants(picture))
    }

    if row.read(order => order.can_use(picture)) { keys.push(row.key()) }
  }

  keys
}

// Whether the order is as `before`, but for being credited with pictures that are on the way.
spec fn has_gone_on(order: Order, before: Order, state: State) -> Bool {
  order.goes_on_from(before)
    and every held in order.pictures { before.holds(held) or is_on_the_way(held, state) }
    and every held in order.best_partial { before.remembers(held) or is_on_the_way(held, state) }
}

// Whether it has also gained all that it could from the deliveries from `since` on.
spec fn has_caught_up(order: Order, before: Order, state: State, since: Int) -> Bool {
  has_gone_on(order, before, state) and every pass_id: Text {
    if state.deliveries.row(pass_id) is some(delivery) and delivery.number >= since {
      order.has_gained(before, delivery.picture)
    }
  }
}

spec fn are_awaited(parts: [Picture], order: Order, state: State) -> Bool {
  every part in parts {
    is_on_the_way(part, state) and every held in order.pictures { held.pass_id != part.pass_id }
  }
}

// Whether the bundle has all that the order could gain from this delivery, if it's in line for it.
spec fn is_in_bundle(
  pass_id: Text,
  bundle: Bundle,
  order: Order,
  state: State,
  since: Int,
) -> Bool {
  if state.deliveries.row(pass_id) is some(delivery) and delivery.number >= since {
    every cell: Cell {
      every end: Moment {
        if order.terms.region.has(cell) and order.could_fill(cell, end, delivery.picture) {
          bundle.fills(cell, end, order.terms)
        }
      }
    }
  } else {
    true
  }
}

spec fn has_had_turn_or_waits(state: State, before: State, key: RowKey) -> Bool {
  if state.line.row(key) == before.line.row(key) {
    return identical(state.orders.row(key), before.orders.row(key))
  }

  state.line.row(key) is none
    and before.line.row(key) is some(since)
    and match before.orders.row(key) {
      some(earlier) =>
        state.orders.row(key) is some(order) and has_caught_up(order, earlier, before, since)
      none => state.orders.row(key) is none
    }
}

spec fn ends_only_finished_deliveries(state: State, before: State) -> Bool {
  every pass_id: Text {
    identical(state.deliveries.row(pass_id), before.deliveries.row(pass_id))
      or (state.deliveries.row(pass_id) is none
        and before.deliveries.row(pass_id) is some(ended)
        and every key: RowKey {
          not (state.line.row(key) is some(since) and since <= ended.number)
        })
  }
}

spec fn are_credited(state: State, before: State, keys: [RowKey], picture: Picture) -> Bool {
  every key: RowKey {
    if keys.has(key) and before.orders.row(key) is some(earlier) {
      state.orders.row(key) is some(order) and order.is_credited(earlier, picture)
    } else {
      identical(state.orders.row(key), before.orders.row(key))
    }
  }
}

spec fn only_gains(state: State, before: State, key: RowKey) -> Bool {
  match before.orders.row(key) {
    some(earlier) => state.orders.row(key) is some(order) and order.goes_on_from(earlier)
    none => state.orders.row(key) is none
  }
}

proof fn are_still_awaited(bundle: Bundle, earlier: Bundle, order: Order, state: State, id: Text) {
  require are_awaited(earlier.parts, order, state)
  require state.deliveries.row(id) is some(added)
    and order.wants(added.picture)
    and every part in bundle.parts { is_part_of(part, added.picture) or earlier.holds(part) }
  claim are_awaited(bundle.parts, order, state)
}
