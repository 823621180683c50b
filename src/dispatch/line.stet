// The line of orders that are waiting for reports which were too large to credit in one change.
import ../grid { Cell }
import ../history { is_on_the_way }
import ../order { Bundle, Order, Picture, is_part_of }
import ../state { Delivery, RowKey, State }
import ./workload { rough_bytes, turn_cost, usual_budget }

internal fn add_delivery(edit state: State, keys: [RowKey], take picture: Picture, now: Moment) {
  state.delivery_count += 1
  number = state.delivery_count
  join(edit state, keys, number)
  pass_id = copy picture.pass_id
  state.deliveries.insert(pass_id, Delivery { picture, number, due_at: now })
}

// An order that's already in line keeps its place.
internal fn join(edit state: State, keys: [RowKey], number: Int) {
  claim identical(state, State { ..old state, line: state.line })
  claim every key in keys { state.line.row(key) is some(since) and since <= number }
  claim every key: RowKey {
    if (old state.line).row(key) is some(was) {
      state.line.row(key) is some(since) and since <= was
    }
  }

  for key in keys {
    if not (state.line.get(key) is some(since) and since <= number) { state.line.put(key, number) }
  }
}

// Credits the orders that have waited longest with all that they're in line for. It stops after
// about `budget` bytes, since one change can only write so much.
pub fn deliver(edit state: State, now: Moment, budget: Int = usual_budget) {
  claim identical(state.passes, old state.passes) and identical(state.spares, old state.spares)
  claim every key: RowKey { has_had_turn_or_waits(state, old state, key) }
  claim ends_only_finished_deliveries(state, old state)

  // Each change gets further, so every order's turn comes.
  claim budget <= 0 or state.line.size() < max(old state.line.size(), 1)

  var spent = 0
  for at, (key, _) in from_the_front(state) {
    invariant every other: RowKey { has_had_turn_or_waits(state, old state, other) }
    invariant state.line.size() == old state.line.size() - at and (at > 0 or spent == 0)

    if spent >= budget { break }
    since = state.line.get(key) else panic("an order is in line once")
    state.line.remove(key)

    // The order may have been removed or finished since the report.
    var order = state.orders.get(key) else continue
    if not order.is_open() { continue }
    bytes_before = rough_bytes(order)
    catch_up(edit order, state, since, now)
    spent += turn_cost(order, bytes_before, state.deliveries.size())
    state.orders.put(key, order)
  }

  end_finished_deliveries(edit state)
}

spec fn has_had_turn_or_waits(state: State, before: State, key: RowKey) -> Bool {
  if state.line.row(key) == before.line.row(key) {
    return identical(state.orders.row(key), before.orders.row(key))
  }

  state.line.row(key) is none
    and before.line.row(key) is some(since)
    and match before.orders.row(key) {
      some(earlier) =>
        state.orders.row(key) is some(order) and has_caught_up(order, earlier, before, since)
      none => state.orders.row(key) is none
    }
}

// Returns the line, with the orders that have waited longest first. The sort is stable, so those
// that joined for one report go from the last key to the first. No rule needs that, but it lets a
// test watch one order in place of thousands: when the first by key has the report, so have the
// rest. `wait_for_credit` in test/client.py does so.
fn from_the_front(state: State) -> List<(RowKey, Int)> {
  state.line.all().reversed().to_list().sorted_by(((_, since)) => since)
}

fn end_finished_deliveries(edit state: State) {
  claim identical(state, State { ..old state, deliveries: state.deliveries })
  claim ends_only_finished_deliveries(state, old state)

  first_awaited = state.line.all().values().min()
  for pass_id in state.deliveries.all().keys() {
    is_awaited =
      state.deliveries.read(pass_id, it => first_awaited is some(first) and first <= it.number)
    if is_awaited == false { state.deliveries.remove(pass_id) }
  }
}

spec fn ends_only_finished_deliveries(state: State, before: State) -> Bool {
  every pass_id: Text {
    identical(state.deliveries.row(pass_id), before.deliveries.row(pass_id))
      or (state.deliveries.row(pass_id) is none
        and before.deliveries.row(pass_id) is some(ended)
        and every key: RowKey {
          not (state.line.row(key) is some(since) and since <= ended.number)
        })
  }
}

// Credits an order with the picture of each delivery whose number is `since` or more.
internal fn catch_up(edit order: Order, state: State, since: Int, now: Moment) {
  claim has_caught_up(order, old order, state, since)

  if not order.is_open() { return }
  bundle = awaited_by(order, state, since)
  prove every held: Picture {
    if bundle.holds(held) { is_on_the_way(held, state) }
  }

  // So a lone report does just what it would to an order that didn't have to wait.
  if bundle.parts is [only] { order.credit(only, now) } else { order.credit_all(bundle, now) }
  prove order.is_only_credited(old order, held => is_on_the_way(held, state))
}

// Whether the order has been credited from the deliveries, and has all it could from `since` on.
spec fn has_caught_up(order: Order, before: Order, state: State, since: Int) -> Bool {
  order.is_only_credited(before, held => is_on_the_way(held, state)) and every pass_id: Text {
    if state.deliveries.row(pass_id) is some(delivery) and delivery.number >= since {
      order.has_gained(before, delivery.picture, :of_any_date)
    }
  }
}

fn awaited_by(order: Order, state: State, since: Int) -> Bundle {
  claim result.suits(order.terms) and are_awaited(result.parts, order, state)
  claim every pass_id: Text { is_in_bundle(pass_id, result, order, state, since) }

  var bundle = Bundle()
  for row in state.deliveries.all() {
    invariant bundle.suits(order.terms) and are_awaited(bundle.parts, order, state)
    invariant every pass_id: Text {
      _rest.rows_left().has(pass_id) or is_in_bundle(pass_id, bundle, order, state, since)
    }

    spec pass_id = row.key()
    prove identical(state.deliveries.row(pass_id), some(row.value()))
    row.read(delivery => {
      if delivery.number >= since and order.can_use(delivery.picture) {
        spec earlier = bundle
        bundle.add(delivery.picture, order.terms)
        proof are_still_awaited(bundle, earlier, order, state, pass_id)
      }
    })
  }

  bundle
}

spec fn are_awaited(parts: [Picture], order: Order, state: State) -> Bool {
  every part in parts {
    is_on_the_way(part, state) and every held in order.pictures { held.pass_id != part.pass_id }
  }
}

// Whether the bundle has all that the order could gain from this delivery, if it's in line for it.
spec fn is_in_bundle(
  pass_id: Text,
  bundle: Bundle,
  order: Order,
  state: State,
  since: Int,
) -> Bool {
  if state.deliveries.row(pass_id) is some(delivery) and delivery.number >= since {
    every cell: Cell {
      every end: Moment {
        if order.terms.region.has(cell) and order.could_fill(cell, end, delivery.picture) {
          bundle.fills(cell, end, order.terms)
        }
      }
    }
  } else {
    true
  }
}

proof fn are_still_awaited(bundle: Bundle, earlier: Bundle, order: Order, state: State, id: Text) {
  require are_awaited(earlier.parts, order, state)
  require state.deliveries.row(id) is some(added)
    and order.wants(added.picture)
    and every part in bundle.parts { is_part_of(part, added.picture) or earlier.holds(part) }
  claim are_awaited(bundle.parts, order, state)
}
