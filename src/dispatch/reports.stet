// Saving a pass's report, and crediting its picture to the orders that want it.
import error
import ../history { is_served }
import ../order { Order, Picture, is_part_of }
import ../pass { Pass, Report }
import ../state { RowKey, State }
import ./line
import ./workload

// Credits the clear cells to every open order that wants them, whether or not the strip was chosen
// for it. The pass stops waiting, so its cloudy cells are on offer again.
pub fn settle(
  edit state: State,
  key: RowKey,
  report: Report,
  now: Moment,
  budget: Int = workload.usual_budget,
) -> Pass {
  claim succeeds
    == ((old state.passes).row(key) is some(claimed) and claimed.refusal(report, now) is none)
  claim if fails { identical(state, old state) }
  claim if succeeds {
    (old state.passes).row(key) is some(claimed)
      and identical(result, Pass { ..claimed, status: :reported(report) })
      and identical(state.passes.row(key), some(result))
      and state.passes.differs_only_at(old state.passes, key)
  }

  // No order is passed over.
  claim if succeeds {
    every order_key: RowKey {
      is_served(state, old state, order_key, picture_of(key.1, result, report))
    }
  }

  claim history.invents_no_picture(old state, state)
  claim history.drops_no_delivery(old state, state, now)
  claim identical(state.spares, old state.spares)

  var flown = error.found(state.passes.get(key))
  if flown.refusal(report, now) is some(refusal) { fail refusal.to_error() }
  if state.deliveries.has(key.1) { panic("no two passes have the same id") }
  flown.status = :reported(report)
  state.passes.put(key, flown)

  picture = picture_of(key.1, flown, report)
  keys = orders_served(state, picture)
  if workload.fits_one_change(state, keys, budget) {
    credit_each(edit state, keys, picture, now)
  } else {
    // This change does more of the line's work than it adds, so no run of reports can swamp it.
    line.add_delivery(edit state, keys, picture, now)
    line.deliver(edit state, now, budget)
  }

  flown
}

internal fn picture_of(pass_id: Str, flown: Pass, report: Report) -> Picture {
  Picture {
    pass_id,
    satellite: flown.satellite,
    image: report.image,
    taken_at: flown.at,
    cells: report.clear,
  }
}

fn orders_served(state: State, picture: Picture) -> List<RowKey> {
  claim every key: RowKey {
    result.has(key) == (state.orders.row(key) is some(order) and order.wants(picture))
  }

  var keys = List<RowKey>()
  for row in state.orders.all_with_key(it => it.is_open, true) {
    invariant every key: RowKey {
      keys.has(key)
        == (not _rest.rows_left().has(key)
          and state.orders.row(key) is some(order)
          and order.wants(picture))
    }

    if row.read(order => order.can_use(picture)) { keys.push(row.key()) }
  }

  keys
}

fn credit_each(edit state: State, keys: [RowKey], picture: Picture, now: Moment) {
  claim identical(state, State { ..old state, orders: state.orders })
  claim reaches_just(keys, picture, state, old state)

  for at, key in keys {
    invariant reaches_just(keys[..at], picture, state, old state)

    _ = state.orders.update(key, order => {
      spec earlier = order
      order.credit(picture, now)
      proof credited_twice(order, earlier, (old state.orders).row(key) else earlier, picture)
    })
  }
}

// Whether those of these orders that wanted the picture have had it, and no other has changed.
spec fn reaches_just(keys: [RowKey], picture: Picture, state: State, before: State) -> Bool {
  every key: RowKey {
    if keys.has(key) and before.orders.row(key) is some(earlier) and earlier.wants(picture) {
      state.orders.row(key) is some(order)
        and order.is_only_credited(earlier, held => is_part_of(held, picture))
        and order.has_gained(earlier, picture, :of_any_date)
    } else {
      identical(state.orders.row(key), before.orders.row(key))
    }
  }
}

// A key may be listed twice, which does no harm.
proof fn credited_twice(order: Order, earlier: Order, first: Order, picture: Picture) {
  require order.is_only_credited(earlier, held => is_part_of(held, picture))
  require earlier.is_only_credited(first, held => is_part_of(held, picture))
  claim order.is_only_credited(first, held => is_part_of(held, picture))

  prove every part: Picture {
    if earlier.holds(part) { is_part_of(part, picture) or first.holds(part) }
  }

  prove every part: Picture {
    if earlier.remembers(part) { is_part_of(part, picture) or first.remembers(part) }
  }
}
