// Saving a pass's report, and crediting its picture to the orders that want it.
import error
import ../history { is_served }
import ../order { Picture, credited_twice }
import ../pass { Pass, Report }
import ../state { RowKey, State }
import ./line
import ./workload

// Credits the clear cells to every open order that wants them, whether or not the strip was chosen
// for it. The pass stops waiting, so its cloudy cells are on offer again.
pub fn settle(
  edit state: State,
  key: RowKey,
  report: Report,
  now: Moment,
  budget: Int = workload.usual_budget,
) -> Pass {
  claim succeeds
    == ((old state.passes).row(key) is some(claimed) and claimed.refusal(report, now) is none)
  claim if fails { identical(state, old state) }
  claim if succeeds {
    (old state.passes).row(key) is some(claimed)
      and identical(result, Pass { ..claimed, status: :reported(report) })
      and identical(state.passes.row(key), some(result))
      and state.passes.differs_only_at(old state.passes, key)
  }

  // No order is passed over.
  claim if succeeds {
    every order_key: RowKey {
      is_served(state, old state, order_key, picture_of(key.1, result, report))
    }
  }

  claim history.invents_no_picture(old state, state)
  claim history.drops_no_delivery(old state, state, now)
  claim identical(state.spares, old state.spares)
  claim every order_key: RowKey { only_gains(state, old state, order_key) }

  var flown = error.found(state.passes.get(key))
  if flown.refusal(report, now) is some(refusal) { fail refusal.to_error() }
  if state.deliveries.has(key.1) { panic("no two passes have the same id") }
  flown.status = :reported(report)
  state.passes.put(key, flown)

  picture = picture_of(key.1, flown, report)
  keys = orders_served(state, picture)
  if workload.fits_one_change(state, keys, budget) {
    credit_each(edit state, keys, picture, now)
  } else {
    // This change does more of the line's work than it adds, so no run of reports can swamp it.
    line.add_delivery(edit state, keys, picture, now)
    line.deliver(edit state, now, budget)
  }

  flown
}

spec fn only_gains(state: State, before: State, key: RowKey) -> Bool {
  match before.orders.row(key) {
    some(earlier) => state.orders.row(key) is some(order) and order.goes_on_from(earlier)
    none => state.orders.row(key) is none
  }
}

internal fn picture_of(pass_id: Str, flown: Pass, report: Report) -> Picture {
  Picture {
    pass_id,
    satellite: flown.satellite,
    image: report.image,
    taken_at: flown.at,
    cells: report.clear,
  }
}

fn orders_served(state: State, picture: Picture) -> List<RowKey> {
  claim every key: RowKey {
    result.has(key) == (state.orders.row(key) is some(order) and order.wants(picture))
  }

  var keys = List<RowKey>()
  for row in state.orders.all_with_key(it => it.is_open, true) {
    invariant every key: RowKey {
      keys.has(key)
        == (not _rest.rows_left().has(key)
          and state.orders.row(key) is some(order)
          and order.wants(picture))
    }

    if row.read(order => order.can_use(picture)) { keys.push(row.key()) }
  }

  keys
}

fn credit_each(edit state: State, keys: [RowKey], picture: Picture, now: Moment) {
  claim identical(state, State { ..old state, orders: state.orders })
  claim are_credited(state, old state, keys, picture)

  for at, key in keys {
    invariant are_credited(state, old state, keys[..at], picture)

    _ = state.orders.update(key, order => {
      spec earlier = order
      order.credit(picture, now)
      prove if (old state.orders).row(key) is some(first) { order.is_credited(first, picture) } by {
        if (old state.orders).row(key) is some(first) {
          credited_twice(order, earlier, first, picture)
        }
      }
    })
  }
}

spec fn are_credited(state: State, before: State, keys: [RowKey], picture: Picture) -> Bool {
  every key: RowKey {
    if keys.has(key) and before.orders.row(key) is some(earlier) {
      state.orders.row(key) is some(order) and order.is_credited(earlier, picture)
    } else {
      identical(state.orders.row(key), before.orders.row(key))
    }
  }
}
