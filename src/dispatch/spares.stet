// Deleting a pass, whose picture may have to be kept as a spare.
import ../history
import ../order { Picture, is_over }
import ../state { RowKey, Spare, State }
import ./reports { picture_of }

// Deletes a pass, but keeps its picture if an order could still get that by moving its end.
pub fn remove_pass(edit state: State, key: RowKey, now: Moment) {
  claim identical(state, State { ..old state, passes: state.passes, spares: state.spares })
  claim state.passes.row(key) is none and state.passes.differs_only_at(old state.passes, key)
  claim state.spares.differs_only_at(old state.spares, key.1)
  claim identical(state.spares, old state.spares)
    or (state.spares.row(key.1) is some(spare) and history.is_true_spare(key.1, spare, old state))

  // No order loses a picture that it still has time to get.
  claim if (old state.passes).row(key) is some(flown) and flown.status is :reported(report) {
    picture = picture_of(key.1, flown, report)
    every order_key: RowKey {
      if state.orders.row(order_key) is some(order)
          and order.came_too_late(picture)
          and not is_over(order.terms, now) {
        identical(state.spares.row(key.1)?.picture, some(picture))
      }
    }
  }

  flown = state.passes.get(key) else panic("a pass that's to be removed is there")
  if flown.status is :reported(report) {
    picture = picture_of(key.1, flown, report)
    if now < picture.last_chance() and is_missed(state, picture) {
      state.spares.put(key.1, Spare { picture, operator_id: key.0, strip_size: flown.strip.size })
    }
  }

  state.passes.remove(key)
}

fn is_missed(state: State, picture: Picture) -> Bool {
  claim result == any key: RowKey {
    state.orders.row(key) is some(order) and order.came_too_late(picture)
  }

  for row in state.orders.all_with_key(it => it.is_open, true) {
    invariant every key: RowKey {
      _rest.rows_left().has(key)
        or not (state.orders.row(key) is some(order) and order.came_too_late(picture))
    }

    if row.read(order => order.has_missed(picture)) { return true }
  }

  false
}
