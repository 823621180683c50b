// Moving a saved order's end, and finding the pictures that it had missed.
import error
import ../history { is_saved }
import ../order { Bundle, Order, Terms }
import ../state { RowKey, State }
import ./reports { picture_of }

// Moves an order's end, and credits it with any pictures that this brings into its window.
pub fn move_end(edit state: State, key: RowKey, end: Moment, now: Moment) -> Order {
  claim succeeds == ((old state.orders).row(key) is some(before) and before.can_take(end, now))
  claim if fails { identical(state, old state) }
  claim identical(state, State { ..old state, orders: state.orders })
  claim if succeeds {
    state.orders.differs_only_at(old state.orders, key)
      and identical(state.orders.row(key), some(result))
      and (old state.orders).row(key) is some(before)
      and identical(result.terms, Terms { ..before.terms, ends_at: end })
      and result.expired_at is none
      and result.loses_nothing(before, :finishable_at(now))
      and result.invents_nothing(before, held => is_saved(held, old state))
  }

  var order = error.found(state.orders.get(key))
  old_end = order.terms.ends_at
  order.move_end(end, now)
  if old_end is some(since) {
    order.credit_all(pictures_since(state, since, order.terms), now)
  }

  state.orders.put(key, order)
  order
}

// Returns an order's parts of the reported pictures that were taken after `since`.
fn pictures_since(state: State, since: Moment, terms: Terms) -> Bundle {
  claim result.suits(terms) and every part in result.parts { is_saved(part, state) }

  var missed = Bundle()
  for row in state.passes.all_by(it => it.pictured_at).after(since) {
    :reported(report) = row.value().status else panic("only reported passes are in that index")
    missed.add(picture_of(row.key().1, row.value(), report), terms)
  }

  for row in state.spares.all() {
    invariant missed.suits(terms) and every part in missed.parts { is_saved(part, state) }

    picture = row.value().picture
    if picture.taken_at > since { missed.add(picture, terms) }
  }

  missed
}
