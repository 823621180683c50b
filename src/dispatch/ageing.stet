// Ageing an order that may still be in line for some reports.
import ../history { is_on_the_way }
import ../order { Order }
import ../state { RowKey, State }
import ./line
import ../grid { Cell }

// Retires an order's old pictures, or ends it if its time has run out, but first credits it with
// any pictures that are on the way.
pub fn age_order(edit state: State, key: RowKey, now: Moment) {
  claim identical(state.passes, old state.passes)
  claim state.orders.differs_only_at(old state.orders, key)
  claim state.orders.row(key) is some(order)
    and (old state.orders).row(key) is some(before)
    and not order.has_old_picture(now)
    and identical(order.terms, before.terms)
    and order.loses_nothing(before, :finishable_at(now))
    and order.invents_nothing(before, held => is_on_the_way(held, old state))

  // Thousands of orders may be due at once, so what each one writes mustn't grow with the backlog.
  claim identical(state.deliveries, old state.deliveries)

  claim if (old state.orders).row(key) is some(before) and before.is_due(now) {
    history.drops_no_delivery(old state, state, now)
  }

  claim history.expires_no_order_early(old state, state, now)

  var order = state.orders.get(key) else panic("an order that's due is there")
  spec before = order
  if state.line.get(key) is some(since) { line.catch_up(edit order, state, since, now) }
  spec caught_up = order
  order.age(now)
  prove order.keeps_best(before)
  prove if caught_up.is_open() and not order.is_open() {
    history.had_every_chance(order, before, state, key)
  } by {
    ends_with_all_it_could_have(order, caught_up, before, state, key)
  }

  state.orders.put(key, order)

  // After a long outage those pictures may be retired too, and mustn't be credited a second time.
  state.line.remove(key)
}

proof fn ends_with_all_it_could_have(
  ended: Order,
  caught_up: Order,
  before: Order,
  state: State,
  key: RowKey,
) {
  require caught_up.is_open(), caught_up.keeps_best(before), before.terms.ends_at is not none
  require before.is_stuck() or not caught_up.is_stuck()
  require identical(caught_up.terms, before.terms), ended.shortfall() == caught_up.shortfall()
  require every cell: Cell {
    every end: Moment {
      if caught_up.lacks(cell, end) { history.stays_a_gap(cell, end, before, state, key) }
    }
  }

  claim history.had_every_chance(ended, before, state, key)

  cells = before.terms.region.keys()
  prove every end: Moment {
    caught_up.gap_count(end)
      <= cells.count(cell => history.stays_a_gap(cell, end, before, state, key))
  }

  prove every end: Moment {
    (before.is_stuck() or cells.is_empty() or caught_up.gap_count(end) > 0)
      and (not before.has_best() or ended.shortfall() <= caught_up.gap_count(end))
  } by {
    order.no_span_does_better(caught_up, end)
  }
}
