// What every route and job is proved to keep to, from one State to the next. These would be too
// slow to test at each change, so none of this runs. `State.rules` asks for the proofs.
import ./grid { Cell }
import ./order { Order, Picture, is_over }
import ./state { Delivery, RowKey, Spare, State }

// Whatever an order holds, or is in line for, is what an operator reported.
pub spec fn invents_no_picture(before: State, after: State) -> Bool {
  orders_are_true = every key: RowKey {
    if after.orders.row(key) is some(order) {
      every picture in order.pictures {
        (before.orders.row(key) is some(earlier) and earlier.holds(picture))
          or is_reported(picture, before, after)
      }
        and every source in order.best_partial {
          (before.orders.row(key) is some(earlier) and earlier.remembers(source))
            or is_reported(source, before, after)
        }
    }
  }

  orders_are_true
    and every pass_id: Text {
      if after.deliveries.row(pass_id) is some(delivery) {
        is_reported(delivery.picture, before, after)
      }
    }
    and every pass_id: Text {
      if after.spares.row(pass_id) is some(spare) { is_true_spare(pass_id, spare, before) }
    }
}

// Whether the spare was already there, or has the picture, operator and strip's length of a pass.
pub spec fn is_true_spare(pass_id: Text, spare: Spare, before: State) -> Bool {
  identical(before.spares.row(pass_id), some(spare))
    or (is_saved(spare.picture, before)
      and spare.picture.pass_id == pass_id
      and spare.operator_id is some(operator_id)
      and before.passes.row((operator_id, pass_id)) is some(flown)
      and spare.strip_size == flown.strip.size)
}

spec fn is_reported(picture: Picture, before: State, after: State) -> Bool {
  is_on_the_way(picture, before)
    or is_saved(picture, before)
    or any key: RowKey { is_reported_by(key, picture, before, after) }
}

// Whether the picture is as a saved report says, or as it said until its pass was deleted.
pub spec fn is_saved(picture: Picture, state: State) -> Bool {
  any key: RowKey {
    state.passes.row(key) is some(flown)
      and flown.status is :reported(report)
      and picture.pass_id == key.1
      and picture.satellite == flown.satellite
      and picture.taken_at == flown.at
      and picture.image == report.image
      and every cell in picture.cells { report.clear.has(cell) }
  }
    or any pass_id: Text {
      state.spares.row(pass_id) is some(spare) and order.is_part_of(picture, spare.picture)
    }
}

// A saved report is of a pass as it was claimed, and has only cells of its strip.
pub spec fn saves_only_true_reports(before: State, after: State) -> Bool {
  every key: RowKey {
    if after.passes.row(key) is some(flown) and flown.status is :reported(report) {
      before.passes.row(key) is some(claimed)
        and (identical(flown, claimed)
          or (flown.satellite == claimed.satellite
            and flown.at == claimed.at
            and every cell in report.clear { claimed.strip.has(cell) }))
    }
  }
}

// Of an order's terms only the end changes, and only to one that the order can take.
pub spec fn moves_only_ends(before: State, after: State, now: Moment) -> Bool {
  every key: RowKey {
    if before.orders.row(key) is some(earlier) and after.orders.row(key) is some(order) {
      identical(order.terms, earlier.terms)
        or (identical(order.terms.without_end(), earlier.terms.without_end())
          and order.terms.ends_at is some(end)
          and earlier.can_take(end, now))
    }
  }
}

pub spec fn is_on_the_way(picture: Picture, state: State) -> Bool {
  any pass_id: Text {
    state.deliveries.row(pass_id) is some(delivery) and order.is_part_of(picture, delivery.picture)
  }
}

// Whether this very change saves the pass's report, and the picture is as that says.
spec fn is_reported_by(key: RowKey, picture: Picture, before: State, after: State) -> Bool {
  before.passes.row(key) is some(claimed)
    and claimed.status is :waiting
    and after.passes.row(key)?.status is some(:reported(report))
    and picture.pass_id == key.1
    and picture.satellite == claimed.satellite
    and picture.taken_at == claimed.at
    and picture.image == report.image
    and every cell in picture.cells { report.clear.has(cell) and claimed.strip.has(cell) }
}

// No order loses what it could still need. Nor is a new one behind what its pictures could make.
pub spec fn sets_no_order_back(before: State, after: State, now: Moment) -> Bool {
  every key: RowKey {
    if after.orders.row(key) is some(order) {
      match before.orders.row(key) {
        some(earlier) => order.loses_nothing(earlier, :finishable_at(now))
        none => not order.is_stuck() and order.has_best()
      }
    }
  }
}

// An order expires only once its time is over, and with all that it's in line for taken into
// account.
pub spec fn expires_no_order_early(before: State, after: State, now: Moment) -> Bool {
  every key: RowKey {
    if after.orders.row(key) is some(order) and order.expired_at is not none {
      before.orders.row(key) is some(earlier)
        and (identical(order, earlier)
          or (is_over(earlier.terms, now) and had_every_chance(order, earlier, before, key)))
    }
  }
}

// What the order held and what it was in line for make no mosaic, nor a better partial one.
pub spec fn had_every_chance(order: Order, earlier: Order, before: State, key: RowKey) -> Bool {
  opaque
  cells = earlier.terms.region.keys()
  every end: Moment {
    gap_count = cells.count(cell => stays_a_gap(cell, end, earlier, before, key))
    (earlier.is_stuck() or cells.is_empty() or gap_count > 0)
      and (not earlier.has_best() or order.shortfall() <= gap_count)
  }
}

// Whether the order would still lack the cell once every report had reached it.
pub spec fn stays_a_gap(cell: Cell, end: Moment, order: Order, state: State, key: RowKey) -> Bool {
  order.lacks(cell, end) and every pass_id: Text {
    not (state.deliveries.row(pass_id) is some(delivery)
      and is_in_line(state, key, delivery)
      and order.could_fill(cell, end, delivery.picture))
  }
}

// The change that saves a report credits each order with all of its clear cells, or puts it in
// line.
pub spec fn serves_every_order(before: State, after: State) -> Bool {
  every key: RowKey {
    if before.passes.row(key)?.status is some(:waiting)
        and after.passes.row(key) is some(flown)
        and flown.status is :reported(report) {
      every order_key: RowKey {
        is_served(after, before, order_key, Picture {
          pass_id: key.1,
          satellite: flown.satellite,
          image: report.image,
          taken_at: flown.at,
          cells: report.clear,
        })
      }
    }
  }
}

// An order stays in line until it's credited. One that's due may retire pictures in that change.
pub spec fn drops_no_delivery(before: State, after: State, now: Moment) -> Bool {
  every pass_id: Text {
    every key: RowKey {
      if before.deliveries.row(pass_id) is some(delivery) and is_in_line(before, key, delivery) {
        (after.deliveries.row(pass_id) is some(rest)
            and identical(rest.picture, delivery.picture)
            and is_in_line(after, key, rest))
          or is_reached(after, before, key, delivery.picture)
          or (before.orders.row(key) is some(earlier)
            and earlier.is_due(now)
            and after.orders.row(key) is some(order)
            and order.has_gained(earlier, delivery.picture, :finishable_at(now)))
      }
    }
  }
}

spec fn is_in_line(state: State, key: RowKey, delivery: Delivery) -> Bool {
  state.line.row(key) is some(since) and since <= delivery.number
}

// Whether an order has been credited with the picture, or is untouched and in line for it.
pub spec fn is_served(state: State, before: State, key: RowKey, picture: Picture) -> Bool {
  is_reached(state, before, key, picture)
    or (identical(state.orders.row(key), before.orders.row(key))
      and state.deliveries.row(picture.pass_id) is some(delivery)
      and identical(delivery.picture, picture)
      and is_in_line(state, key, delivery))
}

// Whether the order, if there is one, has been credited with all that it could use of the picture.
spec fn is_reached(state: State, before: State, key: RowKey, picture: Picture) -> Bool {
  match before.orders.row(key) {
    some(earlier) => state.orders.row(key) is some(order)
      and order.is_only_credited(earlier, held => is_reported(held, before, state))
      and order.has_gained(earlier, picture, :of_any_date)
    none => state.orders.row(key) is none
  }
}

// A pass's strip and targets are fixed when it's claimed, so no pass takes a promise from another.
pub spec fn keeps_each_claim(before: State, after: State) -> Bool {
  every key: RowKey {
    if before.passes.row(key) is some(claimed) and after.passes.row(key) is some(kept) {
      kept.strip == claimed.strip and kept.targets == claimed.targets
    }
  }
}

pub spec fn promises_each_cell_once(state: State) -> Bool {
  every a: RowKey {
    every b: RowKey {
      if a != b and state.passes.row(a) is some(first) and state.passes.row(b) is some(second) {
        every cell: Cell { not (first.is_promised(cell) and second.is_promised(cell)) }
      }
    }
  }
}

pub proof fn new_state_promises_nothing() { claim promises_each_cell_once(State {}) }
