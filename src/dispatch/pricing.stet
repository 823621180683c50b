// What each cell is worth to a pass, and so which strip it's given.
import ../grid { Cell }
import ../order { Order }
import ../pass { Opportunity, Pass }
import ../state { RowKey, State }
import ../strip { Worth }

// What finishing an order of priority 1 is worth. It's large so that little is lost by rounding
// when it's shared among cells.
const order_worth = 1_000_000

// Gives a pass its strip, and takes its targets off offer. Returns none if it has nothing to do.
pub fn assign(edit state: State, key: RowKey, opportunity: Opportunity) -> Pass? {
  claim identical(state, State { ..old state, passes: state.passes })
  claim if result is not none {
    state.passes.differs_only_at(old state.passes, key) and identical(state.passes.row(key), result)
  } else {
    identical(state.passes, old state.passes)
  }

  claim if result is some(planned) {
    planned.is_planned(opportunity, cell => worth(old state, cell, opportunity) > 0)
  }

  claim every rival: List<Cell> {
    if pass.can_fly(rival, opportunity) {
      strip_worth(old state, rival, opportunity)
        <= if result is some(planned) {
          strip_worth(old state, planned.strip, opportunity)
        } else {
          0
        }
    }
  }

  // No pass is promised ground that's promised to another, or that nobody lacks.
  claim if result is some(planned) {
    every cell in planned.targets {
      not (old state).has_promised(cell) and is_wanted(old state, cell, opportunity.at)
    }
  }

  // A pass that more likely than not won't see a cell doesn't keep anyone else from it.
  claim every cell, cloud in opportunity.clouds {
    if cloud > 100 - cloud { is_off_offer(state, cell) == is_off_offer(old state, cell) }
  }

  // No pass is sent away while it might see ground that somebody lacks.
  claim if result is none {
    every cell, cloud in opportunity.clouds {
      cloud == 100 or is_off_offer(state, cell) or not is_wanted(state, cell, opportunity.at)
    }
  }

  worths = demand(state, opportunity)
  prove every cell: Cell {
    (worths.get(cell) else 0) * (100 - (opportunity.clouds.get(cell) else 100))
      == worth(state, cell, opportunity)
  }

  prove every cell: Cell {
    pass.is_worth_taking(cell, opportunity, worths) == (worth(state, cell, opportunity) > 0)
  }

  prove every cell: Cell {
    (total_share(open_orders(state), cell, opportunity.at) > 0)
      == is_wanted(state, cell, opportunity.at)
  } by {
    wanted_has_worth(state, cell, opportunity.at)
  }

  planned = try pass.plan(opportunity, worths)
  state.passes.insert(key, planned)
  prove every cell: Cell {
    if (old state).has_promised(cell) { state.has_promised(cell) }
  }

  planned
}

spec fn strip_worth(state: State, cells: [Cell], opportunity: Opportunity) -> Int {
  cells.sum(cell => worth(state, cell, opportunity))
}

// A cell's worth to a pass is scaled by its chance of being clear.
spec fn worth(state: State, cell: Cell, opportunity: Opportunity) -> Int {
  worth_if_clear(state, cell, opportunity.at) * (100 - (opportunity.clouds.get(cell) else 100))
}

spec fn is_wanted(state: State, cell: Cell, at: Moment) -> Bool {
  any key: RowKey {
    state.orders.row(key) is some(order) and order.is_open() and order.asks_for(cell, at)
  }
}

// No share is so small that it's rounded away.
proof fn wanted_has_worth(state: State, cell: Cell, at: Moment) {
  claim (total_share(open_orders(state), cell, at) > 0) == is_wanted(state, cell, at)

  entries = open_orders(state).entry_list()

  // A region is small enough that each gap gets something.
  prove every entry in entries {
    share(entry.value, cell, at) >= 0
      and (share(entry.value, cell, at) > 0) == entry.value.asks_for(cell, at)
  }
}

// Returns what a clear picture would be worth, for each cell that's in reach and on offer.
fn demand(state: State, opportunity: Opportunity) -> Map<Cell, Worth> {
  claim every cell: Cell {
    (result.get(cell) else 0)
      == if opportunity.clouds.has(cell) { worth_if_clear(state, cell, opportunity.at) } else { 0 }
  }

  var worths = Map<Cell, Worth>()
  spec var left = open_orders(state)
  for row in state.orders.all_with_key(it => it.is_open, true) {
    invariant every key: RowKey { identical(left.get(key), _rest.rows_left().get(key)) }
    invariant every cell: Cell {
      (worths.get(cell) else 0)
        == if opportunity.clouds.has(cell) {
          total_share(open_orders(state), cell, opportunity.at)
            - total_share(left, cell, opportunity.at)
        } else {
          0
        }
    }

    add_shares(edit worths, row.value(), opportunity)
    prove identical(left.get(row.key()), some(row.value()))
    prove every cell: Cell {
      total_share(left.without(row.key()), cell, opportunity.at)
        == total_share(left, cell, opportunity.at) - share(row.value(), cell, opportunity.at)
    }

    spec left = left.without(row.key())
  }

  prove left.is_empty()

  worths.retain((cell, _) => not state.is_promised(cell))

  // These have been seen clear, though some orders haven't been told yet.
  spec unpromised = worths
  for row in state.deliveries.all() {
    invariant every cell: Cell {
      worths.get(cell)
        == if any id: Text {
          not _rest.rows_left().has(id)
            and state.deliveries.row(id) is some(d)
            and d.picture.cells.has(cell)
        } {
          none
        } else {
          unpromised.get(cell)
        }
    }

    picture = row.value().picture
    worths.retain((cell, _) => not picture.cells.has(cell))
  }

  worths
}

spec fn worth_if_clear(state: State, cell: Cell, at: Moment) -> Int {
  if is_off_offer(state, cell) { 0 } else { total_share(open_orders(state), cell, at) }
}

spec fn is_off_offer(state: State, cell: Cell) -> Bool {
  state.has_promised(cell) or any pass_id: Text {
    state.deliveries.row(pass_id) is some(delivery) and delivery.picture.cells.has(cell)
  }
}

spec fn open_orders(state: State) -> SpecMap<RowKey, Order> {
  state.orders.contents().filter((_, order) => order.is_open())
}

spec fn total_share(orders: SpecMap<RowKey, Order>, cell: Cell, at: Moment) -> Int {
  orders.entry_list().sum(entry => share(entry.value, cell, at))
}

// An order's worth is shared among its gaps, so they count for more as it nears its end.
fn add_shares(edit worths: Map<Cell, Worth>, order: Order, opportunity: Opportunity) {
  claim every cell: Cell {
    (worths.get(cell) else 0) - ((old worths).get(cell) else 0)
      == if opportunity.clouds.has(cell) { share(order, cell, opportunity.at) } else { 0 }
  }

  if not order.terms.includes(opportunity.at) { return }
  gaps = order.gaps(opportunity.at)
  for cell in gaps {
    if opportunity.clouds.has(cell) {
      worths.get_or_insert(cell, 0) += order.terms.priority * order_worth / gaps.size
    }
  }
}

spec fn share(order: Order, cell: Cell, at: Moment) -> Int {
  if order.asks_for(cell, at) {
    order.terms.priority * 1_000_000 / max(order.gap_count(at), 1)
  } else {
    0
  }
}
