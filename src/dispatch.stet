// Where passes meet orders. This is the only code that looks at every customer's orders.
import error
import ./grid { Cell }
import ./history { is_credited, is_on_the_way, is_saved, is_served }
import ./order { Bundle, Order, Picture, Terms, credited_twice, is_over }
import ./pass { Opportunity, Pass, Report }
import ./state { Delivery, RowKey, Spare, State }
import ./strip { Worth }

// What finishing an order of priority 1 is worth. It's large so that little is lost by rounding
// when it's shared among cells.
const order_worth = 1_000_000

// How many bytes of orders one change rewrites, which takes a tenth of a second or so.
const usual_budget = 10_000_000

// Gives a pass its strip, and takes its targets off offer. Returns none if it has nothing to do.
pub fn assign(edit state: State, key: RowKey, opportunity: Opportunity) -> Pass? {
  claim identical(state.orders, old state.orders)
  claim identical(state.deliveries, old state.deliveries)
  claim if result is not none {
    state.passes.differs_only_at(old state.passes, key) and identical(state.passes.row(key), result)
  } else {
    identical(state.passes, old state.passes)
  }

  claim if result is some(planned) {
    planned.is_planned(opportunity, cell => worth(old state, cell, opportunity) > 0)
  }

  claim every rival: List<Cell> {
    if pass.can_fly(rival, opportunity) {
      strip_worth(old state, rival, opportunity)
        <= if result is some(planned) {
          strip_worth(old state, planned.strip, opportunity)
        } else {
          0
        }
    }
  }

  // No pass is promised ground that's promised to another, or that nobody lacks.
  claim if result is some(planned) {
    every cell in planned.targets {
      not (old state).has_promised(cell) and is_wanted(old state, cell, opportunity.at)
    }
  }

  // A pass that more likely than not won't see a cell doesn't keep anyone else from it.
  claim every cell, cloud in opportunity.clouds {
    if cloud > 100 - cloud { is_off_offer(state, cell) == is_off_offer(old state, cell) }
  }

  // No pass is sent away while it might see ground that somebody lacks.
  claim if result is none {
    every cell, cloud in opportunity.clouds {
      cloud == 100 or is_off_offer(state, cell) or not is_wanted(state, cell, opportunity.at)
    }
  }

  worths = demand(state, opportunity)
  prove every cell: Cell {
    (worths.get(cell) else 0) * (100 - (opportunity.clouds.get(cell) else 100))
      == worth(state, cell, opportunity)
  }

  prove every cell: Cell {
    pass.is_worth_taking(cell, opportunity, worths) == (worth(state, cell, opportunity) > 0)
  }

  prove every cell: Cell {
    (total_share(open_orders(state), cell, opportunity.at) > 0)
      == is_wanted(state, cell, opportunity.at)
  } by {
    wanted_has_worth(state, cell, opportunity.at)
  }

  planned = try pass.plan(opportunity, worths)
  state.passes.insert(key, planned)
  prove every cell: Cell {
    if (old state).has_promised(cell) { state.has_promised(cell) }
  }

  planned
}

// Returns what a clear picture would be worth, for each cell that's in reach and on offer.
fn demand(state: State, opportunity: Opportunity) -> Map<Cell, Worth> {
  claim every cell: Cell {
    (result.get(cell) else 0)
      == if opportunity.clouds.has(cell) { worth_if_clear(state, cell, opportunity.at) } else { 0 }
  }

  var worths = Map<Cell, Worth>()
  spec var left = open_orders(state)
  for row in state.orders.all_with_key(it => it.is_open, true) {
    invariant every key: RowKey { identical(left.get(key), _rest.rows_left().get(key)) }
    invariant every cell: Cell {
      (worths.get(cell) else 0)
        == if opportunity.clouds.has(cell) {
          total_share(open_orders(state), cell, opportunity.at)
            - total_share(left, cell, opportunity.at)
        } else {
          0
        }
    }

    add_shares(edit worths, row.value(), opportunity)
    prove identical(left.get(row.key()), some(row.value()))
    prove every cell: Cell {
      total_share(left.without(row.key()), cell, opportunity.at)
        == total_share(left, cell, opportunity.at) - share(row.value(), cell, opportunity.at)
    }

    spec left = left.without(row.key())
  }

  prove left.is_empty()

  worths.retain((cell, _) => not state.is_promised(cell))

  // These have been seen clear, though some orders haven't been told yet.
  spec unpromised = worths
  for row in state.deliveries.all() {
    invariant every cell: Cell {
      worths.get(cell)
        == if any id: Text {
          not _rest.rows_left().has(id)
            and state.deliveries.row(id) is some(d)
            and d.picture.cells.has(cell)
        } {
          none
        } else {
          unpromised.get(cell)
        }
    }

    picture = row.value().picture
    worths.retain((cell, _) => not picture.cells.has(cell))
  }

  worths
}

// An order's worth is shared among its gaps, so they count for more as it nears its end.
fn add_shares(edit worths: Map<Cell, Worth>, order: Order, opportunity: Opportunity) {
  claim every cell: Cell {
    (worths.get(cell) else 0) - ((old worths).get(cell) else 0)
      == if opportunity.clouds.has(cell) { share(order, cell, opportunity.at) } else { 0 }
  }

  if not order.terms.includes(opportunity.at) { return }
  gaps = order.gaps(opportunity.at)
  for cell in gaps {
    if opportunity.clouds.has(cell) {
      worths.get_or_insert(cell, 0) += order.terms.priority * order_worth / gaps.size
    }
  }
}

// Credits the clear cells to every open order that wants them, whether or not the strip was chosen
// for it. The pass stops waiting, so its cloudy cells are on offer again.
pub fn settle(
  edit state: State,
  key: RowKey,
  report: Report,
  now: Moment,
  budget: Int = usual_budget,
) -> Pass {
  claim succeeds
    == ((old state.passes).row(key) is some(claimed) and claimed.refusal(report, now) is none)
  claim if fails { identical(state, old state) }
  claim if succeeds {
    (old state.passes).row(key) is some(claimed)
      and identical(result, Pass { ..claimed, status: :reported(report) })
      and identical(state.passes.row(key), some(result))
      and state.passes.differs_only_at(old state.passes, key)
      and state.deliveries.differs_only_at(old state.deliveries, key.1)
      and (old state.deliveries).row(key.1) is none
  }

  // No order is passed over.
  claim if succeeds {
    every order_key: RowKey {
      is_served(state, old state, order_key, picture_of(key.1, result, report))
    }
  }

  claim history.invents_no_picture(old state, state)

  var flown = error.found(state.passes.get(key))
  if flown.refusal(report, now) is some(refusal) { fail refusal.to_error() }
  if state.deliveries.has(key.1) { panic("no two passes have the same id") }
  flown.status = :reported(report)
  state.passes.put(key, flown)

  picture = picture_of(key.1, flown, report)
  order_keys = orders_served(state, picture)
  deliver(edit state, Delivery { picture, order_keys, due_at: now }, now, budget)
  flown
}

fn picture_of(pass_id: Str, flown: Pass, report: Report) -> Picture {
  Picture {
    pass_id,
    satellite: flown.satellite,
    image: report.image,
    taken_at: flown.at,
    cells: report.clear,
  }
}

// Credits orders until about `budget` bytes of them have been rewritten, and saves the rest for
// later, since one change can only write so much.
pub fn deliver(
  edit state: State,
  take delivery: Delivery,
  now: Moment,
  budget: Int = usual_budget,
) {
  claim identical(state.passes, old state.passes)
  claim state.deliveries.differs_only_at(old state.deliveries, (old delivery).picture.pass_id)
  claim every key: RowKey {
    if (old delivery).order_keys.has(key) {
      is_served(state, old state, key, (old delivery).picture)
    } else {
      identical(state.orders.row(key), (old state.orders).row(key))
    }
  }

  // Each change gets further, so every order's turn comes.
  claim if state.deliveries.row((old delivery).picture.pass_id) is some(rest) {
    identical(rest.picture, (old delivery).picture)
      and rest.order_keys.is_prefix_of((old delivery).order_keys)
      and (budget <= 0 or rest.order_keys.size < (old delivery).order_keys.size)
  }

  var spent = 0
  while spent < budget {
    invariant identical(delivery.picture, (old delivery).picture)
    invariant delivery.order_keys.is_prefix_of((old delivery).order_keys)
    invariant spent == 0 or delivery.order_keys.size < (old delivery).order_keys.size
    invariant every key: RowKey {
      if (old delivery).order_keys[delivery.order_keys.size..].has(key) {
        is_credited(state, old state, key, delivery.picture)
      } else {
        identical(state.orders.row(key), (old state.orders).row(key))
      }
    }

    order_key = delivery.order_keys.pop() else break

    // The order may have been removed since the report.
    _ = state.orders.update(order_key, order => {
      bytes_before = rough_bytes(order)
      spec earlier = order
      order.credit(delivery.picture, now)
      prove if (old state.orders).row(order_key) is some(first) {
        order.is_credited(first, delivery.picture)
      } by {
        if (old state.orders).row(order_key) is some(first) {
          credited_twice(order, earlier, first, delivery.picture)
        }
      }

      // An order may shrink, since a finished one keeps only its sources.
      spent += max(bytes_before, rough_bytes(order))
    })
  }

  pass_id = copy delivery.picture.pass_id
  if delivery.order_keys.is_empty() {
    state.deliveries.remove(pass_id)
  } else {
    delivery.due_at += 1ms
    state.deliveries.put(pass_id, delivery)
  }
}

fn rough_bytes(order: Order) -> Int {
  8 * order.terms.region.size + picture_bytes(order.pictures) + picture_bytes(order.best_partial)
}

fn picture_bytes(pictures: [Picture]) -> Int {
  pictures.sum(picture => 700 + 8 * picture.cells.size)
}

// Retires an order's old pictures, or ends it if its time has run out, but first credits it with
// any pictures that are on the way.
pub fn age_order(edit state: State, key: RowKey, now: Moment) {
  claim identical(state.passes, old state.passes)
  claim state.orders.differs_only_at(old state.orders, key)
  claim state.orders.row(key) is some(order)
    and (old state.orders).row(key) is some(before)
    and not order.has_old_picture(now)
    and order.keeps_ground(before, now)
    and identical(order.terms, before.terms)
    and (before.is_open() or identical(order, before))
    and (before.is_stuck() or not order.is_stuck())
    and order.keeps_best(before)
    and every held in order.pictures { before.holds(held) or is_on_the_way(held, old state) }
    and every held in order.best_partial {
      before.remembers(held) or is_on_the_way(held, old state)
    }

  // Thousands of orders may be due at once, so what each one writes mustn't grow with the backlog.
  claim identical(state.deliveries, old state.deliveries)

  claim history.drops_no_delivery(old state, state, now)

  claim history.expires_no_order_early(old state, state, now)

  var order = state.orders.get(key) else panic("an order that's due is there")
  spec before = order
  past_ids = catch_up(edit order, state, key, now)
  spec caught_up = order
  order.age(now)
  prove order.keeps_best(before)
  prove if caught_up.is_open() and not order.is_open() {
    history.had_every_chance(order, before, state, key)
  } by {
    ends_with_all_it_could_have(order, caught_up, before, state, key)
  }

  is_open = order.is_open()
  state.orders.put(key, order)

  // A closed order takes nothing more, so it can stay in line. Rewriting a long line for each of
  // many orders that expire together would hold up other changes.
  if not is_open { return }

  // After a long outage those may be retired too, and mustn't then be credited a second time.
  for pass_id in past_ids {
    _ = state.deliveries.update(
      pass_id,
      delivery => delivery.order_keys.retain(other => other != key),
    )
  }
}

// Credits an order with every picture that it's in line for, and returns the ids of those that are
// already old enough to retire.
fn catch_up(edit order: Order, state: State, key: RowKey, now: Moment) -> List<Text> {
  claim has_gone_on(order, old order, state, now)
  claim every id in result {
    state.deliveries.row(id) is some(past) and order.terms.is_past(past.picture, now)
  }

  claim every cell: Cell {
    every end: Moment {
      if order.is_open() and order.lacks(cell, end) {
        history.stays_a_gap(cell, end, old order, state, key)
      }
    }
  }

  var past_ids = List<Text>()
  for row in state.deliveries.all() {
    // So the order still wants each picture when its turn comes, if it did at first.
    invariant every held in order.pictures {
      (old order).holds(held) or not _rest.rows_left().has(held.pass_id)
    }

    invariant every cell: Cell {
      every end: Moment {
        if order.is_open() and order.lacks(cell, end) {
          (old order).lacks(cell, end) and every id: Text {
            _rest.rows_left().has(id)
              or not (state.deliveries.row(id) is some(done)
                and done.order_keys.has(key)
                and (old order).could_fill(cell, end, done.picture))
          }
        }
      }
    }

    delivery = row.value()
    if not delivery.order_keys.has(key) { continue }
    if delivery.picture.pass_id != row.key() { panic("a delivery is saved under its pass's id") }
    spec earlier = order
    order.credit(delivery.picture, now)
    proof credit_goes_on(order, earlier, old order, state, row.key(), now)

    if order.terms.is_past(delivery.picture, now) { past_ids.push(row.key()) }
  }

  past_ids
}

fn orders_served(state: State, picture: Picture) -> List<RowKey> {
  claim every key: RowKey {
    result.has(key) == (state.orders.row(key) is some(order) and order.wants(picture))
  }

  var keys = List<RowKey>()
  for row in state.orders.all_with_key(it => it.is_open, true) {
    invariant every key: RowKey {
      keys.has(key)
        == (not _rest.rows_left().has(key)
          and state.orders.row(key) is some(order)
          and order.wants(picture))
    }

    if row.value().can_use(picture) { keys.push(row.key()) }
  }

  keys
}

// Moves an order's end, and credits it with any pictures that this brings into its window.
pub fn move_end(edit state: State, key: RowKey, end: Moment, now: Moment) -> Order {
  claim succeeds == ((old state.orders).row(key) is some(before) and before.can_take(end, now))
  claim if fails { identical(state, old state) }
  claim identical(state, State { ..old state, orders: state.orders })
  claim if succeeds {
    state.orders.differs_only_at(old state.orders, key)
      and identical(state.orders.row(key), some(result))
      and (old state.orders).row(key) is some(before)
      and identical(result.terms, Terms { ..before.terms, ends_at: end })
      and result.expired_at is none
      and result.keeps_ground(before, now)
      and result.keeps_best(before)
      and (before.is_stuck() or not result.is_stuck())
      and every held in result.pictures { before.holds(held) or is_saved(held, old state) }
      and every held in result.best_partial { before.remembers(held) or is_saved(held, old state) }
  }

  var order = error.found(state.orders.get(key))
  old_end = order.terms.ends_at
  order.move_end(end, now)
  if old_end is some(since) {
    order.credit_all(pictures_since(state, since, order.terms), now)
  }

  state.orders.put(key, order)
  order
}

// Returns an order's parts of the reported pictures that were taken after `since`.
fn pictures_since(state: State, since: Moment, terms: Terms) -> Bundle {
  claim result.suits(terms) and every part in result.parts { is_saved(part, state) }

  var missed = Bundle()
  for row in state.passes.all_by(it => it.pictured_at).after(since) {
    invariant missed.suits(terms) and every part in missed.parts { is_saved(part, state) }

    :reported(report) = row.value().status else panic("only reported passes are in that index")
    missed.add(picture_of(row.key().1, row.value(), report), terms)
  }

  for row in state.spares.all() {
    invariant missed.suits(terms) and every part in missed.parts { is_saved(part, state) }

    picture = row.value().picture
    if picture.taken_at > since { missed.add(picture, terms) }
  }

  missed
}

// Deletes a pass, but keeps its picture if an order could still get that by moving its end.
pub fn remove_pass(edit state: State, key: RowKey, now: Moment) {
  claim identical(state, State { ..old state, passes: state.passes, spares: state.spares })
  claim state.passes.row(key) is none and state.passes.differs_only_at(old state.passes, key)
  claim state.spares.differs_only_at(old state.spares, key.1)
  claim identical(state.spares, old state.spares)
    or (state.spares.row(key.1) is some(spare) and history.is_true_spare(key.1, spare, old state))

  // No order loses a picture that it still has time to get.
  claim if (old state.passes).row(key) is some(flown) and flown.status is :reported(report) {
    picture = picture_of(key.1, flown, report)
    every order_key: RowKey {
      if state.orders.row(order_key) is some(order)
          and order.came_too_late(picture)
          and not is_over(order.terms, now) {
        identical(state.spares.row(key.1)?.picture, some(picture))
      }
    }
  }

  flown = state.passes.get(key) else panic("a pass that's to be removed is there")
  if flown.status is :reported(report) {
    picture = picture_of(key.1, flown, report)
    if now < picture.last_chance() and is_missed(state, picture) {
      state.spares.put(key.1, Spare { picture, operator_id: key.0, strip_size: flown.strip.size })
    }
  }

  state.passes.remove(key)
}

fn is_missed(state: State, picture: Picture) -> Bool {
  claim result == any key: RowKey {
    state.orders.row(key) is some(order) and order.came_too_late(picture)
  }

  for row in state.orders.all_with_key(it => it.is_open, true) {
    invariant every key: RowKey {
      _rest.rows_left().has(key)
        or not (state.orders.row(key) is some(order) and order.came_too_late(picture))
    }

    if row.read(order => order.has_missed(picture)) { return true }
  }

  false
}

spec fn strip_worth(state: State, cells: [Cell], opportunity: Opportunity) -> Int {
  cells.sum(cell => worth(state, cell, opportunity))
}

// A cell's worth to a pass is scaled by its chance of being clear.
spec fn worth(state: State, cell: Cell, opportunity: Opportunity) -> Int {
  worth_if_clear(state, cell, opportunity.at) * (100 - (opportunity.clouds.get(cell) else 100))
}

spec fn worth_if_clear(state: State, cell: Cell, at: Moment) -> Int {
  if is_off_offer(state, cell) { 0 } else { total_share(open_orders(state), cell, at) }
}

spec fn is_off_offer(state: State, cell: Cell) -> Bool {
  state.has_promised(cell) or any pass_id: Text {
    state.deliveries.row(pass_id) is some(delivery) and delivery.picture.cells.has(cell)
  }
}

spec fn open_orders(state: State) -> SpecMap<RowKey, Order> {
  state.orders.contents().filter((_, order) => order.is_open())
}

spec fn total_share(orders: SpecMap<RowKey, Order>, cell: Cell, at: Moment) -> Int {
  orders.entry_list().sum(entry => share(entry.value, cell, at))
}

spec fn share(order: Order, cell: Cell, at: Moment) -> Int {
  if order.asks_for(cell, at) {
    order.terms.priority * 1_000_000 / max(order.gap_count(at), 1)
  } else {
    0
  }
}

spec fn is_wanted(state: State, cell: Cell, at: Moment) -> Bool {
  any key: RowKey {
    state.orders.row(key) is some(order) and order.is_open() and order.asks_for(cell, at)
  }
}

// No share is so small that it's rounded away.
proof fn wanted_has_worth(state: State, cell: Cell, at: Moment) {
  claim (total_share(open_orders(state), cell, at) > 0) == is_wanted(state, cell, at)

  entries = open_orders(state).entry_list()

  // A region is small enough that each gap gets something.
  prove every entry in entries {
    share(entry.value, cell, at) >= 0
      and (share(entry.value, cell, at) > 0) == entry.value.asks_for(cell, at)
  }
}

// Whether the order is as `before`, but for being credited with pictures that are on the way.
spec fn has_gone_on(order: Order, before: Order, state: State, now: Moment) -> Bool {
  order.keeps_ground(before, now)
    and identical(order.terms, before.terms)
    and order.expired_at == before.expired_at
    and (before.is_open() or identical(order, before))
    and (before.is_stuck() or not order.is_stuck())
    and order.keeps_best(before)
    and every held in order.pictures { before.holds(held) or is_on_the_way(held, state) }
    and every held in order.best_partial { before.remembers(held) or is_on_the_way(held, state) }
}

proof fn credit_goes_on(
  order: Order,
  earlier: Order,
  before: Order,
  state: State,
  id: Text,
  now: Moment,
) {
  require has_gone_on(earlier, before, state, now)
  require state.deliveries.row(id) is some(delivery)
    and order.is_credited(earlier, delivery.picture)
  claim has_gone_on(order, before, state, now)

  prove every held: Picture {
    if earlier.holds(held) { before.holds(held) or is_on_the_way(held, state) }
  }

  prove every held: Picture {
    if earlier.remembers(held) { before.remembers(held) or is_on_the_way(held, state) }
  }

  prove order.keeps_best(before)
}

proof fn ends_with_all_it_could_have(
  ended: Order,
  caught_up: Order,
  before: Order,
  state: State,
  key: RowKey,
) {
  require caught_up.is_open(), caught_up.keeps_best(before), before.terms.ends_at is not none
  require before.is_stuck() or not caught_up.is_stuck()
  require identical(caught_up.terms, before.terms), ended.shortfall() == caught_up.shortfall()
  require every cell: Cell {
    every end: Moment {
      if caught_up.lacks(cell, end) { history.stays_a_gap(cell, end, before, state, key) }
    }
  }

  claim history.had_every_chance(ended, before, state, key)

  cells = before.terms.region.keys()
  prove every end: Moment {
    caught_up.gap_count(end)
      <= cells.count(cell => history.stays_a_gap(cell, end, before, state, key))
  }

  prove every end: Moment {
    (before.is_stuck() or cells.is_empty() or caught_up.gap_count(end) > 0)
      and (not before.has_best() or ended.shortfall() <= caught_up.gap_count(end))
  } by {
    order.no_span_does_better(caught_up, end)
  }
}
