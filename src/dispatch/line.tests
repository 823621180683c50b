import ../pass { Pass }
import ../samples { column, order_for }
import ./ageing { age_order }
import ./reports { settle }
import ./steps { claim_over, clear_rows, deliver_more, next_strip, open_count, save_order, see }

test "a large report is credited in parts, and its cells aren't offered meanwhile" {
  var state = State {}
  for id in ["a", "b", "c", "d"] { save_order(edit state, id, order_for(column(0, [0]))) }
  _ = claim_over(edit state, "p", [0], 1)
  _ = settle(edit state, ("op", "p"), clear_rows([0]), Moment.epoch(), budget: 1)
  expect open_count(state) == 3 and next_strip(edit state, [0], 1) == []

  state.orders.remove(("ann", "b"))
  state.passes.remove(("op", "p"))
  deliver_more(edit state)
  expect open_count(state) == 1

  deliver_more(edit state)
  expect open_count(state) == 0 and state.deliveries.size() == 0
}

test "the orders that have waited longest go first, and of equal ones the last by key" {
  var state = State {}
  for id, since in Map.of_pairs([("a", 2), ("b", 1), ("c", 2), ("d", 1)]) {
    state.line.put(("ann", id), since)
  }

  expect from_the_front(state).map(((key, _)) => copy key.1) == ["d", "b", "c", "a"]
}

type Row = Int where 0 <= it <= 2
type Step = report(Row) | report_late(Row) | deliver | wait_two_days

// Returns how each order ends: whether it's open, whether it's complete, and what its best partial
// mosaic lacks. A delivery goes on only when a step says so, so it may
// fall far behind, as in an outage.
fn outcomes(steps: [Step], ends_at: Moment?, budget: Int) -> List<(Bool, Bool, Set<Cell>)> {
  var state = State {}, now = Moment.epoch()
  for id in ["a", "b", "c"] {
    save_order(
      edit state,
      id,
      order_for(column(0, if id == "b" { [1, 2] } else { [0, 1] }), ends_at: ends_at),
    )
  }

  for number, step in steps {
    match step {
      :report(y) | :report_late(y) => {
        key = ("op", "{number}")
        cells: List<Cell> = [Cell { x: 0, y }]
        at = if step is :report(_) { now } else { now - 23h }
        state.passes.insert(key, Pass { satellite: "s", at, strip: cells, targets: cells })
        _ = settle(edit state, key, clear_rows([y]), now, budget)
      }
      :deliver => deliver(edit state, now, budget)
      :wait_two_days => {
        now += 48h
        for key, order in state.orders.all().to_map() {
          if order.next_due() is some(due) and due <= now { age_order(edit state, key, now) }
        }
      }
    }
  }

  deliver(edit state, now)

  // An order with no end may not have worked out its partial mosaic until it's given one.
  var orders = state.orders.all().values()
  for edit order in orders {
    if order.is_open() and ends_at is none { order.move_end(now + 1h, now) }
  }

  orders.map(order => {
    (order.is_open(), order.completed_at is not none, order.terms.left_out_of(order.best_partial))
  })
}

test "the same orders are finished whether reports are credited at once or in parts" (
  steps: List<Step>,
) {
  for ends_at in [none, some(Moment.epoch() + 96h), some(Moment.epoch() + 480h)] {
    expect outcomes(steps, ends_at, budget: 1) == outcomes(steps, ends_at, usual_budget)
  }
}

test "a small report is credited at once, even behind a backlog" {
  var state = State {}
  for id in 0..20 { save_order(edit state, "{id}", order_for(column(0, [0, 1]))) }
  save_order(edit state, "small", order_for(column(0, [5])))
  see(edit state, [0], budget: 2_000)
  waiting_count = state.line.size()

  see(edit state, [5], budget: 2_000)
  expect open_count(state) == 20 and state.deliveries.all().keys() == ["0"]
  expect waiting_count > 0 and state.line.size() == waiting_count
}

type OrderCount = Int where 1 <= it <= 30
type ReportCount = Int where 1 <= it <= 150

// How many times the saved data names an order that has pictures still to get.
fn State.place_count(self) -> Int {
  @line.size() + @deliveries.all().values().sum(it => it.order_keys.size)
}

test "a backlog doesn't grow with the number of reports, even if the job never runs" (
  order_count: OrderCount,
  report_count: ReportCount,
) {
  var state = State {}
  for id in 0..order_count {
    save_order(edit state, "{id}", order_for(column(0, [0, 1, 2])))
  }

  for number in 0..report_count {
    see(edit state, [number % 2], budget: 1)
    expect state.deliveries.size() <= order_count and state.place_count() <= order_count
  }
}
