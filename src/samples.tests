// The sample ground and orders that tests share.
import ./grid { Cell }
import ./order { Order, Terms }

// Returns these rows of one column of the grid.
pub fn column(x: Int, rows: [Int]) -> List<Cell> { rows.map(y => Cell { x, y }) }

// Returns an order that has just been placed.
pub fn order_for(
  cells: [Cell],
  span_days: Int = 3,
  priority: Int = 1,
  placed_at: Moment = Moment.epoch(),
  starts_at: Moment? = none,
  ends_at: Moment? = none,
) -> Order {
  Order(Terms { region: Set.of(cells), span_days, priority, placed_at, starts_at, ends_at })
}
