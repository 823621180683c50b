// One customer's order for a cloud-free mosaic of a region.
import server/store
import ./grid { Cell }

pub type SpanDays = Int where 1 <= it <= 30
pub type Priority = Int where 1 <= it <= 10

// What the customer asked for, which never changes.
pub data Terms { region: Set<Cell>, span_days: SpanDays, priority: Priority, placed_at: Moment }

pub type Order { pub readonly terms: Terms }
pub Order is store.Row, Equal

pub fn Order.new(take terms: Terms) -> Order { Order { terms } }
