// How much crediting one change may do, since other changes wait for it.
import ../order { Order, Picture }
import ../state { RowKey, State }

// How many bytes of orders one change rewrites, which takes a tenth of a second or so.
internal const usual_budget = 10_000_000

internal fn fits_one_change(state: State, keys: [RowKey], budget: Int) -> Bool {
  var bytes = 0
  for key in keys {
    bytes += state.orders.read(key, most_bytes_credited) else panic("that order was just found")
    if bytes > budget { return false }
  }

  true
}

// An order may keep a new picture twice, and it may have all of its cells.
fn most_bytes_credited(order: Order) -> Int {
  rough_bytes(order) + 2 * (700 + 8 * order.terms.region.size)
}

internal fn rough_bytes(order: Order) -> Int {
  8 * order.terms.region.size + picture_bytes(order.pictures) + picture_bytes(order.best_partial)
}

fn picture_bytes(pictures: [Picture]) -> Int {
  pictures.sum(picture => 700 + 8 * picture.cells.size)
}
