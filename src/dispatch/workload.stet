// How much crediting one change may do, since other changes wait for it.
import ../order { Order, Picture }
import ../state { RowKey, State }

// How many bytes of orders one change rewrites, which takes a tenth of a second or so.
internal const usual_budget = 10_000_000

// Sizes are estimated, which is much quicker than encoding an order, and err on the high side. A
// cell is saved as two numbers of up to three bytes each.
const bytes_per_cell = 8

// Apart from its cells, a picture has up to 600 bytes of names, and its pass's id and date.
const bytes_per_picture = 700

// Looking at a delivery for an order writes nothing, but it takes time. So it's charged as this
// many bytes, along with those of the order's region, which it's compared with.
const bytes_per_look = 200

internal fn fits_one_change(state: State, keys: [RowKey], budget: Int) -> Bool {
  var bytes = 0
  for key in keys {
    bytes += state.orders.read(key, most_bytes_credited) else panic("that order was just found")
    if bytes > budget { return false }
  }

  true
}

// An order may keep a new picture twice, and it may have all of its cells.
fn most_bytes_credited(order: Order) -> Int {
  rough_bytes(order) + 2 * (bytes_per_picture + region_bytes(order))
}

// Returns what an order's turn in the line took from the budget, now that it's over.
internal fn turn_cost(order: Order, bytes_before: Int, delivery_count: Int) -> Int {
  // An order may shrink, since a finished one keeps only its sources.
  rewritten = max(bytes_before, rough_bytes(order))

  // That covers the work for one delivery.
  rewritten + max(delivery_count - 1, 0) * (bytes_per_look + region_bytes(order))
}

internal fn rough_bytes(order: Order) -> Int {
  region_bytes(order) + picture_bytes(order.pictures) + picture_bytes(order.best_partial)
}

fn region_bytes(order: Order) -> Int { bytes_per_cell * order.terms.region.size }

fn picture_bytes(pictures: [Picture]) -> Int {
  pictures.sum(picture => bytes_per_picture + bytes_per_cell * picture.cells.size)
}
