// Dropping the pictures that no mosaic could need.
part of order

// A cell's picture is never needed if it lies between two others that are within the span of each
// other, since any mosaic that it fits has room for one of those. Dropping it keeps an order small,
// however often its ground is retaken, and whichever order the reports come in.
fn thin(edit pictures: List<Picture>, cells: Set<Cell>, terms: Terms) {
  proved require counts_each_once(pictures)
  claim counts_each_once(pictures) and is_thinned(pictures, old pictures, terms)
  claim every picture in pictures { picture.cells.size > 0 }

  // Where each cell's last two pictures are, going from the oldest. At first they're the same one.
  var places = Map<Cell, (Int, Int)>()
  for at in reverse 0..pictures.size {
    invariant are_parts_of(pictures, old pictures) and is_thinned(pictures, old pictures, terms)

    for cell in pictures[at].cells.keys() {
      if not cells.has(cell) { continue }
      edit last_two = places.get_or_insert(cell, (at, at))
      (older, middle) = last_two
      is_dropped = drop_if_between(edit pictures, cell, older, middle, at, terms)
      last_two = (if is_dropped { older } else { middle }, at)
    }
  }

  pictures.retain(picture => not picture.cells.is_empty())
}

fn drop_if_between(
  edit pictures: List<Picture>,
  cell: Cell,
  older: Int,
  middle: Int,
  newer: Int,
  terms: Terms,
) -> Bool {
  claim are_parts_of(pictures, old pictures) and is_thinned(pictures, old pictures, terms)

  is_between = newer < middle < older
    and pictures[older].cells.has(cell)
    and pictures[newer].cells.has(cell)
    and pictures[older].taken_at <= pictures[middle].taken_at <= pictures[newer].taken_at
    and terms.fits(pictures[older], pictures[newer].taken_at)

  if is_between { pictures[middle].cells.swap_remove(cell) }
  is_between
}

fn thin_all(edit pictures: List<Picture>, terms: Terms) {
  proved require every picture in pictures { belongs(picture, terms) }
  claim every picture in pictures { belongs(picture, terms) }
  claim counts_each_once(pictures) and is_thinned(pictures, old pictures, terms)

  if not has_no_pass_twice(pictures) { panic("no two passes have the same id") }
  thin(edit pictures, terms.region, terms)
}

// Whether `rest` has nothing new, but can still fill any mosaic that `pictures` could.
spec fn is_thinned(rest: [Picture], pictures: [Picture], terms: Terms) -> Bool {
  every part in rest {
    any picture in pictures { is_part_of(part, picture) }
  }
    and every cell: Cell {
      every end: Moment {
        has_fresh(rest, cell, end, terms) == has_fresh(pictures, cell, end, terms)
      }
    }
}

spec fn are_parts_of(parts: [Picture], wholes: [Picture]) -> Bool {
  parts.size == wholes.size and every i in 0..parts.size { is_part_of(parts[i], wholes[i]) }
}
