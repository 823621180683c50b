// The checks on each saved order as the server starts.
part of order

// The server reads every order as it starts. Testing the claims above as they're written would
// compare each picture with every other, so an order is read as this, and tested in linear time.
pub data SavedOrder {
  terms: Terms,
  pictures: List<Picture> = [],
  retired_count: Int = 0,
  completed_at: Moment? = none,
  best_partial: List<Picture> = [],
  expired_at: Moment? = none,
}

pub Order is StandIn {
  fn stand_in(self) -> SavedOrder {
    Order { terms, pictures, retired_count, completed_at, best_partial, expired_at } = self
    SavedOrder { terms, pictures, retired_count, completed_at, best_partial, expired_at }
  }

  fn from_stand_in(take saved: SavedOrder) -> Order? {
    SavedOrder { terms, pictures, retired_count, completed_at, best_partial, expired_at } =
      take saved
    if not terms.allows_all(pictures) or not terms.allows_all(best_partial) { return none }
    if not fit_together(best_partial, terms) { return none }
    if completed_at is not none and not makes_mosaic(pictures, terms) { return none }
    Order { terms, pictures, retired_count, completed_at, best_partial, expired_at }
  }
}

// No order that the server could have saved is refused, or read as another.
pub proof fn reads_back(order: Order) {
  claim identical(Order.from_stand_in(order.stand_in()), some(order))
}

fn Terms.allows_all(self, pictures: [Picture]) -> Bool {
  has_no_pass_twice(pictures) and pictures.all(picture => @allows(picture))
}

fn has_no_pass_twice(pictures: [Picture]) -> Bool {
  claim result == counts_each_once(pictures)

  var seen = Set<Text>()
  for at, picture in pictures {
    invariant every id: Text {
      seen.has(id) == any i in 0..at { pictures[i].pass_id == id }
    }

    if seen.has(picture.pass_id) { return false }
    seen.add(picture.pass_id)
  }

  true
}

fn Terms.allows(self, picture: Picture) -> Bool {
  claim result == belongs(picture, self)

  @includes(picture.taken_at) and not picture.cells.is_empty() and @region.has_all(picture.cells)
}

fn makes_mosaic(pictures: [Picture], terms: Terms) -> Bool {
  proved require every picture in pictures { belongs(picture, terms) }
  claim result == is_mosaic(pictures, terms)

  fit_together(pictures, terms) and terms.left_out_of(pictures).is_empty()
}

fn fit_together(pictures: [Picture], terms: Terms) -> Bool {
  proved require every picture in pictures { belongs(picture, terms) }
  claim result == (overlap_nowhere(pictures, terms) and are_within_span(pictures, terms))

  var covered = Set<Cell>()
  for at, picture in pictures {
    invariant every cell: Cell {
      source_count(pictures[..at], cell) == if covered.has(cell) { 1 } else { 0 }
    }

    if covered.has_any(picture.cells) { return false }
    covered.add_all(picture.cells)
  }

  end = end_of(pictures) else return true
  pictures.all(picture => terms.fits(picture, end))
}
