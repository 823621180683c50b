// The best partial mosaic, which an order ends with if its time runs out.
part of order

// Returns the cells of the region that none of these pictures has.
pub fn Terms.left_out_of(self, pictures: [Picture]) -> Set<Cell> {
  claim every cell: Cell {
    result.has(cell) == (@region.has(cell) and source_count(pictures, cell) == 0)
  }

  claim result.size == left_out_count(pictures, self)

  var covered = Set<Cell>()
  for at, picture in pictures {
    invariant every cell: Cell {
      covered.has(cell) == (source_count(pictures[..at], cell) > 0)
    }

    covered.add_all(picture.cells)
  }

  @region.difference(covered)
}

// Whether an open order's partial mosaic is brought up to date with each new picture. Until it is,
// the order's own pictures are enough to work it out.
fn Order.keeps_partial(self) -> Bool { @terms.ends_at is not none or not @best_partial.is_empty() }

// An earlier version kept nothing of the pictures that it retired from an order with no end.
fn Order.has_lost_pictures(self) -> Bool { @retired_count > 0 and not @keeps_partial() }

fn best_mosaic(pictures: [Picture], terms: Terms) -> List<Picture> {
  proved require counts_each_once(pictures)
  proved require every picture in pictures { belongs(picture, terms) }
  claim is_partial_mosaic(result, terms)
  claim every source in result { is_from(source, pictures) }
  claim every end: Moment {
    left_out_count(result, terms) <= stale_count(pictures, end, terms)
  }

  // One search covers every mosaic that ends within a span after its picture. So going from the
  // oldest, it only takes a few.
  var best = List<Picture>(), searched: read Picture? = none
  for at, picture in reverse pictures {
    invariant is_partial_mosaic(best, terms)
    invariant every source in best { is_from(source, pictures) }
    invariant every end: Moment {
      if searched is some(earlier) and is_fresh(earlier, end, terms) {
        left_out_count(best, terms) <= stale_count(pictures, end, terms)
      }
    }

    invariant every i in at..pictures.size {
      left_out_count(best, terms) <= stale_count(pictures, pictures[i].taken_at, terms)
    }

    if searched is some(earlier) and terms.fits(earlier, picture.taken_at) { continue }
    searched = picture
    rival = sources(pictures, terms, best_end_with(pictures, picture, terms))
    if rank(rival, terms) > rank(best, terms) { best = rival }
  }

  prove every end: Moment {
    left_out_count(best, terms) <= stale_count(pictures, end, terms)
  } by {
    if pictures.first_where(held => is_fresh(held, end, terms)) is some(held) {
      ends_with_a_picture(pictures, held, end, terms)
    }
  }

  best
}

// Brings the best mosaic up to date with `new`, which has just been added to `pictures`.
fn improve(edit best: List<Picture>, pictures: [Picture], new: Picture, terms: Terms) {
  proved require is_partial_mosaic(best, terms) and belongs(new, terms)
  proved require counts_each_once(pictures)
    and any held in pictures { held.taken_at == new.taken_at }
  proved require every picture in pictures { belongs(picture, terms) }
  claim is_partial_mosaic(best, terms)
  claim left_out_count(best, terms) <= left_out_count(old best, terms)
  claim every source in best {
    is_part_of(source, new) or is_from(source, old best) or is_from(source, pictures)
  }

  claim every end: Moment {
    if is_fresh(new, end, terms) {
      left_out_count(best, terms) <= stale_count(pictures, end, terms)
    }
  }

  extend(edit best, new, terms)
  rival = sources(pictures, terms, best_end_with(pictures, new, terms))
  if rank(rival, terms) > rank(best, terms) { best = rival }
}

// The mosaic with the most cells is best, and of equal ones the one that ends latest.
fn rank(mosaic: [Picture], terms: Terms) -> (Int, Moment) {
  (-terms.left_out_of(mosaic).size, end_of(mosaic) else terms.placed_at)
}

// Adds a picture to a mosaic, if that pushes none of its sources out of the span. The order may
// have dropped some of those, so its own pictures might not make the same mosaic.
fn extend(edit mosaic: List<Picture>, new: Picture, terms: Terms) {
  proved require is_partial_mosaic(mosaic, terms) and belongs(new, terms)
  claim is_partial_mosaic(mosaic, terms)
  claim left_out_count(mosaic, terms) <= left_out_count(old mosaic, terms)
  claim every source in mosaic { is_part_of(source, new) or is_from(source, old mosaic) }

  end = max(end_of(mosaic) else return, new.taken_at)
  if mosaic.all(source => terms.fits(source, end) and source.pass_id != new.pass_id) {
    insert_by_date(edit mosaic, new)
    prove every cell: Cell {
      if source_count(old mosaic, cell) > 0 { has_fresh(mosaic, cell, end, terms) }
    }

    mosaic = sources(mosaic, terms, end)
    proof count_is_monotone(
      terms.region.keys(),
      cell => source_count(mosaic, cell) == 0,
      cell => source_count(old mosaic, cell) == 0,
    )
  }
}

// Returns the date of the last picture in the best mosaic that `new` could be part of.
fn best_end_with(pictures: [Picture], new: Picture, terms: Terms) -> Moment {
  proved require any held in pictures { held.taken_at == new.taken_at }
  claim every end: Moment {
    if is_fresh(new, end, terms) {
      stale_count(pictures, result, terms) <= stale_count(pictures, end, terms)
    }
  }

  prove every end: Moment {
    if is_fresh(new, end, terms) {
      any last in pictures {
        is_fresh(new, last.taken_at, terms)
          and stale_count(pictures, last.taken_at, terms) <= stale_count(pictures, end, terms)
      }
    }
  } by {
    ends_with_a_picture(pictures, new, end, terms)
  }

  if pictures.all(held => held.taken_at <= new.taken_at) { return new.taken_at }

  by_cell = nearest_dates(pictures, new.taken_at, terms)
  nearest = terms.region.keys().map(cell => by_cell.get(cell) else NearestDates {})
  var best = (0, new.taken_at)
  for at, last in pictures {
    invariant best.0 + stale_count(pictures, best.1, terms) <= terms.region.size
    invariant every i in 0..at {
      if is_fresh(new, pictures[i].taken_at, terms) {
        best.0 + stale_count(pictures, pictures[i].taken_at, terms) >= terms.region.size
      }
    }

    end = last.taken_at
    if terms.fits(new, end) {
      count = nearest.count(dates => dates.fit(end, terms))
      prove count + stale_count(pictures, end, terms) == terms.region.size by {
        counts_complement(
          nearest,
          terms.region.keys(),
          dates => dates.fit(end, terms),
          cell => not has_fresh(pictures, cell, end, terms),
        )
      }

      best = max(best, (count, end))
    }
  }

  best.1
}

// Whether the order has this among its pictures, or in its partial mosaic.
pub spec fn Order.remembers(self, part: Picture) -> Bool {
  @holds(part) or is_from(part, @best_partial)
}

// How many cells the order would end without, if it expired now.
pub spec fn Order.shortfall(self) -> Int { left_out_count(@best_partial, @terms) }

// Whether an open order that keeps a partial mosaic has no pictures that would beat it.
pub spec fn Order.has_best(self) -> Bool {
  opaque
  not @is_open()
    or not @keeps_partial()
    or every end: Moment { @shortfall() <= stale_count(@pictures, end, @terms) }
}

// Until the order is complete, its partial mosaic never shrinks or falls behind its pictures.
pub spec fn Order.keeps_best(self, before: Order) -> Bool {
  opaque
  @completed_at is not none
    or (@shortfall() <= before.shortfall() and (@has_best() or not before.has_best()))
}

// Each cell has at most one source, and no two sources are further apart than the span.
spec fn is_partial_mosaic(pictures: [Picture], terms: Terms) -> Bool {
  counts_each_once(pictures)
    and every picture in pictures { belongs(picture, terms) }
    and overlap_nowhere(pictures, terms)
    and are_within_span(pictures, terms)
}

spec fn overlap_nowhere(pictures: [Picture], terms: Terms) -> Bool {
  every cell in terms.region { source_count(pictures, cell) <= 1 }
}

spec fn is_from(part: Picture, pictures: [Picture]) -> Bool {
  any picture in pictures { is_part_of(part, picture) }
}

spec fn left_out_count(mosaic: [Picture], terms: Terms) -> Int {
  terms.region.keys().count(cell => source_count(mosaic, cell) == 0)
}

// How many cells these pictures can't give to a mosaic that ends at `end`.
spec fn stale_count(pictures: [Picture], end: Moment, terms: Terms) -> Int {
  terms.region.keys().count(cell => not has_fresh(pictures, cell, end, terms))
}

// A span loses nothing if it's moved back to end at its last picture.
proof fn ends_with_a_picture(pictures: [Picture], new: Picture, end: Moment, terms: Terms) {
  require is_fresh(new, end, terms), any held in pictures { held.taken_at == new.taken_at }
  claim any last in pictures {
    is_fresh(new, last.taken_at, terms)
      and stale_count(pictures, last.taken_at, terms) <= stale_count(pictures, end, terms)
  }

  if pictures.filter(held => held.taken_at <= end).max_by(held => held.taken_at) is some(last) {
    prove every held in pictures { held.taken_at > end or held.taken_at <= last.taken_at }
  }
}

proof fn count_is_monotone(cells: [Cell], fewer: fn(Cell) -> Bool, more: fn(Cell) -> Bool) {
  require every cell in cells { not fewer(cell) or more(cell) }
  claim cells.count(fewer) <= cells.count(more)
}

proof fn counts_complement<A: Exact, B: Exact>(
  xs: [A],
  ys: [B],
  f: fn(A) -> Bool,
  g: fn(B) -> Bool,
) {
  require xs.size == ys.size, every i in 0..xs.size { f(xs[i]) != g(ys[i]) }
  claim xs.count(f) + ys.count(g) == xs.size

  if xs.size > 0 {
    counts_complement(xs[..xs.size - 1], ys[..ys.size - 1], f, g)
  }
}

// No span of an open order's pictures makes a whole mosaic, or beats its partial one.
pub proof fn no_span_does_better(order: Order, end: Moment) {
  require order.is_open()
  claim order.is_stuck() or order.terms.region.is_empty() or order.gap_count(end) > 0
  claim if order.has_best() and order.terms.ends_at is not none {
    order.shortfall() <= order.gap_count(end)
  }

  prove order.gap_count(end) == stale_count(order.pictures, end, order.terms)

  if order.pictures.first_where(held => is_fresh(held, end, order.terms)) is some(held) {
    ends_with_a_picture(order.pictures, held, end, order.terms)
    prove every last in order.pictures {
      is_covered(order.pictures, last.taken_at, order.terms)
        or stale_count(order.pictures, last.taken_at, order.terms) > 0
    }
  }
}
