// Which pictures fit together, what gaps they leave, and whether they make a whole mosaic.
part of order

fn Terms.fits(self, picture: Picture, end: Moment) -> Bool {
  0s <= end - picture.taken_at <= @span()
}

spec fn is_fresh(picture: Picture, end: Moment, terms: Terms) -> Bool {
  0 <= end.micros() - picture.taken_at.micros() <= span_micros(terms)
}

spec fn has_fresh(pictures: [Picture], cell: Cell, end: Moment, terms: Terms) -> Bool {
  any picture in pictures { picture.cells.has(cell) and is_fresh(picture, end, terms) }
}

// The number is a day of 24 hours, in microseconds. Order's own claims use this, so Stet takes even
// giving it a name as a change to a saved type.
spec fn span_micros(terms: Terms) -> Int { terms.span_days * 86_400_000_000 }

fn end_of(pictures: [Picture]) -> Moment? { pictures.map(picture => picture.taken_at).max() }

// Returns the cells that a mosaic whose last picture is taken at `end` would still lack.
pub fn Order.gaps(self, end: Moment) -> Set<Cell> {
  claim every cell: Cell { result.has(cell) == @lacks(cell, end) }
  claim result.size == @gap_count(end)

  var covered = Set<Cell>()
  for at, picture in @pictures {
    invariant every cell: Cell {
      covered.has(cell) == has_fresh(@pictures[..at], cell, end, @terms)
    }

    if @terms.fits(picture, end) { covered.add_all(picture.cells) }
  }

  @terms.region.difference(covered)
}

// Whether a mosaic whose last picture is taken at `end` would have no picture of this cell.
pub spec fn Order.lacks(self, cell: Cell, end: Moment) -> Bool {
  @terms.region.has(cell) and not has_fresh(@pictures, cell, end, @terms)
}

pub spec fn Order.gap_count(self, end: Moment) -> Int {
  @terms.region.keys().count(cell => @lacks(cell, end))
}

// Whether a pass at this time could give the order a cell that it lacks.
pub spec fn Order.asks_for(self, cell: Cell, at: Moment) -> Bool {
  is_in_window(at, @terms) and @lacks(cell, at)
}

// Every cell has exactly one source, and no two sources are further apart than the span.
spec fn is_mosaic(pictures: [Picture], terms: Terms) -> Bool {
  every cell in terms.region { source_count(pictures, cell) == 1 }
    and are_within_span(pictures, terms)
}

spec fn are_within_span(pictures: [Picture], terms: Terms) -> Bool {
  every a in pictures {
    every b in pictures {
      a.taken_at.micros() - b.taken_at.micros() <= span_micros(terms)
    }
  }
}

spec fn source_count(pictures: [Picture], cell: Cell) -> Int {
  pictures.count(picture => picture.cells.has(cell))
}

// Gives each cell to the first picture that has it and fits a mosaic that ends at `end`.
fn sources(pictures: [Picture], terms: Terms, end: Moment) -> List<Picture> {
  proved require counts_each_once(pictures)
  claim counts_each_once(result)
  claim every cell: Cell {
    source_count(result, cell) == if has_fresh(pictures, cell, end, terms) { 1 } else { 0 }
  }

  claim every source in result {
    is_fresh(source, end, terms)
      and source.cells.size > 0
      and any picture in pictures { is_part_of(source, picture) }
  }

  var chosen = List<Picture>(), covered = Set<Cell>()
  for at, picture in pictures {
    invariant counts_each_once(chosen)
    invariant every cell: Cell {
      covered.has(cell) == has_fresh(pictures[..at], cell, end, terms)
    }

    invariant every cell: Cell {
      source_count(chosen, cell) == if covered.has(cell) { 1 } else { 0 }
    }

    invariant every source in chosen {
      is_fresh(source, end, terms)
        and source.cells.size > 0
        and any i in 0..at { is_part_of(source, pictures[i]) }
    }

    if not terms.fits(picture, end) { continue }
    cells = picture.cells.difference(covered)
    if cells.is_empty() { continue }
    covered.add_all(cells)
    chosen.push(Picture { ..picture, cells })
  }

  chosen
}

// Returns the date of the last picture in the newest mosaic that this picture could be part of.
fn Order.end_of_mosaic_with(self, picture: Picture) -> Moment? {
  claim if result is some(end) { is_covered(@pictures, end, @terms) }
  claim if result is none {
    every last in @pictures {
      not (is_fresh(picture, last.taken_at, @terms)
        and is_covered(@pictures, last.taken_at, @terms))
    }
  }

  if @pictures.all(held => held.taken_at <= picture.taken_at) {
    return if @gaps(picture.taken_at).is_empty() { picture.taken_at } else { none }
  }

  // The report is late, and any newer picture could be the last. Finding the gaps afresh for each
  // would take too long, so each cell's pictures are first cut down to two dates.
  by_cell = nearest_dates(@pictures, picture.taken_at, @terms)
  nearest = @terms.region.keys().map(cell => by_cell.get(cell) else NearestDates {})
  for last in @pictures {
    end = last.taken_at
    if @terms.fits(picture, end) and nearest.all(dates => dates.fit(end, @terms)) { return end }
  }

  none
}

spec fn is_covered(pictures: [Picture], end: Moment, terms: Terms) -> Bool {
  every cell in terms.region { has_fresh(pictures, cell, end, terms) }
}

spec fn could_finish(pictures: [Picture], terms: Terms) -> Bool {
  any last in pictures { is_covered(pictures, last.taken_at, terms) }
}

// Whether the order has been left open though its pictures make a mosaic.
pub spec fn Order.is_stuck(self) -> Bool { @is_open() and could_finish(@pictures, @terms) }

// The dates of one cell's pictures that are nearest to some moment, on each side of it. A mosaic
// that includes the moment has room for one of these, if it has room for any.
data NearestDates { up_to: Moment? = none, after: Moment? = none }

fn NearestDates.fit(self, end: Moment, terms: Terms) -> Bool {
  (@up_to is some(earlier) and end - earlier <= terms.span())
    or (@after is some(later) and later <= end)
}

fn NearestDates.including(self, date: Moment, moment: Moment) -> NearestDates {
  if date <= moment {
    NearestDates { ..self, up_to: max(@up_to else date, date) }
  } else {
    NearestDates { ..self, after: min(@after else date, date) }
  }
}

fn nearest_dates(pictures: [Picture], moment: Moment, terms: Terms) -> Map<Cell, NearestDates> {
  claim stand_for(result, pictures, moment, terms)

  var by_cell = Map<Cell, NearestDates>()
  for at, picture in pictures {
    invariant stand_for(by_cell, pictures[..at], moment, terms)

    date = picture.taken_at
    spec before = by_cell
    for cell in picture.cells {
      invariant every other: Cell {
        (by_cell.get(other) else NearestDates {})
          == if picture.cells.has(other) and not _rest.has(other) {
            (before.get(other) else NearestDates {}).including(date, moment)
          } else {
            before.get(other) else NearestDates {}
          }
      }

      edit dates = by_cell.get_or_insert(cell, NearestDates {})
      dates = dates.including(date, moment)
    }
  }

  by_cell
}

// Whether the dates say just what the pictures do, of any mosaic that includes `moment`.
spec fn stand_for(
  by_cell: Map<Cell, NearestDates>,
  pictures: [Picture],
  moment: Moment,
  terms: Terms,
) -> Bool {
  every cell: Cell {
    every end: Moment {
      if 0 <= end.micros() - moment.micros() <= span_micros(terms) {
        (by_cell.get(cell) else NearestDates {}).fit(end, terms)
          == has_fresh(pictures, cell, end, terms)
      }
    }
  }
}
