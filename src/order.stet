// One customer's order, and the clear pictures that it collects until they make a mosaic.
part order/ageing, order/bundle, order/dates, order/moving, order/partial, order/restart

import error
import server/store
import ./grid { Cell }
import ./pass

pub type Region = Set<Cell> where it.size <= 2_500
pub type SpanDays = Int where 1 <= it <= 30
pub type Priority = Int where 1 <= it <= 10

// What the customer asked for. Only its end may change.
pub data Terms {
  region: Region,
  span_days: SpanDays,
  priority: Priority,
  placed_at: Moment,
  starts_at: Moment? = none,
  ends_at: Moment? = none,
}

pub fn Terms.span(self) -> Duration { 24h * @span_days }

// The cells that one pass saw clear. `image` is the operator's name for where the pixels are.
pub data Picture { pass_id: Text, satellite: Text, image: Text, taken_at: Moment, cells: Set<Cell> }

// Pictures are kept newest first. An open order may have several of one cell, since a report that
// comes late may fit with an older one and not the newest. A complete order keeps only its mosaic's
// sources.
//
// An order that has an end also keeps its best partial mosaic so far, until it's complete. That has
// its own copy of each source, which retiring or dropping a picture leaves alone. An expired order
// keeps only that. Any other order may be given an end, so it keeps one from its first retirement.
pub type Order {
  pub readonly terms: Terms,
  pub readonly pictures: List<Picture> = [],
  pub readonly retired_count: Int = 0,
  pub readonly completed_at: Moment? = none,
  pub readonly best_partial: List<Picture> = [],
  pub readonly expired_at: Moment? = none,
}
  claim counts_each_once(@pictures)
  claim every picture in @pictures { belongs(picture, @terms) }
  claim if @completed_at is not none { is_mosaic(@pictures, @terms) }
  claim is_partial_mosaic(@best_partial, @terms)

pub Order is store.Row, Equal

fn end_of(pictures: [Picture]) -> Moment? { pictures.map(picture => picture.taken_at).max() }

pub fn Order.new(take terms: Terms) -> Order {
  claim result.is_open() and result.pictures.is_empty() and result.best_partial.is_empty()

  Order { terms }
}

pub fn Order.is_open(self) -> Bool { @completed_at is none and @expired_at is none }

// Returns the cells that a mosaic whose last picture is taken at `end` would still lack.
pub fn Order.gaps(self, end: Moment) -> Set<Cell> {
  claim every cell: Cell { result.has(cell) == @lacks(cell, end) }
  claim result.size == @gap_count(end)

  var covered = Set<Cell>()
  for at, picture in @pictures {
    invariant every cell: Cell {
      covered.has(cell) == has_fresh(@pictures[..at], cell, end, @terms)
    }

    if @terms.fits(picture, end) { covered.add_all(picture.cells) }
  }

  @terms.region.difference(covered)
}

fn Terms.fits(self, picture: Picture, end: Moment) -> Bool {
  0s <= end - picture.taken_at <= @span()
}

pub fn Order.can_use(self, picture: Picture) -> Bool {
  claim result == @wants(picture)

  @is_open()
    and @terms.includes(picture.taken_at)
    and @terms.region.has_any(picture.cells)
    and @pictures.all(held => held.pass_id != picture.pass_id)
}

// Credits the order with its part of a picture, and completes it if that makes a mosaic.
pub fn Order.credit(edit self, picture: Picture, now: Moment) {
  claim @is_credited(old self, picture)

  if not @can_use(picture) { return }
  part = Picture { ..picture, cells: @terms.region.intersection(picture.cells) }
  insert_by_date(edit @pictures, part)
  prove every last in @pictures {
    if is_covered(@pictures, last.taken_at, @terms)
        and not is_fresh(picture, last.taken_at, @terms) {
      could_finish(old @pictures, @terms)
    }
  }

  if @end_of_mosaic_with(picture) is some(end) {
    @pictures = sources(@pictures, @terms, end)
    @completed_at = now
    @best_partial = []
  } else {
    spec unthinned = @pictures
    if @keeps_partial() { improve(edit @best_partial, @pictures, part, @terms) }
    prove every source in @best_partial {
      is_part_of(source, picture) or (old self).remembers(source)
    }

    thin(edit @pictures, picture.cells, @terms)
    prove could_finish(old @pictures, @terms) or not could_finish(@pictures, @terms)
    prove every end: Moment {
      stale_count(@pictures, end, @terms) == stale_count(unthinned, end, @terms)
    }

    prove every end: Moment {
      if not is_fresh(part, end, @terms) {
        stale_count(unthinned, end, @terms) == stale_count(old @pictures, end, @terms)
      }
    }

    prove @keeps_best(old self)
  }
}

fn insert_by_date(edit pictures: List<Picture>, take picture: Picture) {
  place = pictures.find_where(held => held.taken_at <= picture.taken_at) else pictures.size
  pictures.insert(place, picture)
}

// A cell's picture is never needed if it lies between two others that are within the span of each
// other, since any mosaic that it fits has room for one of those. Dropping it keeps an order small,
// however often its ground is retaken, and whichever order the reports come in.
fn thin(edit pictures: List<Picture>, cells: Set<Cell>, terms: Terms) {
  proved require counts_each_once(pictures)
  claim counts_each_once(pictures) and is_thinned(pictures, old pictures, terms)
  claim every picture in pictures { picture.cells.size > 0 }

  // Where each cell's last two pictures are, going from the oldest. At first they're the same one.
  var places = Map<Cell, (Int, Int)>()
  for at in reverse 0..pictures.size {
    invariant are_parts_of(pictures, old pictures) and is_thinned(pictures, old pictures, terms)

    for cell in pictures[at].cells.keys() {
      if not cells.has(cell) { continue }
      edit last_two = places.get_or_insert(cell, (at, at))
      (older, middle) = last_two
      is_dropped = drop_if_between(edit pictures, cell, older, middle, at, terms)
      last_two = (if is_dropped { older } else { middle }, at)
    }
  }

  pictures.retain(picture => not picture.cells.is_empty())
}

fn drop_if_between(
  edit pictures: List<Picture>,
  cell: Cell,
  older: Int,
  middle: Int,
  newer: Int,
  terms: Terms,
) -> Bool {
  claim are_parts_of(pictures, old pictures) and is_thinned(pictures, old pictures, terms)

  is_between = newer < middle < older
    and pictures[older].cells.has(cell)
    and pictures[newer].cells.has(cell)
    and pictures[older].taken_at <= pictures[middle].taken_at <= pictures[newer].taken_at
    and terms.fits(pictures[older], pictures[newer].taken_at)

  if is_between { pictures[middle].cells.swap_remove(cell) }
  is_between
}

// Returns the date of the last picture in the newest mosaic that this picture could be part of.
fn Order.end_of_mosaic_with(self, picture: Picture) -> Moment? {
  claim if result is some(end) { is_covered(@pictures, end, @terms) }
  claim if result is none {
    every last in @pictures {
      not (is_fresh(picture, last.taken_at, @terms)
        and is_covered(@pictures, last.taken_at, @terms))
    }
  }

  if @pictures.all(held => held.taken_at <= picture.taken_at) {
    return if @gaps(picture.taken_at).is_empty() { picture.taken_at } else { none }
  }

  // The report is late, and any newer picture could be the last. Finding the gaps afresh for each
  // would take too long, so each cell's pictures are first cut down to two dates.
  by_cell = nearest_dates(@pictures, picture.taken_at, @terms)
  nearest = @terms.region.keys().map(cell => by_cell.get(cell) else NearestDates {})
  for last in @pictures {
    end = last.taken_at
    if @terms.fits(picture, end) and nearest.all(dates => dates.fit(end, @terms)) { return end }
  }

  none
}

// The dates of one cell's pictures that are nearest to some moment, on each side of it. A mosaic
// that includes the moment has room for one of these, if it has room for any.
data NearestDates { up_to: Moment? = none, after: Moment? = none }

fn NearestDates.fit(self, end: Moment, terms: Terms) -> Bool {
  (@up_to is some(earlier) and end - earlier <= terms.span())
    or (@after is some(later) and later <= end)
}

fn nearest_dates(pictures: [Picture], moment: Moment, terms: Terms) -> Map<Cell, NearestDates> {
  claim stand_for(result, pictures, moment, terms)

  var by_cell = Map<Cell, NearestDates>()
  for at, picture in pictures {
    invariant stand_for(by_cell, pictures[..at], moment, terms)

    date = picture.taken_at
    spec before = by_cell
    for cell in picture.cells {
      invariant every other: Cell {
        (by_cell.get(other) else NearestDates {})
          == if picture.cells.has(other) and not _rest.has(other) {
            (before.get(other) else NearestDates {}).including(date, moment)
          } else {
            before.get(other) else NearestDates {}
          }
      }

      edit dates = by_cell.get_or_insert(cell, NearestDates {})
      dates = dates.including(date, moment)
    }
  }

  by_cell
}

fn NearestDates.including(self, date: Moment, moment: Moment) -> NearestDates {
  if date <= moment {
    NearestDates { ..self, up_to: max(@up_to else date, date) }
  } else {
    NearestDates { ..self, after: min(@after else date, date) }
  }
}

// Gives each cell to the first picture that has it and fits a mosaic that ends at `end`.
fn sources(pictures: [Picture], terms: Terms, end: Moment) -> List<Picture> {
  proved require counts_each_once(pictures)
  claim counts_each_once(result)
  claim every cell: Cell {
    source_count(result, cell) == if has_fresh(pictures, cell, end, terms) { 1 } else { 0 }
  }

  claim every source in result {
    is_fresh(source, end, terms)
      and source.cells.size > 0
      and any picture in pictures { is_part_of(source, picture) }
  }

  var chosen = List<Picture>(), covered = Set<Cell>()
  for at, picture in pictures {
    invariant counts_each_once(chosen)
    invariant every cell: Cell {
      covered.has(cell) == has_fresh(pictures[..at], cell, end, terms)
    }

    invariant every cell: Cell {
      source_count(chosen, cell) == if covered.has(cell) { 1 } else { 0 }
    }

    invariant every source in chosen {
      is_fresh(source, end, terms)
        and source.cells.size > 0
        and any i in 0..at { is_part_of(source, pictures[i]) }
    }

    if not terms.fits(picture, end) { continue }
    cells = picture.cells.difference(covered)
    if cells.is_empty() { continue }
    covered.add_all(cells)
    chosen.push(Picture { ..picture, cells })
  }

  chosen
}

pub spec fn Order.wants(self, picture: Picture) -> Bool {
  @is_open()
    and is_news(picture, @pictures, @terms)
    and any cell in picture.cells { @terms.region.has(cell) }
}

// Whether this is the order `before`, once it has been credited with a picture.
pub spec fn Order.is_credited(self, before: Order, picture: Picture) -> Bool {
  if not before.wants(picture) { return identical(self, before) }

  // No cell is credited that wasn't seen clear.
  was_seen = every held in @pictures { is_part_of(held, picture) or before.holds(held) }

  is_partial_seen = every source in @best_partial {
    is_part_of(source, picture) or before.remembers(source)
  }

  // Until it's complete, an order loses nothing that it had, and gains what it can use.
  has_gained = not @is_open() or every cell: Cell {
    every end: Moment {
      @lacks(cell, end)
        == (before.lacks(cell, end)
          and not (picture.cells.has(cell) and is_fresh(picture, end, @terms)))
    }
  }

  identical(@terms, before.terms)
    and @retired_count == before.retired_count
    and @expired_at is none
    and was_seen
    and is_partial_seen
    and @keeps_best(before)
    and has_gained
    and (before.is_stuck() or not @is_stuck())
}

// Whether this is the order `before`, which may have been credited but has lost nothing.
pub spec fn Order.goes_on_from(self, before: Order) -> Bool {
  identical(@terms, before.terms)
    and @retired_count == before.retired_count
    and @expired_at == before.expired_at
    and (before.is_open() or identical(self, before))
    and (before.is_stuck() or not @is_stuck())
    and @keeps_best(before)
    and (not @is_open() or every cell: Cell {
      every end: Moment { not @lacks(cell, end) or before.lacks(cell, end) }
    })
}

// Whether the order lacks nothing that the picture could have given it, as it was `before`.
pub spec fn Order.has_gained(self, before: Order, picture: Picture) -> Bool {
  not @is_open() or every cell: Cell {
    every end: Moment {
      not (@lacks(cell, end) and before.could_fill(cell, end, picture))
    }
  }
}

// The same, for just the mosaics that a report could still finish.
pub spec fn Order.keeps_gain(self, before: Order, picture: Picture, now: Moment) -> Bool {
  not @is_open() or every cell: Cell {
    every end: Moment {
      if now.micros() - end.micros() < 86_400_000_000 {
        not (@lacks(cell, end) and before.could_fill(cell, end, picture))
      }
    }
  }
}

// Crediting a picture again does no harm.
pub proof fn credited_twice(order: Order, earlier: Order, first: Order, picture: Picture) {
  require order.is_credited(earlier, picture)
  require identical(earlier, first) or earlier.is_credited(first, picture)
  claim order.is_credited(first, picture)

  if not identical(earlier, first) and earlier.wants(picture) {
    prove first.wants(picture)
    prove every part: Picture {
      if earlier.holds(part) { is_part_of(part, picture) or first.holds(part) }
    }

    prove every part: Picture {
      if earlier.remembers(part) { is_part_of(part, picture) or first.remembers(part) }
    }

    prove order.keeps_best(first)
  }
}

pub spec fn Order.holds(self, part: Picture) -> Bool {
  any picture in @pictures { is_part_of(part, picture) }
}

// Whether the order has been left open though its pictures make a mosaic.
pub spec fn Order.is_stuck(self) -> Bool { @is_open() and could_finish(@pictures, @terms) }

// Whether a mosaic whose last picture is taken at `end` would have no picture of this cell.
pub spec fn Order.lacks(self, cell: Cell, end: Moment) -> Bool {
  @terms.region.has(cell) and not has_fresh(@pictures, cell, end, @terms)
}

pub spec fn Order.could_fill(self, cell: Cell, end: Moment, picture: Picture) -> Bool {
  @wants(picture) and picture.cells.has(cell) and is_fresh(picture, end, @terms)
}

// Whether a pass at this time could give the order a cell that it lacks.
pub spec fn Order.asks_for(self, cell: Cell, at: Moment) -> Bool {
  is_in_window(at, @terms) and @lacks(cell, at)
}

pub spec fn Order.gap_count(self, end: Moment) -> Int {
  @terms.region.keys().count(cell => @lacks(cell, end))
}

// Whether the order has all that it had for any mosaic that a report could still finish.
pub spec fn Order.keeps_ground(self, before: Order, now: Moment) -> Bool {
  not @is_open() or every cell: Cell {
    every end: Moment {
      if now.micros() - end.micros() < 86_400_000_000 and @lacks(cell, end) {
        before.lacks(cell, end)
      }
    }
  }
}

spec fn counts_each_once(pictures: [Picture]) -> Bool {
  every j in 0..pictures.size {
    every i in 0..j { pictures[i].pass_id != pictures[j].pass_id }
  }
}

// The picture was taken in the order's window, and has some of its ground and no other.
spec fn belongs(picture: Picture, terms: Terms) -> Bool {
  is_in_window(picture.taken_at, terms)
    and picture.cells.size > 0
    and every cell in picture.cells { terms.region.has(cell) }
}

// Every cell has exactly one source, and no two sources are further apart than the span.
spec fn is_mosaic(pictures: [Picture], terms: Terms) -> Bool {
  every cell in terms.region { source_count(pictures, cell) == 1 }
    and are_within_span(pictures, terms)
}

spec fn are_within_span(pictures: [Picture], terms: Terms) -> Bool {
  every a in pictures {
    every b in pictures {
      a.taken_at.micros() - b.taken_at.micros() <= span_micros(terms)
    }
  }
}

spec fn source_count(pictures: [Picture], cell: Cell) -> Int {
  pictures.count(picture => picture.cells.has(cell))
}

spec fn span_micros(terms: Terms) -> Int { terms.span_days * 86_400_000_000 }

spec fn is_fresh(picture: Picture, end: Moment, terms: Terms) -> Bool {
  0 <= end.micros() - picture.taken_at.micros() <= span_micros(terms)
}

spec fn has_fresh(pictures: [Picture], cell: Cell, end: Moment, terms: Terms) -> Bool {
  any picture in pictures { picture.cells.has(cell) and is_fresh(picture, end, terms) }
}

// Whether the dates say just what the pictures do, of any mosaic that includes `moment`.
spec fn stand_for(
  by_cell: Map<Cell, NearestDates>,
  pictures: [Picture],
  moment: Moment,
  terms: Terms,
) -> Bool {
  every cell: Cell {
    every end: Moment {
      if 0 <= end.micros() - moment.micros() <= span_micros(terms) {
        (by_cell.get(cell) else NearestDates {}).fit(end, terms)
          == has_fresh(pictures, cell, end, terms)
      }
    }
  }
}

// Whether `rest` has nothing new, but can still fill any mosaic that `pictures` could.
spec fn is_thinned(rest: [Picture], pictures: [Picture], terms: Terms) -> Bool {
  every part in rest {
    any picture in pictures { is_part_of(part, picture) }
  }
    and every cell: Cell {
      every end: Moment {
        has_fresh(rest, cell, end, terms) == has_fresh(pictures, cell, end, terms)
      }
    }
}

spec fn are_parts_of(parts: [Picture], wholes: [Picture]) -> Bool {
  parts.size == wholes.size and every i in 0..parts.size { is_part_of(parts[i], wholes[i]) }
}

spec fn is_news(picture: Picture, held: [Picture], terms: Terms) -> Bool {
  is_in_window(picture.taken_at, terms) and every other in held { other.pass_id != picture.pass_id }
}

spec fn is_covered(pictures: [Picture], end: Moment, terms: Terms) -> Bool {
  every cell in terms.region { has_fresh(pictures, cell, end, terms) }
}

spec fn could_finish(pictures: [Picture], terms: Terms) -> Bool {
  any last in pictures { is_covered(pictures, last.taken_at, terms) }
}

pub spec fn is_part_of(part: Picture, whole: Picture) -> Bool {
  part.pass_id == whole.pass_id
    and part.satellite == whole.satellite
    and part.image == whole.image
    and part.taken_at == whole.taken_at
    and every cell in part.cells { whole.cells.has(cell) }
}
