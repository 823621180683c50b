// The best partial mosaic, which an order ends with if its time runs out.
part of order

// Returns the cells of the region that none of these pictures has.
pub fn Terms.left_out_of(self, pictures: [Picture]) -> Set<Cell> {
  var covered = Set<Cell>()
  for picture in pictures { covered.add_all(picture.cells) }
  @region.difference(covered)
}

// Brings the best mosaic up to date with `new`, which has just been added to `pictures`.
fn improve(edit best: List<Picture>, pictures: [Picture], new: Picture, terms: Terms) {
  extend(edit best, new, terms)
  rival = sources(pictures, terms, best_end_with(pictures, new, terms))
  if rank(rival, terms) > rank(best, terms) { best = rival }
}

// The mosaic with the most cells is best, and of equal ones the one that ends latest.
fn rank(mosaic: [Picture], terms: Terms) -> (Int, Moment) {
  (-terms.left_out_of(mosaic).size, end_of(mosaic) else terms.placed_at)
}

// Adds a picture to a mosaic, if that pushes none of its sources out of the span. The order may
// have dropped some of those, so its own pictures might not make the same mosaic.
fn extend(edit mosaic: List<Picture>, new: Picture, terms: Terms) {
  end = max(end_of(mosaic) else return, new.taken_at)
  if mosaic.all(source => terms.fits(source, end) and source.pass_id != new.pass_id) {
    insert_by_date(edit mosaic, new)
    mosaic = sources(mosaic, terms, end)
  }
}

// Returns the date of the last picture in the best mosaic that `new` could be part of.
fn best_end_with(pictures: [Picture], new: Picture, terms: Terms) -> Moment {
  if pictures.all(held => held.taken_at <= new.taken_at) { return new.taken_at }

  by_cell = nearest_dates(pictures, new.taken_at, terms)
  nearest = terms.region.keys().map(cell => by_cell.get(cell) else NearestDates {})
  var best = (0, new.taken_at)
  for last in pictures {
    end = last.taken_at
    if terms.fits(new, end) {
      best = max(best, (nearest.count(dates => dates.fit(end, terms)), end))
    }
  }

  best.1
}

// Each cell has at most one source, and no two sources are further apart than the span.
spec fn is_partial_mosaic(pictures: [Picture], terms: Terms) -> Bool {
  counts_each_once(pictures)
    and every picture in pictures { belongs(picture, terms) }
    and overlap_nowhere(pictures, terms)
    and are_within_span(pictures, terms)
}

spec fn overlap_nowhere(pictures: [Picture], terms: Terms) -> Bool {
  every cell in terms.region { source_count(pictures, cell) <= 1 }
}
