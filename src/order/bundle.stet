// Crediting an order with many pictures at once.
part of order

// An order's parts of the pictures that it's about to get. There may be too many to hold at once,
// so they're thinned as they're found.
pub type Bundle { pub readonly parts: List<Picture> = [], unthinned_count: Int = 0 }

const max_unthinned = 500

pub fn Bundle.new() -> Bundle {
  claim result.parts.is_empty()

  Bundle {}
}

pub fn Bundle.add(edit self, picture: Picture, terms: Terms, batch_size: Int = max_unthinned) {
  proved require @suits(terms)
  claim @suits(terms)
  claim every part in @parts { is_part_of(part, picture) or (old self).holds(part) }
  claim every cell: Cell {
    every end: Moment {
      @fills(cell, end, terms)
        == ((old self).fills(cell, end, terms)
          or (terms.region.has(cell)
            and picture.cells.has(cell)
            and is_in_window(picture.taken_at, terms)
            and is_fresh(picture, end, terms)))
    }
  }

  Picture { pass_id, satellite, image, taken_at, cells } = picture
  part = Picture { pass_id, satellite, image, taken_at, cells: cells.intersection(terms.region) }
  if not terms.includes(taken_at) or part.cells.is_empty() { return }
  @parts.push(part)
  @unthinned_count += 1
  if @unthinned_count < batch_size { return }

  sort_newest_first(edit @parts)
  thin_all(edit @parts, terms)
  @unthinned_count = 0
}

// Of two with one date, the one claimed last has the greater id.
fn sort_newest_first(edit pictures: List<Picture>) {
  claim every picture in pictures {
    any other in old pictures { identical(picture, other) }
  }

  claim every picture in old pictures {
    any other in pictures { identical(picture, other) }
  }

  pictures.sort_with((a, b) => (a.taken_at, a.pass_id[..]) > (b.taken_at, b.pass_id[..]))
}

// Credits an open order with pictures that it doesn't hold. There may be thousands, and crediting
// each in turn would take too long for one change.
pub fn Order.credit_all(edit self, take bundle: Bundle, now: Moment) {
  proved require @is_open() and bundle.suits(@terms)
  claim @is_only_credited(old self, held => (old bundle).holds(held))
  claim if @is_open() {
    every cell: Cell {
      every end: Moment {
        not (@lacks(cell, end) and (old bundle).fills(cell, end, @terms))
      }
    }
  }

  if bundle.parts.is_empty() { return }
  sort_newest_first(edit bundle.parts)
  oldest_date = bundle.parts[bundle.parts.size - 1].taken_at
  var pictures = merged(bundle.parts, @pictures)
  thin_all(edit pictures, @terms)
  prove every held in pictures { @holds(held) or (old bundle).holds(held) }
  best = best_mosaic(pictures, @terms)
  prove every held in best { @holds(held) or (old bundle).holds(held) }
  if @terms.left_out_of(best).is_empty() {
    @pictures = best
    @completed_at = now
    @best_partial = []
  } else {
    proof finishes_nothing(pictures, @terms)
    @pictures = pictures
    if not @keeps_partial() { return }

    // A late picture may be a newer source for a mosaic that's no larger and ends no later.
    (new_rank, old_rank) = (rank(best, @terms), rank(@best_partial, @terms))
    if new_rank > old_rank or (new_rank == old_rank and oldest_date <= old_rank.1) {
      @best_partial = best
    }
  }
}

// Returns both lists' pictures, newest first. Of two with one date, the one from `new` is newer.
fn merged(take new: List<Picture>, held: [Picture]) -> List<Picture> {
  claim every picture in result {
    any other in old new + held { identical(picture, other) }
  }

  claim every picture in old new + held {
    any other in result { identical(picture, other) }
  }

  new.extend(held)
  new.sort_with((a, b) => a.taken_at > b.taken_at)
  new
}

pub spec fn Bundle.suits(self, terms: Terms) -> Bool {
  every part in @parts { belongs(part, terms) }
}

pub spec fn Bundle.holds(self, part: Picture) -> Bool { is_from(part, @parts) }

pub spec fn Bundle.fills(self, cell: Cell, end: Moment, terms: Terms) -> Bool {
  has_fresh(@parts, cell, end, terms)
}

proof fn finishes_nothing(pictures: [Picture], terms: Terms) {
  require every end: Moment { stale_count(pictures, end, terms) > 0 }
  claim not could_finish(pictures, terms)
}
