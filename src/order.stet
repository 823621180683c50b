// One customer's order, and the clear pictures that it collects until they make a mosaic.
part order/dates      // which dates it may have
part order/mosaic     // its gaps, and when it's complete
part order/crediting  // giving it one picture
part order/bundle     // giving it many at once
part order/thinning   // dropping those that it can't need
part order/partial    // its best partial mosaic
part order/ageing     // retiring pictures, and expiring
part order/moving     // moving its end
part order/restart    // checking it when it's read back
part order/progress   // how claims say that it gained, or lost nothing

import error
import server/store
import ./grid { Cell }
import ./pass

pub type Region = Set<Cell> where it.size <= 2_500
pub type SpanDays = Int where 1 <= it <= 30
pub type Priority = Int where 1 <= it <= 10

// What the customer asked for. Only its end may change.
pub data Terms {
  region: Region,
  span_days: SpanDays,
  priority: Priority,
  placed_at: Moment,
  starts_at: Moment? = none,
  ends_at: Moment? = none,
}

pub fn Terms.span(self) -> Duration { 24h * @span_days }

// The cells that one pass saw clear. `image` is the operator's name for where the pixels are.
pub data Picture { pass_id: Text, satellite: Text, image: Text, taken_at: Moment, cells: Set<Cell> }

// Pictures are kept newest first. An open order may have several of one cell, since a report that
// comes late may fit with an older one and not the newest. A complete order keeps only its mosaic's
// sources.
//
// An order that has an end also keeps its best partial mosaic so far, until it's complete. That has
// its own copy of each source, which retiring or dropping a picture leaves alone. An expired order
// keeps only that. Any other order may be given an end, so it keeps one from its first retirement.
pub type Order {
  pub readonly terms: Terms,
  pub readonly pictures: List<Picture> = [],
  pub readonly retired_count: Int = 0,
  pub readonly completed_at: Moment? = none,
  pub readonly best_partial: List<Picture> = [],
  pub readonly expired_at: Moment? = none,
}
  claim counts_each_once(@pictures)
  claim every picture in @pictures { belongs(picture, @terms) }
  claim if @completed_at is not none { is_mosaic(@pictures, @terms) }
  claim is_partial_mosaic(@best_partial, @terms)

pub Order is store.Row, Equal

pub fn Order.new(take terms: Terms) -> Order {
  claim result.is_open() and result.pictures.is_empty() and result.best_partial.is_empty()

  Order { terms }
}

pub fn Order.is_open(self) -> Bool { @completed_at is none and @expired_at is none }

pub spec fn Order.holds(self, part: Picture) -> Bool {
  any picture in @pictures { is_part_of(part, picture) }
}

spec fn counts_each_once(pictures: [Picture]) -> Bool {
  every j in 0..pictures.size {
    every i in 0..j { pictures[i].pass_id != pictures[j].pass_id }
  }
}

// The picture was taken in the order's window, and has some of its ground and no other.
spec fn belongs(picture: Picture, terms: Terms) -> Bool {
  is_in_window(picture.taken_at, terms)
    and picture.cells.size > 0
    and every cell in picture.cells { terms.region.has(cell) }
}

pub spec fn is_part_of(part: Picture, whole: Picture) -> Bool {
  part.pass_id == whole.pass_id
    and part.satellite == whole.satellite
    and part.image == whole.image
    and part.taken_at == whole.taken_at
    and every cell in part.cells { whole.cells.has(cell) }
}
