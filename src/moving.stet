// Moving an order's end.
part of order

// Gives the order a new end, or fails and changes nothing.
pub fn Order.move_end(edit self, end: Moment, now: Moment) {
  claim succeeds == (old self).can_take(end, now)
  claim if fails { identical(self, old self) }
  claim if succeeds {
    identical(@terms, Terms { ..old @terms, ends_at: end })
      and identical(@pictures, old @pictures)
      and @retired_count == old @retired_count
      and @is_open()
  }

  claim @keeps_best(old self) and every source in @best_partial { (old self).remembers(source) }

  // The window now reaches the new end, and no further.
  claim if succeeds {
    is_in_window(end, @terms) and every date: Moment {
      is_in_window(date, @terms) == (date <= end and is_in_window(date, (old @terms).without_end()))
    }
  }

  if @terms.end_problem(end, now) is some(why) { fail error.bad_request(why, code: "bad_time") }
  if @move_problem(end, now) is some(why) { fail error.conflict(why) }
  if not @keeps_partial() { @best_partial = best_mosaic(@pictures, @terms) }
  @terms.ends_at = end
}

// Returns why this order can't take an end that another could, if it can't.
fn Order.move_problem(self, end: Moment, now: Moment) -> error.Sentence? {
  if @completed_at is not none { return "this order is complete" }

  // Whether it's too late doesn't depend on how soon the job gets to the order.
  is_overdue = @terms.expires_at() is some(expires_at) and expires_at <= now
  if @expired_at is not none or is_overdue { return "this order's time has run out" }

  if @has_lost_pictures() {
    return "this order's retired pictures weren't kept, so it couldn't end with its best mosaic"
  }

  // No picture is dated after now, unless the clock has been set back.
  if @pictures.any(held => held.taken_at > end) or @best_partial.any(held => held.taken_at > end) {
    return "this order has a picture from after that end"
  }

  none
}

// Whether the picture has some of an open order's ground, but was taken after its end.
pub fn Order.has_missed(self, picture: Picture) -> Bool {
  claim result == @came_too_late(picture)

  @is_open()
    and @terms.ends_at is some(end)
    and picture.taken_at > end
    and @terms.region.has_any(picture.cells)
}

// By this time, any order that missed the picture has run out of time to move its end.
pub fn Picture.last_chance(self) -> Moment {
  claim every order: Order {
    if order.came_too_late(self) { is_over(order.terms, result) }
  }

  @taken_at + pass.report_window
}

// An order's parts of the pictures that a move has brought into its window. There may be too many
// to hold at once, so they're thinned as they're found.
pub type Missed { pub readonly parts: List<Picture> = [], unthinned_count: Int = 0 }

const max_unthinned = 500

pub fn Missed.new() -> Missed {
  claim result.parts.is_empty()

  Missed {}
}

pub fn Missed.add(edit self, picture: Picture, terms: Terms, batch_size: Int = max_unthinned) {
  proved require @suits(terms)
  claim @suits(terms)
  claim every part in @parts { is_part_of(part, picture) or (old self).holds(part) }
  claim every cell: Cell {
    every end: Moment {
      @fills(cell, end, terms)
        == ((old self).fills(cell, end, terms)
          or (terms.region.has(cell)
            and picture.cells.has(cell)
            and is_in_window(picture.taken_at, terms)
            and is_fresh(picture, end, terms)))
    }
  }

  Picture { pass_id, satellite, image, taken_at, cells } = picture
  part = Picture { pass_id, satellite, image, taken_at, cells: cells.intersection(terms.region) }
  if not terms.includes(taken_at) or part.cells.is_empty() { return }
  @parts.push(part)
  @unthinned_count += 1
  if @unthinned_count < batch_size { return }

  sort_newest_first(edit @parts)
  thin_all(edit @parts, terms)
  @unthinned_count = 0
}

// Of two with one date, the one claimed last has the greater id.
fn sort_newest_first(edit pictures: List<Picture>) {
  claim every picture in pictures {
    any other in old pictures { identical(picture, other) }
  }

  claim every picture in old pictures {
    any other in pictures { identical(picture, other) }
  }

  pictures.sort_with((a, b) => (a.taken_at, a.pass_id[..]) > (b.taken_at, b.pass_id[..]))
}

fn thin_all(edit pictures: List<Picture>, terms: Terms) {
  proved require every picture in pictures { belongs(picture, terms) }
  claim every picture in pictures { belongs(picture, terms) }
  claim counts_each_once(pictures) and is_thinned(pictures, old pictures, terms)

  if not has_no_pass_twice(pictures) { panic("no two passes have the same id") }
  thin(edit pictures, terms.region, terms)
}

// Credits an open order with pictures that are newer than all of its own. There may be thousands,
// and crediting each in turn would take too long for one change.
pub fn Order.credit_all(edit self, take missed: Missed, now: Moment) {
  proved require @is_open() and missed.suits(@terms)
  claim identical(@terms, old @terms) and @retired_count == old @retired_count
  claim @expired_at is none and @keeps_best(old self)
  claim (old self).is_stuck() or not @is_stuck()
  claim every held in @pictures { (old self).holds(held) or (old missed).holds(held) }
  claim every held in @best_partial { (old self).remembers(held) or (old missed).holds(held) }
  claim if @is_open() {
    every cell: Cell {
      every end: Moment {
        @lacks(cell, end)
          == ((old self).lacks(cell, end) and not (old missed).fills(cell, end, @terms))
      }
    }
  }

  if missed.parts.is_empty() { return }
  sort_newest_first(edit missed.parts)
  var pictures = missed.parts + @pictures
  thin_all(edit pictures, @terms)
  prove every held in pictures { @holds(held) or (old missed).holds(held) }
  best = best_mosaic(pictures, @terms)
  prove every held in best { @holds(held) or (old missed).holds(held) }
  if @terms.left_out_of(best).is_empty() {
    @pictures = best
    @completed_at = now
    @best_partial = []
  } else {
    proof finishes_nothing(pictures, @terms)
    @pictures = pictures
    if rank(best, @terms) > rank(@best_partial, @terms) { @best_partial = best }
  }
}

pub spec fn is_good_end(end: Moment, terms: Terms, now: Moment) -> Bool {
  now < end <= now + 366 * 24h
    and end > terms.placed_at
    and not (terms.starts_at is some(start) and end <= start)
}

pub spec fn Order.can_take(self, end: Moment, now: Moment) -> Bool {
  is_good_end(end, @terms, now)
    and @is_open()
    and not is_over(@terms, now)
    and (@terms.ends_at is not none or @retired_count <= 0 or @best_partial.size > 0)
    and every picture in @pictures { picture.taken_at <= end }
    and every source in @best_partial { source.taken_at <= end }
}

pub spec fn Terms.without_end(self) -> Terms { Terms { ..self, ends_at: none } }

pub spec fn Order.came_too_late(self, picture: Picture) -> Bool {
  @is_open()
    and @terms.ends_at is some(end)
    and picture.taken_at > end
    and any cell in picture.cells { @terms.region.has(cell) }
}

pub spec fn Missed.suits(self, terms: Terms) -> Bool {
  every part in @parts { belongs(part, terms) }
}

pub spec fn Missed.holds(self, part: Picture) -> Bool { is_from(part, @parts) }

pub spec fn Missed.fills(self, cell: Cell, end: Moment, terms: Terms) -> Bool {
  has_fresh(@parts, cell, end, terms)
}

proof fn finishes_nothing(pictures: [Picture], terms: Terms) {
  require every end: Moment { stale_count(pictures, end, terms) > 0 }
  claim not could_finish(pictures, terms)
}
