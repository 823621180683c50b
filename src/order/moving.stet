// Moving an order's end.
part of order

// Gives the order a new end, or fails and changes nothing.
pub fn Order.move_end(edit self, end: Moment, now: Moment) {
  claim succeeds == (old self).can_take(end, now)
  claim if fails { identical(self, old self) }
  claim if succeeds {
    identical(@terms, Terms { ..old @terms, ends_at: end })
      and identical(@pictures, old @pictures)
      and @retired_count == old @retired_count
      and @is_open()
  }

  claim @keeps_best(old self) and every source in @best_partial { (old self).remembers(source) }

  // The window now reaches the new end, and no further.
  claim if succeeds {
    is_in_window(end, @terms) and every date: Moment {
      is_in_window(date, @terms) == (date <= end and is_in_window(date, (old @terms).without_end()))
    }
  }

  if @terms.end_problem(end, now) is some(why) { fail error.bad_request(why, code: "bad_time") }
  if @move_problem(end, now) is some(why) { fail error.conflict(why) }
  if not @keeps_partial() { @best_partial = best_mosaic(@pictures, @terms) }
  @terms.ends_at = end
}

// Returns why this order can't take an end that another could, if it can't.
fn Order.move_problem(self, end: Moment, now: Moment) -> error.Sentence? {
  if @completed_at is not none { return "this order is complete" }

  // Whether it's too late doesn't depend on how soon the job gets to the order.
  is_overdue = @terms.expires_at() is some(expires_at) and expires_at <= now
  if @expired_at is not none or is_overdue { return "this order's time has run out" }

  if @has_lost_pictures() {
    return "this order's retired pictures weren't kept, so it couldn't end with its best mosaic"
  }

  // No picture is dated after now, unless the clock has been set back.
  if @pictures.any(held => held.taken_at > end) or @best_partial.any(held => held.taken_at > end) {
    return "this order has a picture from after that end"
  }

  none
}

// Whether the picture has some of an open order's ground, but was taken after its end.
pub fn Order.has_missed(self, picture: Picture) -> Bool {
  claim result == @came_too_late(picture)

  @is_open()
    and @terms.ends_at is some(end)
    and picture.taken_at > end
    and @terms.region.has_any(picture.cells)
}

// By this time, any order that missed the picture has run out of time to move its end.
pub fn Picture.last_chance(self) -> Moment {
  claim every order: Order {
    if order.came_too_late(self) { is_over(order.terms, result) }
  }

  @taken_at + pass.report_window
}

pub spec fn is_good_end(end: Moment, terms: Terms, now: Moment) -> Bool {
  now < end <= now + 366 * 24h
    and end > terms.placed_at
    and not (terms.starts_at is some(start) and end <= start)
}

pub spec fn Order.can_take(self, end: Moment, now: Moment) -> Bool {
  is_good_end(end, @terms, now)
    and @is_open()
    and not is_over(@terms, now)
    and (@terms.ends_at is not none or @retired_count <= 0 or @best_partial.size > 0)
    and every picture in @pictures { picture.taken_at <= end }
    and every source in @best_partial { source.taken_at <= end }
}

pub spec fn Terms.without_end(self) -> Terms { Terms { ..self, ends_at: none } }

pub spec fn Order.came_too_late(self, picture: Picture) -> Bool {
  @is_open()
    and @terms.ends_at is some(end)
    and picture.taken_at > end
    and any cell in picture.cells { @terms.region.has(cell) }
}
