// Moving an order's end.
part of order

// Whether the picture has some of an open order's ground, but was taken after its end.
pub fn Order.has_missed(self, picture: Picture) -> Bool {
  @is_open()
    and @terms.ends_at is some(end)
    and picture.taken_at > end
    and @terms.region.has_any(picture.cells)
}

// By this time, any order that missed the picture has run out of time to move its end.
pub fn Picture.last_chance(self) -> Moment { @taken_at + pass.report_window }

// Gives the order a new end, or fails and changes nothing. `missed` has the pictures that were
// taken after the old one, newest first.
pub fn Order.move_end(edit self, end: Moment, now: Moment, missed: [Picture] = []) {
  if @terms.end_problem(end, now) is some(why) { fail error.bad_request(why, code: "bad_time") }
  if @move_problem(end, now) is some(why) { fail error.conflict(why) }
  @terms.ends_at = end

  // There may be thousands, and crediting each in turn would take too long for one change.
  var pictures = @terms.parts_of(missed) + @pictures
  if not has_no_pass_twice(pictures) { panic("no two passes have the same id") }
  thin(edit pictures, @terms.region, @terms)
  best = best_mosaic(pictures, @terms)
  if @terms.left_out_of(best).is_empty() {
    @pictures = best
    @completed_at = now
    @best_partial = []
  } else {
    @pictures = pictures
    if rank(best, @terms) > rank(@best_partial, @terms) { @best_partial = best }
  }
}

// Returns the order's part of each picture that it could use.
fn Terms.parts_of(self, pictures: [Picture]) -> List<Picture> {
  var parts = List<Picture>()
  for picture in pictures {
    part = Picture { ..picture, cells: @region.intersection(picture.cells) }
    if @includes(part.taken_at) and not part.cells.is_empty() { parts.push(part) }
  }

  parts
}

// Returns why this order can't take an end that another could, if it can't.
fn Order.move_problem(self, end: Moment, now: Moment) -> error.Sentence? {
  if @completed_at is not none { return "this order is complete" }

  // Whether it's too late doesn't depend on how soon the job gets to the order.
  is_overdue = @terms.expires_at() is some(expires_at) and expires_at <= now
  if @expired_at is not none or is_overdue { return "this order's time has run out" }

  if @has_lost_pictures() {
    return "this order's retired pictures weren't kept, so it couldn't end with its best mosaic"
  }

  // No picture is dated after now, unless the clock has been set back.
  if @pictures.any(held => held.taken_at > end) or @best_partial.any(held => held.taken_at > end) {
    return "this order has a picture from after that end"
  }

  none
}
