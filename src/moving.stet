// Moving an order's end.
part of order

// Gives the order a new end, or fails and changes nothing.
pub fn Order.move_end(edit self, end: Moment, now: Moment) {
  if @terms.end_problem(end, now) is some(why) { fail error.bad_request(why, code: "bad_time") }
  if @move_problem(end, now) is some(why) { fail error.conflict(why) }
  if not @keeps_partial() { @best_partial = best_mosaic(@pictures, @terms) }
  @terms.ends_at = end
}

// Returns why this order can't take an end that another could, if it can't.
fn Order.move_problem(self, end: Moment, now: Moment) -> error.Sentence? {
  if @completed_at is not none { return "this order is complete" }

  // Whether it's too late doesn't depend on how soon the job gets to the order.
  is_overdue = @terms.expires_at() is some(expires_at) and expires_at <= now
  if @expired_at is not none or is_overdue { return "this order's time has run out" }

  if @has_lost_pictures() {
    return "this order's retired pictures weren't kept, so it couldn't end with its best mosaic"
  }

  // No picture is dated after now, unless the clock has been set back.
  if @pictures.any(held => held.taken_at > end) or @best_partial.any(held => held.taken_at > end) {
    return "this order has a picture from after that end"
  }

  none
}

// Whether the picture has some of an open order's ground, but was taken after its end.
pub fn Order.has_missed(self, picture: Picture) -> Bool {
  @is_open()
    and @terms.ends_at is some(end)
    and picture.taken_at > end
    and @terms.region.has_any(picture.cells)
}

// By this time, any order that missed the picture has run out of time to move its end.
pub fn Picture.last_chance(self) -> Moment { @taken_at + pass.report_window }

// An order's parts of the pictures that a move has brought into its window. There may be too many
// to hold at once, so they're thinned as they're found.
pub type Missed { parts: List<Picture> = [], unthinned_count: Int = 0 }

const max_unthinned = 500

pub fn Missed.new() -> Missed { Missed {} }

pub fn Missed.add(edit self, picture: Picture, terms: Terms, batch_size: Int = max_unthinned) {
  Picture { pass_id, satellite, image, taken_at, cells } = picture
  part = Picture { pass_id, satellite, image, taken_at, cells: cells.intersection(terms.region) }
  if not terms.includes(taken_at) or part.cells.is_empty() { return }
  @parts.push(part)
  @unthinned_count += 1
  if @unthinned_count < batch_size { return }

  sort_newest_first(edit @parts)
  thin_all(edit @parts, terms)
  @unthinned_count = 0
}

// Of two with one date, the one claimed last has the greater id.
fn sort_newest_first(edit pictures: List<Picture>) {
  pictures.sort_with((a, b) => (a.taken_at, a.pass_id[..]) > (b.taken_at, b.pass_id[..]))
}

fn thin_all(edit pictures: List<Picture>, terms: Terms) {
  if not has_no_pass_twice(pictures) { panic("no two passes have the same id") }
  thin(edit pictures, terms.region, terms)
}

// Credits an open order with pictures that are newer than all of its own. There may be thousands,
// and crediting each in turn would take too long for one change.
pub fn Order.credit_all(edit self, take missed: Missed, now: Moment) {
  if missed.parts.is_empty() { return }
  sort_newest_first(edit missed.parts)
  var pictures = missed.parts + @pictures
  thin_all(edit pictures, @terms)
  best = best_mosaic(pictures, @terms)
  if @terms.left_out_of(best).is_empty() {
    @pictures = best
    @completed_at = now
    @best_partial = []
  } else {
    @pictures = pictures
    if rank(best, @terms) > rank(@best_partial, @terms) { @best_partial = best }
  }
}
