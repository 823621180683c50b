// Moving an order's end.
part of order

// Gives the order a new end, or fails and changes nothing.
pub fn Order.move_end(edit self, end: Moment, now: Moment) {
  if @terms.end_problem(end, now) is some(why) { fail error.bad_request(why, code: "bad_time") }
  if @move_problem(end, now) is some(why) { fail error.conflict(why) }
  if not @keeps_partial() { @best_partial = best_mosaic(@pictures, @terms) }
  @terms.ends_at = end
}

// Returns why this order can't take an end that another could, if it can't.
fn Order.move_problem(self, end: Moment, now: Moment) -> error.Sentence? {
  if @completed_at is not none { return "this order is complete" }

  // Whether it's too late doesn't depend on how soon the job gets to the order.
  is_overdue = @terms.expires_at() is some(expires_at) and expires_at <= now
  if @expired_at is not none or is_overdue { return "this order's time has run out" }

  if @has_lost_pictures() {
    return "this order's retired pictures weren't kept, so it couldn't end with its best mosaic"
  }

  // No picture is dated after now, unless the clock has been set back.
  if @pictures.any(held => held.taken_at > end) or @best_partial.any(held => held.taken_at > end) {
    return "this order has a picture from after that end"
  }

  none
}
