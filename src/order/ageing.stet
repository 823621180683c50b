// What time does to an order: its old pictures are retired, and it expires a day after its end.
part of order

// How long after a pass its report may come. Claims use this and code uses `pass.report_window`, so
// that a slip in either fails a proof.
const time_to_report = 24h

// A picture outlasts the span by as long as a report may take, since a pass that flew within the
// span could still finish a mosaic with it.
fn Terms.picture_life(self) -> Duration { @span() + pass.report_window }

fn Terms.is_past(self, picture: Picture, now: Moment) -> Bool {
  claim result == is_too_old(picture, now, self)

  now - picture.taken_at >= @picture_life()
}

spec fn is_too_old(picture: Picture, now: Moment, terms: Terms) -> Bool {
  now.micros() - picture.taken_at.micros() >= span_micros(terms) + time_to_report.micros()
}

fn Order.next_retirement(self) -> Moment? {
  // Later times are clamped to the last Moment, so that one is left out.
  claim every now: Moment {
    if now < now + 1us {
      (result is some(due) and due <= now) == @has_old_picture(now)
    }
  }

  if not @is_open() { return none }
  oldest = try @pictures.map(picture => picture.taken_at).min()
  oldest + @terms.picture_life()
}

pub spec fn Order.has_old_picture(self, now: Moment) -> Bool {
  @is_open() and any picture in @pictures { is_too_old(picture, now, @terms) }
}

// Drops an open order's pictures that have grown too old.
pub fn Order.retire(edit self, now: Moment) {
  claim identical(self, Order { ..old self, pictures: @pictures, retired_count: @retired_count })
  claim if not @is_open() { identical(self, old self) }
  claim if @is_open() {
    identical(@pictures, (old @pictures).filter(picture => not is_too_old(picture, now, @terms)))
  }

  claim @retired_count + @pictures.size == old @retired_count + old @pictures.size

  // No picture is lost that could share a mosaic with one that may yet be reported.
  claim every picture in old @pictures {
    every flown: pass.Pass {
      if now < flown.report_by() and flown.at - picture.taken_at <= @terms.span() {
        any kept in @pictures { identical(kept, picture) }
      }
    }
  }

  if not @is_open() { return }
  held_count = @pictures.size
  @pictures.retain(picture => not @terms.is_past(picture, now))
  @retired_count += held_count - @pictures.size
}

// An order outlasts its window by as long as a report may take, since a pass that flew in time
// could still finish it.
fn Terms.expires_at(self) -> Moment? { @ends_at.map(end => end + pass.report_window) }

pub spec fn is_over(terms: Terms, now: Moment) -> Bool {
  terms.ends_at is some(end) and now >= end + time_to_report
}

// Returns when the order next has a picture to retire, or expires.
pub fn Order.next_due(self) -> Moment? {
  claim every now: Moment {
    if now < now + 1us {
      (result is some(due) and due <= now)
        == (@has_old_picture(now) or (@is_open() and is_over(@terms, now)))
    }
  }

  if not @is_open() { return none }
  expires_at = @terms.expires_at() else return @next_retirement()
  min(@next_retirement() else expires_at, expires_at)
}

pub fn Order.is_due(self, now: Moment) -> Bool { @next_due() is some(due) and due <= now }

// Retires an open order's old pictures, and ends it if its time has run out.
pub fn Order.age(edit self, now: Moment) {
  claim identical(@terms, old @terms) and @completed_at == old @completed_at
  claim @loses_nothing(old self, :finishable_at(now)) and @invents_nothing(old self, _ => false)
  claim if (old self).keeps_partial() { identical(@best_partial, old @best_partial) }
  claim if (old self).is_open() { @is_open() == not is_over(@terms, now) }
  claim if (old self).is_open() and not @is_open() {
    @expired_at == @terms.ends_at.map(end => end + time_to_report)
  }

  claim if @is_open() {
    identical(@pictures, (old @pictures).filter(picture => not is_too_old(picture, now, @terms)))
      and @retired_count + @pictures.size == old @retired_count + old @pictures.size
  }

  // Nothing is retired that would have made a better partial mosaic, even if there's no end yet.
  claim if (old self).is_open() and (old self).has_best() and not (old self).has_lost_pictures() {
    every end: Moment { @shortfall() <= (old self).gap_count(end) }
  }

  // No order expires while a pass that flew in its window may still report.
  claim every flown: pass.Pass {
    if (old self).is_open() and is_in_window(flown.at, @terms) and now < flown.report_by() {
      @is_open()
    }
  }

  if @is_open() and not @keeps_partial() and not @has_lost_pictures() {
    @best_partial = best_mosaic(@pictures, @terms)
  }

  if @is_open() and @terms.expires_at() is some(expires_at) and expires_at <= now {
    // It ends just as it would have on time, however late this is.
    @retire(expires_at)
    @pictures = []
    @expired_at = expires_at
  } else {
    @retire(now)
  }
}
