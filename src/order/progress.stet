// The words in which claims compare an order with what it was before a change.
part of order

// Whether this is the order `before`, once it has been credited with a picture.
pub spec fn Order.is_credited(self, before: Order, picture: Picture) -> Bool {
  if not before.wants(picture) { return identical(self, before) }

  // No cell is credited that wasn't seen clear.
  was_seen = every held in @pictures { is_part_of(held, picture) or before.holds(held) }

  is_partial_seen = every source in @best_partial {
    is_part_of(source, picture) or before.remembers(source)
  }

  // Until it's complete, an order loses nothing that it had, and gains what it can use.
  has_gained = not @is_open() or every cell: Cell {
    every end: Moment {
      @lacks(cell, end)
        == (before.lacks(cell, end)
          and not (picture.cells.has(cell) and is_fresh(picture, end, @terms)))
    }
  }

  identical(@terms, before.terms)
    and @retired_count == before.retired_count
    and @expired_at is none
    and was_seen
    and is_partial_seen
    and @keeps_best(before)
    and has_gained
    and (before.is_stuck() or not @is_stuck())
}

// Whether this is the order `before`, which may have been credited but has lost nothing.
pub spec fn Order.goes_on_from(self, before: Order) -> Bool {
  identical(@terms, before.terms)
    and @retired_count == before.retired_count
    and @expired_at == before.expired_at
    and (before.is_open() or identical(self, before))
    and (before.is_stuck() or not @is_stuck())
    and @keeps_best(before)
    and (not @is_open() or every cell: Cell {
      every end: Moment { not @lacks(cell, end) or before.lacks(cell, end) }
    })
}

// Whether the order lacks nothing that the picture could have given it, as it was `before`.
pub spec fn Order.has_gained(self, before: Order, picture: Picture) -> Bool {
  not @is_open() or every cell: Cell {
    every end: Moment {
      not (@lacks(cell, end) and before.could_fill(cell, end, picture))
    }
  }
}

// The same, for just the mosaics that a report could still finish.
pub spec fn Order.keeps_gain(self, before: Order, picture: Picture, now: Moment) -> Bool {
  not @is_open() or every cell: Cell {
    every end: Moment {
      if now.micros() - end.micros() < time_to_report.micros() {
        not (@lacks(cell, end) and before.could_fill(cell, end, picture))
      }
    }
  }
}

pub spec fn Order.could_fill(self, cell: Cell, end: Moment, picture: Picture) -> Bool {
  @wants(picture) and picture.cells.has(cell) and is_fresh(picture, end, @terms)
}

// Whether the order has all that it had for any mosaic that a report could still finish.
pub spec fn Order.keeps_ground(self, before: Order, now: Moment) -> Bool {
  not @is_open() or every cell: Cell {
    every end: Moment {
      if now.micros() - end.micros() < time_to_report.micros() and @lacks(cell, end) {
        before.lacks(cell, end)
      }
    }
  }
}
