// The words in which claims compare an order with what it was `before` a change. There are three
// things to say: it loses nothing, it invents nothing, and it has gained what a picture could give.
part of order

// Which mosaics are meant. Retiring a picture gives up those that no report could still finish.
pub type Mosaics = of_any_date | finishable_at(Moment)

spec fn Mosaics.may_end_at(self, end: Moment) -> Bool {
  match self {
    :of_any_date => true
    :finishable_at(now) => now.micros() - end.micros() < time_to_report.micros()
  }
}

// A finished order is unchanged. An open one isn't left open with a whole mosaic, keeps its best
// partial one, and has no new gap in any of these mosaics.
pub spec fn Order.loses_nothing(self, before: Order, mosaics: Mosaics) -> Bool {
  (before.is_open() or identical(self, before))
    and (before.is_stuck() or not @is_stuck())
    and @keeps_best(before)
    and (not @is_open() or every cell: Cell {
      every end: Moment {
        if mosaics.may_end_at(end) and @lacks(cell, end) { before.lacks(cell, end) }
      }
    })
}

// Each of the order's pictures, and of its partial mosaic's, is one that it had or that `is_given`.
pub spec fn Order.invents_nothing(self, before: Order, is_given: fn(Picture) -> Bool) -> Bool {
  every held in @pictures { before.holds(held) or is_given(held) }
    and every source in @best_partial { before.remembers(source) or is_given(source) }
}

// These mosaics have no gap left that the picture could have filled.
pub spec fn Order.has_gained(self, before: Order, picture: Picture, mosaics: Mosaics) -> Bool {
  not @is_open() or every cell: Cell {
    every end: Moment {
      if mosaics.may_end_at(end) and @lacks(cell, end) { not before.could_fill(cell, end, picture) }
    }
  }
}

pub spec fn Order.could_fill(self, cell: Cell, end: Moment, picture: Picture) -> Bool {
  @wants(picture) and picture.cells.has(cell) and is_fresh(picture, end, @terms)
}

// Nothing has happened to the order but crediting, if that, and only with pictures that are given.
pub spec fn Order.is_only_credited(self, before: Order, is_given: fn(Picture) -> Bool) -> Bool {
  identical(@terms, before.terms)
    and @retired_count == before.retired_count
    and @expired_at == before.expired_at
    and @loses_nothing(before, :of_any_date)
    and @invents_nothing(before, is_given)
}
