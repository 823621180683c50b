// Crediting an order with one picture.
part of order

pub fn Order.can_use(self, picture: Picture) -> Bool {
  claim result == @wants(picture)

  @is_open()
    and @terms.includes(picture.taken_at)
    and @terms.region.has_any(picture.cells)
    and @pictures.all(held => held.pass_id != picture.pass_id)
}

pub spec fn Order.wants(self, picture: Picture) -> Bool {
  @is_open()
    and is_news(picture, @pictures, @terms)
    and any cell in picture.cells { @terms.region.has(cell) }
}

spec fn is_news(picture: Picture, held: [Picture], terms: Terms) -> Bool {
  is_in_window(picture.taken_at, terms) and every other in held { other.pass_id != picture.pass_id }
}

// Credits the order with its part of a picture, and completes it if that makes a mosaic.
pub fn Order.credit(edit self, picture: Picture, now: Moment) {
  claim if not (old self).wants(picture) { identical(self, old self) }
  claim @is_only_credited(old self, held => is_part_of(held, picture))
  claim @has_gained(old self, picture, :of_any_date)

  if not @can_use(picture) { return }
  part = Picture { ..picture, cells: @terms.region.intersection(picture.cells) }
  insert_by_date(edit @pictures, part)
  prove every last in @pictures {
    if is_covered(@pictures, last.taken_at, @terms)
        and not is_fresh(picture, last.taken_at, @terms) {
      could_finish(old @pictures, @terms)
    }
  }

  if @end_of_mosaic_with(picture) is some(end) {
    @pictures = sources(@pictures, @terms, end)
    @completed_at = now
    @best_partial = []
  } else {
    spec unthinned = @pictures
    if @keeps_partial() { improve(edit @best_partial, @pictures, part, @terms) }
    prove every source in @best_partial {
      is_part_of(source, picture) or (old self).remembers(source)
    }

    thin(edit @pictures, picture.cells, @terms)
    prove could_finish(old @pictures, @terms) or not could_finish(@pictures, @terms)
    prove every end: Moment {
      stale_count(@pictures, end, @terms) == stale_count(unthinned, end, @terms)
    }

    prove every end: Moment {
      if not is_fresh(part, end, @terms) {
        stale_count(unthinned, end, @terms) == stale_count(old @pictures, end, @terms)
      }
    }

    prove @keeps_best(old self)
  }
}

fn insert_by_date(edit pictures: List<Picture>, take picture: Picture) {
  place = pictures.find_where(held => held.taken_at <= picture.taken_at) else pictures.size
  pictures.insert(place, picture)
}
