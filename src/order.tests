import bytes
import json
import time
import ./samples { column, order_for }

fn at_hour(hour: Int) -> Moment { Moment.epoch() + 1h * hour }

fn cells(rows: [Int]) -> Set<Cell> { Set.of(column(0, rows)) }

// An order for three cells within two days, which is placed at hour 0.
fn undated_order() -> Order { order_for(column(0, [0, 1, 2]), span_days: 2) }

fn Order.receive(edit self, pass_id: Str, taken_at: Moment, rows: [Int]) {
  @credit(Picture { pass_id, satellite: "s", image: "i", taken_at, cells: cells(rows) }, taken_at)
}

fn Order.sources(self) -> List<(Text, List<Int>)> { rows_by_pass(@pictures) }

fn rows_by_pass(pictures: [Picture]) -> List<(Text, List<Int>)> {
  pictures.map(picture => (copy picture.pass_id, picture.cells.map(cell => Int(cell.y)).sorted()))
}

test "an order is complete once every cell is clear, and takes each from its newest picture" {
  var order = undated_order()
  order.receive("a", at_hour(1), [0])
  order.receive("b", at_hour(2), [0, 1, 7])
  expect order.is_open() and order.gaps(at_hour(2)) == cells([2])

  order.receive("c", at_hour(3), [1, 2])
  expect order.completed_at == at_hour(3)
  expect order.sources() == [("c", [1, 2]), ("b", [0])]
}

test "dates may be the whole span apart, and no more" (is_late: Bool) {
  var order = undated_order()
  order.receive("a", at_hour(0), [0, 1])
  order.receive("b", at_hour(48) + if is_late { 1us } else { 0s }, [2])
  expect order.is_open() == is_late
}

test "a late report completes a mosaic from pictures that have since been retaken" {
  var order = undated_order()
  order.receive("a", at_hour(0), [0, 1])
  order.receive("c", at_hour(50), [0])
  order.receive("b", at_hour(47), [2])
  expect not order.is_open() and order.sources() == [("b", [2]), ("a", [0, 1])]
}

test "ground that's retaken every hour keeps only a few pictures" {
  var order = undated_order()
  for hour in 0..500 {
    order.retire(at_hour(hour))
    order.receive("{hour}", at_hour(hour), [0, 1])
    expect order.pictures.size <= 4
  }
}

test "ground that's reported newest first keeps only its first and last pictures" {
  var order = undated_order()
  for hour in reverse 0..24 { order.receive("{hour}", at_hour(hour), [0, 1]) }
  expect order.sources() == [("23", [0, 1]), ("0", [0, 1])]
}

test "a late picture isn't kept if it lies between two others within the span" (is_wide: Bool) {
  var order = undated_order()
  order.receive("a", at_hour(0), [0])
  order.receive("c", at_hour(48) + if is_wide { 1us } else { 0s }, [0])
  order.receive("b", at_hour(30), [0, 1])
  expect order.sources() == [("c", [0]), ("b", if is_wide { [0, 1] } else { [1] }), ("a", [0])]
}

test "a picture counts once, and not if it's elsewhere or older than the order" {
  var order = undated_order()
  order.receive("a", at_hour(1), [0])
  order.receive("a", at_hour(1), [0, 1, 2])
  order.receive("elsewhere", at_hour(1), [9])
  order.receive("early", at_hour(-1), [0, 1, 2])
  expect order.is_open() and order.sources() == [("a", [0])]
}

test "a picture counts at either end of the window, and not outside it" {
  var order = Order(Terms { ..undated_order().terms, starts_at: at_hour(5), ends_at: at_hour(9) })
  order.receive("early", at_hour(5) - 1us, [0, 1, 2])
  order.receive("late", at_hour(9) + 1us, [0, 1, 2])
  order.receive("first", at_hour(5), [0])
  order.receive("last", at_hour(9), [1])
  expect order.is_open() and order.sources() == [("last", [1]), ("first", [0])]
}

test "a window that starts in the past still runs from the order's placing" {
  var order = Order(Terms { ..undated_order().terms, starts_at: at_hour(-5) })
  order.receive("early", at_hour(0) - 1us, [0, 1, 2])
  expect order.pictures.is_empty()
}

test "a finished mosaic doesn't change" {
  var order = undated_order()
  order.receive("a", at_hour(1), [0, 1, 2])
  order.receive("b", at_hour(2), [0, 1, 2])
  expect order.completed_at == at_hour(1) and order.sources() == [("a", [0, 1, 2])]
}

test "pictures are retired one by one, a day after their span" {
  var order = undated_order()
  order.receive("a", at_hour(0), [0])
  order.receive("b", at_hour(5), [1])
  expect order.next_retirement() == at_hour(72)

  order.retire(at_hour(72) - 1us)
  expect order.retired_count == 0
  order.retire(at_hour(72))
  expect order.retired_count == 1 and order.sources() == [("b", [1])]
  expect order.next_retirement() == at_hour(77)
}

test "dates may be 366 days ahead, and the end has to come after the start" {
  terms = undated_order().terms
  last = at_hour(366 * 24)
  expect Terms { ..terms, starts_at: last }.date_problem() is none
  expect Terms { ..terms, starts_at: last + 1us }.date_problem() is not none
  expect Terms { ..terms, starts_at: last - 1us, ends_at: last }.date_problem() is none
  expect Terms { ..terms, ends_at: last + 1us }.date_problem() is not none
  expect Terms { ..terms, ends_at: at_hour(0) + 1us }.date_problem() is none
  expect Terms { ..terms, ends_at: at_hour(0) }.date_problem() is not none
}

type Row = Int where 0 <= it <= 3
type Day = Int where 0 <= it <= 7

test "an order completes just when one picture can be picked for each cell within the span" (
  shots: List<(Day, Row)>,
) {
  var order = undated_order(), days: [List<Int>; 4] = [[], [], [], []]
  for number, (day, row) in shots {
    order.receive("{number}", at_hour(24 * day), [row])
    days[row].push(day)
    can_pick = days[0].any(a => {
      days[1].any(b => days[2].any(c => max(a, max(b, c)) - min(a, min(b, c)) <= 2))
    })

    expect order.is_open() == not can_pick

    // No cell has three pictures within the span, whichever order they came in.
    held = order.pictures.filter(picture => picture.cells.has_any(cells([row])))
    for at in 2..held.size { expect held[at - 2].taken_at - held[at].taken_at > 48h }
  }
}

// An order for four cells within two days, which ends long after these tests do.
fn dated_order() -> Order {
  order_for(column(0, [0, 1, 2, 3]), span_days: 2, ends_at: at_hour(8_000))
}

fn Order.best(self) -> List<(Text, List<Int>)> { rows_by_pass(@best_partial) }

test "the best partial mosaic has the most cells, and of equal ones ends latest" {
  var order = dated_order()
  order.receive("a", at_hour(0), [0, 1])
  order.receive("b", at_hour(48) + 1us, [2])
  expect order.best() == [("a", [0, 1])]

  order.receive("c", at_hour(60), [3])
  expect order.best() == [("c", [3]), ("b", [2])]
}

test "a retired picture stays in the best partial mosaic, but completes nothing" {
  var order = dated_order()
  order.receive("a", at_hour(0), [0, 1, 2])
  order.retire(at_hour(72))
  order.receive("b", at_hour(48), [3])
  expect order.is_open() and order.retired_count == 1 and order.sources() == [("b", [3])]
  expect order.best().has(("a", [0, 1, 2]))
}

test "a dropped picture stays in the best partial mosaic, even when a late one joins it" {
  var order = dated_order()
  order.receive("a", at_hour(0), [0])
  for hour in [40, 45, 50] { order.receive("{hour}", at_hour(hour), [1]) }
  expect order.sources() == [("50", [1]), ("40", [1]), ("a", [0])]
  expect order.best() == [("45", [1]), ("a", [0])]

  order.receive("late", at_hour(30), [2])
  expect order.best() == [("45", [1]), ("late", [2]), ("a", [0])]
}

test "a late picture can make an earlier span the best" {
  var order = dated_order()
  order.receive("a", at_hour(0), [0])
  order.receive("b", at_hour(47), [1])
  order.receive("c", at_hour(60), [2])
  order.receive("late", at_hour(46), [2])
  expect order.best() == [("b", [1]), ("late", [2]), ("a", [0])]
}

test "a finished order keeps no partial mosaic, nor a young one with no end" {
  var undated = undated_order(), finished = dated_order()
  undated.receive("a", at_hour(0), [0])
  finished.receive("a", at_hour(0), [0])
  finished.receive("b", at_hour(1), [1, 2, 3])
  expect undated.best_partial.is_empty() and finished.best_partial.is_empty()
}

test "an order keeps only a few pictures, however long its window" {
  var order = Order(Terms { ..dated_order().terms, ends_at: each(some(at_hour(8_000)), none) })
  for hour in 0..8_000 {
    order.age(at_hour(hour))
    order.receive("{hour}", at_hour(hour), [hour % 3])
    expect order.pictures.size <= 12 and order.best_partial.size <= 3
  }
}

test "an order expires a day after its end, with its count of retired pictures as it was then" {
  var order = Order(Terms { ..dated_order().terms, ends_at: at_hour(50) })
  expect order.next_due() == at_hour(74)
  order.receive("a", at_hour(0), [0])
  order.receive("b", at_hour(3), [1])
  expect order.next_due() == at_hour(72)
  if each(false, true) {
    order.age(at_hour(74) - 1us)
    expect order.is_open() and order.next_due() == at_hour(74)
  }

  order.age(at_hour(each(74, 500)))
  expect order.expired_at == at_hour(74) and order.retired_count == 1 and order.next_due() is none
  expect order.best() == [("b", [1]), ("a", [0])]

  expired = copy order
  order.receive("c", at_hour(4), [0, 1, 2, 3])
  order.age(at_hour(600))
  expect order == expired
}

test "a new end has to be after now, and within 366 days of it" {
  (now, terms) = (at_hour(100), dated_order().terms)
  expect terms.end_problem(now, now) is not none and terms.end_problem(now + 1us, now) is none
  last = now + 366 * 24h
  expect terms.end_problem(last, now) is none and terms.end_problem(last + 1us, now) is not none
}

test "an end can't be moved once the order is due to expire, even if it hasn't yet" {
  order = Order(Terms { ..dated_order().terms, ends_at: at_hour(10) })
  expect order.move_problem(at_hour(99), at_hour(34) - 1us) is none
  expect order.move_problem(at_hour(99), at_hour(34)) is not none
}

test "an end can't be moved to before a picture, held or retired, when the clock is set back" {
  var order = dated_order()
  order.receive("a", at_hour(9), [0])
  if each(false, true) { order.age(at_hour(100)) }
  expect order.move_problem(at_hour(9), at_hour(1)) is none
  expect order.move_problem(at_hour(9) - 1us, at_hour(1)) is not none
}

// Tries every span, with every picture. A shot is a day and a row, and its place is its pass's id.
fn best_of_all(shots: [(Day, Row)]) -> List<(Text, List<Int>)> {
  var best = List<Int>()
  for last_day in 0..=7 {
    fitting = List
      .filled_by(shots.size, at => at)
      .filter(at => last_day - 2 <= shots[at].0 <= last_day)
      .sorted_by(at => (-shots[at].0, -at))
    newest = fitting.filter(at => fitting.first_where(other => shots[other].1 == shots[at].1) == at)
    if newest.size >= best.size { best = newest }
  }

  best.map(at => ("{at}", [Int(shots[at].1)]))
}

test "the best partial mosaic is the best of all the pictures, whichever order they come in" (
  drawn: List<(Day, Row)>,
  is_in_order: Bool,
) {
  shots = if is_in_order { drawn.sorted_by(shot => shot.0) } else { copy drawn }
  var order = Order(Terms { ..dated_order().terms, region: cells([0, 1, 2, 3, 4]) })
  for number, (day, row) in shots {
    if is_in_order { order.retire(at_hour(24 * day)) }
    order.receive("{number}", at_hour(24 * day), [row])
    (found, expected) = (order.best(), best_of_all(shots[..number + 1]))
    expect found.flat_map(it => it.1).sorted() == expected.flat_map(it => it.1).sorted()

    // After a late picture, a cell may have an older source in place of one that was dropped.
    if is_in_order or expected.all(source => order.sources().has(source)) {
      expect found == expected
    }
  }
}

test "an order that's given an end has as good a partial mosaic as if it had always had one" (
  drawn: List<(Day, Row)>,
  moved_after: Day,
  is_in_order: Bool,
) {
  shots = if is_in_order { drawn.sorted_by(shot => shot.0) } else { copy drawn }
  var order = Order(Terms { ..undated_order().terms, region: cells([0, 1, 2, 3, 4]) })
  for number, (day, row) in shots {
    if number == moved_after { order.move_end(at_hour(999), at_hour(0)) }
    if is_in_order and order.has_due_picture(at_hour(24 * day)) { order.age(at_hour(24 * day)) }
    order.receive("{number}", at_hour(24 * day), [row])
  }

  order.move_end(at_hour(999), at_hour(200))
  (found, expected) = (order.best(), best_of_all(shots))
  expect found.flat_map(it => it.1).sorted() == expected.flat_map(it => it.1).sorted()
  if expected.all(source => order.sources().has(source)) { expect found == expected }
}

test "pictures that were missed do as much for an order as if its end had always been later" (
  drawn: List<(Day, Row)>,
  last_day: Day,
  small_batch: Day?,
) {
  shots = drawn.sorted_by(shot => shot.0)
  var moved = Order(Terms { ..dated_order().terms, ends_at: at_hour(24 * last_day) })
  var later = dated_order(), missed = Bundle()
  for number, (day, row) in shots {
    (pass_id, taken_at) = (number.zero_pad(6), at_hour(24 * day))
    picture = Picture { pass_id, satellite: "s", image: "i", taken_at, cells: cells([row, 9]) }
    if moved.has_missed(picture) { missed.add(picture, later.terms, small_batch else 999_999) }
    moved.credit(picture, taken_at)
    later.credit(picture, taken_at)
  }

  if moved.is_open() {
    moved.move_end(at_hour(8_000), at_hour(0))
    moved.credit_all(missed, at_hour(0))
  }

  expect moved.is_open() == later.is_open()
  if later.is_open() {
    // Thinning in batches may keep other pictures, but they make the same mosaics.
    if small_batch is none { expect moved.pictures == later.pictures }
    for day in 0..=9 {
      expect moved.gaps(at_hour(24 * day)) == later.gaps(at_hour(24 * day))
    }

    expect moved.terms.left_out_of(moved.best_partial)
      == later.terms.left_out_of(later.best_partial)
  }
}

test "a bundle of any dates does as much for an order as its pictures would one at a time" (
  held: List<(Day, Row)>,
  bundled: List<(Day, Row)>,
  has_end: Bool,
) {
  terms = Terms { ..dated_order().terms, ends_at: if has_end { at_hour(8_000) } else { none } }
  var singly = Order(terms), together = Order(terms), bundle = Bundle()
  for number, (day, row) in held + bundled {
    (pass_id, taken_at) = (number.zero_pad(6), at_hour(24 * day))
    picture = Picture { pass_id, satellite: "s", image: "i", taken_at, cells: cells([row]) }
    singly.credit(picture, taken_at)
    if number < held.size { together = copy singly } else { bundle.add(picture, terms) }
  }

  if together.is_open() { together.credit_all(bundle, at_hour(0)) }
  expect together.is_open() == singly.is_open()
  expect together.pictures.map(picture => picture.taken_at).reversed().is_sorted()
  if not singly.is_open() { return }

  for day in 0..=9 {
    expect together.gaps(at_hour(24 * day)) == singly.gaps(at_hour(24 * day))
  }

  expect terms.left_out_of(together.best_partial).size
    == terms.left_out_of(singly.best_partial).size
}

test "a late picture in a bundle takes an older one's place in the partial mosaic" {
  var order = dated_order(), bundle = Bundle()
  order.receive("a", at_hour(1), [0])
  order.receive("c", at_hour(3), [1])
  late = Picture { ..order.pictures[1], pass_id: "b", taken_at: at_hour(2) }
  bundle.add(late, order.terms)
  order.credit_all(bundle, at_hour(4))
  expect rows_by_pass(order.best_partial) == [("c", [1]), ("b", [0])]
}

fn Order.has_due_picture(self, now: Moment) -> Bool {
  @next_retirement() is some(due) and due <= now
}

fn saved<T: store.Row>(row: T) -> List<u8> {
  var cell = List<u8>()
  bytes.write_row(row, edit cell) catch _ { panic("an order doesn't nest") }
  cell
}

// The server reads every order as it starts. These take a few seconds, unless the time for each
// grows faster than its size.
test "the largest mosaics are quick to read back" {
  set_time_limit(30s)
  rows = List.filled_by(2_500, y => y)
  pictures = rows.map(y => {
    Picture { pass_id: "{y}", satellite: "s", image: "i", taken_at: at_hour(1), cells: cells([y]) }
  })

  terms = Terms { ..undated_order().terms, region: cells(rows) }
  cell = saved(Order { terms, pictures, completed_at: at_hour(1) })
  for _ in 0..500 { expect bytes.read_row<Order>(cell)?.pictures.size == 2_500 }
}

type Year = Int where 0 <= it <= 9_999
type OffsetMinutes = Int where -1_439 <= it <= 1_439

fn is_shown_as_rfc_3339(date: Moment) -> Bool {
  time.parse(json.encode(date).trim_chars("\"")) == date
}

test "an order may have just the dates that are allowed and can be shown" (
  year: Year,
  offset: OffsetMinutes,
) {
  local = time.parse("{year.zero_pad(4)}-{each("01-01T00:00", "12-31T23:59")}:00Z")
    else panic("that's a time")
  (date, terms) = (local - 1m * offset, undated_order().terms)
  is_good = is_shown_as_rfc_3339(date) and date <= at_hour(366 * 24)
  expect (Terms { ..terms, starts_at: date }.date_problem() is none) == is_good
  expect (Terms { ..terms, ends_at: date }.date_problem() is none)
    == (is_good and date > at_hour(0))
}
