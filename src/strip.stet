// Choosing the most valuable strip within a pass's reach.
import ./grid { Cell, Heading }

pub type MaxLength = Int where 1 <= it <= 1_000
pub type Worth = Int where it >= 0

// A cell that a pass can reach, and what a picture of it would be worth.
pub data Offer { cell: Cell, worth: Worth }

// Returns the most valuable strip, without any worthless cells at its ends. It's empty if nothing
// in reach has any worth. Of equal strips, the one that ends first in the lowest lane wins. No two
// offers may be for the same cell.
pub fn best(reach: [Offer], heading: Heading, max_length: MaxLength) -> List<Offer> {
  claim is_allowed(result, reach, heading, max_length)
  claim result.is_empty() or (result[0].worth > 0 and result[result.size - 1].worth > 0)
  claim if has_no_repeats(reach) {
    every rival: List<Offer> {
      if is_allowed(rival, reach, heading, max_length) { total(rival) <= total(result) }
    }
  }

  line = reach.sorted_by(offer => heading.position(offer.cell))
  (first, end) = best_stretch(line, heading, max_length)
  var start = first
  while start < end and line[start].worth == 0 { start += 1 }

  prove every rival: List<Offer> {
    if has_no_repeats(reach) and is_allowed(rival, reach, heading, max_length) {
      total(rival) <= total(line[first..end])
    }
  } by {
    if has_no_repeats(reach) and is_allowed(rival, reach, heading, max_length) and rival.size > 0 {
      from = line.find(rival[0]) else 0
      strip_is_a_stretch(rival, line, heading, from)
      prove is_unbroken(line, from, from + rival.size, heading)
    }
  }

  copy line[start..end]
}

// Slides a window along the offers. No worth is negative, so of the strips that end at one offer,
// only the longest has to be tried.
fn best_stretch(line: [Offer], heading: Heading, max_length: MaxLength) -> (Int, Int) {
  claim is_unbroken(line, result.0, result.1, heading) and result.1 - result.0 <= max_length
  claim none_beats(total(line[result.0..result.1]), line, line.size, heading, max_length)
  claim result.0 == result.1 or line[result.1 - 1].worth > 0

  var found = (0, 0), found_worth = 0, start = 0, worth = 0
  for at, offer in line {
    invariant is_unbroken(line, start, at, heading) and at - start <= max_length
    invariant start == 0
      or at - start == max_length
      or (start < at and not is_next(line[start - 1].cell, line[start].cell, heading))
    invariant worth == total(line[start..at])

    // The best strip so far is one that the pass could fly.
    invariant is_unbroken(line, found.0, found.1, heading) and found.1 - found.0 <= max_length
    invariant found_worth == total(line[found.0..found.1]) and found_worth >= 0
    invariant none_beats(found_worth, line, at, heading, max_length)
    invariant worth <= found_worth and (found.0 == found.1 or line[found.1 - 1].worth > 0)

    if at > 0 and not heading.leads(line[at - 1].cell, offer.cell) {
      start = at
      worth = 0
    } else if at - start == max_length {
      worth -= line[start].worth
      start += 1
    }

    worth += offer.worth
    prove every from in start..=at + 1 { total(line[from..at + 1]) <= worth } by {
      tail_is_worth_no_more(line, start, from, at + 1)
    }

    if worth > found_worth {
      found = (start, at + 1)
      found_worth = worth
    }
  }

  found
}

// A strip is straight and unbroken, and within the pass's reach and length limit.
pub spec fn is_allowed(strip: [Offer], reach: [Offer], heading: Heading, max_length: Int) -> Bool {
  strip.size <= max_length
    and every offer in strip { reach.has(offer) }
    and every i in 1..strip.size { is_next(strip[i - 1].cell, strip[i].cell, heading) }
}

pub spec fn is_next(from: Cell, to: Cell, heading: Heading) -> Bool {
  match heading {
    :north_south => to.x == from.x and to.y == from.y + 1
    :east_west => to.y == from.y and to.x == from.x + 1
  }
}

pub spec fn total(strip: [Offer]) -> Int { strip.sum(offer => offer.worth) }

pub spec fn has_no_repeats(reach: [Offer]) -> Bool {
  every j in 0..reach.size {
    every i in 0..j { reach[i].cell != reach[j].cell }
  }
}

spec fn is_in_order(line: [Offer], heading: Heading) -> Bool {
  every j in 0..line.size {
    every i in 0..j {
      heading.position(line[i].cell) < heading.position(line[j].cell)
    }
  }
}

spec fn is_unbroken(line: [Offer], from: Int, to: Int, heading: Heading) -> Bool {
  0 <= from <= to <= line.size
    and every i in from + 1..to { is_next(line[i - 1].cell, line[i].cell, heading) }
}

// Whether no strip among the first `count` offers is worth more than `worth`.
spec fn none_beats(
  worth: Int,
  line: [Offer],
  count: Int,
  heading: Heading,
  max_length: Int,
) -> Bool {
  every to in 0..=count {
    every from in 0..=to {
      if to - from <= max_length and is_unbroken(line, from, to, heading) {
        total(line[from..to]) <= worth
      }
    }
  }
}

proof fn tail_is_worth_no_more(line: [Offer], start: Int, from: Int, to: Int) {
  require 0 <= start <= from <= to <= line.size
  claim total(line[from..to]) <= total(line[start..to])

  if start < from { tail_is_worth_no_more(line, start + 1, from, to) }
}

// Sorting puts the cells of any strip side by side, since no cell lies between two neighbors.
proof fn strip_is_a_stretch(strip: [Offer], line: [Offer], heading: Heading, from: Int) {
  require is_in_order(line, heading), is_allowed(strip, line, heading, strip.size)
  require strip.size > 0, 0 <= from < line.size, line[from] == strip[0]
  claim from + strip.size <= line.size and line[from..from + strip.size] == strip

  if strip.size > 1 {
    next = line.find(strip[1]) else 0

    // Anything between the two in the line would have to be between them on the ground.
    prove next == from + 1
    strip_is_a_stretch(strip[1..], line, heading, next)
  }
}
