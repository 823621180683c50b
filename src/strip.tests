// Each row of the picture is a row of the grid. A digit is a cell's worth, and a dot is out of
// reach.
fn reach_of(picture: [Str]) -> List<Offer> {
  var reach = List<Offer>()
  for y, row in picture {
    for x, mark in row.bytes {
      if mark.to_digit(10) is some(worth) { reach.push(Offer { cell: Cell { x, y }, worth }) }
    }
  }

  reach
}

fn chosen(picture: [Str], heading: Heading, max_length: MaxLength) -> List<(Int, Int)> {
  best(reach_of(picture), heading, max_length).map(offer => (Int(offer.cell.x), Int(offer.cell.y)))
}

test "a strip follows the heading" {
  expect chosen(["13", "51"], :north_south, 9) == [(0, 0), (0, 1)]
  expect chosen(["13", "51"], :east_west, 9) == [(0, 1), (1, 1)]
}

test "a strip crosses worthless ground, but doesn't start or end on it" {
  expect chosen(["0030400"], :east_west, 9) == [(2, 0), (3, 0), (4, 0)]
  expect chosen(["000"], :east_west, 9) == []
  expect chosen([], :east_west, 9) == []
}

test "a strip doesn't cross ground that's out of reach, or turn into the next lane" {
  expect chosen(["3.4"], :east_west, 9) == [(2, 0)]
  expect chosen(["3.", ".4"], :east_west, 9) == [(1, 1)]
}

test "a short strip takes the best part, and the first of equals" {
  expect chosen(["19281"], :east_west, 2) == [(1, 0), (2, 0)]
  expect chosen(["555", "555"], :east_west, 2) == [(0, 0), (1, 0)]
}

type Small = Int where 0 <= it <= 4

test "no strip is worth more than the chosen one" (
  cells: List<(Small, Small, Small)>,
  heading: Heading,
  spare_length: Small,
) {
  worths = Map.of(cells, ((x, y, worth)) => ((Int(x), Int(y)), Int(worth)))
  (dx, dy) = if heading is :east_west { (1, 0) } else { (0, 1) }
  var most = 0
  for (x, y), _ in worths {
    var total = 0
    for step in 0..=spare_length {
      total += worths.get((x + step * dx, y + step * dy)) else break
      most = max(most, total)
    }
  }

  reach = worths.map(((x, y), worth) => Offer { cell: Cell { x, y }, worth })
  strip = best(reach, heading, spare_length + 1)
  expect strip.sum(offer => offer.worth) == most
  expect strip == best(reach.reversed(), heading, spare_length + 1)
}
