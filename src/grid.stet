// The grid that customers and operators both use to name ground.
import json { Json }

pub type Coordinate = Int where 0 <= it <= 999_999

pub data Cell { x: Coordinate, y: Coordinate }
pub Cell is Json, Ordered

// The way that a satellite flies: along a column of the grid, or along a row.
pub type Heading = north_south | east_west
pub Heading is Json

// Returns which column or row a cell is in, and then how far along it.
pub fn Heading.position(self, cell: Cell) -> (Int, Int) {
  match self {
    :north_south => (cell.x, cell.y)
    :east_west => (cell.y, cell.x)
  }
}

pub fn Heading.leads(self, from: Cell, to: Cell) -> Bool {
  ((from_lane, from_step), (lane, step)) = (@position(from), @position(to))
  lane == from_lane and step == from_step + 1
}
