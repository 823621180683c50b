// The grid that customers and operators both use to name ground.
import json { Json }

pub type Coordinate = Int where 0 <= it <= 999_999

pub data Cell { x: Coordinate, y: Coordinate }
pub Cell is Json, Ordered
