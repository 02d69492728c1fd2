// Places, directions, and a rectangle of cells. x grows to the right, and y grows downward.

pub data Spot { x: Int, y: Int }

pub type Unit = Int where -1 <= it <= 1

// The straight ways come first, so that they win ties.
pub table Way | dx: Unit | dy: Unit {
  right       | 1        | 0
  left        | -1       | 0
  up          | 0        | -1
  down        | 0        | 1
  up_right    | 1        | -1
  up_left     | -1       | -1
  down_right  | 1        | 1
  down_left   | -1       | 1
}

pub fn Spot.step(self, way: Way) -> Spot { Spot { x: @x + way.dx, y: @y + way.dy } }

pub data Grid<T> { rows: List<List<T>> }

// Returns none outside the grid.
pub fn Grid.at(self, x: Int, y: Int) -> read T? { (try @rows.get(y)).get(x) }

pub fn Grid.width(self) -> Size { @rows.first()?.size else 0 }
pub fn Grid.height(self) -> Size { @rows.size }
