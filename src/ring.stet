// One stroke of the bell, as it spreads through a school a tick at a time. It isn't worked out in
// advance, because the player may open or shut a door in its path.
import ./grid { Grid, Spot, Way }
import ./school { Door, School, Tile }
import ./sound { has_left, has_reached, is_inside, is_softening, is_spent }

part proofs/ring

pub const soft_ticks = 24
pub const door_delay = 40

// The ticks that sound takes from one cell to the next. The two make the ring nearly round.
pub const straight_ticks = 4
const diagonal_ticks = 6

pub fn ticks_per_cell(way: Way) -> Int {
  if way.dx == 0 or way.dy == 0 { straight_ticks } else { diagonal_ticks }
}

// What the sound has done in one cell. Times are ticks since the stroke. `way` is the step that
// brought it here, and `left` is when it set off for the cells around, if it has.
pub data Echo { arrived: Size, way: Way, left: Size? }

pub type Ring { pub readonly bell: Spot, pub readonly age: Size, pub readonly echoes: Grid<Echo?> }
  // The sound reaches each cell by its quickest route.
  claim every y, row in @echoes.rows {
    every x, echo in row { is_quickest(@echoes, @bell, @age, x, y, echo) }
  }

// When the sound that takes this way into a cell gets there, if it has set off.
spec fn due(echoes: Grid<Echo?>, x: Int, y: Int, way: Way) -> Int? {
  from_x = x - way.dx
  from_y = y - way.dy
  if not (0 <= from_y < echoes.rows.size and 0 <= from_x < echoes.rows[from_y].size) { return none }
  left = try (try echoes.rows[from_y][from_x]).left
  left + if way.dx == 0 or way.dy == 0 { 4 } else { 6 }
}

// No neighbor's sound gets to this cell any sooner than its echo says, and one gets there just
// then, unless it's the bell's own cell.
spec fn is_quickest(
  echoes: Grid<Echo?>,
  bell: Spot,
  age: Int,
  x: Int,
  y: Int,
  echo: Echo?,
) -> Bool {
  heard = echo else return every way: Way { (due(echoes, x, y, way) else (age + 1)) > age }
  is_source = x == bell.x and y == bell.y and heard.arrived == 0
  heard.arrived <= age
    and (if heard.left is some(left) { heard.arrived <= left <= age } else { true })
    and (is_source or due(echoes, x, y, heard.way) == heard.arrived)
    and every way: Way { (due(echoes, x, y, way) else age) >= heard.arrived }
}

// Whether a tile is one that sound has to leave, once it has been held there for so long.
spec fn is_passed_on(tile: Tile, open_doors: Set<Door>, held: Int) -> Bool {
  if tile is :door(door) { open_doors.has(door) or held >= 40 } else { tile is not :wall | :floor }
}

// Whether a ring is the stroke at the tick `struck`. Each cell's echo has the first tick at which
// any route gets there, and the first at which the sound leaves.
pub spec fn Ring.is_stroke(self, school: School, doors: [Set<Door>], struck: Int) -> Bool {
  opaque

  @bell == school.bell and has_shape_of(@echoes, school) and every y, row in @echoes.rows {
    every x, echo in row {
      is_true_echo(echo, school, doors, struck, struck + @age, x, y)
    }
  }
}

spec fn has_shape_of(echoes: Grid<Echo?>, school: School) -> Bool {
  echoes.rows.size == school.tiles.rows.size
    and every y, row in echoes.rows { row.size == school.tiles.rows[y].size }
}

spec fn is_true_echo(
  echo: Echo?,
  school: School,
  doors: [Set<Door>],
  struck: Int,
  now: Int,
  x: Int,
  y: Int,
) -> Bool {
  heard = echo else return not has_reached(school, doors, struck, now, x, y)
  has_reached(school, doors, struck, struck + heard.arrived, x, y)
    and not has_reached(school, doors, struck, struck + heard.arrived - 1, x, y)
    and if heard.left is some(left) {
      has_left(school, doors, struck, struck + left, x, y)
        and not has_left(school, doors, struck, struck + left - 1, x, y)
    } else {
      not has_left(school, doors, struck, now, x, y)
    }
}

// Whether this is a ring as the bell has just struck it.
pub spec fn Ring.is_new(self, school: School) -> Bool {
  opaque

  @age == 0
    and @bell == school.bell
    and has_shape_of(@echoes, school)
    and every y, row in @echoes.rows {
      every x, echo in row {
        if x == @bell.x and y == @bell.y {
          echo is some(heard) and heard.left == 0
        } else {
          echo is none
        }
      }
    }
}

// Whether this is the ring `before`, a tick later.
pub spec fn Ring.has_spread(self, before: Ring, school: School, open_doors: Set<Door>) -> Bool {
  opaque

  @age == before.age + 1
    and @bell == before.bell
    and if has_shape_of(before.echoes, school) {
      has_shape_of(@echoes, school) and every y, row in @echoes.rows {
        every x, echo in row {
          is_next_echo(echo, before.echoes.rows[y][x], school.tiles.rows[y][x], open_doors, @age)
        }
      }
    } else {
      true
    }
}

spec fn is_next_echo(echo: Echo?, was: Echo?, tile: Tile, open_doors: Set<Door>, age: Int) -> Bool {
  heard = echo else return was is none
  (if was is some(earlier) { heard.arrived == earlier.arrived } else { heard.arrived == age })
    and if was?.left is some(left) {
      heard.left == left
    } else if is_passed_on(tile, open_doors, age - heard.arrived) {
      heard.left == age
    } else {
      heard.left is none
    }
}

pub fn Ring.strike(school: School) -> Ring {
  claim result.is_new(school)
  claim result.age == 0 and result.bell == school.bell
  claim result.echoes.rows[school.bell.y][school.bell.x] == Echo { arrived: 0, way: :up, left: 0 }

  rows = List.filled_by(school.tiles.rows.size, y => {
    List.filled_by(school.tiles.rows[y].size, x => {
      if school.bell == Spot { x, y } { some(Echo { arrived: 0, way: :up, left: 0 }) } else { none }
    })
  })

  Ring { bell: school.bell, age: 0, echoes: Grid { rows } }
}

// Moves the sound on by one tick.
pub fn Ring.spread(edit self, school: School, open_doors: Set<Door>) {
  claim @age == old @age + 1
  claim @has_spread(old self, school, open_doors)

  // What has happened stays so, whatever is done with the doors later.
  claim every y, row in old @echoes.rows {
    every x, cell in row {
      if cell is some(was) {
        @echoes.rows[y][x] is some(echo)
          and echo.arrived == was.arrived
          and (was.left is none or echo.left == was.left)
      }
    }
  }

  // Sound that's in a cell leaves as soon as the tile lets it, and no sooner.
  claim every y, row in @echoes.rows {
    every x, cell in row {
      if cell is some(echo) and (old @echoes).rows[y][x]?.left is none {
        if is_passed_on(school.tiles.rows[y][x], open_doors, @age - echo.arrived) {
          echo.left == @age
        } else {
          echo.left is none
        }
      }
    }
  }

  age = @age + 1
  rows = List.filled_by(@echoes.rows.size, y => {
    List.filled_by(@echoes.rows[y].size, x => next_echo(@echoes, school, open_doors, age, x, y))
  })

  self = Ring { bell: @bell, age, echoes: Grid { rows } }
}

fn next_echo(
  echoes: Grid<Echo?>,
  school: School,
  open_doors: Set<Door>,
  age: Size,
  x: Size,
  y: Size,
) -> Echo? {
  echo = echoes.rows[y][x]
    else Echo { arrived: age, way: try arriving(echoes, age, x, y), left: none }
  is_leaving =
    echo.left is none and lets_go(school.tiles.rows[y][x], open_doors, age - echo.arrived)
  if is_leaving { Echo { ..echo, left: age } } else { echo }
}

// Returns the way by which sound gets to a cell at this age, if any does.
fn arriving(echoes: Grid<Echo?>, age: Size, x: Size, y: Size) -> Way? {
  for way in Way.all {
    ticks = ticks_per_cell(way)
    if echoes.at(x - way.dx, y - way.dy) is some(some(from)) and from.left == age - ticks {
      return way
    }
  }

  none
}

// Whether a tile passes on the sound that it has held for this many ticks.
fn lets_go(tile: Tile, open_doors: Set<Door>, held: Int) -> Bool {
  match tile {
    :air | :gate | :grille => true
    :door(door) => open_doors.has(door) or held >= door_delay
    :wall | :floor => false
  }
}

pub spec fn Ring.is_touching(self, x: Int, y: Int) -> Bool {
  0 <= y < @echoes.rows.size
    and 0 <= x < @echoes.rows[y].size
    and @echoes.rows[y][x] is some(echo)
    and echo.arrived <= @age < echo.arrived + 24
}

// Returns the sound in this cell, for as long as it keeps the cell soft.
pub fn Ring.touch(self, spot: Spot) -> Echo? {
  claim (result is not none) == @is_touching(spot.x, spot.y)
  claim if result is not none { result == @echoes.rows[spot.y][spot.x] }

  echo = try try @echoes.at(spot.x, spot.y)
  if @age - echo.arrived < soft_ticks { echo } else { none }
}

pub spec fn Ring.is_quiet(self) -> Bool {
  opaque

  every row in @echoes.rows {
    every cell in row {
      if cell is some(echo) { echo.arrived + 46 <= @age }
    }
  }
}

// Whether it has nothing left to soften. Even a shut door would have let it go by now.
pub fn Ring.has_faded(self) -> Bool {
  claim result == @is_quiet()

  quiet_ticks = max(soft_ticks, door_delay + diagonal_ticks)
  @echoes.rows.all(
    row => not row.any(cell => cell is some(echo) and @age - echo.arrived < quiet_ticks)
  )
}
