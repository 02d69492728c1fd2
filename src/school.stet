// A school seen from the side, and the plan that it's drawn in.
import ./fault { Fault }
import ./grid { Grid, Spot }

// The cells of a tall door share one number.
pub type Door = Size

pub type Tile =
  | air
  | wall
  | grille  // a wall that lets the sound through
  | floor
  | door(Door)
  | gate

pub type School {
  pub readonly tiles: Grid<Tile>,
  pub readonly bell: Spot,
  pub readonly start: Spot,
  pub readonly doors_left_open: Set<Door>,
} where tiles.at(bell.x, bell.y) == :air and tiles.at(start.x, start.y) == :air

// Returns none outside the school.
pub fn School.tile(self, spot: Spot) -> Tile? { @tiles.at(spot.x, spot.y) }

pub fn School.has_door(self) -> Bool { @tiles.rows.any(row => row.any(tile => tile is :door(_))) }

// Reads a plan, which has one character for each cell, and an LF between its lines:
//
//     .  air         #  wall         :  grille       =  floor
//     D  shut door   d  open door    B  the bell     @  the start     G  the gate
pub fn School.parse(plan: Str) -> School {
  marks = plan.split('\n').map(line => line.char_list())
  if marks.find_where(row => row.size != marks[0].size) is some(y) {
    fail Fault { problem: :ragged, at: Spot { x: min(marks[y].size, marks[0].size), y } }
  }

  var tiles = Grid<Tile> { rows: [] }, doors_left_open = Set<Door>(), door_count: Size = 0
  for y, row in marks {
    var cells = List<Tile>()
    for x, mark in row {
      cells.push(match mark {
        '.' | 'B' | '@' => :air
        '#' => :wall
        ':' => :grille
        '=' => :floor
        'G' => :gate
        'D' | 'd' if tiles.at(x, y - 1) is some(:door(above)) => :door(above)
        'D' | 'd' => {
          door_count += 1
          if mark == 'd' { doors_left_open.add(door_count) }
          :door(door_count)
        }
        else => fail Fault { problem: :unknown_mark(mark), at: Spot { x, y } }
      })
    }

    tiles.rows.push(cells)
  }

  bell = find_only(marks, 'B')
  start = find_only(marks, '@')
  School { tiles, bell, start, doors_left_open }
}

fn find_only(marks: [List<Char>], wanted: Char) -> Spot {
  var found = List<Spot>()
  for y, row in marks {
    for x, mark in row {
      if mark == wanted { found.push(Spot { x, y }) }
    }
  }

  if found.get(1) is some(at) { fail Fault { problem: :repeated(wanted), at } }
  found.first() else fail Fault { problem: :missing(wanted) }
}
