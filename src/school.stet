// A school seen from the side, and the marks that it's drawn with.
import ./grid { Grid, Spot }

// The cells of a tall door share one number.
pub type Door = Size

pub type Tile =
  | air
  | wall
  | grille  // a wall that lets the sound through
  | floor
  | door(Door)
  | gate

pub type School {
  pub readonly tiles: Grid<Tile>,
  pub readonly bell: Spot,
  pub readonly start: Spot,
  pub readonly doors_left_open: Set<Door>,
} where tiles.at(bell.x, bell.y) == :air and tiles.at(start.x, start.y) == :air

// Returns none outside the school.
pub fn School.tile(self, spot: Spot) -> Tile? { @tiles.at(spot.x, spot.y) }

pub fn School.has_door(self) -> Bool { @tiles.rows.any(row => row.any(tile => tile is :door(_))) }

pub fn is_mark(mark: u8) -> Bool { mark is '.' | '#' | ':' | '=' | 'D' | 'd' | 'B' | '@' | 'G' }

// Makes a cell from each mark. It looks for no faults, since `Plan.new` has refused any.
//
//     .  air         #  wall         :  grille       =  floor
//     D  shut door   d  open door    B  the bell     @  the start     G  the gate
pub fn School.new(lines: [Str]) -> School {
  require lines.all(line => line.bytes.all(mark => is_mark(mark)))
  require spots_of(lines, 'B').size == 1 and spots_of(lines, '@').size == 1

  var tiles = Grid<Tile> { rows: [] }, doors_left_open = Set<Door>(), door_count: Size = 0
  for y, line in lines {
    var cells = List<Tile>()
    for x, mark in line.bytes {
      cells.push(match mark {
        '.' | 'B' | '@' => :air
        '#' => :wall
        ':' => :grille
        '=' => :floor
        'G' => :gate
        'D' | 'd' if tiles.at(x, y - 1) is some(:door(above)) => :door(above)
        'D' | 'd' => {
          door_count += 1
          if mark == 'd' { doors_left_open.add(door_count) }
          :door(door_count)
        }
        else => panic("that isn't a mark")
      })
    }

    tiles.rows.push(cells)
  }

  School { tiles, bell: spots_of(lines, 'B')[0], start: spots_of(lines, '@')[0], doors_left_open }
}

// Returns where a mark is drawn, in reading order.
pub fn spots_of(lines: [Str], wanted: u8) -> List<Spot> {
  var found = List<Spot>()
  for y, line in lines {
    for x, mark in line.bytes {
      if mark == wanted { found.push(Spot { x, y }) }
    }
  }

  found
}
