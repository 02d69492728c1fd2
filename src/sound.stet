// Where a stroke's sound has got to, by any route at all. It's what the claims mean by the first
// two rules in NOTES.md: that a cell softens by the quickest route, and that a door only delays the
// sound. Nothing here runs. It knows nothing about rings, and writes out its own numbers, so that a
// slip in the game can't change it too.
//
// Times are ticks since the run began, and `doors` has the doors that were open at each tick.
import ./school { Door, School }

part proofs/sound

pub spec fn is_inside(school: School, x: Int, y: Int) -> Bool {
  0 <= y < school.tiles.rows.size and 0 <= x < school.tiles.rows[y].size
}

// Whether the stroke at the tick `struck` has got to a cell by the tick `now`.
pub spec fn has_reached(
  school: School,
  doors: [Set<Door>],
  struck: Int,
  now: Int,
  x: Int,
  y: Int,
) -> Bool {
  decreases (now - struck, 0)

  if now < struck or not is_inside(school, x, y) { return false }
  (x == school.bell.x and y == school.bell.y)
    or has_left(school, doors, struck, now - 4, x - 1, y)
    or has_left(school, doors, struck, now - 4, x + 1, y)
    or has_left(school, doors, struck, now - 4, x, y - 1)
    or has_left(school, doors, struck, now - 4, x, y + 1)
    or has_left(school, doors, struck, now - 6, x - 1, y - 1)
    or has_left(school, doors, struck, now - 6, x + 1, y - 1)
    or has_left(school, doors, struck, now - 6, x - 1, y + 1)
    or has_left(school, doors, struck, now - 6, x + 1, y + 1)
}

// Whether it has set off from there for the cells around.
pub spec fn has_left(
  school: School,
  doors: [Set<Door>],
  struck: Int,
  now: Int,
  x: Int,
  y: Int,
) -> Bool {
  decreases (now - struck, 1)

  if now < struck or not is_inside(school, x, y) { return false }
  has_reached(school, doors, struck, now, x, y) and match school.tiles.rows[y][x] {
    :air | :gate | :grille => true
    :wall | :floor => false
    :door(door) => (0 <= now < doors.size and doors[now].has(door))
      or has_reached(school, doors, struck, now - 40, x, y)
      or has_left(school, doors, struck, now - 1, x, y)
  }
}

// Whether a stroke first got to a cell in the last 24 ticks.
pub spec fn is_softening(
  school: School,
  doors: [Set<Door>],
  struck: Int,
  now: Int,
  x: Int,
  y: Int,
) -> Bool {
  has_reached(school, doors, struck, now, x, y)
    and not has_reached(school, doors, struck, now - 24, x, y)
}

// The bell strikes at tick 0, and every 80 ticks from then on.
pub spec fn is_soft(school: School, doors: [Set<Door>], now: Int, x: Int, y: Int) -> Bool {
  opaque

  any struck in 0..=now {
    struck % 80 == 0 and is_softening(school, doors, struck, now, x, y)
  }
}

// Whether a stroke has got to no new cell in the last 46 ticks. Then it never will again.
pub spec fn is_spent(school: School, doors: [Set<Door>], struck: Int, now: Int) -> Bool {
  opaque

  every y, row in school.tiles.rows {
    every x in 0..row.size {
      if has_reached(school, doors, struck, now, x, y) {
        has_reached(school, doors, struck, now - 46, x, y)
      }
    }
  }
}

// Whatever is done with the doors, sound that has got to anything but a wall or a floor is in all
// the cells around it within 46 ticks.
pub proof fn no_door_stops_it(
  school: School,
  doors: [Set<Door>],
  struck: Int,
  now: Int,
  x: Int,
  y: Int,
  to_x: Int,
  to_y: Int,
) {
  require is_inside(school, x, y) and school.tiles.rows[y][x] is not :wall | :floor
  require is_inside(school, to_x, to_y) and -1 <= to_x - x <= 1 and -1 <= to_y - y <= 1
  require has_reached(school, doors, struck, now, x, y)

  claim has_reached(school, doors, struck, now + 46, to_x, to_y)

  never_goes_back(school, doors, struck, now, now + 40, x, y)
  never_goes_back(school, doors, struck, now + 40, now + 42, x, y)
  never_goes_back(school, doors, struck, now, now + 46, x, y)
}
