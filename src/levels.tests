import crc
import ./attempt { Attempt }
import ./grid { Spot }
import ./pupil { Controls, Pupil }
import ./routes
import ./school { Door }
import ./world { World, stroke_ticks }

// Each name that a player's ghost may be saved under, and the CRC-32 of the plan that it ran in.
// Never edit or remove a line. If you change a plan, rename its level and add a line, or else the
// old ghost and best time would be shown in a school that they didn't run in.
const names_in_use: List<(Text, u32)> = [
  ("infants", 0x9cad8bb7),
  ("gym", 0x82b37b4b),
  ("corridor", 0x8ee172df),
  ("big_school", 0x9ea72b34),
]

// The names above whose levels have been changed or taken out. Their ghosts are no longer shown.
const retired_names: List<Text> = []

// Draws the plan again from the school, so that this also notices a change in how plans are read.
fn plan_of(school: School) -> Text {
  var plan = ""
  for y, row in school.tiles.rows {
    for x, tile in row {
      spot = Spot { x, y }
      plan.add(match tile {
        :air => if spot == school.bell { "B" } else if spot == school.start { "@" } else { "." }
        :wall => "#"
        :grille => ":"
        :floor => "="
        :gate => "G"
        :door(door) => if school.doors_left_open.has(door) { "d" } else { "D" }
      })
    }

    plan.add("\n")
  }

  plan
}

test "a level whose plan changes gets a new name" {
  level = each(Level.all)
  checksums = names_in_use.filter(((name, _)) => name == level.name).map(entry => entry.1)
  expect checksums == [crc.crc32(0, plan_of(level.school()))]
}

test "no level loses its ghosts by being renamed unawares" {
  for (name, _) in names_in_use {
    expect (Level.from_name(name) is none) == retired_names.has(name)
  }
}

test "each level can be escaped at a person's pace" {
  level = each(Level.all)
  school = level.school()
  worlds = routes.settled_worlds(World.new(school))
  route = routes.find_route(worlds, school.start, Set()) else panic("there's no way out")

  var attempt = Attempt.new(school)
  for controls in List.filled(worlds[0].now, Controls {}) + route {
    if not attempt.has_escaped() { attempt.tick(controls) }
  }

  expect attempt.has_escaped()
}

fn doors_of(school: School) -> List<Door> {
  var doors = List<Door>()
  for row in school.tiles.rows {
    for tile in row {
      if tile is :door(door) { doors.push_unique(door) }
    }
  }

  doors
}

// The search works no door, so this holds even where the pupil can't get back to one.
test "there's a way out from every cell that can be stood on, however the doors are left" {
  set_time_limit(120s)
  school = each(Level.all).school()
  doors = doors_of(school)
  worked = each(0..(1 << doors.size))
  var world = World.new(school)
  for bit, door in doors {
    if ((worked >> bit) & 1) == 1 { world.swing(door) }
  }

  worlds = routes.settled_worlds(world)
  var safe = Set<Spot>(), traps = List<Spot>()
  for x in reverse 0..world.school.tiles.width() {
    for y in 0..world.school.tiles.height() {
      spot = Spot { x, y }
      if world.is_open(spot) and Pupil.new(spot).is_standing(world) {
        if routes.find_route(worlds, spot, safe) is none {
          traps.push(spot)
        } else {
          safe.add(spot)
        }
      }
    }
  }

  expect traps == []
}

test "no level can be escaped without the jelly" {
  school = each(Level.all).school()
  before_any_ring = List.filled(stroke_ticks, World.new(school))
  expect routes.find_route(before_any_ring, school.start, Set()) is none
}

test "a gate is at the edge, so a bounce can't carry anyone past it" {
  for row in each(Level.all).school().tiles.rows { expect not row[..row.size - 1].has(:gate) }
}
