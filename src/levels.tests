import crc
import random
import ./attempt { Attempt }
import ./grid { Spot }
import ./pupil { Controls, Pupil }
import ./routes
import ./samples { plan_of, shed }
import ./school { Door, School }
import ./world { World, stroke_ticks }

// Each name that a player's ghost may be saved under, and the CRC-32 of the plan that it ran in.
// Never edit or remove a line. If you change a plan, rename its level and add a line, or else the
// old ghost and best time would be shown in a school that they didn't run in.
const names_in_use: List<(Text, u32)> = [
  ("infants", 0x9cad8bb7),
  ("gym", 0x82b37b4b),
  ("corridor", 0x8ee172df),
  ("big_school", 0x9ea72b34),
]

// The names above whose levels have been changed or taken out. Their ghosts are no longer shown.
const retired_names: List<Text> = []

// Draws the plan again from the school, so that this also notices a change in how plans are read.
fn redrawn(school: School) -> Text {
  var plan = ""
  for y, row in school.tiles.rows {
    for x, tile in row {
      spot = Spot { x, y }
      plan.add(match tile {
        :air => if spot == school.bell { "B" } else if spot == school.start { "@" } else { "." }
        :wall => "#"
        :grille => ":"
        :floor => "="
        :gate => "G"
        :door(door) => if school.doors_left_open.has(door) { "d" } else { "D" }
      })
    }

    plan.add("\n")
  }

  plan
}

test "a level whose plan changes gets a new name" {
  level = each(BuiltIn.all)
  checksums = names_in_use.filter(((name, _)) => name == level.name).map(entry => entry.1)
  expect checksums == [crc.crc32(0, redrawn(level.plan().school))]
}

test "no level loses its ghosts by being renamed unawares" {
  for (name, _) in names_in_use {
    expect (BuiltIn.from_name(name) is none) == retired_names.has(name)
  }
}

fn key_of(text: Str) -> Text { ghost_key_for(plan_of(text)) }

test "a plan with the marks of one of the four has its key, and so its ghost" {
  built_in = each(BuiltIn.all)
  expect built_in.level().ghost_key == built_in.name
  expect key_of(built_in.plan().marks.replace("\n", "\r\n") + "\r\n\r\n") == built_in.name
  expect key_of(built_in.plan().marks.replace("#", ":")) != built_in.name
}

// Ghosts are saved under this, so it can't change.
test "any other plan's ghost key is its marks, whatever its title" {
  level = Level.own(each("shed", "infants"), plan_of(shed))
  expect level.ghost_key == "#B...#....\n#..@.#...G\n=========="
}

// A tenth of the work that's allowed is about a second's.
test "each of the four is soon found fair, and its time to beat is what the search finds" {
  set_time_limit(120s)
  level = each(BuiltIn.all).level()
  found = fairness.check(level.plan.school, work: fairness.most_work / 10)
  expect written(found) == written(level.to_beat)
}

fn written(escape: Escape) -> (Int, Text) {
  (escape.ticks, escape.moves.map(move => "{move.mark}").join(""))
}

test "each of the four times to beat is real, and within a second of one that's known" {
  (built_in, known) =
    each((BuiltIn.infants, 141), (:gym, 242), (:corridor, 420), (:big_school, 289))
  level = built_in.level()
  expect level.to_beat.is_real(level.plan.school) and level.to_beat.ticks <= known + 20
}

// Waits for the doors to swing shut and the rings to settle, and returns the controls that take
// this very attempt to the gate.
fn wait_for_way_out(edit attempt: Attempt) -> List<Controls> {
  while not attempt.world.opened_at.is_empty() and not attempt.has_escaped() {
    is_in_doorway = attempt.world.school.tile(attempt.pupil.at) is some(:door(_))
    attempt.tick(Controls { heading: Int(is_in_doorway) })
  }

  worlds = routes.settled_worlds(attempt.world)
  attempt.follow(List.filled(worlds[0].now - attempt.world.now, Controls {}))
  if attempt.has_escaped() { return [] }
  routes.find_route(worlds, attempt.pupil, Set()) else panic("there's no way out")
}

fn Attempt.follow(edit self, route: [Controls]) {
  for controls in route {
    if not @has_escaped() { @tick(controls) }
  }
}

test "each level can be escaped at a person's pace" {
  var attempt = Attempt.new(each(BuiltIn.all).plan().school)
  route = wait_for_way_out(edit attempt)
  attempt.follow(route)
  expect attempt.has_escaped()

  // Turning and jumping are a key each.
  var heading = 0, presses = List<Size>()
  for tick, controls in route {
    if controls.heading != heading { presses.push(tick) }
    if controls.jumps { presses.push(tick) }
    heading = controls.heading
  }

  for n in 1..presses.size { expect presses[n] - presses[n - 1] >= 4 }
}

// The random play may end in mid-air or inside a wall, with any doors worked at any time.
test "there's still a way out after going part of the way, and then playing at random" {
  set_time_limit(120s)
  var on_route = Attempt.new(each(BuiltIn.all).plan().school), rng = random.new(1)
  route = wait_for_way_out(edit on_route)
  for leg in route.chunks(route.size.ceil_div(8)) {
    var attempt = copy on_route
    for _ in 0..12 {
      if rng.below(2) == 0 { attempt.swing_door() }
      controls = Controls { heading: rng.below(3) - 1, jumps: rng.below(2) == 0 }
      attempt.follow(List.filled(1 + rng.below(30), controls))
    }

    rest = wait_for_way_out(edit attempt)
    attempt.follow(rest)
    expect attempt.has_escaped()
    on_route.follow(leg)
  }
}

fn doors_of(school: School) -> List<Door> {
  var doors = List<Door>()
  for row in school.tiles.rows {
    for tile in row {
      if tile is :door(door) { doors.push_unique(door) }
    }
  }

  doors
}

// Has the test run for each level, with its doors left in each possible way.
fn each_setting_of_doors() -> World {
  school = each(BuiltIn.all).plan().school
  doors = doors_of(school)
  worked = each(0..(1 << doors.size))
  var world = World.new(school)
  for bit, door in doors {
    if ((worked >> bit) & 1) == 1 { world.swing(door) }
  }

  world
}

// The search works no door, so this holds even where the pupil can't get back to one.
test "there's a way out from every cell that can be stood on, however the doors are left" {
  set_time_limit(120s)
  world = each_setting_of_doors()
  worlds = routes.settled_worlds(world)
  var safe = Set<Spot>(), traps = List<Spot>()
  for x in reverse 0..world.school.tiles.width() {
    for y in 0..world.school.tiles.height() {
      spot = Spot { x, y }
      if world.is_open(spot) and Pupil.new(spot).is_standing(world) {
        if routes.find_route(worlds, Pupil.new(spot), safe) is none {
          traps.push(spot)
        } else {
          safe.add(spot)
        }
      }
    }
  }

  expect traps == []
}

test "no level can be escaped without the jelly, however the doors are left" {
  world = each_setting_of_doors()
  before_any_ring = List.filled(stroke_ticks, world)
  expect routes.find_route(before_any_ring, Pupil.new(world.school.start), Set()) is none
}

test "a gate is at the edge, so a bounce can't carry anyone past it" {
  for row in each(BuiltIn.all).plan().school.tiles.rows {
    expect not row[..row.size - 1].has(:gate)
  }
}
