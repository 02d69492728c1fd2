import ./levels { BuiltIn }
import ./samples { Mark, draw_plan, school_of }

// Compares every cell and those just outside, at every tick until the rings have settled and
// beyond.
fn expect_same_as_world(school: Frozen<School>) {
  timetable = Timetable.new(school)
  var world = World.new(school)
  while world.now < timetable.settled + 2 * stroke_ticks {
    instant = Instant { timetable, now: world.now }
    for y in -1..=school.tiles.height() {
      for x in -1..=school.tiles.width() {
        spot = Spot { x, y }
        expect instant.stuff(spot) == world.stuff(spot) and instant.touch(spot) == world.touch(spot)
        expect instant.is_gate(spot) == (school.tile(spot) == :gate)
      }
    }

    world.tick()
  }
}

test "in any school, the timetable is what the world does" (cells: [[Mark; 7]; 3]) {
  plan = draw_plan(cells, "..G#:=Dd", [('B', 0, 0), ('@', 2, 2)])
  expect_same_as_world(school_of(plan))
}

test "the timetable is what the world does, with many rings at once" {
  expect_same_as_world(BuiltIn.corridor.plan().school)
}

test "the rings have settled only once the sound has got everywhere" {
  timetable = Timetable.new(school_of("BDDD@#"))
  wall = Spot { x: 5, y: 0 }
  expect Instant { timetable, now: 60 }.stuff(wall) == :hard
  expect Instant { timetable, now: 140 }.stuff(wall) == :jelly_wall and timetable.settled >= 140
}
