import ./samples { Mark, draw_plan, school_of }

pub const run = Controls { heading: 1 }

pub fn attempt_at(plan: Str) -> Attempt { Attempt.new(school_of(plan)) }

test "reaching the gate is an escape, and the trail shows the way there" {
  var attempt = attempt_at("B@.G")
  while not attempt.has_escaped() { attempt.tick(run) }
  expect attempt.world.now == 4 and attempt.trail.map(spot => spot.x) == [1, 1, 2, 2, 3]
}

test "the nearest door within three cells can be worked, but not through a wall" {
  expect attempt_at("B@..D").door_in_reach() == 1
  expect attempt_at("B@...D").door_in_reach() is none
  expect attempt_at("B@#D").door_in_reach() is none
  expect attempt_at("BD.@d").door_in_reach() == 2
  expect attempt_at("BD@.d").door_in_reach() == 1
}

test "a door is worked only across open air, on either side" {
  mark = each(".", ":", "#", "=", "G")
  gap = each(mark, "{mark}.", ".{mark}")
  var attempt = attempt_at(each("B@{gap}D", "D{gap}@B"))
  expect (attempt.door_in_reach() == 1) == (mark == ".")
  attempt.swing_door()
  expect attempt.world.open_doors.has(1) == (mark == ".")
}

test "a door can't be shut from its doorway, or from the wall beside it" {
  var attempt = attempt_at("B@d:.")
  for x in [2, 3] {
    while attempt.pupil.at.x < x { attempt.tick(run) }
    attempt.swing_door()
    expect attempt.world.open_doors.has(1)
  }
}

test "opening a door brings the ring through sooner, and shutting one holds it back" {
  (plan, swings, ticks) =
    each(("BD@#", false, 52), ("BD@#", true, 12), ("Bd@#", false, 12), ("Bd@#", true, 52))
  var attempt = attempt_at(plan)
  if swings { attempt.swing_door() }
  while attempt.world.stuff(Spot { x: 3, y: 0 }) == :hard { attempt.tick(Controls {}) }
  expect attempt.world.now == ticks
}

pub type Ticks = Int where 1 <= it <= 30
pub data Move { controls: Controls, swings: Bool, ticks: Ticks }

test "in any school, a wall only ever puts the pupil back where they came in" (
  cells: [[Mark; 7]; 3],
  moves: [Move; 12],
) {
  var attempt = attempt_at(draw_plan(cells, "...#:=Dd", [('B', 0, 0), ('@', 2, 2)]))
  var last_open = attempt.pupil.at
  for move in moves {
    if move.swings { attempt.swing_door() }
    for _ in 0..move.ticks {
      was = attempt.pupil.at
      attempt.tick(move.controls)
      at = attempt.pupil.at
      if attempt.caught_at == attempt.world.now {
        expect at == last_open
      } else {
        expect (at.x - was.x).abs() <= 1 and (at.y - was.y).abs() <= 1
      }

      expect attempt.world.stuff(at) is :open | :jelly_wall
      if attempt.world.is_open(at) { last_open = at }
    }
  }
}

test "sound gets past a shut door or a wall that meets another only at a corner" {
  (plan, ticks) = each(("B..#......\n..@.?....G", 44), ("B...#.....\n..@.D....G", 80))
  var attempt = attempt_at("{plan.replace("?", each("D", "#"))}\n==========")
  while attempt.world.stuff(Spot { x: 9, y: 2 }) == :hard { attempt.tick(Controls {}) }
  expect attempt.world.now == ticks
}
