import ./samples { Mark, draw_plan, school_of }

const run = Controls { heading: 1 }

fn attempt_at(plan: Str) -> Attempt { Attempt.new(school_of(plan)) }

test "reaching the gate is an escape, and the trail shows the way there" {
  var attempt = attempt_at("B@.G")
  while not attempt.has_escaped() { attempt.tick(run) }
  expect attempt.world.now == 4 and attempt.trail.map(spot => spot.x) == [1, 1, 2, 2, 3]
}

test "the nearest door within three cells can be worked, but not through a wall" {
  expect attempt_at("B@..D").door_in_reach() == 1
  expect attempt_at("B@...D").door_in_reach() is none
  expect attempt_at("B@#D").door_in_reach() is none
  expect attempt_at("BD.@d").door_in_reach() == 2
  expect attempt_at("BD@.d").door_in_reach() == 1
}

test "a door is worked only across open air, on either side" {
  mark = each(".", ":", "#", "=", "G")
  gap = each(mark, "{mark}.", ".{mark}")
  var attempt = attempt_at(each("B@{gap}D", "D{gap}@B"))
  expect (attempt.door_in_reach() == 1) == (mark == ".")
  attempt.swing_door()
  expect attempt.world.open_doors.has(1) == (mark == ".")
}

test "a door can't be shut from its doorway, or from the wall beside it" {
  var attempt = attempt_at("B@d:.")
  for x in [2, 3] {
    while attempt.pupil.at.x < x { attempt.tick(run) }
    attempt.swing_door()
    expect attempt.world.open_doors.has(1)
  }
}

test "opening a door brings the ring through sooner, and shutting one holds it back" {
  (plan, swings, ticks) =
    each(("BD@#", false, 52), ("BD@#", true, 12), ("Bd@#", false, 12), ("Bd@#", true, 52))
  var attempt = attempt_at(plan)
  if swings { attempt.swing_door() }
  while attempt.world.stuff(Spot { x: 3, y: 0 }) == :hard { attempt.tick(Controls {}) }
  expect attempt.world.now == ticks
}

fn Attempt.go_on(edit self, controls: Controls, until: Int) {
  while @world.now < until { @tick(controls) }
}

fn Attempt.is_open(self, door: Door) -> Bool { @world.open_doors.has(door) }

// Each plan has its door two cells to the right of the start, which is a run of 4 ticks.
fn in_doorway(plan: Str) -> Attempt {
  var attempt = attempt_at(plan)
  attempt.swing_door()
  attempt.go_on(run, until: 4)
  attempt
}

test "a door waits while the pupil is in its doorway, and shuts as they leave by either side" {
  var attempt = in_doorway(each("B@.D..", "B..D..\n.@.D.."))
  attempt.go_on(Controls {}, until: 200)
  controls = Controls { heading: each(-1, 1) }
  while attempt.pupil.at.x == 3 {
    expect attempt.is_open(1)
    attempt.tick(controls)
  }

  expect not attempt.is_open(1) and attempt.caught_at is none
}

// The bell is shut away, so that no ring carries the pupil out.
test "a jump within a tall doorway doesn't let the door go" {
  var attempt = in_doorway("B=.D.\n==.D.\n.@.D.")
  attempt.go_on(Controls { jumps: true }, until: 100)
  expect attempt.is_open(1) and attempt.trail.has(Spot { x: 3, y: 0 })
}

test "a pupil who gets to the doorway on the tick that it's due is in, and one tick later isn't" {
  (start, x) = each((56, 4), (57, 2))
  var attempt = attempt_at("B@.D.")
  attempt.swing_door()
  attempt.go_on(Controls {}, until: start)
  attempt.go_on(run, until: 70)
  expect attempt.pupil.at.x == x and not attempt.is_open(1)
}

// The wall is soft from tick 96 to 120.
test "a door waits while the pupil is in a wall that would put them back in its doorway" {
  var attempt = in_doorway("B@.D#.")
  attempt.go_on(Controls {}, until: 90)
  attempt.go_on(run, until: 97)
  expect attempt.pupil.at.x == 4 and attempt.is_open(1)

  var through = copy attempt
  through.go_on(run, until: 103)
  expect through.pupil.at.x == 5 and not through.is_open(1)

  attempt.go_on(Controls {}, until: 130)
  expect attempt.caught_at == 120 and attempt.pupil.at.x == 3 and attempt.is_open(1)
}

// The pupil opens the door, hops over it to a ledge, and runs back off that at tick 60. The sound
// makes the door jelly by then, unless a wall stops it.
test "a door that swings shut just under the pupil's feet is a landing" {
  (mark, rise) = each((".", 15), ("#", 0))
  air = "............"
  var attempt = attempt_at("{air}{mark}.....\n{air}{mark}.....\nB{air[1..]}{mark}@D=..")
  attempt.swing_door()
  attempt.tick(Controls { jumps: true })
  attempt.go_on(Controls {}, until: 3)
  attempt.go_on(run, until: 7)
  attempt.go_on(Controls {}, until: 59)
  expect attempt.pupil.at == Spot { x: 15, y: 1 } and attempt.is_open(1)

  attempt.tick(Controls { heading: -1 })
  expect attempt.pupil.at == Spot { x: 14, y: 1 } and attempt.pupil.rise == rise
}

type Ticks = Int where 1 <= it <= 30
data Move { controls: Controls, swings: Bool, ticks: Ticks }

test "in any school, a wall only ever puts the pupil back where they came in" (
  cells: [[Mark; 7]; 3],
  moves: [Move; 12],
) {
  var attempt = attempt_at(draw_plan(cells, "...#:=Dd", [('B', 0, 0), ('@', 2, 2)]))
  var last_open = attempt.pupil.at
  for move in moves {
    if move.swings { attempt.swing_door() }
    for _ in 0..move.ticks {
      was = attempt.pupil.at
      attempt.tick(move.controls)
      at = attempt.pupil.at
      if attempt.caught_at == attempt.world.now {
        expect at == last_open
      } else {
        expect (at.x - was.x).abs() <= 1 and (at.y - was.y).abs() <= 1
      }

      expect attempt.world.stuff(at) is :open | :jelly_wall
      if attempt.world.is_open(at) { last_open = at }
    }
  }
}

// The model knows a door by its column, since each is as tall as the school.
test "in any row of doors, each shuts 60 ticks after it's opened, or once the pupil is clear" (
  cells: [Mark; 7],
  moves: [Move; 24],
) {
  row = draw_plan([cells], "...#:DDd", [('D', 2, 0), ('@', 3, 0)])
  var attempt = attempt_at("{row.replace("@", "B")}\n{row}")
  var are_open = row.char_list().map(mark => mark is '.' | '@' | 'd'), ticks_left = Map<Int, Int>()
  var last_open = 3
  for move in moves {
    if move.swings and attempt.door_in_reach() is some(door) {
      x = attempt.world.school.tiles.rows[0].find(:door(door)) else panic("it isn't there")
      are_open[x] = not are_open[x]
      ticks_left[x] = 60
      attempt.swing_door()
    }

    for _ in 0..move.ticks {
      attempt.tick(move.controls)
      if are_open[attempt.pupil.at.x] { last_open = attempt.pupil.at.x }
      for x in ticks_left.keys() {
        ticks_left[x] -= 1
        if ticks_left[x] <= 0 and x != last_open { are_open[x] = false }
      }

      for x, is_open in are_open { expect attempt.world.is_open(Spot { x, y: 1 }) == is_open }
      expect attempt.world.stuff(attempt.pupil.at) != :hard
    }
  }
}

test "sound gets past a shut door or a wall that meets another only at a corner" {
  (plan, ticks) = each(("B..#......\n..@.?....G", 44), ("B...#.....\n..@.D....G", 80))
  var attempt = attempt_at("{plan.replace("?", each("D", "#"))}\n==========")
  while attempt.world.stuff(Spot { x: 9, y: 2 }) == :hard { attempt.tick(Controls {}) }
  expect attempt.world.now == ticks
}
