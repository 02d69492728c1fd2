import ./plain_sound
import ./samples { Mark, draw_plan, school_of }

// Returns a ring that has spread for this long, while nobody touched the doors.
fn ring_after(plan: Str, ticks: Int) -> Ring {
  school = school_of(plan)
  var ring = Ring.strike(school)
  for _ in 0..ticks { ring.spread(school, school.doors_left_open) }
  ring
}

// When the sound reaches each cell, or -1 if it never does.
fn arrivals(plan: Str) -> List<List<Int>> {
  ring_after(plan, 200).echoes.rows.map(row => row.map(echo => Int(echo?.arrived else -1)))
}

test "sound spreads evenly through the air" {
  expect arrivals("...@\n.B..\n....") == [[6, 4, 6, 10], [4, 0, 4, 8], [6, 4, 6, 10]]
}

test "walls and floors hear the sound and stop it, and grilles pass it on" {
  expect arrivals("@=B:.#.") == [[-1, 4, 0, 4, 8, 12, -1]]
}

test "a shut door delays the sound, and an open one doesn't" {
  expect arrivals("@dBD.D.") == [[8, 4, 0, 4, 48, 52, 96]]
}

test "sound goes round a shut door if that's quicker" {
  expect arrivals("BD@\n.#.\n...")[0] == [0, 4, 20]
}

test "opening a door lets out the sound that it holds" {
  school = school_of("BD@")
  var ring = ring_after("BD@", 10)
  for _ in 0..5 { ring.spread(school, Set.of([1])) }
  expect ring.touch(school.start)?.arrived == 15
}

test "a cell is soft for 24 ticks from when the sound reaches it" {
  age = each(0..40)
  expect (ring_after("B@#", age).touch(Spot { x: 2, y: 0 }) is not none) == (8 <= age < 32)
}

type SwingTime = Int where 1 <= it <= 120

const model_ticks = 240

// Every door is shut at first, and they all swing at each of `swings`.
test "cells soften as a plain search says" (cells: [[Mark; 6]; 3], swings: List<SwingTime>) {
  plan = draw_plan(cells, "..D#=:D.", [('B', 0, 0), ('@', 5, 2)])
  school = school_of(plan)
  marks = plan.lines().map(line => line.char_list())
  expected = plain_sound.arrivals(marks, 0, (_, _, now) => swings.count(at => at <= now) % 2 == 1)

  var ring = Ring.strike(school), has_faded = false
  for age in 1..model_ticks {
    are_open = swings.count(at => at <= age) % 2 == 1
    ring.spread(
      school,
      if are_open { Set.of(List.filled_by(19, door => Door(door))) } else { Set() },
    )
    has_faded = has_faded or ring.has_faded()
    for y in 0..3 {
      for x in 0..6 {
        is_soft = expected.get((x, y)) is some(arrived) and arrived <= age < arrived + 24
        expect (ring.touch(Spot { x, y }) is not none) == is_soft
        expect not (has_faded and is_soft)
      }
    }
  }
}

test "a ring fades 46 ticks after it reaches its last cell" {
  expect not ring_after("BD.D@", 96 + 45).has_faded() and ring_after("BD.D@", 96 + 46).has_faded()
}
