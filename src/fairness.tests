import ./samples { pit, plan_of, shed, shed_with_wall }

fn refusal_of(text: Str, work: Int = most_work) -> Fault? {
  _ = check(plan_of(text).school, work) catch Fault(fault) { return fault }
  none
}

fn dead_end(line: Int, column: Int, has_door: Bool = false) -> Fault {
  Fault { problem: :dead_end(has_door), at: Spot { x: column - 1, y: line - 1 } }
}

test "the shed's time to beat is no slower than running straight there" {
  expect check(plan_of(shed).school).ticks <= 33
  expect check(plan_of(shed_with_wall(":#")).school).ticks <= 37
}

test "a wall that's two thick leaves no way out" {
  expect refusal_of(shed_with_wall("##")) == Fault { problem: :no_way_out(false) }
}

test "a deep shaft is a dead end, unless the jelly bounces you out or you can't fall in" {
  expect refusal_of(pit(10)) == dead_end(13, 7)
  expect refusal_of(pit(4)) is none
  expect refusal_of(pit(10).replace("G\n======.", "G\n=======")) is none
}

test "places that lead only to one another are a dead end" {
  expect refusal_of(pit(10).replace("==.=", "...="))
      is some(Fault { problem: :dead_end(false), at })
    and at?.y == 12
}

// The gate is a step away, and the wall before the shaft is first soft at tick 232.
test "a dead end is found even if it opens long after the first escape" {
  expect refusal_of("BDDDDDG@#.\n{"=========.\n".repeat(3)}") == dead_end(4, 10, has_door: true)
}

test "a start in mid-air can have a way out that's gone once you've landed" {
  expect refusal_of("@G=B\n.===\n.===\n.===\n====") == dead_end(4, 1)
}

test "a place behind the gate doesn't matter" {
  expect refusal_of("B@G.\n===.\n===.\n===.") is none
}

test "a shaft under the gate doesn't matter" {
  expect check(plan_of("B@..G\n====.\n====.\n====.").school).ticks == 7
}

test "a plan that needs more work than is allowed is too intricate" {
  expect check(plan_of(shed).school, work: 5000) fails Fault { problem: :too_intricate, at: none }
  expect check(plan_of(shed).school, work: 50_000) == check(plan_of(shed).school)
}

// Each plan is refused whatever mark takes the place of its `?`, which is out of the pupil's reach.
test "just the refusals that a door might change say that none was worked" {
  (plan, work, depends_on_doors) = each(
    (Text("B@##G?"), most_work, true),
    ("B@G?", 0, false),
    ("@G=B\n.===\n.==?\n.===\n====", most_work, true),
    ("B@.?", most_work, false),
    ("B@XG?", most_work, false),
    ("B@GD?\n===d=", most_work, false),
  )
  mark = each(".", "#", ":", "=", "D", "d")
  words = refusal_of(plan.replace("?", mark), work)?.describe() else panic("it's accepted")
  expect words.ends_with(" (it never works a door)") == (depends_on_doors and mark is "D" | "d")
}
