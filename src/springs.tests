// When a door swings shut by itself, and what that does to the sound and the pupil.
import ./attempt { Attempt, Move, attempt_at, run }
import ./grid { Spot }
import ./keyboard { down, right }
import ./player { Player }
import ./pupil { Controls }
import ./samples { Mark, draw_plan, porch, school_of }
import ./school { Door }
import ./times { seconds }
import ./world { World }

fn shows_open_door(screen: Str) -> Bool { screen.contains("D shuts the door.") }
fn shows_shut_door(screen: Str) -> Bool { screen.contains("D opens the door.") }

// Returns the next two times at which the floor under the porch's gate softens.
fn Player.last_floor_softens(edit self) -> List<Text> {
  var times = List<Text>()
  while times.size < 2 {
    @wait(1)
    world = @attempt().world
    if world.touch(Spot { x: 9, y: 2 })?.ticks_ago == 0 { times.push(seconds(world.now)) }
  }

  times
}

test "a door swings shut 3 seconds after it's opened, and holds the next ring" {
  var player = Player.at(porch)
  player.type_keys("d")
  open = player.screen_at(59)
  expect ["time   2.95s", "┆┆"].all(words => open.contains(words)) and shows_open_door(open)
  shut = player.screen_at(60)
  expect ["time   3.00s", "▐▌"].all(words => shut.contains(words)) and shows_shut_door(shut)

  player = Player.at(porch)
  player.type_keys("d")
  expect player.last_floor_softens() == ["2.00s", "8.00s"]
}

test "a door that has swung shut has to be squeezed through, or opened again" {
  (keys, keys_at, run_at, time) =
    each(("", 20, 20, "1.85s"), ("", 60, 60, "5.75s"), ("d", 60, 64, "4.05s"))
  var player = Player.at(porch)
  player.type_keys("d")
  player.type_keys(keys, at: keys_at)
  player.type_keys(right, at: run_at)
  expect player.screen_at(120).contains("Out in {time}")
}

test "opening a door again gives it a whole new 3 seconds, even if it was propped" {
  (plan, first_key) = each((Text(porch), "d"), (porch.replace("D", "d"), down))
  var player = Player.at(plan)
  player.type_keys(first_key)
  player.type_keys("d", at: 20)
  player.type_keys("d", at: 40)
  expect shows_open_door(player.screen_at(60)) and shows_open_door(player.screen_at(99))
  expect shows_shut_door(player.screen_at(100))
}

test "a door that I shut first stays shut" {
  var player = Player.at(porch)
  player.type_keys("d")
  player.type_keys("d", at: 20)
  expect shows_shut_door(player.screen())
  for now in 21..=200 { expect shows_shut_door(player.screen_at(now)) }
}

test "a ring gets through a door if it's there by the tick that the door swings shut" {
  (opened, times) = each((37, ["3.00s", "8.00s"]), (38, ["3.05s", "6.00s"]))
  var player = Player.at(porch)
  player.type_keys(down)
  player.type_keys("d", at: opened)
  expect player.last_floor_softens() == times.map(time => Text(time))
}

test "a door that's drawn open is propped, and R props it again" {
  var player = Player.at(porch.replace("D", "d"))
  player.type_keys(down)
  expect shows_open_door(player.screen_at(200))

  // R comes while the count is running, or after the door has swung shut.
  player.type_keys("r{down}")
  player.type_keys("d", at: 20)
  player.type_keys("d", at: 40)
  player.type_keys("r{down}", at: each(50, 100))
  expect shows_open_door(player.screen())
  expect shows_open_door(player.screen_at(200))
}

test "a pause stops a door's count" {
  var player = Player.at(porch)
  player.type_keys("d")
  player.type_keys("p", at: 40)
  player.wait(100)
  expect player.screen().contains("time   2.00s")
  expect player.attempt().world.open_doors.has(1)
  player.type_keys("p")
  expect shows_open_door(player.screen_at(59)) and shows_shut_door(player.screen_at(60))
}

test "each door counts its own 3 seconds, however far off I am" {
  var player = Player.at("B.#.........#..\n..D.@.......D.G\n===============")
  for (keys, at) in [("d", 0), (right, 4), (down, 20), ("d", 24)] { player.type_keys(keys, at) }
  player.wait_until(25)
  expect player.attempt().pupil.at.x == 10
  for now in 26..100 {
    player.wait_until(now)
    doors = player.attempt().world.open_doors
    expect doors.has(1) == (now < 60) and doors.has(2) == (now < 84)
  }
}

test "a door in one of the four swings shut too" {
  var player = Player.new()
  player.type_keys("{down}{down}\r{right}")
  player.type_keys("{down}d", at: 5)
  expect shows_open_door(player.screen_at(64)) and shows_shut_door(player.screen_at(65))
}

fn World.wait(edit self, ticks: Int, held: Door? = none) {
  for _ in 0..ticks {
    @tick()
    @spring_shut(held)
  }
}

test "doors that are opened together spring shut together, and a propped one stays open" {
  var world = World.new(school_of("B@DDd"))
  for door in [Door(1), 2] { world.swing(door) }
  world.wait(59)
  expect world.open_doors == Set.of([1, 2, 3])
  world.wait(1)
  expect world.open_doors == Set.of([3])
}

test "a door that's held shuts as soon as it's let go, and doesn't keep another open" {
  var world = World.new(school_of("B@DD"))
  for door in [Door(1), 2] { world.swing(door) }
  world.wait(100, held: 1)
  expect world.open_doors == Set.of([1])
  world.wait(1)
  expect world.open_doors.is_empty()
}

fn Attempt.go_on(edit self, controls: Controls, until: Int) {
  while @world.now < until { @tick(controls) }
}

fn Attempt.is_open(self, door: Door) -> Bool { @world.open_doors.has(door) }

// Each plan has its door two cells to the right of the start, which is a run of 4 ticks.
fn in_doorway(plan: Str) -> Attempt {
  var attempt = attempt_at(plan)
  attempt.swing_door()
  attempt.go_on(run, until: 4)
  attempt
}

test "a door waits while the pupil is in its doorway, and shuts as they leave by either side" {
  var attempt = in_doorway(each("B@.D..", "B..D..\n.@.D.."))
  attempt.go_on(Controls {}, until: 200)
  controls = Controls { heading: each(-1, 1) }
  while attempt.pupil.at.x == 3 {
    expect attempt.is_open(1)
    attempt.tick(controls)
  }

  expect not attempt.is_open(1) and attempt.caught_at is none
}

// The bell is shut away, so that no ring carries the pupil out.
test "a jump within a tall doorway doesn't let the door go" {
  var attempt = in_doorway("B=.D.\n==.D.\n.@.D.")
  attempt.go_on(Controls { jumps: true }, until: 100)
  expect attempt.is_open(1) and attempt.trail.has(Spot { x: 3, y: 0 })
}

test "a pupil who gets to the doorway on the tick that it's due is in, and one tick later isn't" {
  (start, x) = each((56, 4), (57, 2))
  var attempt = attempt_at("B@.D.")
  attempt.swing_door()
  attempt.go_on(Controls {}, until: start)
  attempt.go_on(run, until: 70)
  expect attempt.pupil.at.x == x and not attempt.is_open(1)
}

// The wall is soft from tick 96 to 120.
test "a door waits while the pupil is in a wall that would put them back in its doorway" {
  var attempt = in_doorway("B@.D#.")
  attempt.go_on(Controls {}, until: 90)
  attempt.go_on(run, until: 97)
  expect attempt.pupil.at.x == 4 and attempt.is_open(1)

  var through = copy attempt
  through.go_on(run, until: 103)
  expect through.pupil.at.x == 5 and not through.is_open(1)

  attempt.go_on(Controls {}, until: 130)
  expect attempt.caught_at == 120 and attempt.pupil.at.x == 3 and attempt.is_open(1)
}

// The pupil opens the door, hops over it to a ledge, and runs back off that at tick 60. The sound
// makes the door jelly by then, unless a wall stops it.
test "a door that swings shut just under the pupil's feet is a landing" {
  (mark, rise) = each((".", 15), ("#", 0))
  air = "............"
  var attempt = attempt_at("{air}{mark}.....\n{air}{mark}.....\nB{air[1..]}{mark}@D=..")
  attempt.swing_door()
  attempt.tick(Controls { jumps: true })
  attempt.go_on(Controls {}, until: 3)
  attempt.go_on(run, until: 7)
  attempt.go_on(Controls {}, until: 59)
  expect attempt.pupil.at == Spot { x: 15, y: 1 } and attempt.is_open(1)

  attempt.tick(Controls { heading: -1 })
  expect attempt.pupil.at == Spot { x: 14, y: 1 } and attempt.pupil.rise == rise
}

// The model knows a door by its column, since each is as tall as the school.
test "in any row of doors, each shuts 60 ticks after it's opened, or once the pupil is clear" (
  cells: [Mark; 7],
  moves: [Move; 24],
) {
  row = draw_plan([cells], "...#:DDd", [('D', 2, 0), ('@', 3, 0)])
  var attempt = attempt_at("{row.replace("@", "B")}\n{row}")
  var are_open = row.char_list().map(mark => mark is '.' | '@' | 'd'), ticks_left = Map<Int, Int>()
  var last_open = 3
  for move in moves {
    if move.swings and attempt.door_in_reach() is some(door) {
      x = attempt.world.school.tiles.rows[0].find(:door(door)) else panic("it isn't there")
      are_open[x] = not are_open[x]
      ticks_left[x] = 60
      attempt.swing_door()
    }

    for _ in 0..move.ticks {
      attempt.tick(move.controls)
      if are_open[attempt.pupil.at.x] { last_open = attempt.pupil.at.x }
      for x in ticks_left.keys() {
        ticks_left[x] -= 1
        if ticks_left[x] <= 0 and x != last_open { are_open[x] = false }
      }

      for x, is_open in are_open { expect attempt.world.is_open(Spot { x, y: 1 }) == is_open }
      expect attempt.world.stuff(attempt.pupil.at) != :hard
    }
  }
}
