import ./ring { straight_ticks }
import ./samples { school_of }
import ./world { World }

const wait = Controls {}
const run = Controls { heading: 1 }
const jump = Controls { jumps: true }
const leap = Controls { heading: 1, jumps: true }

type Scene { world: World, pupil: Pupil }

fn Scene.new(rows: [Str]) -> Scene {
  school = school_of(rows.join("\n"))
  Scene { world: World.new(school), pupil: Pupil.new(school.start) }
}

// Returns where the pupil is after each tick.
fn Scene.play(edit self, controls: Controls, ticks: Int = 1) -> List<Spot> {
  var trail = List<Spot>()
  for _ in 0..ticks {
    @world.tick()
    @pupil.step(@world, controls)
    trail.push(@pupil.at)
  }

  trail
}

// The bell is walled up, so nothing here turns to jelly.
fn quiet_scene(rows: [Str]) -> Scene {
  width = rows[0].size
  var plan = ["B".pad_end(width, '='), "=".repeat(width), "=".repeat(width)].map(row => Text(row))
  for row in rows { plan.push(row) }
  Scene.new(plan.map(row => row[..]))
}

test "running covers eight cells in 20 ticks, and stops at a wall" {
  var scene = quiet_scene(["@..........#."])
  expect scene.play(run, 20).last()?.x == 8
  expect scene.play(run, 50).last()?.x == 10
  expect scene.play(Controls { heading: -1 }, 50).last()?.x == 0
}

test "a jump rises two cells, and comes down again" {
  var scene = quiet_scene([".", ".", ".", "@", "="])
  start = scene.pupil.at
  trail = scene.play(jump) + scene.play(wait, 20)
  expect trail.map(spot => start.y - spot.y).max() == 2
  expect scene.pupil.at == start and scene.pupil.is_standing(scene.world)
}

test "a ceiling cuts a jump short" {
  var scene = quiet_scene([".", "=", "@", "="])
  start = scene.pupil.at
  expect scene.play(jump, 40).all(spot => spot == start)
}

test "a jump gets onto a ledge two cells high, but not three" {
  var low = quiet_scene(["..", "..", ".=", "@="]), high = quiet_scene(["..", ".=", ".=", "@="])
  expect low.play(leap, 60).last()?.x == 1 and high.play(leap, 60).last()?.x == 0
}

test "a jump works for three ticks after running off a ledge" {
  late = each(1..=5)
  var scene = quiet_scene(["....", "....", "@...", "=...", "....", "...."])
  _ = scene.play(run, 1 + late) + scene.play(leap)
  expect (scene.pupil.rise > 0) == (late <= 3)
}

test "a jump that's pressed just before landing isn't lost" {
  var scene = quiet_scene([".", ".", ".", "@", "="])
  _ = scene.play(jump) + scene.play(wait, 16)
  expect not scene.pupil.is_standing(scene.world)
  _ = scene.play(jump) + scene.play(wait, 3)
  expect scene.pupil.rise > 0
}

// An empty hall, with its bell at the left end and the pupil ten cells from it. Each ring gets to
// the pupil 40 ticks after its stroke, and to the floor below at 42.
fn hall() -> Scene {
  air = ".".repeat(60)
  ground = "B.........@".pad_end(60, '.')
  Scene.new([air, air, air, air, air, air, air, air, ground, "=".repeat(60)])
}

test "a ring leaves alone someone who stands still" {
  var scene = hall()
  start = scene.pupil.at
  expect scene.play(wait, 200).all(spot => spot == start)
}

test "a jump off jelly rises six cells" {
  var scene = hall()
  _ = scene.play(wait, 44)
  trail = scene.play(jump) + scene.play(wait, 25)
  expect trail.map(spot => 8 - spot.y).max() == 6
}

test "landing on jelly bounces with no key pressed" {
  var scene = hall()
  _ = scene.play(wait, 32) + scene.play(jump)
  expect scene.play(wait, 40).map(spot => 8 - spot.y).max() == 6
}

// The bell is shut in under the far ledge, which is jelly from tick 6 to 29. With the shorter
// run-up, the jump is just level with that ledge as it gets there.
test "a jump that only just clears a gap bounces like any other" {
  run_up = each(2, 3)
  var scene = Scene.new(
    List.filled(7, "............"[..]) + [
      "@...........",
      "==.......===",
      ".........=B=",
    ]
  )
  _ = scene.play(run, run_up) + scene.play(leap) + scene.play(run, 19)
  expect scene.play(wait, 20).map(spot => 7 - spot.y).max() == 6
}

test "a jump that only just clears a gap doesn't hasten the next fall" {
  run_up = each(2, 3)
  var scene = quiet_scene(["...........", "...........", "@..........", "==.......=."])
  _ = scene.play(run, run_up) + scene.play(leap) + scene.play(run, 19)
  expect scene.pupil.is_standing(scene.world)
  while scene.pupil.at.x < 10 { _ = scene.play(run) }
  expect scene.pupil.rise == -1
}

test "a ring carries a jump along at its own speed" {
  var scene = hall()
  _ = scene.play(wait, 52) + scene.play(jump)
  expect scene.play(wait, 119).last()?.x == 10 + 120 / straight_ticks
}

test "a ring that's going up lifts a jump" {
  var scene = Scene.new([".", ".", ".", ".", ".", ".", ".", ".", ".", ".", ".", "@", ":", "B"])
  _ = scene.play(wait, 24) + scene.play(jump)
  expect scene.play(wait, 30).any(spot => 11 - spot.y > 6)
}

test "a ring carries a jump at its own speed, whichever way it's going" {
  way = each(Way.all)
  var rows = List.filled(9, Text("........."))
  rows[4] = "....B...."
  (x, y) = (4 + 2 * way.dx, 4 + 2 * way.dy)
  rows[y] = rows[y][..x] + "@" + rows[y][x + 1..]
  var scene = Scene.new(rows.map(row => row[..]))
  for _ in 0..12 { scene.world.tick() }
  scene.pupil.height = 10
  _ = scene.play(wait)

  // The ring's speed is measured, from how long it took over its last cell.
  [here, behind] = [2, 1].filter_map(n => {
    scene.world.touch(Spot { x: 4 + n * way.dx, y: 4 + n * way.dy })?.ticks_ago
  }) else panic("the ring isn't there")

  speed = 20 / (behind - here)
  expect (scene.pupil.across, scene.pupil.height) == (10 + speed * way.dx, 10 - speed * way.dy)
}

test "a ring that's going left carries a jump as far as one that's going right" {
  air = ".".repeat(60)
  ground = "@.........B".pad_start(60, '.')
  var scene = Scene.new([air, air, air, air, air, air, air, air, ground, "=".repeat(60)])
  _ = scene.play(wait, 52) + scene.play(jump)
  expect scene.play(wait, 119).last()?.x == 49 - 120 / straight_ticks
}

// The first stroke finds the doors shut, and comes round from the right at tick 82. The second
// finds them open, and comes from the left at tick 96.
test "where two rings overlap, the later stroke's carries" {
  (ticks, drift) = each((94, -5), (95, 5), (104, 5))
  var scene = Scene.new(["BD.D@.......", ".##########.", "............"])
  _ = scene.play(wait, 82)
  for door in [1, 2] { scene.world.swing(door) }
  _ = scene.play(wait, ticks - 82) + scene.play(jump)
  at = scene.pupil.at
  expect scene.world.rings.count(ring => ring.touch(at) is not none)
    == if drift > 0 { 2 } else { 1 }
  expect scene.pupil.across == 10 + drift
}

test "a runner outruns a ring" {
  var scene = hall()
  _ = scene.play(wait, 36)
  for _ in 0..100 {
    _ = scene.play(run)
    expect scene.world.touch(scene.pupil.at) is none
  }
}

test "a soft wall can be squeezed through" {
  var scene = Scene.new(["B@#."])
  expect scene.play(run, 16).map(spot => spot.x) == List.filled(7, 1) + List.filled(7, 2) + [3, 3]
}

test "a soft floor can't be squeezed into" {
  var scene = Scene.new(["B@=."])
  expect scene.play(run, 200).all(spot => spot.x == 1)
}

test "a wall that hardens puts the pupil back, even from nearly through" {
  (plan, heading, side) = each(("B.@#.", 1, 2), (".#@.B", -1, 2))
  var scene = Scene.new([plan])
  _ = scene.play(wait, 28) + scene.play(Controls { heading }, 7)
  expect scene.pupil.at.x == side + heading and scene.pupil.entered_from?.x == side
  _ = scene.play(wait)
  expect scene.pupil.at.x == side and scene.pupil.entered_from is none
}

test "from deep in a thick wall, the pupil is put back outside it" {
  var scene = Scene.new(["B@:::."])
  expect scene.play(run, 23).last()?.x == 4
  expect scene.play(wait, 17).map(spot => spot.x) == List.filled(16, 4) + [1]
}

test "someone who is put back can go through with the next ring" {
  var scene = Scene.new(["B@#."])
  _ = scene.play(wait, 26)
  expect scene.play(run, 10).last()?.x == 1 and scene.play(run, 60).last()?.x == 3
}

test "a ring doesn't carry anyone into a wall" {
  var scene = Scene.new(["...#", "...#", "B.@#", "===="])
  _ = scene.play(wait, 12)
  expect scene.play(jump, 100).all(spot => spot.x == 2)
}
