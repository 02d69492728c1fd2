import ./school { School }

const wait = Controls {}
const run = Controls { heading: 1 }
const jump = Controls { jumps: true }
const leap = Controls { heading: 1, jumps: true }

type Scene { world: World, pupil: Pupil }

fn Scene.new(rows: [Str]) -> Scene {
  school = Frozen.of(School.parse(rows.join("\n")))
  Scene { world: World.new(school), pupil: Pupil.new(school.start) }
}

// Returns where the pupil is after each tick.
fn Scene.play(edit self, controls: Controls, ticks: Int = 1) -> List<Spot> {
  var trail = List<Spot>()
  for _ in 0..ticks {
    @world.tick()
    @pupil.step(@world, controls)
    trail.push(@pupil.at)
  }

  trail
}

// The bell is walled up, so nothing here turns to jelly.
fn quiet_scene(rows: [Str]) -> Scene {
  width = rows[0].size
  var plan = ["B".pad_end(width, '='), "=".repeat(width), "=".repeat(width)].map(row => Text(row))
  for row in rows { plan.push(row) }
  Scene.new(plan.map(row => row[..]))
}

test "running covers eight cells in 20 ticks, and stops at a wall" {
  var scene = quiet_scene(["@..........#."])
  expect scene.play(run, 20).last()?.x == 8
  expect scene.play(run, 50).last()?.x == 10
  expect scene.play(Controls { heading: -1 }, 50).last()?.x == 0
}

test "a jump rises two cells, and comes down again" {
  var scene = quiet_scene([".", ".", ".", "@", "="])
  start = scene.pupil.at
  trail = scene.play(jump) + scene.play(wait, 20)
  expect trail.map(spot => start.y - spot.y).max() == 2
  expect scene.pupil.at == start and scene.pupil.is_standing(scene.world)
}

test "a ceiling cuts a jump short" {
  var scene = quiet_scene([".", "=", "@", "="])
  start = scene.pupil.at
  expect scene.play(jump, 40).all(spot => spot == start)
}

test "a jump gets onto a ledge two cells high, but not three" {
  var low = quiet_scene(["..", "..", ".=", "@="]), high = quiet_scene(["..", ".=", ".=", "@="])
  expect low.play(leap, 60).last()?.x == 1 and high.play(leap, 60).last()?.x == 0
}

test "a jump works for three ticks after running off a ledge" {
  late = each(1..=5)
  var scene = quiet_scene(["....", "....", "@...", "=...", "....", "...."])
  _ = scene.play(run, 1 + late) + scene.play(leap)
  expect (scene.pupil.rise > 0) == (late <= 3)
}

test "a jump that's pressed just before landing isn't lost" {
  var scene = quiet_scene([".", ".", ".", "@", "="])
  _ = scene.play(jump) + scene.play(wait, 16)
  expect not scene.pupil.is_standing(scene.world)
  _ = scene.play(jump) + scene.play(wait, 3)
  expect scene.pupil.rise > 0
}
