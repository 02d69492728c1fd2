import ./plain_sound

type DoorNumber = Int where 1 <= it <= 3

fn world_of(plan: Str) -> World { World.new(Frozen.of(School.parse(plan))) }

test "every stroke softens a wall for the same time" {
  var world = world_of("B@#")
  for now in 0..400 {
    is_soft = 8 <= now % 80 < 32
    expect world.stuff(Spot { x: 2, y: 0 }) == if is_soft { :jelly_wall } else { :hard }
    world.tick()
  }
}

test "a ring softens floors, grilles and shut doors too, but nothing outside" {
  var world = world_of("B@:D\n=...")
  for _ in 0..12 { world.tick() }
  expect world.stuff(Spot { x: 0, y: 1 }) == :jelly_floor
  expect world.stuff(Spot { x: 2, y: 0 }) == :jelly_wall
  expect world.stuff(Spot { x: 3, y: 0 }) == :jelly_wall
  expect world.stuff(Spot { x: 1, y: 0 }) == :open and world.stuff(Spot { x: -1, y: 0 }) == :hard
}

test "a door swings open and shut" {
  var world = world_of("B@D")
  world.swing(1)
  expect world.stuff(Spot { x: 2, y: 0 }) == :open
  world.swing(1)
  expect world.stuff(Spot { x: 2, y: 0 }) == :hard
}

test "a door swings by itself, whichever others are open" (swings: List<DoorNumber>) {
  var world = world_of("B@dDd"), are_open = [true, false, true]
  for door in swings {
    world.swing(door)
    are_open[door - 1] = not are_open[door - 1]
    expect [2, 3, 4].map(x => world.is_open(Spot { x, y: 0 })) == are_open
  }
}

test "strokes that doors have held up all get through, one after another" {
  var world = world_of("BD.D.D@#")
  for now in 0..600 {
    is_soft = now >= 148 and (now - 148) % 80 < 24
    expect (world.stuff(Spot { x: 7, y: 0 }) == :jelly_wall) == is_soft
    expect world.rings.size <= 3
    world.tick()
  }
}

// The door is worked just before this tick.
data Swing { door: Door, tick: Int }

// Runs a school for some ticks, and compares each cell at each tick with what the plain search says
// of all the strokes so far.
fn expect_plain_sound(plan: Str, swings: [Swing], ticks: Int) {
  var world = world_of(plan)
  school = copy world.school
  marks = plan.lines().map(line => line.char_list())
  strokes = List.filled_by(ticks / 80 + 1, stroke => {
    plain_sound.arrivals(marks, 80 * stroke, (x, y, now) => {
      some(:door(door)) = school.tile(Spot { x, y }) else panic("it isn't a door")
      times_worked = swings.count(swing => swing.door == door and swing.tick <= now)
      school.doors_left_open.has(door) == (times_worked % 2 == 0)
    })
  })

  arrivals = List.filled_by(marks.size, y => {
    List.filled_by(marks[y].size, x => strokes.filter_map(stroke => stroke.get((x, y))))
  })

  for now in 1..=ticks {
    for swing in swings {
      if swing.tick == now { world.swing(swing.door) }
    }

    world.tick()
    for y, row in arrivals {
      for x, times in row {
        latest = times.last_where(arrived => arrived <= now < arrived + 24)
        expect world.touch(Spot { x, y })?.ticks_ago == latest.map(arrived => now - arrived)
      }
    }
  }
}

type Mark = Int where 0 <= it < 8
type SwingTime = Int where 1 <= it <= 300

test "every stroke softens cells as a plain search says, whichever doors are worked" (
  cells: [[Mark; 8]; 2],
  swings: [(DoorNumber, SwingTime); 12],
) {
  var marks = cells.map(row => row.map(mark => "..DDDd#:".char_list()[mark]))
  (marks[0][0], marks[1][7]) = ('B', '@')
  plan = marks.map(row => row.map(mark => "{mark}").join("")).join("\n")
  expect_plain_sound(plan, swings.map(((door, tick)) => Swing { door, tick }), 400)
}

const plans = embed "plans/"

// The slowest stroke takes 696 ticks to reach its last cell.
test "strokes reach the far ends of the real schools, whether or not doors are worked" {
  set_time_limit(120s)
  plan = plans[each(0..plans.size)].1.utf8() else panic("a plan isn't text")
  swings = List.filled_by(each(0, 16), n => Swing { door: n % 4 + 1, tick: 50 * n + 30 })
  expect_plain_sound(plan.trim_end(), swings, 820)
}
