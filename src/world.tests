import ./plain_sound
import ./samples { Mark, draw_plan, school_of }

type DoorNumber = Int where 1 <= it <= 3

fn world_of(plan: Str) -> World { World.new(school_of(plan)) }

test "every stroke softens a wall for the same time" {
  var world = world_of("B@#")
  for now in 0..400 {
    is_soft = 8 <= now % 80 < 32
    expect world.stuff(Spot { x: 2, y: 0 }) == if is_soft { :jelly_wall } else { :hard }
    world.tick()
  }
}

test "a ring softens floors, grilles and shut doors too, but nothing outside" {
  var world = world_of("B@:D\n=...")
  for _ in 0..12 { world.tick() }
  expect world.stuff(Spot { x: 0, y: 1 }) == :jelly_floor
  expect world.stuff(Spot { x: 2, y: 0 }) == :jelly_wall
  expect world.stuff(Spot { x: 3, y: 0 }) == :jelly_wall
  expect world.stuff(Spot { x: 1, y: 0 }) == :open and world.stuff(Spot { x: -1, y: 0 }) == :hard
}

test "a door swings open and shut" {
  var world = world_of("B@D")
  world.swing(1)
  expect world.stuff(Spot { x: 2, y: 0 }) == :open
  world.swing(1)
  expect world.stuff(Spot { x: 2, y: 0 }) == :hard
}

test "a door swings by itself, whichever others are open" (swings: List<DoorNumber>) {
  var world = world_of("B@dDd"), are_open = [true, false, true]
  for door in swings {
    world.swing(door)
    are_open[door - 1] = not are_open[door - 1]
    expect [2, 3, 4].map(x => world.is_open(Spot { x, y: 0 })) == are_open
  }
}

test "strokes that doors have held up all get through, one after another" {
  var world = world_of("BD.D.D@#")
  for now in 0..600 {
    is_soft = now >= 148 and (now - 148) % 80 < 24
    expect (world.stuff(Spot { x: 7, y: 0 }) == :jelly_wall) == is_soft
    expect world.rings.size <= 3
    world.tick()
  }
}

// The door is worked just before this tick.
data Swing { door: Door, tick: Int }

// Whether the sound finds a door open at a tick. A spring is a press of D, 60 ticks after the one
// that opened the door.
fn is_plainly_open(
  school: School,
  door: Door,
  swings: [Swing],
  has_springs: Bool,
  now: Int,
) -> Bool {
  var is_open = school.doors_left_open.has(door), shuts_at: Int? = none
  for tick in swings.filter(swing => swing.door == door).map(swing => swing.tick).sorted() {
    if tick > now { break }
    is_open = not is_open or (shuts_at is some(due) and due <= tick)
    shuts_at = if has_springs { tick + 60 } else { none }
  }

  is_open and not (shuts_at is some(due) and due <= now)
}

// Runs a school for some ticks, and compares each cell at each tick with what the plain search says
// of all the strokes so far. Without springs, doors stay open for as long as if they were held.
fn expect_plain_sound(plan: Str, swings: [Swing], has_springs: Bool, ticks: Int) {
  var world = world_of(plan)
  school = copy world.school
  marks = plan.lines().map(line => line.char_list())
  strokes = List.filled_by(ticks / 80 + 1, stroke => {
    plain_sound.arrivals(marks, 80 * stroke, (x, y, now) => {
      some(:door(door)) = school.tile(Spot { x, y }) else panic("it isn't a door")
      is_plainly_open(school, door, swings, has_springs, now)
    })
  })

  arrivals = List.filled_by(marks.size, y => {
    List.filled_by(marks[y].size, x => strokes.filter_map(stroke => stroke.get((x, y))))
  })

  for now in 1..=ticks {
    for swing in swings {
      if swing.tick == now { world.swing(swing.door) }
    }

    world.tick()
    if has_springs { world.spring_shut(none) }
    for y, row in arrivals {
      for x, times in row {
        latest = times.last_where(arrived => arrived <= now < arrived + 24)
        expect world.touch(Spot { x, y })?.ticks_ago == latest.map(arrived => now - arrived)
      }
    }
  }
}

type SwingTime = Int where 1 <= it <= 300

test "every stroke softens cells as a plain search says, whichever doors are worked" (
  cells: [[Mark; 8]; 2],
  swings: [(DoorNumber, SwingTime); 12],
) {
  plan = draw_plan(cells, "..DDDd#:", [('B', 0, 0), ('@', 7, 1)])
  for has_springs in [false, true] {
    expect_plain_sound(plan, swings.map(((door, tick)) => Swing { door, tick }), has_springs, 400)
  }
}

const plans = embed "plans/"

// The slowest stroke takes 696 ticks to reach its last cell.
test "strokes reach the far ends of the real schools, whether or not doors are worked" {
  set_time_limit(120s)
  plan = plans[each(0..plans.size)].1.utf8() else panic("a plan isn't text")
  (count, has_springs) = each((Size(0), true), (16, true), (16, false))
  swings = List.filled_by(count, n => Swing { door: n % 4 + 1, tick: 50 * n + 30 })
  expect_plain_sound(plan.trim_end(), swings, has_springs, 820)
}
