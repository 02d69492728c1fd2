type DoorNumber = Int where 1 <= it <= 3

fn world_of(plan: Str) -> World { World.new(Frozen.of(School.parse(plan))) }

test "every stroke softens a wall for the same time" {
  var world = world_of("B@#")
  for now in 0..400 {
    is_soft = 8 <= now % 80 < 32
    expect world.stuff(Spot { x: 2, y: 0 }) == if is_soft { :jelly_wall } else { :hard }
    world.tick()
  }
}

test "a ring softens floors, grilles and shut doors too, but nothing outside" {
  var world = world_of("B@:D\n=...")
  for _ in 0..12 { world.tick() }
  expect world.stuff(Spot { x: 0, y: 1 }) == :jelly_floor
  expect world.stuff(Spot { x: 2, y: 0 }) == :jelly_wall
  expect world.stuff(Spot { x: 3, y: 0 }) == :jelly_wall
  expect world.stuff(Spot { x: 1, y: 0 }) == :open and world.stuff(Spot { x: -1, y: 0 }) == :hard
}

test "a door swings open and shut" {
  var world = world_of("B@D")
  world.swing(1)
  expect world.stuff(Spot { x: 2, y: 0 }) == :open
  world.swing(1)
  expect world.stuff(Spot { x: 2, y: 0 }) == :hard
}

test "a door swings by itself, whichever others are open" (swings: List<DoorNumber>) {
  var world = world_of("B@dDd"), are_open = [true, false, true]
  for door in swings {
    world.swing(door)
    are_open[door - 1] = not are_open[door - 1]
    expect [2, 3, 4].map(x => world.is_open(Spot { x, y: 0 })) == are_open
  }
}

test "strokes that doors have held up all get through, one after another" {
  var world = world_of("BD.D.D@#")
  for now in 0..600 {
    is_soft = now >= 148 and (now - 148) % 80 < 24
    expect (world.stuff(Spot { x: 7, y: 0 }) == :jelly_wall) == is_soft
    expect world.rings.size <= 3
    world.tick()
  }
}
