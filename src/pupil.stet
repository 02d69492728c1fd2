// The player's body, which fills one cell, and how it moves.
import ./grid { Spot, Unit, Way }
import ./ring { ticks_per_cell }
import ./world { Surroundings }

// Distances are in twentieths of a cell, and speeds in those per tick. No speed is over a cell per
// tick, so nothing can be skipped over.
const cell = 20
const run_speed = 8
const squeeze_speed = 3
const jump_speed = 9     // clears two cells
const bounce_speed = 15  // clears six
const fall_speed = 15

// A jump still counts if it's this many ticks late off a ledge, or early for a landing.
const grace_ticks = 3

type Offset = Int where 0 <= it < cell
type Speed = Int where -cell <= it <= cell
pub type Rise = Int where -fall_speed <= it <= bounce_speed
type LaunchSpeed = Int where jump_speed <= it <= bounce_speed
type Grace = Int where 0 <= it <= grace_ticks + 1

// `heading` is -1 for left and 1 for right.
pub data Controls { heading: Unit = 0, jumps: Bool = false }

pub type Pupil {
  pub readonly at: Spot,
  // While the pupil is inside a wall, this is the last open cell that they were in.
  pub readonly entered_from: Spot? = none,
  across: Offset = cell / 2,  // from the cell's left edge
  height: Offset = 0,         // from its bottom
  pub readonly rise: Rise = 0,
  footing: Grace = 0,                      // ticks left in which a jump is possible
  launch_speed: LaunchSpeed = jump_speed,  // how fast that jump would be
  wish: Grace = 0,                         // ticks left in which one is wanted
}

pub fn Pupil.new(at: Spot) -> Pupil { Pupil { at } }

// Pupils in one cell share this number if they're in the same quarter of it, are rising about as
// fast, and can both still jump or both can't. With whole cells, a search misses many ways out.
pub fn Pupil.rough_pose(self) -> u8 {
  quarter = 2 * (2 * @height / cell) + 2 * @across / cell
  u8(8 * ((@rise + fall_speed + 1) / 4) + 2 * quarter + Int(@footing > 1))
}

pub fn Pupil.is_standing(self, world: any Surroundings) -> Bool {
  claim if world.is_open(@at) { result == (is_on_top(self, world) and @rise <= 0) }

  @height == 0 and @rise <= 0 and not world.is_open(@at.step(:down))
}

// The pupil is in the open, or else in a wall, with an open cell on the same row to go back to.
pub spec fn has_room(pupil: Pupil, world: any Surroundings) -> Bool {
  side = pupil.entered_from else return world.is_open(pupil.at)
  world.is_open(side)
    and side.y == pupil.at.y
    and not world.is_open(pupil.at)
    and not world.is_floor(pupil.at)
}

pub fn Pupil.is_caught(self, world: any Surroundings) -> Bool { world.stuff(@at) == :hard }

// How far the pupil is to the right and downward, in twentieths of a cell.
spec fn exact_x(pupil: Pupil) -> Int { 20 * pupil.at.x + pupil.across }
spec fn exact_y(pupil: Pupil) -> Int { 20 * pupil.at.y - pupil.height }

spec fn wants_to_jump(pupil: Pupil, controls: Controls) -> Bool { controls.jumps or pupil.wish > 1 }

// Whether the pupil begins a tick off the ground, or by leaving it, and not in a wall.
spec fn is_airborne(pupil: Pupil, world: any Surroundings, controls: Controls) -> Bool {
  world.is_open(pupil.at) and (not pupil.is_standing(world) or wants_to_jump(pupil, controls))
}

// The way of the ring that the pupil is in, unless they stay on their feet.
spec fn carried(pupil: Pupil, world: any Surroundings, controls: Controls) -> Way? {
  if is_airborne(pupil, world, controls) { world.touch(pupil.at)?.way } else { none }
}

// How far a ring goes in a tick, across and down. It takes 4 ticks over a cell of 20, or 6
// diagonally, as in sound.stet.
spec fn ring_velocity(going: Way?) -> (Int, Int) {
  way = going else return (0, 0)
  ticks = if way.dx == 0 or way.dy == 0 { 4 } else { 6 }
  (20 * way.dx / ticks, 20 * way.dy / ticks)
}

spec fn is_on_top(pupil: Pupil, world: any Surroundings) -> Bool {
  world.is_open(pupil.at) and pupil.height == 0 and not world.is_open(pupil.at.step(:down))
}

spec fn is_on_jelly(pupil: Pupil, world: any Surroundings) -> Bool {
  world.stuff(Spot { x: pupil.at.x, y: pupil.at.y + 1 }) is :jelly_floor | :jelly_wall
}

// How fast the pupil goes up in a tick, apart from any ring.
spec fn own_rise(pupil: Pupil, world: any Surroundings, controls: Controls) -> Int {
  if not wants_to_jump(pupil, controls) { return pupil.rise }
  if pupil.is_standing(world) {
    return if is_on_jelly(pupil, world) { 15 } else { 9 }
  }

  if pupil.footing > 1 { pupil.launch_speed } else { pupil.rise }
}

spec fn is_open_at(to_x: Int, y: Int, world: any Surroundings) -> Bool {
  every x: Int {
    if 20 * x <= to_x < 20 * x + 20 { world.is_open(Spot { x, y }) }
  }
}

spec fn is_open_at_height(x: Int, to_y: Int, world: any Surroundings) -> Bool {
  every y: Int {
    if 20 * y - 20 < to_y <= 20 * y { world.is_open(Spot { x, y }) }
  }
}

// Whether a step's move across took the pupil into a gate.
spec fn has_crossed_gate(before: Pupil, after: Pupil, world: any Surroundings) -> Bool {
  after.at.x != before.at.x and world.is_gate(Spot { x: after.at.x, y: before.at.y })
}

// Moves on by one tick.
pub fn Pupil.step(edit self, world: any Surroundings, controls: Controls) {
  proved require has_room(self, world)

  claim has_room(self, world) and world.stuff(@at) != :hard

  // A wall that hardens puts the pupil back where they came in.
  claim if world.stuff(old @at) == :hard { some(@at) == old @entered_from }
  claim if not world.is_open(@at) {
    @entered_from == if world.is_open(old @at) { some(old @at) } else { old @entered_from }
  }

  // Otherwise they move at most one cell across and then one up or down, through nothing hard.
  claim if world.stuff(old @at) != :hard {
    -1 <= @at.x - old @at.x <= 1
      and -1 <= @at.y - old @at.y <= 1
      and world.stuff(Spot { x: @at.x, y: old @at.y }) != :hard
  }

  // A move across into a gate is the last, so a step that gets into a gate ends there.
  claim if has_crossed_gate(old self, self, world) { @at.y == old @at.y }

  // Nothing solid is ever passed upward or downward, even when it's jelly.
  claim if @at.y != old @at.y {
    world.is_open(Spot { x: @at.x, y: old @at.y }) and world.is_open(@at)
  }

  // A ring adds its own speed to the pupil's, whichever way it's going. Across, that's whenever it
  // takes them somewhere open.
  spec carry = ring_velocity(carried(old self, world, controls))
  spec to_x = exact_x(old self) + 8 * controls.heading + carry.0
  claim if world.is_open(old @at) and is_open_at(to_x, old @at.y, world) { exact_x(self) == to_x }

  // Up and down it's the same, from a jump's first tick, unless they push into a wall or are out.
  spec was_airborne = is_airborne(old self, world, controls)
  spec speed = own_rise(old self, world, controls)
  spec to_y = exact_y(old self) - speed + carry.1
  claim if was_airborne and world.is_open(@at) and is_open_at_height(@at.x, to_y, world) {
    exact_y(self) == to_y or has_crossed_gate(old self, self, world)
  }

  // However a flight gets to the top of something solid, jelly bounces it and anything else ends
  // it, unless they're out.
  claim if was_airborne and is_on_top(self, world) and (speed <= 0 or @rise <= 0) {
    @rise == (if is_on_jelly(self, world) { 15 } else { 0 })
      or has_crossed_gate(old self, self, world)
  }

  if @entered_from is some(side) {
    if @is_caught(world) {
      self = Pupil.new(side)
    } else {
      @move_across(world, controls.heading, controls.heading * squeeze_speed)
    }

    return
  }

  @take_off(world, controls.jumps)

  // A jump leaves the ground at once, so the ring carries it from its first tick.
  prove @is_standing(world)
    == ((old self).is_standing(world) and not wants_to_jump(old self, controls))

  is_in_air = not @is_standing(world)
  (drift_x, drift_y) = @drift(world)
  from_x = @at.x  // The search is quicker if only a new cell is tested for a gate.
  @move_across(world, controls.heading, controls.heading * run_speed + drift_x)
  if @at.x != from_x and world.is_gate(@at) { return }

  if @entered_from is not none {
    // The jelly grips whoever is in it, so they don't fall.
    (@rise, @footing, @wish) = (0, 0, 0)
  } else if is_in_air or not @is_standing(world) {
    // Someone who comes in level with a ledge still has to land on it.
    @fly(world, @rise - drift_y)
  }
}

// How fast a ring is carrying the pupil, across and down. It can't shift anyone who has their feet
// down.
fn Pupil.drift(self, world: any Surroundings) -> (Speed, Speed) {
  if @is_standing(world) { return (0, 0) }
  touch = world.touch(@at) else return (0, 0)
  speed = cell / ticks_per_cell(touch.way)
  (touch.way.dx * speed, touch.way.dy * speed)
}

fn Pupil.is_over_jelly(self, world: any Surroundings) -> Bool {
  world.stuff(@at.step(:down)) is :jelly_floor | :jelly_wall
}

fn Pupil.take_off(edit self, world: any Surroundings, jumps: Bool) {
  if @is_standing(world) {
    @footing = grace_ticks + 1
    @launch_speed = if @is_over_jelly(world) { bounce_speed } else { jump_speed }
  } else {
    @footing = max(@footing - 1, 0)
  }

  @wish = if jumps { grace_ticks + 1 } else { max(@wish - 1, 0) }
  if @footing > 0 and @wish > 0 { (@rise, @footing, @wish) = (@launch_speed, 0, 0) }
}

// It takes a push to get into a wall, so a ring can't carry anyone into one.
fn Pupil.move_across(edit self, world: any Surroundings, heading: Unit, speed: Speed) {
  claim if is_open_at(exact_x(old self) + speed, old @at.y, world) {
    exact_x(self) == exact_x(old self) + speed
  }

  across = @across + speed
  next = @at.step(if speed > 0 { :right } else { :left })
  if 0 <= across < cell {
    @across = across
  } else if world.is_open(next) {
    (@at, @across, @entered_from) = (next, across.floor_mod(cell), none)
  } else if world.stuff(next) == :jelly_wall and heading != 0 {
    @entered_from = @entered_from else @at
    (@at, @across) = (next, if speed > 0 { 0 } else { cell - 1 })
  } else {
    @across = across.clamp(0, cell - 1)
  }
}

fn Pupil.fly(edit self, world: any Surroundings, climb: Speed) {
  height = @height + climb
  next = @at.step(if height > 0 { :up } else { :down })
  @rise = max(@rise - 1, -fall_speed)
  if 0 <= height < cell {
    @height = height
  } else if world.is_open(next) {
    (@at, @height) = (next, height.floor_mod(cell))
  } else {
    (@height, @rise) = (height.clamp(0, cell - 1), 0)
  }

  @land(world)
}

// Ends a flight, if it has brought the pupil to the top of something solid.
pub fn Pupil.land(edit self, world: any Surroundings) {
  claim identical(self, Pupil { ..old self, rise: @rise, footing: @footing })
  claim if world.is_open(@at) and (old self).is_standing(world) {
    @rise == if is_on_jelly(self, world) { 15 } else { 0 }
  }

  claim (old self).is_standing(world) or identical(self, old self)

  if @is_standing(world) {
    (@rise, @footing) = (if @is_over_jelly(world) { bounce_speed } else { 0 }, 0)
  }
}
