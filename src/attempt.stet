// One run for the gate: the pupil in the world, and where they've been.
import ./grid { Spot }
import ./pupil { Controls, Pupil, has_room }
import ./school { Door, School }
import ./world { World }

// How many cells away a door can be worked from.
const reach = 3

// -1 is left, and 1 is right.
type Side = Int where it == -1 or it == 1

pub type Attempt {
  pub readonly world: World,
  pub readonly pupil: Pupil,
  pub readonly trail: List<Spot>,        // where the pupil was at each tick, from 0
  pub readonly caught_at: Size? = none,  // the last tick at which a wall put them back
  pub facing: Side = -1,                 // the way of the last arrow, even if the pupil has stopped
}
  // The pupil is never inside anything hard, and has somewhere to be put back to.
  claim @world.stuff(@pupil.at) != :hard and has_room(@pupil, @world)
  claim @world.school.tile(@pupil.at) is some(tile) and tile != :floor

  claim @trail.size == @world.now + 1 and @trail.last() == @pupil.at

pub fn Attempt.new(school: Frozen<School>) -> Attempt {
  claim identical(result.world.school, school) and result.trail == [school.start]

  Attempt { world: World.new(school), pupil: Pupil.new(school.start), trail: [school.start] }
}

pub fn Attempt.has_escaped(self) -> Bool { @world.school.tile(@pupil.at) == :gate }

// Whether the pupil is in a doorway, or in a wall that would put them back there.
spec fn is_in_way(attempt: Attempt, door: Door) -> Bool {
  (school, pupil) = (attempt.world.school, attempt.pupil)
  school.tile(pupil.at) == :door(door)
    or (pupil.entered_from is some(side) and school.tile(side) == :door(door))
}

// What a tick does to the doors. None opens. One shuts if and only if it was opened 60 ticks ago or
// more, and the pupil is out of its way. The others' counts run on.
pub spec fn have_doors_sprung(before: Attempt, after: Attempt) -> Bool {
  every door: Door {
    opened = before.world.opened_at.get(door)
    shuts = opened is some(then) and after.world.now >= then + 60 and not is_in_way(after, door)
    after.world.open_doors.has(door) == (before.world.open_doors.has(door) and not shuts)
      and after.world.opened_at.get(door) == if shuts { none } else { opened }
  }
}

// Whether a cell was hard when the pupil took their step from one tick to the next. The rings had
// moved on by then, and no door had swung shut.
spec fn was_hard(before: World, after: World, spot: Spot) -> Bool {
  not before.is_open(spot) and after.touch(spot) is none
}

pub fn Attempt.tick(edit self, controls: Controls) {
  require not @has_escaped()

  claim @trail == old @trail + [@pupil.at]
  claim identical(@world.school, old @world.school)
  claim identical(@world.door_log, old @world.door_log + [old @world.open_doors])

  claim have_doors_sprung(old self, self)

  // So a door that swings shut has been open to the sound for all of the last 60 ticks.
  claim every door in old @world.open_doors {
    @world.open_doors.has(door)
      or (@world.now >= 60
        and every tick in @world.now - 59..=@world.now { @world.door_log[tick].has(door) })
  }

  // Being caught costs nothing but time: the run goes on, from the side that the pupil came in by.
  claim if was_hard(old @world, @world, old @pupil.at) {
    some(@pupil.at) == old @pupil.entered_from
  }

  // Otherwise they go no further than the next cell, so they can't skip over anything.
  claim if not was_hard(old @world, @world, old @pupil.at) {
    -1 <= @pupil.at.x - old @pupil.at.x <= 1
      and -1 <= @pupil.at.y - old @pupil.at.y <= 1
      and not was_hard(old @world, @world, Spot { x: @pupil.at.x, y: old @pupil.at.y })
  }

  // A step goes across, and then up or down. The first gate on that way is where the run ends.
  claim if @world.school.tile(Spot { x: @pupil.at.x, y: old @pupil.at.y }) == :gate {
    @has_escaped() and @pupil.at.y == old @pupil.at.y
  } else {
    @has_escaped() == (@world.school.tile(@pupil.at) == :gate)
  }

  // In a wall, the cell to go back to is the last open one.
  claim if not @world.is_open(@pupil.at) {
    @pupil.entered_from
      == if (old @world).is_open(old @pupil.at) {
        some(old @pupil.at)
      } else {
        old @pupil.entered_from
      }
  }

  // A door that shuts just under their feet ends their fall, and they stay on it only if it's hard.
  claim if @pupil.entered_from is none and @pupil.is_standing(@world) {
    below = @pupil.at.step(:down)
    not (old @world).is_open(below) or (@world.stuff(below) == :hard and @pupil.rise == 0)
  }

  // The pupil takes just one step, by these controls, once the rings have moved on.
  claim Pupil.step.calls.size == 1
  claim before Pupil.step<World>(pupil, world, given) {
    identical(pupil, old @pupil) and world.now == old @world.now + 1 and given == controls
  }

  @world.tick()
  if @pupil.is_caught(@world) { @caught_at = @world.now }
  @pupil.step(@world, controls)
  @trail.push(@pupil.at)

  // A door may shut just under the feet of someone who's falling.
  is_in_air = @pupil.entered_from is none and not @pupil.is_standing(@world)
  @world.spring_shut(held: @door_held())
  if is_in_air { @pupil.land(@world) }
}

// A door waits rather than shut on the pupil, or on the cell that they'd be put back to.
fn Attempt.door_held(self) -> Door? {
  if @world.school.tile(@pupil.entered_from else @pupil.at) is some(:door(door)) {
    door
  } else {
    none
  }
}

// Whether this door is in column x of the pupil's row, within three cells, with only air between.
spec fn is_across_air(attempt: Attempt, door: Door, x: Int) -> Bool {
  (tiles, at) = (attempt.world.school.tiles, attempt.pupil.at)
  1 <= (x - at.x).abs() <= 3
    and tiles.at(x, at.y) == :door(door)
    and every between in min(x, at.x) + 1..max(x, at.x) { tiles.at(between, at.y) == :air }
}

// Whether column x is nearer to the pupil than another, or is as near and is the one that they
// face.
spec fn comes_before(attempt: Attempt, x: Int, other: Int) -> Bool {
  (offset, other_offset) = (x - attempt.pupil.at.x, other - attempt.pupil.at.x)
  offset.abs() < other_offset.abs()
    or (offset == -other_offset and (offset > 0) == (attempt.facing == 1))
}

// Returns the nearest door that the pupil can work, and of two the one that they face. There's none
// from inside a wall or a doorway, so a door is never shut on them, nor on the cell that they'd be
// put back to.
pub fn Attempt.door_in_reach(self) -> Door? {
  // A door is worked only across open air, and from open air any such door puts one in reach.
  claim if result is some(door) {
    any x in @pupil.at.x - 3..=@pupil.at.x + 3 { is_across_air(self, door, x) }
  }

  claim if @world.school.tile(@pupil.at) == :air {
    every door: Door, x: Int {
      if is_across_air(self, door, x) { result is not none }
    }
  }

  // A door is passed over only for one that comes before it.
  claim if result is some(chosen) {
    every door: Door, x: Int {
      if is_across_air(self, door, x) and door != chosen {
        any chosen_x in @pupil.at.x - 3..=@pupil.at.x + 3 {
          is_across_air(self, chosen, chosen_x) and comes_before(self, chosen_x, x)
        }
      }
    }
  }

  if @pupil.entered_from is not none or @world.school.tile(@pupil.at) is some(:door(_)) {
    return none
  }

  // The first wins a tie.
  doors = [@facing, -@facing].filter_map(direction => @door_toward(direction))
  doors.min_by(((distance, _)) => distance)?.1
}

// Returns the distance to the first thing along the pupil's row, and which it is, if it's a door.
fn Attempt.door_toward(self, direction: Side) -> (Int, Door)? {
  claim if result is some((distance, door)) {
    distance > 0 and is_across_air(self, door, @pupil.at.x + direction * distance)
  }

  claim every door: Door, x: Int {
    distance = direction * (x - @pupil.at.x)
    if distance > 0 and is_across_air(self, door, x) { result == (distance, door) }
  }

  for distance in 1..=reach {
    match @world.school.tile(Spot { ..@pupil.at, x: @pupil.at.x + direction * distance }) {
      some(:door(door)) => return (distance, door)
      some(:air) => {}
      else => return none
    }
  }

  none
}

// Opens or shuts the door in reach, if there is one. It takes no time.
pub fn Attempt.swing_door(edit self) {
  claim every door: Door {
    @world.open_doors.has(door)
      == ((old @world.open_doors).has(door) != ((old self).door_in_reach() == door))
  }

  claim identical(@pupil, old @pupil) and @trail == old @trail
  claim identical(@world.school, old @world.school) and identical(@world.rings, old @world.rings)

  if @door_in_reach() is some(door) { @world.swing(door) }
}
