// One run for the gate: the pupil in the world, and where they've been.
import ./grid { Spot }
import ./pupil { Controls, Pupil, has_room }
import ./school { Door, School }
import ./world { World }

// How many cells away a door can be worked from.
const reach = 3

pub type Attempt {
  pub readonly world: World,
  pub readonly pupil: Pupil,
  pub readonly trail: List<Spot>,        // where the pupil was at each tick, from 0
  pub readonly caught_at: Size? = none,  // the last tick at which a wall put them back
}
  // The pupil is never inside anything hard, and has somewhere to be put back to.
  claim @world.stuff(@pupil.at) != :hard and has_room(@pupil, @world)
  claim @world.school.tile(@pupil.at) is some(tile) and tile != :floor

  claim @trail.size == @world.now + 1 and @trail.last() == @pupil.at

pub fn Attempt.new(school: Frozen<School>) -> Attempt {
  claim identical(result.world.school, school) and result.trail == [school.start]

  Attempt { world: World.new(school), pupil: Pupil.new(school.start), trail: [school.start] }
}

pub fn Attempt.has_escaped(self) -> Bool { @world.school.tile(@pupil.at) == :gate }

pub fn Attempt.tick(edit self, controls: Controls) {
  require not @has_escaped()

  claim @trail == old @trail + [@pupil.at]
  claim identical(@world.school, old @world.school)
  claim identical(@world.door_log, old @world.door_log + [@world.open_doors])

  // Being caught costs nothing but time: the run goes on, from the side that the pupil came in by.
  claim identical(@world.open_doors, old @world.open_doors)
  claim if @world.stuff(old @pupil.at) == :hard { some(@pupil.at) == old @pupil.entered_from }

  // Otherwise they go no further than the next cell, so they can't skip over anything.
  claim if @world.stuff(old @pupil.at) != :hard {
    -1 <= @pupil.at.x - old @pupil.at.x <= 1
      and -1 <= @pupil.at.y - old @pupil.at.y <= 1
      and @world.stuff(Spot { x: @pupil.at.x, y: old @pupil.at.y }) != :hard
  }

  // In a wall, the cell to go back to is the last open one.
  claim if not @world.is_open(@pupil.at) {
    @pupil.entered_from
      == if @world.is_open(old @pupil.at) { some(old @pupil.at) } else { old @pupil.entered_from }
  }

  // The pupil takes just one step, by these controls, once the rings have moved on.
  claim Pupil.step.calls.size == 1
  claim before Pupil.step<World>(pupil, world, given) {
    identical(pupil, old @pupil) and world.now == old @world.now + 1 and given == controls
  }

  @world.tick()
  if @pupil.is_caught(@world) { @caught_at = @world.now }
  @pupil.step(@world, controls)
  @trail.push(@pupil.at)
}

// Whether this door is in column x of the pupil's row, within three cells, with only air between.
spec fn is_across_air(attempt: Attempt, door: Door, x: Int) -> Bool {
  (tiles, at) = (attempt.world.school.tiles, attempt.pupil.at)
  1 <= (x - at.x).abs() <= 3
    and tiles.at(x, at.y) == :door(door)
    and every between in min(x, at.x) + 1..max(x, at.x) { tiles.at(between, at.y) == :air }
}

// Returns the nearest door that the pupil can work. There's none from inside a wall or a doorway,
// so a door is never shut on them, nor on the cell that they'd be put back to.
pub fn Attempt.door_in_reach(self) -> Door? {
  // A door is worked only across open air, and from open air any such door puts one in reach.
  claim if result is some(door) {
    any x in @pupil.at.x - 3..=@pupil.at.x + 3 { is_across_air(self, door, x) }
  }

  claim if @world.school.tile(@pupil.at) == :air {
    every door: Door, x: Int {
      if is_across_air(self, door, x) { result is not none }
    }
  }

  if @pupil.entered_from is not none or @world.school.tile(@pupil.at) is some(:door(_)) {
    return none
  }

  doors = [-1, 1].filter_map(direction => @door_toward(direction))
  doors.min_by(((distance, _)) => distance)?.1
}

// Returns the distance to the first thing along the pupil's row, and which it is, if it's a door.
fn Attempt.door_toward(self, direction: Int) -> (Int, Door)? {
  for distance in 1..=reach {
    match @world.school.tile(Spot { ..@pupil.at, x: @pupil.at.x + direction * distance }) {
      some(:door(door)) => return (distance, door)
      some(:air) => {}
      else => return none
    }
  }

  none
}

// Opens or shuts the door in reach, if there is one. It takes no time.
pub fn Attempt.swing_door(edit self) {
  claim every door: Door {
    @world.open_doors.has(door)
      == ((old @world.open_doors).has(door) != ((old self).door_in_reach() == door))
  }

  claim identical(@pupil, old @pupil) and @trail == old @trail
  claim identical(@world.school, old @world.school) and identical(@world.rings, old @world.rings)

  if @door_in_reach() is some(door) { @world.swing(door) }
}
