// A school while the bell is ringing: its doors, its rings, and what each cell is like just now.
// It knows nothing about the player.
import ./grid { Spot, Way }
import ./ring { Ring }
import ./school { Door, School }
import ./sound { is_inside, is_soft, is_softening, is_spent }

part proofs/world

pub const stroke_ticks = 80

// How long a door stays open, once it has been opened.
const spring_ticks = 60

// What a cell is like to touch. Either kind of jelly is a trampoline from above, and only a wall
// can be squeezed into.
pub type Stuff = open | hard | jelly_wall | jelly_floor

pub type World {
  pub readonly school: Frozen<School>,
  pub readonly open_doors: Set<Door>,
  pub readonly opened_at: Map<Door, Size>,  // has each open door that isn't propped
  pub readonly now: Size,
  pub readonly rings: List<Ring>,  // the oldest first
  // the doors that were open at each tick, from 0
  pub readonly door_log: ProofOnly<List<Set<Door>>>,
}
  claim @door_log.size == @now + 1

  // Only an open door has a count running, and only one that's drawn open can do without.
  claim every door, opened in @opened_at { @open_doors.has(door) and opened <= @now }
  claim every door in @open_doors { @opened_at.has(door) or @school.doors_left_open.has(door) }

  // A door has been open at every tick since its count began.
  claim every door, opened in @opened_at {
    every tick in opened + 1..@door_log.size { @door_log[tick].has(door) }
  }

  // Each ring is one of the bell's strokes, and each stroke so far has its ring, unless it's spent.
  claim are_strokes(@rings, @school, @door_log, @now)
  claim has_every_stroke(@rings, @school, @door_log, @now, @now)

spec fn are_strokes(rings: [Ring], school: School, doors: [Set<Door>], now: Int) -> Bool {
  opaque

  (every ring in rings {
    ring.age <= now and (now - ring.age) % 80 == 0 and ring.is_stroke(school, doors, now - ring.age)
  })
    and every j in 0..rings.size {
      every i in 0..j { rings[i].age > rings[j].age }
    }
}

// This is about the strokes up to the tick `last`.
spec fn has_every_stroke(
  rings: [Ring],
  school: School,
  doors: [Set<Door>],
  now: Int,
  last: Int,
) -> Bool {
  opaque

  every struck in 0..=last {
    if struck % 80 == 0 {
      is_spent(school, doors, struck, now) or any ring in rings { ring.age == now - struck }
    }
  }
}

pub fn World.new(school: Frozen<School>) -> World {
  claim identical(result.school, school) and result.now == 0
  claim identical(result.open_doors, school.doors_left_open) and result.opened_at.is_empty()

  first = Ring.strike(school)
  proof ring.new_ring_is_stroke(first, school, [school.doors_left_open], 0)
  World {
    school,
    open_doors: school.doors_left_open,
    opened_at: Map(),
    now: 0,
    rings: [first],
    door_log: proof_only([school.doors_left_open]),
  }
}

// Moves the sound on. The doors are left to `spring_shut`, since someone may be in their way.
pub fn World.tick(edit self) {
  claim @now == old @now + 1
  claim identical(@school, old @school) and identical(@open_doors, old @open_doors)
  claim identical(@opened_at, old @opened_at)
  claim identical(@door_log, old @door_log + [@open_doors])

  @now += 1
  @door_log = proof_only(@door_log + [@open_doors])
  for edit ring in @rings { ring.spread(@school, @open_doors) }
  proof spreading_keeps_strokes(old @rings, @rings, @school, old @door_log, @open_doors, old @now)

  spec spread = @rings
  @rings.retain(ring => not ring.has_faded())
  proof fading_keeps_strokes(spread, @rings, @school, @door_log, @now)

  spec kept = @rings
  if @now % stroke_ticks == 0 { @rings.push(Ring.strike(@school)) }
  proof striking_keeps_strokes(kept, @rings, @school, @door_log, @now)
}

// Opens a shut door, or shuts an open one.
pub fn World.swing(edit self, door: Door) {
  claim every other: Door {
    @open_doors.has(other) == ((old @open_doors).has(other) != (other == door))
  }

  // Opening it starts its count afresh, and shutting it ends that. Other counts run on.
  claim @opened_at.get(door) == if @open_doors.has(door) { some(@now) } else { none }
  claim every other: Door {
    other == door or @opened_at.get(other) == (old @opened_at).get(other)
  }

  // It takes no time, and leaves the sound alone.
  claim identical(self, World { ..old self, open_doors: @open_doors, opened_at: @opened_at })

  if @open_doors.has(door) {
    _ = @open_doors.swap_remove(door)
    _ = @opened_at.swap_remove(door)
  } else {
    @open_doors.add(door)
    @opened_at[door] = @now
  }
}

// Shuts each door whose time is up, apart from one that's being held.
pub fn World.spring_shut(edit self, held: Door?) {
  claim every door: Door {
    opened = (old @opened_at).get(door)
    shuts = opened is some(then) and @now >= then + 60 and held != door
    @open_doors.has(door) == ((old @open_doors).has(door) and not shuts)
      and @opened_at.get(door) == if shuts { none } else { opened }
  }

  // Like shutting a door by hand, it takes no time, and leaves the sound alone.
  claim identical(self, World { ..old self, open_doors: @open_doors, opened_at: @opened_at })

  @open_doors.retain(door => {
    opened = @opened_at.get(door) else return true
    @now - opened < spring_ticks or held == door
  })

  @opened_at.retain((door, _) => @open_doors.has(door))
}

// The sound in a cell, and how many ticks ago it arrived.
pub data Touch { way: Way, ticks_ago: Int }

// Returns the ring that's passing through a cell. If there are several, it's the latest stroke's.
pub fn World.touch(self, spot: Spot) -> Touch? {
  claim (result is not none) == @rings.any(ring => ring.touch(spot) is not none)
  claim (result is not none) == is_soft(@school, @door_log, @now, spot.x, spot.y)
  claim if result is some(touch) {
    any ring in @rings {
      ring.touch(spot) is some(echo)
        and touch.way == echo.way
        and touch.ticks_ago == ring.age - echo.arrived
        and every other in @rings {
          other.age >= ring.age or not other.is_touching(spot.x, spot.y)
        }
    }
  }

  proof rings_touch_what_is_soft(self, spot.x, spot.y)
  for ring in reverse @rings {
    if ring.touch(spot) is some(echo) {
      return Touch { way: echo.way, ticks_ago: ring.age - echo.arrived }
    }
  }

  none
}

// Whether a cell is a door with sound waiting in it.
pub fn World.is_holding_sound(self, spot: Spot) -> Bool {
  @school.tile(spot) is some(:door(_))
    and @rings.any(ring => ring.echoes.at(spot.x, spot.y) is some(some(echo)) and echo.left is none)
}

// Whether there's room to stand in a cell, ring or no ring.
pub fn World.is_open(self, spot: Spot) -> Bool {
  claim result
    == (is_inside(@school, spot.x, spot.y) and match @school.tiles.rows[spot.y][spot.x] {
      :air | :gate => true
      :door(door) => @open_doors.has(door)
      :wall | :grille | :floor => false
    })

  match @school.tile(spot) {
    some(:air) | some(:gate) => true
    some(:door(door)) => @open_doors.has(door)
    some(:wall) | some(:grille) | some(:floor) | none => false
  }
}

// Everything outside the school is hard, since no ring gets there.
pub fn World.stuff(self, spot: Spot) -> Stuff {
  claim (result == :open) == @is_open(spot)
  claim (result == :hard)
    == (not @is_open(spot) and not @rings.any(ring => ring.touch(spot) is not none))

  // A solid cell is jelly for just the 24 ticks after each stroke's quickest route gets to it.
  claim (result is :jelly_wall | :jelly_floor)
    == (not @is_open(spot) and is_soft(@school, @door_log, @now, spot.x, spot.y))
  claim if result is :jelly_wall | :jelly_floor {
    is_inside(@school, spot.x, spot.y)
      and (result == :jelly_floor) == (@school.tiles.rows[spot.y][spot.x] == :floor)
  }

  if @is_open(spot) { return :open }
  if @touch(spot) is none { return :hard }
  if @school.tile(spot) == :floor { :jelly_floor } else { :jelly_wall }
}

// All that moving depends on, at one tick. It lets a search move the pupil without a whole World.
pub trait Surroundings {
  is_open(self, spot: Spot) -> Bool uses nothing
  is_floor(self, spot: Spot) -> Bool uses nothing
  is_gate(self, spot: Spot) -> Bool uses nothing
  touch(self, spot: Spot) -> Touch? uses nothing

  stuff(self, spot: Spot) -> Stuff uses nothing
    claim (result == :open) == @is_open(spot)
    claim if result == :jelly_wall { not @is_floor(spot) }
}

pub World is Surroundings {
  fn is_open(self, spot: Spot) -> Bool { @is_open(spot) }
  fn is_floor(self, spot: Spot) -> Bool { @school.tile(spot) == :floor }
  fn is_gate(self, spot: Spot) -> Bool { @school.tile(spot) == :gate }
  fn touch(self, spot: Spot) -> Touch? { @touch(spot) }
  fn stuff(self, spot: Spot) -> Stuff { @stuff(spot) }
}

// So what's claimed of a pupil in any surroundings is true of the world's own cells and rings.
pub proof fn surrounds_as_it_is(world: World, spot: Spot) {
  claim Surroundings.is_open(world, spot) == world.is_open(spot)
  claim Surroundings.touch(world, spot) == world.touch(spot)
  claim Surroundings.stuff(world, spot) == world.stuff(spot)
}
