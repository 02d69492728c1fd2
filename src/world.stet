// A school while the bell is ringing: its doors, its rings, and what each cell is like just now.
// It knows nothing about the player.
import ./grid { Spot, Way }
import ./ring { Ring }
import ./school { Door, School }

pub const stroke_ticks = 80

// What a cell is like to touch. Either kind of jelly is a trampoline from above, and only a wall
// can be squeezed into.
pub type Stuff = open | hard | jelly_wall | jelly_floor

pub type World {
  pub readonly school: Frozen<School>,
  pub readonly open_doors: Set<Door>,
  pub readonly now: Size,
  pub readonly rings: List<Ring>,  // the oldest first
}

pub fn World.new(school: Frozen<School>) -> World {
  World { school, open_doors: school.doors_left_open, now: 0, rings: [Ring.strike(school)] }
}

pub fn World.tick(edit self) {
  claim @now == old @now + 1
  claim identical(@school, old @school) and identical(@open_doors, old @open_doors)

  @now += 1
  for edit ring in @rings { ring.spread(@school, @open_doors) }
  @rings.retain(ring => not ring.has_faded())
  if @now % stroke_ticks == 0 { @rings.push(Ring.strike(@school)) }
}

// Opens a shut door, or shuts an open one.
pub fn World.swing(edit self, door: Door) {
  claim every other: Door {
    @open_doors.has(other) == ((old @open_doors).has(other) != (other == door))
  }

  // It takes no time, and leaves the sound alone.
  claim identical(self, World { ..old self, open_doors: @open_doors })

  if @open_doors.has(door) { _ = @open_doors.swap_remove(door) } else { @open_doors.add(door) }
}

// The sound in a cell, and how many ticks ago it arrived.
pub data Touch { way: Way, ticks_ago: Int }

// Returns the ring that's passing through a cell. If there are several, it's the latest stroke's.
pub fn World.touch(self, spot: Spot) -> Touch? {
  claim (result is not none) == @rings.any(ring => ring.touch(spot) is not none)

  for ring in reverse @rings {
    if ring.touch(spot) is some(echo) {
      return Touch { way: echo.way, ticks_ago: ring.age - echo.arrived }
    }
  }

  none
}

// Whether a cell is a door with sound waiting in it.
pub fn World.is_holding_sound(self, spot: Spot) -> Bool {
  @school.tile(spot) is some(:door(_))
    and @rings.any(ring => ring.echoes.at(spot.x, spot.y) is some(some(echo)) and echo.left is none)
}

// Whether there's room to stand in a cell, ring or no ring.
pub fn World.is_open(self, spot: Spot) -> Bool {
  match @school.tile(spot) {
    some(:air) | some(:gate) => true
    some(:door(door)) => @open_doors.has(door)
    some(:wall) | some(:grille) | some(:floor) | none => false
  }
}

// Everything outside the school is hard, since no ring gets there.
pub fn World.stuff(self, spot: Spot) -> Stuff {
  claim (result == :open) == @is_open(spot)
  claim (result == :hard)
    == (not @is_open(spot) and not @rings.any(ring => ring.touch(spot) is not none))

  if @is_open(spot) { return :open }
  if @touch(spot) is none { return :hard }
  if @school.tile(spot) == :floor { :jelly_floor } else { :jelly_wall }
}
