// When each cell of a school is jelly, for as long as nobody works a door. Every stroke then
// spreads just as the first did, so one ring is enough to know any tick, where a World has to play
// up to it.
import ./grid { Grid, Spot, Way }
import ./ring { Ring, soft_ticks }
import ./school { School }
import ./world { Stuff, Surroundings, Touch, World, stroke_ticks }

// When the first stroke gets to a cell, and by which step.
data Arrival { tick: Size, way: Way }

data Cell { is_open: Bool, is_floor: Bool, is_gate: Bool, arrival: Arrival? }

pub type Timetable {
  cells: Grid<Cell>,
  // From this tick on, the rings make the same pattern at every stroke.
  pub readonly settled: Size,
}

pub fn Timetable.new(school: Frozen<School>) -> Timetable {
  var ring = Ring.strike(school)
  while ring.age % stroke_ticks != 0 or not ring.has_faded() {
    ring.spread(school, school.doors_left_open)
  }

  world = World.new(school)
  rows = List.filled_by(school.tiles.height(), y => {
    List.filled_by(school.tiles.width(), x => Cell {
      is_open: world.is_open(Spot { x, y }),
      is_floor: school.tiles.rows[y][x] == :floor,
      is_gate: school.tiles.rows[y][x] == :gate,
      arrival: ring.echoes.rows[y][x].map(echo => Arrival { tick: echo.arrived, way: echo.way }),
    })
  })

  Timetable { cells: Grid { rows }, settled: ring.age }
}

fn Timetable.cell(self, spot: Spot) -> read Cell? { @cells.at(spot.x, spot.y) }

// Whether the first stroke has yet to get to a cell, and will.
pub fn Timetable.is_awaiting_sound(self, spot: Spot, now: Size) -> Bool {
  @cell(spot)?.arrival is some(first) and now < first.tick
}

// The school at one tick.
pub data Instant { timetable: read Timetable, now: Size }

pub Instant is Surroundings {
  fn is_open(self, spot: Spot) -> Bool { @timetable.cell(spot)?.is_open == true }
  fn is_floor(self, spot: Spot) -> Bool { @timetable.cell(spot)?.is_floor == true }
  fn is_gate(self, spot: Spot) -> Bool { @timetable.cell(spot)?.is_gate == true }

  fn touch(self, spot: Spot) -> Touch? {
    first = try @timetable.cell(spot)?.arrival
    if @now < first.tick { return none }
    ticks_ago = (@now - first.tick) % stroke_ticks
    if ticks_ago < soft_ticks { Touch { way: first.way, ticks_ago } } else { none }
  }

  fn stuff(self, spot: Spot) -> Stuff {
    if @is_open(spot) { return :open }
    if @touch(spot) is none { return :hard }
    if @is_floor(spot) { :jelly_floor } else { :jelly_wall }
  }
}
