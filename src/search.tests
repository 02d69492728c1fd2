import ./grid { Way }
import ./samples { Mark, draw_plan, plan_of }

data Found { escape: Escape?, places: List<(Int, Int)> }

// Also plays the escape in a real run.
fn search_all(plan: Str) -> Found {
  school = plan_of(plan).school
  timetable = Timetable.new(school)
  var search = Search.new(timetable, school.start, 0)
  while search.breadth() > 0 { search.advance() }
  if search.escape is some(escape) { expect escape.is_real(school) }
  Found { escape: search.escape, places: search.places.map(at => (at.x, at.y)).sorted() }
}

test "it runs straight for the nearest gate" {
  expect search_all("B@.G").escape == Escape { moves: [:right], ticks: 4 }
  expect search_all("G..@...GB").escape == Escape { moves: [:left, :left], ticks: 7 }
}

test "it finds the open cells that can be stood on, and none behind a gate or a thick wall" {
  expect search_all("..##B@#.G..").places == [(4, 0), (5, 0), (7, 0)]
  expect search_all("B@##.G") == Found { escape: none, places: [(0, 0), (1, 0)] }
}

// The sound takes 44 ticks over each door, so the wall is first soft at tick 228.
test "it waits for a ring that takes several strokes to come" {
  expect search_all("BDDDDD@#G").escape?.ticks == 235
}

test "it leaves the doors as they're drawn" {
  expect search_all("G.d.@##B").escape is not none and search_all("G.D.@##B").escape is none
}

test "in any school, an escape that it finds is real" (cells: [[Mark; 5]; 2]) {
  _ = search_all(draw_plan(cells, "....#:=D", [('B', 0, 0), ('@', 1, 0), ('G', 4, 1)]))
}

// The cells that are joined to the start, side by side or one above another, by neither gates nor
// floors.
fn cells_short_of_gates(plan: Str) -> List<(Int, Int)> {
  school = plan_of(plan).school
  var found: List<Spot> = [school.start], done = 0
  while done < found.size {
    for way in [Way.left, :right, :up, :down] {
      next = found[done].step(way)
      if school.tile(next) is some(tile) and tile is not :gate | :floor { found.push_unique(next) }
    }

    done += 1
  }

  found.map(at => (at.x, at.y))
}

test "in any school, it gets to no place that's only reached through a gate" (
  cells: [[Mark; 4]; 4],
) {
  plan = draw_plan(cells, "....==GG", [('B', 0, 0), ('@', 0, 1), ('G', 2, 1)])
  within_reach = cells_short_of_gates(plan)
  expect search_all(plan).places.all(place => within_reach.has(place))
}
