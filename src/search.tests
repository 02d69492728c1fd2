import ./plan { Plan }

data Found { escape: Escape?, places: List<(Int, Int)> }

// Also plays the escape in a real run.
fn search_all(lines: [Str]) -> Found {
  school = Plan.new(lines).school
  timetable = Timetable.new(school)
  var search = Search.new(timetable, school.start, 0)
  while search.breadth() > 0 { search.advance() }
  if search.escape is some(escape) { expect escape.is_real(school) }
  Found { escape: search.escape, places: search.places.map(at => (at.x, at.y)).sorted() }
}

test "it runs straight for the nearest gate" {
  expect search_all(["B@.G"]).escape == Escape { moves: [:right], ticks: 4 }
  expect search_all(["G..@...GB"]).escape == Escape { moves: [:left, :left], ticks: 7 }
}

test "it finds the open cells that can be stood on, and none behind a gate or a thick wall" {
  expect search_all(["..##B@#.G.."]).places == [(4, 0), (5, 0), (7, 0)]
  expect search_all(["B@##.G"]) == Found { escape: none, places: [(0, 0), (1, 0)] }
}

// The sound takes 44 ticks over each door, so the wall is first soft at tick 228.
test "it waits for a ring that takes several strokes to come" {
  expect search_all(["BDDDDD@#G"]).escape?.ticks == 235
}

test "it leaves the doors as they're drawn" {
  expect search_all(["G.d.@##B"]).escape is not none and search_all(["G.D.@##B"]).escape is none
}

type Mark = Int where 0 <= it < 8

test "in any school, an escape that it finds is real" (cells: [[Mark; 5]; 2]) {
  var marks = cells.map(row => row.map(mark => "....#:=D".char_list()[mark]))
  (marks[0][0], marks[0][1], marks[1][4]) = ('B', '@', 'G')
  lines = marks.map(row => row.map(mark => "{mark}").join(""))
  _ = search_all(lines.map(line => line[..]))
}
