// The plain version of how sound travels, for tests to compare with. It reads a plan's marks, and
// shares no code with the game.

// When a stroke at the tick `struck` reaches each cell. It shortens routes until none gets any
// shorter. `is_open` says whether the door at some x and y is open at some tick.
pub fn arrivals(
  marks: [List<Char>],
  struck: Int,
  is_open: fn(Int, Int, Int) -> Bool,
) -> Map<(Int, Int), Int> {
  var best = Map<(Int, Int), Int>()
  for y, row in marks {
    if row.find('B') is some(x) { best[(x, y)] = struck }
  }

  loop {
    before = copy best
    for (x, y), arrived in before {
      if marks[y][x] is '#' | '=' { continue }
      var leaves = arrived
      if marks[y][x] is 'D' | 'd' {
        while leaves < arrived + 40 and not is_open(x, y, leaves) { leaves += 1 }
      }

      for to_y in max(y - 1, 0)..min(y + 2, marks.size) {
        for to_x in max(x - 1, 0)..min(x + 2, marks[0].size) {
          time = leaves + if to_x == x or to_y == y { 4 } else { 6 }
          edit known = best.get_or_insert((to_x, to_y), time)
          known = min(known, time)
        }
      }
    }

    if best == before { return best }
  }
}
