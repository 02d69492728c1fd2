import ./keyboard { down, escape, left, right }
import ./levels { BuiltIn }
import ./player { Player }
import ./samples { porch }

// Only the pupil is drawn in reverse.
fn Player.pupil_marks(edit self) -> Text {
  @render()
    .runs()
    .flat_map(row => row.filter(run => run.style.reverse))
    .map(run => run.text)
    .join("")
}

fn Player.sees_pupil(edit self) -> Bool { @pupil_marks() is "oo" | "<o" | "o>" }

// The last size has room for one cell, between the clock and the two lines at the bottom.
test "the pupil is on the screen at every tick of an escape, however small it is" {
  var player = Player.new(each((80, 24), (80, 12), (31, 24), (21, 7), (2, 4)))
  player.type_keys("\r")
  while player.app.play?.phase != :escaped {
    expect player.sees_pupil()
    player.type_keys("{right} ")
    player.wait(1)
  }

  expect player.sees_pupil()
}

test "each level opens with the pupil on the screen, at any size" (columns: u8, rows: u8) {
  var player = Player.new((2 + columns / 2, 4 + rows / 8))
  for _ in BuiltIn.all {
    player.type_keys("\r")
    expect player.sees_pupil()
    player.type_keys(escape)
    player.type_keys(down)
  }
}

test "the pupil looks the way that they're running, and straight out when they've stopped" {
  var player = Player.at(porch)
  expect player.pupil_marks() == "oo"
  for n, (key, marks) in [(left, "<o"), (down, "oo"), (right, "o>"), (down, "oo")] {
    player.type_keys(key, at: 2 * n)
    expect player.pupil_marks() == marks
  }
}

test "the ghost is drawn where the pupil was at the same tick" {
  var player = Player.new(), places = List<Size?>()
  player.type_keys("\r")
  while not player.screen().contains("Out in") {
    player.type_keys("{right} ")
    player.wait(1)
    places.push(place_of(player.screen(), 'o', '>'))
  }

  player.type_keys("r{down}")
  player.wait(5)
  for place in places[5..] {
    player.wait(1)
    expect place_of(player.screen(), '°', '°') == place
  }

  player.wait(1)
  expect place_of(player.screen(), '°', '°') is none
}

// Returns where two marks are side by side, as a count of cells from the top left.
fn place_of(screen: Str, first: Char, second: Char) -> Size? {
  for row, line in screen.lines() {
    marks = line.char_list()
    for column in 1..marks.size {
      if marks[column - 1] == first and marks[column] == second { return row * 80 + column }
    }
  }

  none
}
