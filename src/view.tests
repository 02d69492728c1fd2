import ./keyboard { down, escape, left, right }
import ./levels { BuiltIn }
import ./player { Player }
import ./samples { porch }

test "a level opens with its whole hint, and the clock stopped" {
  level = each(BuiltIn.all)
  var player = Player.new()
  player.type_keys(down.repeat(Int(level)) + "\r")
  player.wait(5)
  screen = player.screen()
  expect screen.contains(level.hint) and screen.contains(" 0.00s") and screen.contains("Q quit")
}

test "the screen says when a wall has put the pupil back" {
  var player = Player.new()

  // The first wall is soft from tick 54 to 78, and this gets into it at 74.
  player.type_keys("\r{down}")
  player.type_keys(right, at: 62)
  expect player.screen_at(78).contains("spat you out")
}

// Only the pupil is drawn in reverse.
fn Player.pupil_marks(edit self) -> Text {
  @render()
    .runs()
    .flat_map(row => row.filter(run => run.style.reverse))
    .map(run => run.text)
    .join("")
}

fn Player.sees_pupil(edit self) -> Bool { @pupil_marks() is "oo" | "<o" | "o>" }

// The last size has room for one cell, between the clock and the two lines at the bottom.
test "the pupil is on the screen at every tick of an escape, however small it is" {
  var player = Player.new(each((80, 24), (80, 12), (31, 24), (21, 7), (2, 4)))
  player.type_keys("\r")
  while player.app.play?.phase != :escaped {
    expect player.sees_pupil()
    player.type_keys("{right} ")
    player.wait(1)
  }

  expect player.sees_pupil()
}

test "each level opens with the pupil on the screen, at any size" (columns: u8, rows: u8) {
  var player = Player.new((2 + columns / 2, 4 + rows / 8))
  for _ in BuiltIn.all {
    player.type_keys("\r")
    expect player.sees_pupil()
    player.type_keys(escape)
    player.type_keys(down)
  }
}

test "the pupil looks the way that they're running, and straight out when they've stopped" {
  var player = Player.at(porch)
  expect player.pupil_marks() == "oo"
  for n, (key, marks) in [(left, "<o"), (down, "oo"), (right, "o>"), (down, "oo")] {
    player.type_keys(key, at: 2 * n)
    expect player.pupil_marks() == marks
  }
}

test "the ghost is drawn where the pupil was at the same tick" {
  var player = Player.new(), places = List<Size?>()
  player.type_keys("\r")
  while not player.screen().contains("Out in") {
    player.type_keys("{right} ")
    player.wait(1)
    places.push(place_of(player.screen(), 'o', '>'))
  }

  player.type_keys("r{down}")
  player.wait(5)
  for place in places[5..] {
    player.wait(1)
    expect place_of(player.screen(), '°', '°') == place
  }

  player.wait(1)
  expect place_of(player.screen(), '°', '°') is none
}

// Returns where two marks are side by side, as a count of cells from the top left.
fn place_of(screen: Str, first: Char, second: Char) -> Size? {
  for row, line in screen.lines() {
    marks = line.char_list()
    for column in 1..marks.size {
      if marks[column - 1] == first and marks[column] == second { return row * 80 + column }
    }
  }

  none
}

test "an escape is compared with the best before it" {
  expect verdict(100, none) == "Out in 5.00s!"
  expect verdict(99, 100) == "Out in 4.95s, a new best by 0.05s!"
  expect verdict(100, 100) == "Out in 5.00s, a dead heat."
  expect verdict(130, 100) == "Out in 6.50s, 1.50s off your best."
}

test "a narrow screen still shows the time" {
  var player = Player.new((50, 14))
  player.type_keys("\r")
  expect player.screen().contains("time   0.00s   best       -")
}

test "an escape is compared with the time to beat" {
  expect against_time_to_beat(99, 100) == "That's 0.05s under the time to beat, 5.00s."
  expect against_time_to_beat(100, 100) == "That's level with the time to beat, 5.00s."
  expect against_time_to_beat(130, 100) == "That's 1.50s over the time to beat, 5.00s."
}

fn Player.top_line(edit self, columns: Int) -> Text {
  @session = ui.Session.new((columns, 5))
  @render().text().lines()[0]
}

test "on a narrow screen, the title, the meter and the best give way to my time" {
  var player = Player.at(porch)
  player.give_best(35)
  player.type_keys("r{down}")
  player.wait_until(11)
  expect player.top_line(50) == " m…   bell ██░░░░░░   time   0.55s   best   1.75s"
  expect player.top_line(40) == " time   0.55s   best   1.75s"
  expect player.top_line(30) == " time   0.55s   best   1.75s"
  expect player.top_line(20).trim() == "time   0.55s"
}

// From 1000 seconds on, a time takes more room.
test "at any width, the top line's parts are whole or left out, and go in their order" {
  (now, best) = (each(0, 20_000), each(none, some(Size(35)), some(20_000), some(5_000_000)))
  var player = Player.at("B@G")
  if best is some(ticks) { player.give_best(ticks) }
  player.type_keys(down)
  for _ in 0..now { player.app.tick() }

  time = seconds(now)
  (meter, clock) = ("bell █░░░░░░░", "time {time.pad_start(7)}")
  record = "best {(best.map(ticks => seconds(ticks)) else "-").pad_start(7)}"
  var had = [false, false]
  for columns in time.size..=100 {
    line = player.top_line(columns)
    (has_meter, has_best) = (line.contains(meter), line.contains(record))
    rest = line.replace(meter, "").replace(clock, "").replace(record, "").replace(time, "").trim()
    expect line.contains(if columns >= clock.size { clock } else { time })
    expect has_best or (columns < 30 and not has_meter)
    expect rest.is_empty() or (has_meter and "mine".starts_with(rest.trim_suffix("…")))

    // A wider screen loses nothing, and in the end has it all.
    expect has_meter >= had[0] and has_best >= had[1]
    had = [has_meter, has_best]
    if columns == 100 { expect rest == "mine" }
  }
}
