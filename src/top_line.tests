import ./keyboard { down }
import ./player { Player }
import ./samples { porch }

test "the bell's meter fills up until the next stroke" {
  var player = Player.at(porch)
  player.type_keys(down)
  for (tick, filled) in [(9, 1), (10, 2), (69, 7), (70, 8), (79, 8), (80, 1)] {
    expect player.screen_at(tick).contains("bell {"█".repeat(filled)}{"░".repeat(8 - filled)} ")
  }
}

fn Player.top_line(edit self, columns: Int) -> Text {
  @session = ui.Session.new((columns, 5))
  @render().text().lines()[0]
}

test "on a narrow screen, the title, the meter and the best give way to my time" {
  var player = Player.at(porch)
  player.give_best(35)
  player.type_keys("r{down}")
  player.wait_until(11)
  expect player.top_line(50) == " m…   bell ██░░░░░░   time   0.55s   best   1.75s"
  expect player.top_line(40) == " time   0.55s   best   1.75s"
  expect player.top_line(30) == " time   0.55s   best   1.75s"
  expect player.top_line(20).trim() == "time   0.55s"
}

// From 1000 seconds on, a time takes more room.
test "at any width, the top line's parts are whole or left out, and go in their order" {
  (now, best) = (each(0, 20_000), each(none, some(Size(35)), some(20_000), some(5_000_000)))
  var player = Player.at("B@G")
  if best is some(ticks) { player.give_best(ticks) }
  player.type_keys(down)
  for _ in 0..now { player.app.tick() }

  time = seconds(now)
  (meter, clock) = ("bell █░░░░░░░", "time {time.pad_start(7)}")
  record = "best {(best.map(ticks => seconds(ticks)) else "-").pad_start(7)}"
  var had = [false, false]
  for columns in time.size..=100 {
    line = player.top_line(columns)
    (has_meter, has_best) = (line.contains(meter), line.contains(record))
    rest = line.replace(meter, "").replace(clock, "").replace(record, "").replace(time, "").trim()
    expect line.contains(if columns >= clock.size { clock } else { time })
    expect has_best or (columns < 30 and not has_meter)
    expect rest.is_empty() or (has_meter and "mine".starts_with(rest.trim_suffix("…")))

    // A wider screen loses nothing, and in the end has it all.
    expect has_meter >= had[0] and has_best >= had[1]
    had = [has_meter, has_best]
    if columns == 100 { expect rest == "mine" }
  }
}
