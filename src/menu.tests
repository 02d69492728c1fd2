import ./keyboard { down, escape, left, right, up }
import ./levels { BuiltIn }
import ./player { Player }
import ./records { Records }
import ./samples { porch }

fn line_with(screen: Str, words: Str) -> Text {
  screen.lines().first_where(line => line.contains(words)) else panic("it doesn't show {words}")
}

test "a run's keys do nothing in the menu, and Space opens a school as Enter does" {
  var player = Player.choosing(porch)
  menu = player.screen()
  player.type_keys(each(left, right, "d", "p", "r", escape))
  expect player.screen() == menu

  player.type_keys(" ")
  player.wait(5)
  screen = player.screen()
  expect screen.contains("A school of your own. The clock starts at your first move.")
  var by_enter = Player.at(porch)
  expect screen.contains("time   0.00s") and screen == by_enter.screen()
}

test "the chosen school's times are whole from 34 columns up, or 36 with a star" {
  (columns, has_star, line) = each(
    (40, false, "> The … best       -   to beat   7.05s"),
    (34, false, "> … best       -   to beat   7.05s"),
    (33, false, "> … best       -   to beat   7.0…"),
    (36, true, "> … best   7.00s   to beat   7.05s ★"),
    (35, true, "> … best   7.00s   to beat   7.05s…"),
  )
  var player = Player.new((columns, 12))
  if has_star { player.give_best(140) }
  expect line_with(player.screen(), ">") == line
}

test "the menu lists the levels, and marks the chosen one" {
  var player = Player.new()
  player.type_keys(down)
  screen = player.screen()
  expect BuiltIn.all.all(level => screen.contains(level.title)) and screen.contains("> The Gym")
  player.type_keys(up)
  expect player.screen().contains("> The Infants")
}

test "a short menu still has the levels, and the whole path of a damaged file" {
  path = "/home/{"pupil".repeat(each(1, 20))}/.local/state/jelly-bell/ghosts.json"
  var player = Player.new((80, each(12, 24)))
  player.app = App.new(records: Records.new(:damaged(path)))
  screen = player.screen()
  expect screen.lines().map(line => line.trim()).join("").contains(path)
  expect BuiltIn.all.all(level => screen.contains(level.title))
}

test "the menu has each time to beat, and a star where the best equals or beats it" {
  (ticks, times) = each(
    (Size(140), "best   7.00s   to beat   7.05s ★"),
    (141, "best   7.05s   to beat   7.05s ★"),
    (142, "best   7.10s   to beat   7.05s"),
  )
  var player = Player.new()
  player.give_best(ticks)
  screen = player.screen()
  expect line_with(screen, "The Infants").trim().ends_with(times)
  expect line_with(screen, "Big School").trim().ends_with("best       -   to beat  14.45s")
}

test "a menu of any height has the chosen level in sight, with its times" {
  var player = Player.new((each(56, 80), each(2..12)))
  for level in BuiltIn.all {
    expect line_with(player.screen(), "> {level.title}").contains("to beat")
    player.type_keys(down)
  }
}
