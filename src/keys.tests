import ./keyboard { down, escape, left, right, up }
import ./levels { BuiltIn }
import ./player { Player }
import ./samples { porch }

test "the arrows run, until another turns or stops the pupil" {
  (first, then, cells) = each(
    (right, "", 4),
    (left, "", -4),
    (right, down, 2),
    (left, down, -2),
    (right, left, 0),
    (left, right, 0),
    (right, up, 4),
    (right, " ", 4),
  )
  var player = Player.new()
  player.type_keys("{down}\r{first}")
  player.type_keys(then, at: 5)
  player.wait(5)
  expect player.attempt().pupil.at.x == BuiltIn.gym.plan().school.start.x + cells
}

test "Space and the up arrow each lift the pupil two cells, once" {
  var player = Player.new()
  player.type_keys("\r{each(" ", up)}")
  player.wait(22)
  start = BuiltIn.infants.plan().school.start
  var heights = player.attempt().trail.map(spot => start.y - spot.y)
  heights.dedup()
  expect heights == [0, 1, 2, 1, 0] and player.attempt().trail.all(spot => spot.x == start.x)
}

test "each of the other keys does its job in a run, in either case" {
  (keys, words) = each(
    ("dD", "D shuts the door"),
    ("pP", "Paused"),
    ("rR", "A shut door holds"),
    (escape, "> The Long Corridor"),
  )
  var player = Player.new()
  player.type_keys("{down}{down}\r{right}")
  player.wait(5)
  expect not player.screen().contains(words)
  player.type_keys("{each(keys.char_list())}")
  expect player.screen().contains(words)
  expect not player.session.has_quit()
}

test "the clock shows twenty ticks a second, until P pauses it" {
  var player = Player.new()
  player.type_keys("\r{right}")
  player.wait(21)
  expect player.screen().contains(" 1.05s")
  player.type_keys("P")
  player.wait(5)
  screen = player.screen()
  expect screen.contains(" 1.05s") and screen.contains("Paused")
}

test "Enter and W leave a pause as it is, and D ends it and works the door" {
  var player = Player.at(porch)
  player.type_keys(down)
  player.type_keys("p", at: 20)
  paused = player.screen()
  player.type_keys(each("\r", "w"))
  player.wait(5)
  expect player.screen() == paused and paused.contains("Paused")

  player.type_keys("d")
  for now in 20..80 { expect player.screen_at(now).contains("D shuts the door.") }
  screen = player.screen_at(80)
  expect screen.contains("time   4.00s") and screen.contains("D opens the door.")
}

test "Q quits, from the menu or from a run" {
  var player = Player.new()
  player.type_keys(each("", "\r", "\r{right}", "\r{right}p"))
  player.wait(1)
  player.type_keys(each("q", "Q"))
  expect player.session.has_quit()
}

type Press = Int where 0 <= it < 12

test "any keys can be pressed, on a screen of any size" (
  columns: u8,
  rows: u8,
  presses: [Press; 16],
) {
  keys = [right, left, up, down, " ", "d", "p", "r", "w", "\r", escape, "x"]
  var player = Player.new((columns / 2, rows / 4))
  for press in presses {
    player.type_keys(keys[press])
    player.wait(1)
  }

  expect not player.session.has_quit()
}
