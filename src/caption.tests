import ./keyboard { down, right }
import ./levels { BuiltIn }
import ./player { Player }
import ./samples { shed }

test "a level opens with its whole hint, and the clock stopped" {
  level = each(BuiltIn.all)
  var player = Player.new()
  player.type_keys(down.repeat(Int(level)) + "\r")
  player.wait(5)
  screen = player.screen()
  expect screen.contains(level.hint) and screen.contains(" 0.00s") and screen.contains("Q quit")
}

test "the screen says when a wall has put the pupil back" {
  var player = Player.new()

  // The first wall is soft from tick 54 to 78, and this gets into it at 74.
  player.type_keys("\r{down}")
  player.type_keys(right, at: 62)
  expect player.screen_at(78).contains("spat you out")
}

test "the line about being put back stays for a second and a half" {
  words = "The wall set, and spat you out. Wait for the next ring."
  var player = Player.at(shed)
  player.type_keys(down)
  player.type_keys(right, at: 32)
  for now in 41..=72 {
    expect player.screen_at(now).contains(words) == (42 <= now <= 71)
  }

  expect player.screen_at(120).contains("Out in 5.65s!")
}

test "an escape is compared with the best before it" {
  expect verdict(100, none) == "Out in 5.00s!"
  expect verdict(99, 100) == "Out in 4.95s, a new best by 0.05s!"
  expect verdict(100, 100) == "Out in 5.00s, a dead heat."
  expect verdict(130, 100) == "Out in 6.50s, 1.50s off your best."
}

test "an escape is compared with the time to beat" {
  expect against_time_to_beat(99, 100) == "That's 0.05s under the time to beat, 5.00s."
  expect against_time_to_beat(100, 100) == "That's level with the time to beat, 5.00s."
  expect against_time_to_beat(130, 100) == "That's 1.50s over the time to beat, 5.00s."
}
