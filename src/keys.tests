import ./keyboard { down }
import ./player { Player }
import ./samples { porch }

test "Enter and W leave a pause as it is, and D ends it and works the door" {
  var player = Player.at(porch)
  player.type_keys(down)
  player.type_keys("p", at: 20)
  paused = player.screen()
  player.type_keys(each("\r", "w"))
  player.wait(5)
  expect player.screen() == paused and paused.contains("Paused")

  player.type_keys("d")
  for now in 20..80 { expect player.screen_at(now).contains("D shuts the door.") }
  screen = player.screen_at(80)
  expect screen.contains("time   4.00s") and screen.contains("D opens the door.")
}
