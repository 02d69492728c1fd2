import ./keyboard { down, right }
import ./player { Player }
import ./samples { shed }

test "the line about being put back stays for a second and a half" {
  words = "The wall set, and spat you out. Wait for the next ring."
  var player = Player.at(shed)
  player.type_keys(down)
  player.type_keys(right, at: 32)
  for now in 41..=72 {
    expect player.screen_at(now).contains(words) == (42 <= now <= 71)
  }

  expect player.screen_at(120).contains("Out in 5.65s!")
}
