import ./keyboard { down }
import ./player { Player }
import ./samples { porch }

test "the bell's meter fills up until the next stroke" {
  var player = Player.at(porch)
  player.type_keys(down)
  for (tick, filled) in [(9, 1), (10, 2), (69, 7), (70, 8), (79, 8), (80, 1)] {
    expect player.screen_at(tick).contains("bell {"█".repeat(filled)}{"░".repeat(8 - filled)} ")
  }
}
