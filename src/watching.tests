// Watching a school's time to beat.
import server/scenarios { read_file }
import ./games { menu, press, quit, screen, start_game, with_files }
import ./keyboard { down, escape, left, up }
import ./samples { ghost_path, shed }

with scenarios

test "watching The Gym takes the time that the menu gave, and leaves no ghost" {
  with_files([], () => {
    game = start_game()
    expect menu(game)[1] == "The Gym best - to beat 12.05s"
    press(game, "{down}w", 3s)
    press(game, "{left}d", 10s)
    expect screen(game).contains("time  12.05s") and screen(game).contains("That's the gate")
    press(game, "r{down}")
    expect not screen(game).contains("watching") and not screen(game).contains("°°")
    expect quit(game) == 0 and read_file(ghost_path) is none
  })
}

test "a file's time to beat can be watched too" {
  with_files([("shed.txt", shed)], () => {
    game = start_game("shed.txt")
    press(game, "{up}w", 3s)
    expect screen(game).contains("time   1.55s") and screen(game).contains("That's the gate")
    press(game, escape)
    expect menu(game)[4] == "> shed best - to beat 1.55s"
  })
}
