// Whole games that find a best from an earlier version in the ghost file.
import server/scenarios { read_file, write_file }
import ./games { expect_out_in, menu, press, quit, screen, start_game, with_files }
import ./keyboard { down, right, up }
import ./levels { BuiltIn }
import ./samples { ghost_path, porch, shed }

with scenarios

// Writes out a file with one ghost, as every version of the game has. `key` is spelled as in JSON.
fn ghost_file_of(key: Str, trail: [(Int, Int)]) -> Text {
  spots = trail.map(((x, y)) => `{"x":` + "{x}" + `,"y":` + "{y}}").join(",")
  `{"by_level":{"` + key + `":{"trail":[` + spots + "]}}}"
}

test "a ghost from an earlier version stays with its marks, and not with its name" {
  set_time_limit(120s)
  saved = ghost_file_of("infants", List.filled(142, (8, 13)))
  with_files([(ghost_path, saved), ("infants.txt", shed)], () => {
    game = start_game("infants.txt")
    expect menu(game)[4].starts_with("infants best -")
    expect_out_in("1.65s", game)

    write_file("copy.txt", BuiltIn.infants.plan().marks)
    lines = menu(start_game("copy.txt"))
    expect lines[0] == "> The Infants best 7.05s to beat 7.05s ★"
    expect lines[4] == "copy best 7.05s to beat 7.05s ★"
  })
}

// It opened the door at the start, and ran at 3.00s.
test "a best from before the springs is kept, and its ghost still runs through the door" {
  columns = List.filled(61, 2) + [2, 3, 3, 4, 4, 4, 5, 5, 6, 6, 6, 7, 7, 8, 8, 8, 9]
  saved = ghost_file_of(`B...#.....\n..@.D....G\n==========`, columns.map(x => (x, 1)))
  with_files([(ghost_path, saved), ("porch.txt", porch)], () => {
    game = start_game("porch.txt")
    expect menu(game).map(line => line.cut_text("to beat ").1 else "")
      == ["7.05s", "12.05s", "21.00s", "14.45s", "1.65s"]
    expect menu(game)[4].starts_with("porch best 3.85s")

    press(game, "{up}\rd", 3025ms)
    press(game, right, 800ms)
    expect screen(game).contains("time   3.80s") and screen(game).contains("°°╫╫")
    scenarios.wait(50ms)
    expect screen(game).contains("°°") and not screen(game).contains("╫╫")
    scenarios.wait(3s)
    expect screen(game).contains("Out in 5.75s, 1.90s off your best.")
    expect quit(game) == 0 and read_file(ghost_path) == saved
  })
}

// It rose through the gate's top cell at 8.20s, and fell back in.
test "a best whose ghost went through a gate is kept, and that ghost runs to its end" {
  trail = List.filled(164, (37, 7)) + List.filled(22, (38, 6)) + [(38, 7)]
  saved = ghost_file_of("infants", trail)
  with_files([(ghost_path, saved)], () => {
    game = start_game()
    expect menu(game)[0] == "> The Infants best 9.30s to beat 7.05s"

    press(game, "\r{down}", 9325ms)
    expect screen(game).contains("time   9.30s") and screen(game).contains("°°")
    scenarios.wait(50ms)
    expect not screen(game).contains("°°")
    expect quit(game) == 0 and read_file(ghost_path) == saved
  })
}
