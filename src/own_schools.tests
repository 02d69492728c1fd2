// Whole games that are given plan files.
import server/scenarios { CommandResult, HostProcess, read_file, run_command, write_file }
import ./games { press, quit, screen, start_game, with_files }
import ./keyboard { down, escape, left, right, up }
import ./levels { BuiltIn }
import ./samples { ghost_path, pit, porch, shed, shed_with_wall }

with scenarios

// The menu's lines for the schools, with one space between their words.
fn menu(game: HostProcess) -> List<Text> {
  screen(game)
    .lines()
    .filter(line => line.contains(" best "))
    .map(line => line.words().list().join(" "))
}

// Opens the last school, presses → and nothing else, and quits.
fn expect_out_in(time: Str, game: HostProcess) {
  press(game, "{up}\r{right}", 3s)
  expect screen(game).contains("Out in {time}") and quit(game) == 0
}

test "a file's school follows the four, and its escape is the ghost in the next game" {
  with_files([("shed.txt", shed)], () => {
    game = start_game("shed.txt")
    expect menu(game)[4..] == ["shed best - to beat 1.55s"]
    expect_out_in("1.65s", game)

    next = start_game("shed.txt")
    press(next, "{up}\r{down}")
    expect screen(next).contains("°°") and read_file("shed.txt") == shed
  })
}

test "a best follows the marks, through a new name and an edit that's undone" {
  with_files([("shed.txt", shed)], () => {
    expect_out_in("1.65s", start_game("shed.txt"))
    write_file("hut.txt", "{shed}\n".replace("\n", "\r\n"))
    expect menu(start_game("hut.txt"))[4].starts_with("hut best 1.65s")

    write_file("shed.txt", shed_with_wall("#..").replace("=\n", "==\n"))
    edited = start_game("shed.txt")
    expect menu(edited)[4].starts_with("shed best -")
    expect_out_in("1.75s", edited)

    write_file("shed.txt", shed)
    expect menu(start_game("shed.txt"))[4].starts_with("shed best 1.65s")
  })
}

// Writes out a file with one ghost, as every version of the game has. `key` is spelled as in JSON.
fn ghost_file_of(key: Str, trail: [(Int, Int)]) -> Text {
  spots = trail.map(((x, y)) => `{"x":` + "{x}" + `,"y":` + "{y}}").join(",")
  `{"by_level":{"` + key + `":{"trail":[` + spots + "]}}}"
}

test "a ghost from an earlier version stays with its marks, and not with its name" {
  set_time_limit(120s)
  saved = ghost_file_of("infants", List.filled(142, (8, 13)))
  with_files([(ghost_path, saved), ("infants.txt", shed)], () => {
    game = start_game("infants.txt")
    expect menu(game)[4].starts_with("infants best -")
    expect_out_in("1.65s", game)

    write_file("copy.txt", BuiltIn.infants.plan().marks)
    lines = menu(start_game("copy.txt"))
    expect lines[0] == "> The Infants best 7.05s to beat 7.05s ★"
    expect lines[4] == "copy best 7.05s to beat 7.05s ★"
  })
}

// It opened the door at the start, and ran at 3.00s.
test "a best from before the springs is kept, and its ghost still runs through the door" {
  columns = List.filled(61, 2) + [2, 3, 3, 4, 4, 4, 5, 5, 6, 6, 6, 7, 7, 8, 8, 8, 9]
  saved = ghost_file_of(`B...#.....\n..@.D....G\n==========`, columns.map(x => (x, 1)))
  with_files([(ghost_path, saved), ("porch.txt", porch)], () => {
    game = start_game("porch.txt")
    expect menu(game).map(line => line.cut_text("to beat ").1 else "")
      == ["7.05s", "12.05s", "21.00s", "14.45s", "1.65s"]
    expect menu(game)[4].starts_with("porch best 3.85s")

    press(game, "{up}\rd", 3025ms)
    press(game, right, 800ms)
    expect screen(game).contains("time   3.80s") and screen(game).contains("°°╫╫")
    scenarios.wait(50ms)
    expect screen(game).contains("°°") and not screen(game).contains("╫╫")
    scenarios.wait(3s)
    expect screen(game).contains("Out in 5.75s, 1.90s off your best.")
    expect quit(game) == 0 and read_file(ghost_path) == saved
  })
}

// It rose through the gate's top cell at 8.20s, and fell back in.
test "a best whose ghost went through a gate is kept, and that ghost runs to its end" {
  trail = List.filled(164, (37, 7)) + List.filled(22, (38, 6)) + [(38, 7)]
  saved = ghost_file_of("infants", trail)
  with_files([(ghost_path, saved)], () => {
    game = start_game()
    expect menu(game)[0] == "> The Infants best 9.30s to beat 7.05s"

    press(game, "\r{down}", 9325ms)
    expect screen(game).contains("time   9.30s") and screen(game).contains("°°")
    scenarios.wait(50ms)
    expect not screen(game).contains("°°")
    expect quit(game) == 0 and read_file(ghost_path) == saved
  })
}

test "a school that isn't fair is refused, with a word about doors if it has one" {
  hall = "B.@.DD.G\n========\n"
  well = pit(10).replace(".B", "dB")
  no_way_out = "the search found no way out"
  dead_end = "line 13, column 7: a dead end: you can get here, and {no_way_out} again"
  (plan, fault) = each(
    (shed_with_wall("##"), Text(no_way_out)),
    (hall.replace("DD", "##"), Text(no_way_out)),
    (Text(hall), "{no_way_out} (it never works a door)"),
    (pit(10), dead_end),
    (well, "{dead_end} (it never works a door)"),
  )
  with_files([("plan.txt", plan)], () => {
    expect run_command("plan.txt")
      == CommandResult { exit_code: 2, stderr: "jelly-bell: plan.txt: {fault}\n" }
  })
}

test "a grille lets the sound through to a second layer of wall" {
  with_files([("shed.txt", shed_with_wall(":#"))], () => {
    expect_out_in("1.85s", start_game("shed.txt"))
  })
}

test "each refused file has a line, and the game doesn't start" {
  ghosts = each(none, some("not even ghosts"))
  with_files([("shed.txt", shed)], () => {
    if ghosts is some(contents) { write_file(ghost_path, contents) }
    write_file("x.txt", shed.replace("G", "X"))
    write_file("quiet.txt", shed.replace("B", "."))
    game = start_game("shed.txt x.txt missing.txt quiet.txt")
    expect game.wait_for_exit(1s) == 2 and read_file(ghost_path) == ghosts
    expect game.terminal_output().lines() == [
      "jelly-bell: x.txt: line 2, column 10: 'X' isn't a mark",
      "jelly-bell: missing.txt: no such file or folder",
      "jelly-bell: quiet.txt: there's no bell (B)",
    ]
  })
}

fn widened_shed(columns: Int) -> Text {
  shed.lines().map(line => line.pad_end(columns, if line.has('=') { '=' } else { '.' })).join("\n")
}

test "a shed of 100 columns is accepted, and one of 101 isn't" {
  with_files([("wide.txt", widened_shed(100)), ("wider.txt", widened_shed(101))], () => {
    expect_out_in("1.65s", start_game("wide.txt"))
    expect run_command("wider.txt") == CommandResult {
      exit_code: 2,
      stderr: "jelly-bell: wider.txt: line 1, column 101: a line can't have more than 100 marks\n",
    }
  })
}

test "the last of 30 files is in sight, however long its name, and Enter after it goes to the menu" {
  set_time_limit(120s)
  with_files([], () => {
    names = List.filled_by(30, n => "{n + 1}-{"学校".repeat(n)}.txt")
    for name in names { write_file(name, shed) }
    game = start_game(names.join(" "))
    press(game, up)
    last = menu(game).last() else ""
    expect last.starts_with("> 30-学校") and last.ends_with("… best - to beat 1.55s")
    press(game, "\r{right}", 3s)
    press(game, "\r")
    expect menu(game).last() == last.replace("best -", "best 1.65s")
  })
}

test "Enter after an escape from Big School opens the first file's school" {
  with_files([("shed.txt", shed), ("pit.txt", pit(4))], () => {
    game = start_game("shed.txt pit.txt")
    press(game, "{down}{down}{down}\r{right}", 25ms)
    for move in BuiltIn.big_school.level().to_beat.moves {
      press(game, if move == :jump { " " } else { right }, 200ms)
    }

    expect screen(game).contains("Out in 14.45s")
    press(game, "\r")
    expect screen(game).trim_start().starts_with("shed") and screen(game).contains("0.00s")
  })
}

test "games that are open at once, each with a file of its own, both keep their bests" {
  with_files([("shed.txt", shed), ("hut.txt", shed_with_wall(":#"))], () => {
    games = [start_game("shed.txt"), start_game("hut.txt")]
    for game in games { game.type_text("{up}\r{right}") }
    scenarios.wait(3s)
    expect games.all(game => quit(game) == 0)
    lines = menu(start_game("shed.txt hut.txt"))
    expect lines[4].starts_with("shed best 1.65s") and lines[5].starts_with("hut best 1.85s")
  })
}

test "watching The Gym takes the time that the menu gave, and leaves no ghost" {
  with_files([], () => {
    game = start_game()
    expect menu(game)[1] == "The Gym best - to beat 12.05s"
    press(game, "{down}w", 3s)
    press(game, "{left}d", 10s)
    expect screen(game).contains("time  12.05s") and screen(game).contains("That's the gate")
    press(game, "r{down}")
    expect not screen(game).contains("watching") and not screen(game).contains("°°")
    expect quit(game) == 0 and read_file(ghost_path) is none
  })
}

test "a file's time to beat can be watched too" {
  with_files([("shed.txt", shed)], () => {
    game = start_game("shed.txt")
    press(game, "{up}w", 3s)
    expect screen(game).contains("time   1.55s") and screen(game).contains("That's the gate")
    press(game, escape)
    expect menu(game)[4] == "> shed best - to beat 1.55s"
  })
}

// Opens the porch from the menu, and its door, gets out in 17 ticks or more, and waits for any
// save.
fn escape_from_porch(game: HostProcess, ticks: Int) {
  press(game, "\rd", 25ms + 50ms * (ticks - 17))
  press(game, right, 2s)
}

// Starts a game with the porch chosen in its menu.
fn start_at_porch() -> HostProcess {
  game = start_game("porch.txt")
  press(game, up)
  game
}

test "an escape is measured against a better one that another game has saved" {
  (has_best, first_ticks, second_ticks, line) = each(
    (true, 17, 21, "Out in 1.05s, 0.20s off your best."),
    (true, 17, 17, "Out in 0.85s, a dead heat."),
    (true, 21, 17, "Out in 0.85s, a new best by 0.20s!"),
    (false, 17, 21, "Out in 1.05s, 0.20s off your best."),
  )
  with_files([("porch.txt", porch)], () => {
    if has_best { expect_out_in("1.75s", start_game("porch.txt")) }
    (first, second) = (start_at_porch(), start_at_porch())
    escape_from_porch(first, first_ticks)
    escape_from_porch(second, second_ticks)
    expect screen(second).contains(line) and screen(second).lines()[0].ends_with("best   0.85s")
    expect menu(start_game("porch.txt"))[4].starts_with("porch best 0.85s")
  })
}

type Game = Int where 0 <= it < 2
type Lag = Int where 0 <= it <= 3

// What follows "Out in" and the time. The tests' times are under 20 ticks apart.
fn words_against(best: Int?, ticks: Int) -> Text {
  lead = (best else return "!") - ticks
  gap = "0.{(5 * lead.abs()).zero_pad(2)}s"
  match lead.sign() {
    1 => ", a new best by {gap}!"
    0 => ", a dead heat."
    else => ", {gap} off your best."
  }
}

// It reads all that's sent to the terminal, so a line can't be wrong even until the save is done.
test "in any order of escapes in two games, each is measured against the best that's known" (
  escapes: [(Game, Lag); 12],
) {
  set_time_limit(120s)
  run_as_written()
  with_files([("porch.txt", porch)], () => {
    games = [start_at_porch(), start_at_porch()]
    var known: [Int?; 2] = [none, none], saved: Int? = none
    for turn, (n, lag) in escapes {
      // The escapes tend to get quicker, so that many of them are saved.
      ticks = 17 + escapes.size - turn + lag

      // A game looks in the file only to save an escape that beats the best that it knows.
      is_saving = not (known[n] is some(best) and best <= ticks)
      words = words_against(if is_saving { saved } else { known[n] }, ticks)
      if is_saving {
        saved = min(saved else ticks, ticks)
        known[n] = saved
      }

      start = games[n].terminal_output().size
      escape_from_porch(games[n], ticks)
      output = games[n].terminal_output()[start..]
      expect screen(games[n]).contains("s{words} R races")
      expect output.count("Out in") == output.count("s{words} R races")
      press(games[n], escape)
    }
  })
}
