// Whole games that are given plan files.
import server/scenarios { CommandResult, read_file, run_command, write_file }
import ./games { expect_out_in, menu, press, screen, start_game, with_files }
import ./keyboard { down, right, up }
import ./levels { BuiltIn }
import ./samples { ghost_path, pit, shed, shed_with_wall }

with scenarios

test "a file's school follows the four, and its escape is the ghost in the next game" {
  with_files([("shed.txt", shed)], () => {
    game = start_game("shed.txt")
    expect menu(game)[4..] == ["shed best - to beat 1.55s"]
    expect_out_in("1.65s", game)

    next = start_game("shed.txt")
    press(next, "{up}\r{down}")
    expect screen(next).contains("°°") and read_file("shed.txt") == shed
  })
}

test "a best follows the marks, through a new name and an edit that's undone" {
  with_files([("shed.txt", shed)], () => {
    expect_out_in("1.65s", start_game("shed.txt"))
    write_file("hut.txt", "{shed}\n".replace("\n", "\r\n"))
    expect menu(start_game("hut.txt"))[4].starts_with("hut best 1.65s")

    write_file("shed.txt", shed_with_wall("#..").replace("=\n", "==\n"))
    edited = start_game("shed.txt")
    expect menu(edited)[4].starts_with("shed best -")
    expect_out_in("1.75s", edited)

    write_file("shed.txt", shed)
    expect menu(start_game("shed.txt"))[4].starts_with("shed best 1.65s")
  })
}

test "a school that isn't fair is refused, with a word about doors if it has one" {
  hall = "B.@.DD.G\n========\n"
  well = pit(10).replace(".B", "dB")
  no_way_out = "the search found no way out"
  dead_end = "line 13, column 7: a dead end: you can get here, and {no_way_out} again"
  (plan, fault) = each(
    (shed_with_wall("##"), Text(no_way_out)),
    (hall.replace("DD", "##"), Text(no_way_out)),
    (Text(hall), "{no_way_out} (it never works a door)"),
    (pit(10), dead_end),
    (well, "{dead_end} (it never works a door)"),
  )
  with_files([("plan.txt", plan)], () => {
    expect run_command("plan.txt")
      == CommandResult { exit_code: 2, stderr: "jelly-bell: plan.txt: {fault}\n" }
  })
}

test "a grille lets the sound through to a second layer of wall" {
  with_files([("shed.txt", shed_with_wall(":#"))], () => {
    expect_out_in("1.85s", start_game("shed.txt"))
  })
}

test "each refused file has a line, and the game doesn't start" {
  ghosts = each(none, some("not even ghosts"))
  with_files([("shed.txt", shed)], () => {
    if ghosts is some(contents) { write_file(ghost_path, contents) }
    write_file("x.txt", shed.replace("G", "X"))
    write_file("quiet.txt", shed.replace("B", "."))
    game = start_game("shed.txt x.txt missing.txt quiet.txt")
    expect game.wait_for_exit(1s) == 2 and read_file(ghost_path) == ghosts
    expect game.terminal_output().lines() == [
      "jelly-bell: x.txt: line 2, column 10: 'X' isn't a mark",
      "jelly-bell: missing.txt: no such file or folder",
      "jelly-bell: quiet.txt: there's no bell (B)",
    ]
  })
}

fn widened_shed(columns: Int) -> Text {
  shed.lines().map(line => line.pad_end(columns, if line.has('=') { '=' } else { '.' })).join("\n")
}

test "a shed of 100 columns is accepted, and one of 101 isn't" {
  with_files([("wide.txt", widened_shed(100)), ("wider.txt", widened_shed(101))], () => {
    expect_out_in("1.65s", start_game("wide.txt"))
    expect run_command("wider.txt") == CommandResult {
      exit_code: 2,
      stderr: "jelly-bell: wider.txt: line 1, column 101: a line can't have more than 100 marks\n",
    }
  })
}

test "the last of 30 files is in sight, however long its name, and Enter after it goes to the menu" {
  set_time_limit(120s)
  with_files([], () => {
    names = List.filled_by(30, n => "{n + 1}-{"学校".repeat(n)}.txt")
    for name in names { write_file(name, shed) }
    game = start_game(names.join(" "))
    press(game, up)
    last = menu(game).last() else ""
    expect last.starts_with("> 30-学校") and last.ends_with("… best - to beat 1.55s")
    press(game, "\r{right}", 3s)
    press(game, "\r")
    expect menu(game).last() == last.replace("best -", "best 1.65s")
  })
}

test "Enter after an escape from Big School opens the first file's school" {
  with_files([("shed.txt", shed), ("pit.txt", pit(4))], () => {
    game = start_game("shed.txt pit.txt")
    press(game, "{down}{down}{down}\r{right}", 25ms)
    for move in BuiltIn.big_school.level().to_beat.moves {
      press(game, if move == :jump { " " } else { right }, 200ms)
    }

    expect screen(game).contains("Out in 14.45s")
    press(game, "\r")
    expect screen(game).trim_start().starts_with("shed") and screen(game).contains("0.00s")
  })
}
