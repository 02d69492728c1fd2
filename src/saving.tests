// Where whole games save their ghosts, and what they do with a damaged ghost file.
import json
import server/scenarios { HostProcess, main_host, read_file, write_file }
import ./games { expect_out_in, menu, press, quit, screen, start_game, with_files }
import ./ghosts { Ghosts }
import ./keyboard { down, escape, right, up }
import ./samples { cut_short, ghost_folder, ghost_path, porch }

with scenarios

test "XDG_STATE_HOME comes before HOME" {
  with_files([("porch.txt", porch)], () => {
    expect_out_in("1.75s", start_game("XDG_STATE_HOME=/state porch.txt"))
    expect read_file("/state/jelly-bell/ghosts.json") is not none
    expect main_host().edit_disk(disk => {
      not (disk.files.keys() + disk.folders.keys()).any(path => path.starts_with("/home/pupil/"))
    })

    expect menu(start_game("porch.txt"))[4].starts_with("porch best -")
  })
}

test "with nowhere to save, an escape that beats all that this game knows is still a new best" {
  with_files([("porch.txt", porch)], settings: [], () => {
    game = start_game("porch.txt")
    expect screen(game).contains("Can't read the ghosts: HOME: it isn't set")
    press(game, "{up}\r{right}", 3s)
    expect screen(game).contains("Out in 1.75s!")

    press(game, "r")
    press(game, "d{right}", 2s)
    expect screen(game).contains("Out in 0.85s, a new best by 0.90s!")
    expect screen(game).contains("Can't save your ghost: HOME: it isn't set")
    expect screen(game).lines()[0].ends_with("best   0.85s") and quit(game) == 1
    expect game.terminal_output().contains("jelly-bell: can't save your ghost: HOME: it isn't set")
  })
}

fn escape_from_infants(game: HostProcess) {
  press(game, "\r{right}", 25ms)
  for _ in 0..50 { press(game, " ", 200ms) }
  expect screen(game).contains("Out in")
}

// Waits for the second ring, and then runs right and jumps three times.
fn escape_from_gym(game: HostProcess) {
  press(game, "{down}\r{down}", 5825ms)
  press(game, right, 400ms)
  for time in [2600ms, 1400ms, 3s] { press(game, " ", time) }
  expect screen(game).contains("Out in")
}

fn names_in_folder() -> List<Text> {
  paths = main_host().edit_disk(disk => disk.files.keys())
  paths.filter_map(path => path.strip_prefix("{ghost_folder}/").map(name => Text(name))).sorted()
}

fn saved_levels() -> List<Text> {
  json.decode_saved<Ghosts>(read_file(ghost_path) else panic("it's gone")).by_level.keys().sorted()
}

test "the menu names a damaged file, and quitting leaves it alone" {
  with_files([(ghost_path, "")], () => {
    game = start_game()
    expect [ghost_path, "damaged", "set aside"].all(words => screen(game).contains(words))
    expect quit(game) == 0 and names_in_folder() == ["ghosts.json"] and read_file(ghost_path) == ""
  })
}

test "an escape sets a damaged file aside, and is the ghost in the next game" {
  with_files([(ghost_path, cut_short)], () => {
    game = start_game()
    escape_from_infants(game)
    expect screen(game).contains("ghosts.damaged-1.json")
    expect read_file("{ghost_folder}/ghosts.damaged-1.json") == cut_short
    press(game, escape)
    after = screen(game)
    expect after.contains("> The Infants") and not after.contains("ghosts") and quit(game) == 0

    next = start_game()
    expect screen(next) == after and after.count("best       -") == 3
    press(next, "\r{down}")
    expect screen(next).contains("°°")
  })
}

test "only the escape that set the file aside says so" {
  with_files([(ghost_path, cut_short)], () => {
    game = start_game()
    escape_from_infants(game)
    press(game, escape)
    escape_from_infants(game)
    expect screen(game).contains("a dead heat") and not screen(game).contains("damaged")
  })
}

test "a damaged file gets the lowest number that's free" {
  with_files([(ghost_path, cut_short)], () => {
    write_file("{ghost_folder}/ghosts.damaged-1.json", "first")
    write_file("{ghost_folder}/ghosts.damaged-3.json", "third")
    game = start_game()
    escape_from_infants(game)
    expect screen(game).contains("ghosts.damaged-2.json")
    for (number, contents) in [(1, "first"), (2, cut_short), (3, "third")] {
      expect read_file("{ghost_folder}/ghosts.damaged-{number}.json") == contents
    }
  })
}

test "a file that's damaged while the game is open costs none of its bests" {
  with_files([(ghost_path, `{"by_level":{"gym":{"trail":[{"x":8,"y":8}]}}}`)], () => {
    game = start_game()
    write_file(ghost_path, "")
    escape_from_infants(game)
    expect read_file("{ghost_folder}/ghosts.damaged-1.json") == ""
    expect saved_levels() == ["gym", "infants"]
  })
}

test "two games that start on one damaged file both keep their bests" {
  with_files([(ghost_path, cut_short)], () => {
    (first, second) = (start_game(), start_game())
    escape_from_infants(first)
    escape_from_gym(second)
    expect names_in_folder() == ["ghosts.damaged-1.json", "ghosts.json"]
    expect saved_levels() == ["gym", "infants"] and not screen(second).contains("damaged")
    expect quit(first) == 0 and quit(second) == 0
  })
}
