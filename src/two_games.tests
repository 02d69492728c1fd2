// Games that are open at once, and share a ghost file.
import server/scenarios { HostProcess }
import ./games { expect_out_in, menu, press, quit, screen, start_game, with_files }
import ./keyboard { escape, right, up }
import ./player { Player }
import ./samples { porch, shed, shed_with_wall }

with scenarios

test "games that are open at once, each with a file of its own, both keep their bests" {
  with_files([("shed.txt", shed), ("hut.txt", shed_with_wall(":#"))], () => {
    games = [start_game("shed.txt"), start_game("hut.txt")]
    for game in games { game.type_text("{up}\r{right}") }
    scenarios.wait(3s)
    expect games.all(game => quit(game) == 0)
    lines = menu(start_game("shed.txt hut.txt"))
    expect lines[4].starts_with("shed best 1.65s") and lines[5].starts_with("hut best 1.85s")
  })
}

// Opens the porch from the menu, and its door, gets out in 17 ticks or more, and waits for any
// save.
fn escape_from_porch(game: HostProcess, ticks: Int) {
  press(game, "\rd", 25ms + 50ms * (ticks - 17))
  press(game, right, 2s)
}

// Starts a game with the porch chosen in its menu.
fn start_at_porch() -> HostProcess {
  game = start_game("porch.txt")
  press(game, up)
  game
}

test "an escape is measured against a better one that another game has saved" {
  (has_best, first_ticks, second_ticks, line) = each(
    (true, 17, 21, "Out in 1.05s, 0.20s off your best."),
    (true, 17, 17, "Out in 0.85s, a dead heat."),
    (true, 21, 17, "Out in 0.85s, a new best by 0.20s!"),
    (false, 17, 21, "Out in 1.05s, 0.20s off your best."),
  )
  with_files([("porch.txt", porch)], () => {
    if has_best { expect_out_in("1.75s", start_game("porch.txt")) }
    (first, second) = (start_at_porch(), start_at_porch())
    escape_from_porch(first, first_ticks)
    escape_from_porch(second, second_ticks)
    expect screen(second).contains(line) and screen(second).lines()[0].ends_with("best   0.85s")
    expect menu(start_game("porch.txt"))[4].starts_with("porch best 0.85s")
  })
}

type Game = Int where 0 <= it < 2
type Lag = Int where 0 <= it <= 3

// What follows "Out in" and the time. The tests' times are under 20 ticks apart.
fn words_against(best: Int?, ticks: Int) -> Text {
  lead = (best else return "!") - ticks
  gap = "0.{(5 * lead.abs()).zero_pad(2)}s"
  match lead.sign() {
    1 => ", a new best by {gap}!"
    0 => ", a dead heat."
    else => ", {gap} off your best."
  }
}

// It reads all that's sent to the terminal, so a line can't be wrong even until the save is done.
test "in any order of escapes in two games, each is measured against the best that's known" (
  escapes: [(Game, Lag); 12],
) {
  set_time_limit(120s)
  run_as_written()
  with_files([("porch.txt", porch)], () => {
    games = [start_at_porch(), start_at_porch()]
    var known: [Int?; 2] = [none, none], saved: Int? = none
    for turn, (n, lag) in escapes {
      // The escapes tend to get quicker, so that many of them are saved.
      ticks = 17 + escapes.size - turn + lag

      // A game looks in the file only to save an escape that beats the best that it knows.
      is_saving = not (known[n] is some(best) and best <= ticks)
      words = words_against(if is_saving { saved } else { known[n] }, ticks)
      if is_saving {
        saved = min(saved else ticks, ticks)
        known[n] = saved
      }

      start = games[n].terminal_output().size
      escape_from_porch(games[n], ticks)
      output = games[n].terminal_output()[start..]
      expect screen(games[n]).contains("s{words} R races")
      expect output.count("Out in") == output.count("s{words} R races")
      press(games[n], escape)
    }
  })
}

// R can come between an escape and its save.
test "a better ghost that turns up during a run isn't raced, but the escape is measured against it" {
  var player = Player.at(porch)
  player.give_best(35)
  player.type_keys("rd")
  player.wait_until(4)
  player.give_best(17)
  player.type_keys(right)
  expect player.screen_at(30).contains("Out in 1.05s, 0.20s off your best.")
  expect player.app.play?.rival?.ticks() == 35
}
