// Helpers for tests that run the real main on a simulated machine, with a terminal of 80 by 24.
import extra/tui
import server/scenarios { HostProcess, start_command, wait }
import ./keyboard { right, up }
import ./main

// Runs a scene on a machine that has the game, and these files.
pub fn with_files(files: [(Str, [u8])], settings: [Str] = ["HOME=/home/pupil"], scene: fn()) {
  scenarios.run(main.main, autostart: false, settings: settings, files: files, scene)
}

pub fn start_game(arguments: Str = "") -> HostProcess {
  game = start_command(arguments, has_terminal: true)
  wait(1s)
  game
}

pub fn screen(game: HostProcess) -> Text {
  var pane = tui.Pane.new(80, 24, 0)
  _ = pane.push(game.terminal_output().bytes)
  pane.frame(0).text()
}

pub fn press(game: HostProcess, keys: Str, then_wait: Duration = 1s) {
  game.type_text(keys)
  wait(then_wait)
}

pub fn quit(game: HostProcess) -> Int? {
  game.type_text("q")
  game.wait_for_exit(1s)
}

// The menu's lines for the schools, with one space between their words.
pub fn menu(game: HostProcess) -> List<Text> {
  screen(game)
    .lines()
    .filter(line => line.contains(" best "))
    .map(line => line.words().list().join(" "))
}

// Opens the last school, presses → and nothing else, and quits.
pub fn expect_out_in(time: Str, game: HostProcess) {
  press(game, "{up}\r{right}", 3s)
  expect screen(game).contains("Out in {time}") and quit(game) == 0
}
