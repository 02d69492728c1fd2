// Plays the built program, PROGRAM, on a terminal of its own. It escapes from the first level, and
// then starts a second game, which has to show that escape as a ghost. A third game finds a named
// pipe in place of its ghost file.
import exec
import file_details
import io
import net
import settings
import tasks
import extra/tui

// Plays the program's output on `screen`, which is a terminal emulator, until that shows `text`. It
// types `keys` each time that the screen changes.
fn wait_for(terminal: net.Conn, edit screen: tui.Pane, text: Str, keys: Str = "") {
  give_up = Clock.monotonic() + 50s
  while not screen.frame(0).text().contains(text) {
    terminal.add(keys.bytes)
    output = tasks.limit_waits(10s, () => terminal.next()) catch _ { none }
    if output is some(bytes) and Clock.monotonic() < give_up {
      _ = screen.push(bytes)
    } else {
      panic("it didn't show {text}, but {screen.frame(0).text()}")
    }
  }
}

// Opens the first level, types `keys` until the screen shows `text`, and quits.
fn play_until(text: Str, keys: Str, exit_code: Int = 0) {
  program = settings.program("PROGRAM") else panic("PROGRAM isn't set")
  options = exec.Start {
    input: :terminal,
    output: :terminal,
    rows: 24,
    columns: 80,
    settings: [exec.EnvVar { name: "XDG_STATE_HOME", value: "state" }],
    input_permit: exec.any_input(),
  }

  :started(child) = exec.start(program, options) else panic("it didn't start")
  terminal = Exec.stream(child, :input) else panic("it has no terminal")
  var screen = tui.Pane.new(80, 24, 0)
  wait_for(terminal, edit screen, "> The Infants")
  terminal.add("\r".bytes)
  wait_for(terminal, edit screen, text, keys)
  terminal.add("q".bytes)

  // Read to the end, since it can't end while the terminal's buffer is full.
  while tasks.limit_waits(10s, () => terminal.next()) is not none {}
  if exec.wait_for_end(child) != :exited(exit_code) { panic("it didn't exit with {exit_code}") }
}

fn main() {
  play_until("Out in", keys: "\x1b[C ")
  play_until("°°", keys: "\x1b[B")

  ghost_path: Path = "state/jelly-bell/ghosts.json"
  io.remove(ghost_path)
  file_details.make_pipe(ghost_path, 0o600)
  play_until("Can't save your ghost", keys: "\x1b[C ", exit_code: 1)
  if io.stat(ghost_path)?.kind != :pipe { panic("the pipe is gone") }
  if io.list_names("state/jelly-bell") != ["ghosts.json"] { panic("it left a file behind") }
}
