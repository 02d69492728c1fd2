// These tests run the real main on a fake terminal. Time is simulated, so waiting takes no time.
import sockets { FakeSignals }
import system { FakeDisk, FakeEnv, FakeLog, FakeStdin, FakeStdout }
import tasks
import unix { FakeTerminal }
import ./keyboard { down, right }
import ./samples { ghost_folder, ghost_path }

with Env = FakeEnv { vars: Map.of_pairs([("HOME", "/home/pupil")]), arguments: [] },
  Fs, Disk, FileInfo, FileControl = FakeDisk.new(),
  Log = FakeLog.new(),
  Signals = FakeSignals.new(),
  Stdin = FakeStdin { input: [], stays_open: true },
  Stdout, Console = FakeStdout.new(),
  Terminal = FakeTerminal.new()

test "q quits, and the terminal is put back" {
  // If the q were lost, the program would rightly keep running.
  run_as_written()
  Stdin.after(1s, "\r")
  Stdin.after(2s, "q")
  expect main() == 0 and Terminal.mode is :normal
  expect Stdout.out.contains("0.00s")
}

test "Ctrl-C isn't a success" {
  run_as_written()
  Stdin.after(1s, "\x03")
  expect main() == 130
}

test "the terminal is put back after SIGTERM" {
  run_as_written()  // If the signal were lost, the program would rightly keep running.
  Signals.after(1s, :term)
  _ = main()
  expect Terminal.mode is :normal and Signals.exit_signal == :term
}

test "it says so if there's no terminal" {
  Terminal.attached = false
  expect main() == 1 and Log.lines.any(line => line.contains("can't use the terminal"))
}

// Opens the first level, and for 20 seconds runs right and keeps jumping, which gets out of it.
fn type_an_escape() {
  Stdin.after(1s, "\r{right}")
  for press in 0..100 { Stdin.after(1025ms + 200ms * press, " ") }
}

// The output moves the cursor over spaces, so this looks for one word of the message.
fn has_shown_an_escape() -> Bool { Stdout.out.contains("races") }

fn saved_ticks() -> Size? { ghost_file.load().by_level.get("infants")?.ticks() }

test "an escape is saved, and is the ghost in the next game" {
  run_as_written()
  type_an_escape()
  Stdin.after(22s, "q")
  expect main() == 0 and has_shown_an_escape() and not Stdout.out.contains("°°")
  expect Fs.files.has(ghost_path) and saved_ticks() is not none

  Stdin.after(1s, "\r{down}")
  Stdin.after(3s, "q")
  expect main() == 0 and Stdout.out.contains("°°")
}

test "an escape is saved at once, without waiting for the end" {
  run_as_written()
  type_an_escape()
  Signals.after(23s, :hup)
  _ = tasks.all(
    () => main(),
    () => {
      _ = tasks.sleep(22s)
      expect saved_ticks() is not none
    },
  )
}

test "a full disk is reported, on the screen and at the end" {
  run_as_written()
  Fs.free_bytes = 0
  type_an_escape()
  Stdin.after(22s, "q")
  expect main() == 1 and Stdout.out.contains("Can't save your ghost")
  expect Log.lines == ["jelly-bell: can't save your ghost: \"{ghost_path}\": the disk is full"]
}

fn plant_ghost_file(contents: Str) {
  io.make_folders(ghost_folder)
  Fs.files[ghost_path] = copy contents.bytes
}

test "a file that can't be opened is reported and left alone, and the game can still be played" {
  run_as_written()
  plant_ghost_file("shopping list")
  Fs.denied = [ghost_path]
  type_an_escape()
  Stdin.after(22s, "q")
  expect main() == 1 and Fs.files[ghost_path] == "shopping list" and Fs.files.size == 1
  expect Stdout.out.contains("Can't read the ghosts") and has_shown_an_escape()
}

test "a damaged file is set aside, or left alone if there's no room to keep it" {
  run_as_written()
  damaged = each("shopping list", `{"by_level":{"infants":{"trail":[]}}}`)
  plant_ghost_file(damaged)
  is_full = each(false, true)
  if is_full { Fs.free_bytes = 0 }
  type_an_escape()
  Stdin.after(22s, "q")
  if is_full {
    expect main() == 1 and Fs.files[ghost_path] == damaged and Fs.files.size == 1
    expect Stdout.out.contains("Can't save your ghost")
  } else {
    expect main() == 0 and saved_ticks() is not none
    expect Fs.files[ghost_path.replace(".json", ".damaged-1.json")] == damaged
  }

  expect has_shown_an_escape()
}

test "a save that failed is tried again at the end, however the game ends" {
  run_as_written()
  Fs.free_bytes = 0
  type_an_escape()
  ending = each("q", "Ctrl-C", "signal", "broken terminal")
  if ending == "signal" {
    Signals.after(23s, :term)
  } else {
    Stdin.after(23s, if ending == "Ctrl-C" { "\x03" } else { "q" })
  }

  _ = tasks.all(
    () => main(),
    () => {
      _ = tasks.sleep(22s)
      expect has_shown_an_escape() and saved_ticks() is none
      Fs.free_bytes = 1_000_000
      if ending == "broken terminal" { (Terminal.attached, Stdout.lost) = (false, true) }
    },
  )

  expect saved_ticks() is not none
}
