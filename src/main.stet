// jelly-bell
//
// Plays The Jelly Bell on the terminal.
import cli
import io
import screen_io { ScreenIo }
import settings
import system
import terminal
import extra/term_ui as ui
import ./app { App }
import ./fault { Fault }
import ./ghost_file
import ./ghosts { is_merge, keeps_bests }
import ./levels { Level }
import ./plan_file
import ./records { Records, SaveOutcome }
import ./view

// Escape a school whose bell turns its walls and floors to jelly.
data Options {
  plans: List<cli.File>,  // schools of your own, which follow the four in the menu
}

Options is cli.Cli { plans as "PLAN" }

// How long the program has to finish after a signal such as SIGTERM.
const time_to_stop = 5s

claim never uses files except [ghost_file.load, ghost_file.save, plan_file.load]

// Returns none if any file is refused, after a line on standard error for each that is.
fn load_plans(files: [cli.File]) -> List<Level>? {
  claim (result is none) == (plan_file.load failed _)

  var levels = List<Level>(), is_any_refused = false
  for file in files {
    levels.push(plan_file.load(file.path())) catch e {
      refusal = match e {
        Fault(fault) => "{file.text()}: {fault.describe()}"
        io.Error(reason) => reason.unquoted()
      }

      Log.line("jelly-bell: {system.unquoted_line(refusal)}")
      is_any_refused = true
    }
  }

  if is_any_refused { none } else { levels }
}

fn load_records() -> Records {
  Records.new(ghosts: ghost_file.load()) catch e {
    Records.new(match e {
      ghost_file.Damaged(file) => :damaged(file.path)
      io.Error(reason) => :unreadable("{reason}")
      settings.Invalid(reason) => :unreadable("{reason}")
    })
  }
}

// The game goes on after a failure. The next save is at the next best escape, or at the end.
fn save_ghosts(edit app: App) {
  claim keeps_bests(old app.records.ghosts, app.records.ghosts)
  claim before ghost_file.save(ghosts) { identical(ghosts, old app.records.ghosts) }
  claim every ghost_file.save returned saved {
    is_merge(app.records.ghosts, old app.records.ghosts, saved.found)
  }

  claim if ghost_file.save returned _ {
    app.records.storage == :up_to_date
  } else {
    app.records.storage is :not_saved(_)
  }

  app.note_save(SaveOutcome.saved(ghost_file.save(app.records.ghosts)) catch e { :failed("{e}") })
}

// Takes over the terminal, runs the view until it ends, and then puts the terminal back.
fn run_on_screen(edit app: App) -> ui.Ending {
  // A failure can't leave an escape unsaved.
  claim if fails { identical(app, old app) }

  options = ui.Options { uses_mouse: false, uses_alt: false }
  (ending, received) = terminal.full_screen(time_to_stop, screen => with ScreenIo = screen.io() {
    // `ui.run` would copy every ring and the whole trail, twice a tick.
    ui.run_without_undo(options, (edit provider) => with ui.View = edit provider {
      view.show(edit app)
      if app.records.storage == :save_due and ui.after("save", 1ms) { save_ghosts(edit app) }
    })
  })

  // If a signal stopped the program, it exits by that signal once main has returned.
  if received is some(signal) { Signals.exit_with_signal(signal) }
  ending
}

pub fn main() -> u8 {
  // A refused file stops the game before it takes over the screen or saves anything.
  claim if plan_file.load failed _ {
    result == 2 and run_on_screen never called and ghost_file.save never called
  }

  options = cli.read<Options>("jelly-bell") catch e { return cli.report(e) }
  own_levels = load_plans(options.plans) else return 2
  var app = App.new(own_levels, load_records())
  ending = run_on_screen(edit app) catch e {
    return io.report(1, "jelly-bell: can't use the terminal: {e}")
  }

  if app.records.storage is :save_due | :not_saved(_) { save_ghosts(edit app) }
  report_ending(app, ending)
}

// Returns the exit code.
fn report_ending(app: App, ending: ui.Ending) -> u8 {
  // Even an escape at the very moment of quitting has had its save.
  proved require app.records.storage != :save_due

  claim if app.records.storage is :not_saved(_) { result == 1 }

  if app.records.storage is :not_saved(reason) {
    return io.report(1, "jelly-bell: can't save your ghost: {system.unquoted_line(reason)}")
  }

  match ending {
    :quit => 0
    :interrupted => 130  // as a shell reports Ctrl-C
  }
}
