// Plays the view with no terminal and no files, for tests of what the keys do and the screen shows.
import extra/term_ui as ui
import extra/tui { Frame }
import ./app { App, tick_time }
import ./attempt { Attempt }
import ./ghost_file { Saved }
import ./ghosts { Ghost, Ghosts }
import ./keyboard { up }
import ./levels { BuiltIn, Level }
import ./samples { plan_of }
import ./view

pub data Player { app: App, session: ui.Session, saves: Size = 0 }

pub fn Player.new(size: (Int, Int) = (80, 24)) -> Player {
  Player { app: App.new(), session: ui.Session.new(size) }
}

// A player in the menu, who has chosen a school of their own.
pub fn Player.choosing(plan: Str) -> Player {
  var player = Player { ..Player.new(), app: App.new([Level.own("mine", plan_of(plan))]) }
  player.type_keys(up)
  player
}

// A player who has opened a school of their own.
pub fn Player.at(plan: Str) -> Player {
  var player = Player.choosing(plan)
  player.type_keys("\r")
  player
}

// Types the keys now, or when the run's clock shows the tick `at`. Typing takes no time.
pub fn Player.type_keys(edit self, keys: Str, at: Int? = none) {
  if at is some(tick) {
    @wait_until(tick)
    expect @attempt().world.now == tick
  }

  @session.send_keys(keys, uses_alt: false)
  _ = @render()
}

pub fn Player.wait(edit self, ticks: Size) {
  for _ in 0..ticks {
    @session.advance(tick_time)
    _ = @render()
  }
}

// Waits for as long as it takes a running clock to show this tick.
pub fn Player.wait_until(edit self, tick: Int) { @wait(tick - @attempt().world.now) }

pub fn Player.screen(edit self) -> Text { @render().text() }

pub fn Player.screen_at(edit self, tick: Int) -> Text {
  @wait_until(tick)
  @screen()
}

// A save that's due is made at once, and finds no other game's escapes.
pub fn Player.render(edit self) -> Frame {
  @session.render((edit provider) => with ui.View = edit provider {
    view.show(edit @app)
    if @app.records.storage == :save_due {
      @app.note_save(:saved(Saved { found: Ghosts.new() }))
      @saves += 1
    }
  })
}

pub fn Player.attempt(self) -> Attempt { @app.play?.attempt else panic("it's in the menu") }

// Gives the chosen level a best, as if a save had found another game's.
pub fn Player.give_best(edit self, ticks: Size) {
  var ghosts = Ghosts.new()
  trail = List.filled(ticks + 1, BuiltIn.gym.plan().school.start)
  _ = ghosts.offer(@app.level().ghost_key, Ghost { trail })
  @app.note_save(:saved(Saved { found: ghosts }))
}
