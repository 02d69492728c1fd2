// Gives the game its keys and ticks, and shows the menu or the run.
import extra/term_ui as ui
import extra/tui { Frame }
import ./app { App, tick_time }
import ./caption { show_caption }
import ./ghosts { keeps_bests }
import ./keys { command_for, is_quit }
import ./menu { show_menu }
import ./picture { Camera }
import ./play { Play }
import ./top_line { show_top_line }

// This runs again after every key or timer, so the state changes only inside a handler.
pub fn show(edit app: App) {
  // No key or tick loses a best escape, or forgets that one has to be saved.
  claim keeps_bests(old app.records.ghosts, app.records.ghosts)
  claim app.records.storage == :save_due
    or (identical(app.records.ghosts, old app.records.ghosts)
      and app.records.storage == old app.records.storage)

  ui.intercept_keys(event => {
    :key(key, :plain) = event else return false
    if is_quit(key) { ui.quit() } else { app.obey(command_for(key) else return false) }
    true
  })

  if app.is_running() and ui.every("tick", tick_time) { app.tick() }
  if app.play is some(play) { show_play(app, play) } else { show_menu(app) }
}

fn show_play(app: App, play: Play) {
  ui.with_size(height: :fixed(1), children: (columns, _) => {
    show_top_line(app.level().title, play.attempt.world.now, app.best(), columns)
  })

  ui.canvas((edit frame) => draw_play(edit frame, app, play))
  show_caption(app, play)
}

fn draw_play(edit frame: Frame, app: App, play: Play) {
  attempt = play.attempt
  camera = Camera.following(attempt.pupil.at, attempt.world, frame)
  picture.draw_school(edit frame, camera, attempt.world, app.level().signs)
  if play.rival?.at(attempt.world.now) is some(at) {
    picture.draw_ghost(edit frame, camera, attempt.world, at)
  }

  picture.draw_pupil(edit frame, camera, attempt.pupil.at, play.controls.heading)
}
