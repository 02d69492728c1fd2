// What the screen shows, and what each key does.
import extra/term_ui as ui
import extra/tui { Frame, Style }
import ./app { App, tick_time }
import ./caption { show_storage_trouble }
import ./ghosts { keeps_bests }
import ./keys { command_for, escaped_keys, is_quit, run_keys, watching_keys }
import ./menu { show_menu }
import ./picture { Camera }
import ./play { Phase, Play }
import ./styles { loud, quiet }
import ./times { seconds }
import ./top_line { show_top_line }

// How long the message stays after a wall has put the pupil back.
const caught_message_ticks = 30

// This runs again after every key or timer, so the state changes only inside a handler.
pub fn show(edit app: App) {
  // No key or tick loses a best escape, or forgets that one has to be saved.
  claim keeps_bests(old app.ghosts, app.ghosts)
  claim app.storage == :save_due
    or (identical(app.ghosts, old app.ghosts) and app.storage == old app.storage)

  ui.intercept_keys(event => {
    :key(key, :plain) = event else return false
    if is_quit(key) { ui.quit() } else { app.obey(command_for(key) else return false) }
    true
  })

  if app.is_running() and ui.every("tick", tick_time) { app.tick() }
  if app.play is some(play) { show_play(app, play) } else { show_menu(app) }
}

fn show_play(app: App, play: Play) {
  world = play.attempt.world
  ui.with_size(height: :fixed(1), children: (columns, _) => {
    show_top_line(app.level().title, world.now, app.ghosts.by_level.get(app.level().name), columns)
  })

  ui.canvas((edit frame) => draw_play(edit frame, app, play))
  if play.phase == :escaped and not play.is_watched { show_storage_trouble(app) }
  if play.set_aside_as is some(name) {
    ui.text("The damaged ghost file is now {name}.", align: :center)
  }

  ui.label(message(app, play), style: loud, align: :center)

  if play.is_watched {
    ui.label(watching_keys, style: quiet, align: :center)
  } else if play.phase == :escaped {
    // The result takes the place of the keys for moving, so the picture keeps its size.
    result = against_time_to_beat(world.now, app.level().to_beat.ticks)
    ui.label("{result}  {escaped_keys}", align: :center)
  } else {
    ui.label(run_keys, style: quiet, align: :center)
  }
}

fn draw_play(edit frame: Frame, app: App, play: Play) {
  attempt = play.attempt
  camera = Camera.following(attempt.pupil.at, attempt.world, frame)
  picture.draw_school(edit frame, camera, attempt.world, app.level().signs)
  if play.rival?.at(attempt.world.now) is some(at) {
    picture.draw_ghost(edit frame, camera, attempt.world, at)
  }

  picture.draw_pupil(edit frame, camera, attempt.pupil.at, play.controls.heading)
}

pub fn message(app: App, play: Play) -> Text {
  attempt = play.attempt
  if play.is_watched {
    return watching_message(app.level().to_beat.ticks, play.phase)
  }

  match play.phase {
    :ready => app.level().hint
    :paused => "Paused. Press P to go on."
    :escaped if app.storage == :save_due => ""  // The save may find another game's better escape.
    :escaped => "{verdict(attempt.world.now, play.other_best)} R races your ghost, Enter goes on."
    :running if attempt.caught_at is some(at) and attempt.world.now - at < caught_message_ticks =>
      "The wall set, and spat you out. Wait for the next ring."
    :running => match attempt.door_in_reach() {
      some(door) if attempt.world.open_doors.has(door) => "D shuts the door."
      some(_) => "D opens the door."
      none => ""
    }
  }
}

fn watching_message(to_beat: Size, phase: Phase) -> Text {
  watching = "You're watching the time to beat, {seconds(to_beat)}."
  match phase {
    :ready | :running => watching
    :paused => "{watching} Paused. Press P to go on."
    :escaped => "{watching} That's the gate."
  }
}

fn verdict(ticks: Size, best: Size?) -> Text {
  out = "Out in {seconds(ticks)}"
  lead = (best else return "{out}!") - ticks
  if lead > 0 {
    "{out}, a new best by {seconds(lead)}!"
  } else if lead == 0 {
    "{out}, a dead heat."
  } else {
    "{out}, {seconds(-lead)} off your best."
  }
}

fn against_time_to_beat(ticks: Size, to_beat: Size) -> Text {
  lead = to_beat - ticks
  how = if lead > 0 {
    "{seconds(lead)} under"
  } else if lead == 0 {
    "level with"
  } else {
    "{seconds(-lead)} over"
  }

  "That's {how} the time to beat, {seconds(to_beat)}."
}
