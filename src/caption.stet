// The lines of words at the foot of the screen.
import extra/term_ui as ui
import extra/tui { Style }
import ./app { App }
import ./attempt { Attempt }
import ./keys { escaped_keys, run_keys, watching_keys }
import ./play { Phase, Play }
import ./records { Records, Storage }
import ./styles { loud, quiet }
import ./times { seconds }

// How long the message stays after a wall has put the pupil back.
const caught_message_ticks = 30

pub data Caption {
  trouble: Text? = none,
  message: Text,
  result: Text? = none,  // shares the keys' line, so that the picture keeps its size
  keys: Str = run_keys,
}

// Chooses the words by whether the player is watching, running or out.
pub fn caption_for(app: App, play: Play) -> Caption {
  (now, to_beat) = (play.attempt.world.now, app.level().to_beat.ticks)
  if play.is_watched() {
    return Caption { message: watching_message(to_beat, play.phase), keys: watching_keys }
  }

  match play.phase {
    :ready => Caption { message: app.level().hint }
    :paused => Caption { message: "Paused. Press P to go on." }
    :running => Caption { message: running_message(play.attempt) }
    :escaped => Caption {
      trouble: trouble_with(app.records.storage),
      message: escaped_message(now, app.records),
      result: against_time_to_beat(now, to_beat),
      keys: escaped_keys,
    }
  }
}

pub fn show_caption(app: App, play: Play) {
  caption = caption_for(app, play)
  show_trouble(caption.trouble)
  if app.records.set_aside_as is some(name) {
    ui.text("The damaged ghost file is now {name}.", align: :center)
  }

  ui.label(caption.message, style: loud, align: :center)
  if caption.result is some(words) {
    ui.label("{words}  {caption.keys}", align: :center)
  } else {
    ui.label(caption.keys, style: quiet, align: :center)
  }
}

pub fn show_trouble(trouble: Text?) {
  if trouble is some(words) { ui.text(words, style: Style { color: :red }, align: :center) }
}

pub fn trouble_with(storage: Storage) -> Text? {
  match storage {
    :up_to_date | :save_due => none
    :unreadable(reason) => "Can't read the ghosts: {reason}"
    :damaged(path) =>
      "Your ghost file is damaged, and will be set aside at your next best escape:\n{path}"
    :not_saved(reason) => "Can't save your ghost: {reason}"
  }
}

fn watching_message(to_beat: Size, phase: Phase) -> Text {
  watching = "You're watching the time to beat, {seconds(to_beat)}."
  match phase {
    :ready | :running => watching
    :paused => "{watching} Paused. Press P to go on."
    :escaped => "{watching} That's the gate."
  }
}

fn running_message(attempt: Attempt) -> Text {
  if attempt.caught_at is some(at) and attempt.world.now - at < caught_message_ticks {
    return "The wall set, and spat you out. Wait for the next ring."
  }

  match attempt.door_in_reach() {
    some(door) if attempt.world.open_doors.has(door) => "D shuts the door."
    some(_) => "D opens the door."
    none => ""
  }
}

fn escaped_message(ticks: Size, records: Records) -> Text {
  // The save may find another game's better escape.
  if records.storage == :save_due { return "" }
  "{verdict(ticks, records.other_best)} R races your ghost, Enter goes on."
}

fn verdict(ticks: Size, best: Size?) -> Text {
  out = "Out in {seconds(ticks)}"
  lead = (best else return "{out}!") - ticks
  if lead > 0 {
    "{out}, a new best by {seconds(lead)}!"
  } else if lead == 0 {
    "{out}, a dead heat."
  } else {
    "{out}, {seconds(-lead)} off your best."
  }
}

fn against_time_to_beat(ticks: Size, to_beat: Size) -> Text {
  lead = to_beat - ticks
  how = if lead > 0 {
    "{seconds(lead)} under"
  } else if lead == 0 {
    "level with"
  } else {
    "{seconds(-lead)} over"
  }

  "That's {how} the time to beat, {seconds(to_beat)}."
}
