// What the screen shows, and what each key does.
import unicode
import extra/term_ui as ui
import extra/tui { Frame, Key, Style }
import ./app { App, tick_time }
import ./ghosts { Ghost, keeps_bests }
import ./levels { Level }
import ./picture { Camera }
import ./play { Command, Phase, Play }
import ./world { stroke_ticks }

const title_style = Style { color: :magenta, bold: true }
const quiet = Style { dim: true }
const loud = Style { color: :yellow, bold: true }

// How long the message stays after a wall has put the pupil back.
const caught_message_ticks = 30

table command_for(key: Key) -> Command? {
  :left            => :left
  :right           => :right
  :up              => :up
  :down            => :down
  :char(' ')       => :jump
  :char('d' | 'D') => :door
  :char('p' | 'P') => :pause
  :char('r' | 'R') => :restart
  :char('w' | 'W') => :watch
  :enter           => :confirm
  :escape          => :back
  else             => none
}

// This runs again after every key or timer, so the state changes only inside a handler.
pub fn show(edit app: App) {
  // No key or tick loses a best escape, or forgets that one has to be saved.
  claim keeps_bests(old app.ghosts, app.ghosts)
  claim app.storage == :save_due
    or (identical(app.ghosts, old app.ghosts) and app.storage == old app.storage)

  ui.intercept_keys(event => {
    :key(key, :plain) = event else return false
    if key is :char('q' | 'Q') { ui.quit() } else { app.obey(command_for(key) else return false) }
    true
  })

  if app.is_running() and ui.every("tick", tick_time) { app.tick() }
  if app.play is some(play) { show_play(app, play) } else { show_menu(app) }
}

fn show_menu(app: App) {
  // On a short screen, the banner gives way to the levels and to any trouble with the ghost file.
  ui.with_size((columns, rows) => {
    ui.spacer()
    if rows >= banner_rows + app.levels.size { show_banner() }
    show_levels(app, columns, rows)
    ui.spacer()
  })

  show_storage_trouble(app)
  ui.label("↑↓ choose  Enter play  W watch the time to beat  Q quit", style: quiet, align: :center)
}

const banner_rows = 6

fn show_banner() {
  ui.label("(  (  ( ▟▙ )  )  )", style: loud, align: :center)
  ui.label("T H E   J E L L Y   B E L L", style: title_style, align: :center)
  ui.label("")
  ui.label("The last bell turns whatever it touches to jelly.", align: :center)
  ui.label("Bounce off the floors, squeeze through the walls, get to the gate.", align: :center)
  ui.label("")
}

const usual_title_width = 20

fn show_levels(app: App, columns: Size, rows: Size) {
  times = app.levels.map(level => times_of(level, app.ghosts.by_level.get(level.name)))
  times_width = times.map(text => text.char_count()).max() else 0
  widest_title = app.levels.map(level => unicode.display_width(level.title)).max() else 0

  // A title gives way to the times, the marker and the spaces on either side of it.
  title_width = min(max(widest_title, usual_title_width), max(columns - times_width - 3, 1))
  (first, end) = in_sight(app.chosen, app.levels.size, rows)
  for position in first..end {
    is_chosen = position == app.chosen
    title = unicode.pad_end(unicode.truncate(app.levels[position].title, title_width), title_width)
    line = "{if is_chosen { ">" } else { " " }} {title} {times[position].pad_end(times_width)}"
    ui.label(line, style: if is_chosen { loud } else { Style {} }, align: :center)
  }
}

// Returns the range of the levels that there's room to list.
fn in_sight(chosen: Size, count: Size, rows: Size) -> (Int, Int) {
  claim 0 <= result.0 and result.1 <= count and result.1 - result.0 == min(count, rows)
  claim if chosen < count and rows > 0 { result.0 <= chosen < result.1 }

  shown = min(count, rows)
  first = (chosen - shown / 2).clamp(0, count - shown)
  (first, first + shown)
}

fn times_of(level: Level, best: Ghost?) -> Text {
  is_matched = best is some(ghost) and ghost.ticks() <= level.to_beat.ticks
  to_beat = seconds(level.to_beat.ticks).pad_start(7)
  "{best_time(best)}   to beat {to_beat} {if is_matched { "★" } else { " " }}"
}

fn show_play(app: App, play: Play) {
  world = play.attempt.world
  ui.with_size(height: :fixed(1), children: (columns, _) => show_top_line(app, world.now, columns))
  ui.canvas((edit frame) => draw_play(edit frame, app, play))
  if play.phase == :escaped and not play.is_watched { show_storage_trouble(app) }
  if play.set_aside_as is some(name) {
    ui.text("The damaged ghost file is now {name}.", align: :center)
  }

  ui.label(message(app, play), style: loud, align: :center)

  if play.is_watched {
    ui.label("R play it yourself  P pause  Esc menu  Q quit", style: quiet, align: :center)
  } else if play.phase == :escaped {
    // The result takes the place of the keys for moving, so the picture keeps its size.
    result = against_time_to_beat(world.now, app.level().to_beat.ticks)
    ui.label("{result}  Esc menu  Q quit", align: :center)
  } else {
    ui.label(run_keys, style: quiet, align: :center)
  }
}

// As the screen narrows, the title gives way, and then the meter, the wide spacing, the best, and
// the word before the time.
fn show_top_line(app: App, now: Size, columns: Size) {
  meter = "bell {stroke_meter(now)}"
  time = "time {seconds(now).pad_start(7)}"
  best = best_time(app.ghosts.by_level.get(app.level().name))

  (gap, margin) = if width_of([time, best], 3, 1) <= columns { (3, 1) } else { (1, 0) }
  ui.row(gap: gap, padding: (margin, 0), () => {
    if width_of(["…", meter, time, best], gap, margin) <= columns {
      ui.label(app.level().title, style: title_style, width: :fill)
    }

    if width_of([meter, time, best], gap, margin) <= columns { ui.label(meter) }
    ui.label(if time.size <= columns { time } else { seconds(now) }, style: Style { bold: true })
    if width_of([time, best], gap, margin) <= columns { ui.label(best) }
  })
}

// The columns that a row of labels takes.
fn width_of(labels: [Str], gap: Int, margin: Int) -> Int {
  labels.sum(label => label.char_count()) + gap * (labels.size - 1) + 2 * margin
}

const run_keys = "←→ run  ↓ stop  Space jump  D door  R restart  P pause  Esc menu  Q quit"

fn show_storage_trouble(app: App) {
  trouble = match app.storage {
    :up_to_date | :save_due => return
    :unreadable(reason) => "Can't read the ghosts: {reason}"
    :damaged(path) =>
      "Your ghost file is damaged, and will be set aside at your next best escape:\n{path}"
    :not_saved(reason) => "Can't save your ghost: {reason}"
  }

  ui.text(trouble, style: Style { color: :red }, align: :center)
}

fn draw_play(edit frame: Frame, app: App, play: Play) {
  attempt = play.attempt
  camera = Camera.following(attempt.pupil.at, attempt.world, frame)
  picture.draw_school(edit frame, camera, attempt.world, app.level().signs)
  if play.rival?.at(attempt.world.now) is some(at) {
    picture.draw_ghost(edit frame, camera, attempt.world, at)
  }

  picture.draw_pupil(edit frame, camera, attempt.pupil.at, play.controls.heading)
}

pub fn message(app: App, play: Play) -> Text {
  attempt = play.attempt
  if play.is_watched {
    return watching_message(app.level().to_beat.ticks, play.phase)
  }

  match play.phase {
    :ready => app.level().hint
    :paused => "Paused. Press P to go on."
    :escaped if app.storage == :save_due => ""  // The save may find another game's better escape.
    :escaped => "{verdict(attempt.world.now, play.other_best)} R races your ghost, Enter goes on."
    :running if attempt.caught_at is some(at) and attempt.world.now - at < caught_message_ticks =>
      "The wall set, and spat you out. Wait for the next ring."
    :running => match attempt.door_in_reach() {
      some(door) if attempt.world.open_doors.has(door) => "D shuts the door."
      some(_) => "D opens the door."
      none => ""
    }
  }
}

fn watching_message(to_beat: Size, phase: Phase) -> Text {
  watching = "You're watching the time to beat, {seconds(to_beat)}."
  match phase {
    :ready | :running => watching
    :paused => "{watching} Paused. Press P to go on."
    :escaped => "{watching} That's the gate."
  }
}

fn verdict(ticks: Size, best: Size?) -> Text {
  out = "Out in {seconds(ticks)}"
  lead = (best else return "{out}!") - ticks
  if lead > 0 {
    "{out}, a new best by {seconds(lead)}!"
  } else if lead == 0 {
    "{out}, a dead heat."
  } else {
    "{out}, {seconds(-lead)} off your best."
  }
}

fn against_time_to_beat(ticks: Size, to_beat: Size) -> Text {
  lead = to_beat - ticks
  how = if lead > 0 {
    "{seconds(lead)} under"
  } else if lead == 0 {
    "level with"
  } else {
    "{seconds(-lead)} over"
  }

  "That's {how} the time to beat, {seconds(to_beat)}."
}

fn best_time(ghost: Ghost?) -> Text {
  time = if ghost is some(best) { seconds(best.ticks()) } else { "-" }
  "best {time.pad_start(7)}"
}

// Fills up as the next stroke gets nearer.
fn stroke_meter(now: Size) -> Text {
  width = 8
  filled = now % stroke_ticks * width / stroke_ticks + 1
  "█".repeat(filled) + "░".repeat(width - filled)
}

pub fn seconds(ticks: Int) -> Text {
  hundredths = (tick_time * ticks).ms() / 10
  "{hundredths / 100}.{(hundredths % 100).zero_pad(2)}s"
}
