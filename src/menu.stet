// The screen that lists the schools.
import unicode
import extra/term_ui as ui
import extra/tui { Style }
import ./app { App }
import ./caption { show_trouble, trouble_with }
import ./ghosts { Ghost }
import ./keys { menu_keys }
import ./levels { Level }
import ./styles { loud, quiet, title_style }
import ./times { best_time, padded }

pub fn show_menu(app: App) {
  // On a short screen, the banner gives way to the levels and to any trouble with the ghost file.
  ui.with_size((columns, rows) => {
    ui.spacer()
    if rows >= banner_rows + app.levels.size { show_banner() }
    show_levels(app, columns, rows)
    ui.spacer()
  })

  show_trouble(trouble_with(app.records.storage))
  ui.label(menu_keys, style: quiet, align: :center)
}

const banner_rows = 6

fn show_banner() {
  ui.label("(  (  ( ▟▙ )  )  )", style: loud, align: :center)
  ui.label("T H E   J E L L Y   B E L L", style: title_style, align: :center)
  ui.label("")
  ui.label("The last bell turns whatever it touches to jelly.", align: :center)
  ui.label("Bounce off the floors, squeeze through the walls, get to the gate.", align: :center)
  ui.label("")
}

const usual_title_width = 20

fn show_levels(app: App, columns: Size, rows: Size) {
  times = app.levels.map(level => times_of(level, app.records.best(level)))
  times_width = times.map(text => text.char_count()).max() else 0
  widest_title = app.levels.map(level => unicode.display_width(level.title)).max() else 0

  // A title gives way to the times, the marker and the spaces on either side of it.
  title_width = min(max(widest_title, usual_title_width), max(columns - times_width - 3, 1))
  (first, end) = in_sight(app.chosen, app.levels.size, rows)
  for position in first..end {
    is_chosen = position == app.chosen
    title = unicode.pad_end(unicode.truncate(app.levels[position].title, title_width), title_width)
    line = "{if is_chosen { ">" } else { " " }} {title} {times[position].pad_end(times_width)}"
    ui.label(line, style: if is_chosen { loud } else { Style {} }, align: :center)
  }
}

// Returns the range of the levels that there's room to list.
fn in_sight(chosen: Size, count: Size, rows: Size) -> (Int, Int) {
  claim 0 <= result.0 and result.1 <= count and result.1 - result.0 == min(count, rows)
  claim if chosen < count and rows > 0 { result.0 <= chosen < result.1 }

  shown = min(count, rows)
  first = (chosen - shown / 2).clamp(0, count - shown)
  (first, first + shown)
}

fn times_of(level: Level, best: Ghost?) -> Text {
  is_matched = best is some(ghost) and ghost.ticks() <= level.to_beat.ticks
  to_beat = padded(level.to_beat.ticks)
  "{best_time(best)}   to beat {to_beat} {if is_matched { "★" } else { " " }}"
}
