// The line above a run, with the school's title, the bell's meter, the time and the best.
import extra/term_ui as ui
import extra/tui { Style }
import ./ghosts { Ghost }
import ./styles { title_style }
import ./times { best_time, padded, seconds }
import ./world { stroke_ticks }

// `figures` is the time, without the word before it.
type Part = title | meter | time | best | figures

// The parts give way in this order as the screen narrows. There's a gap between each part and the
// next, and a margin at each end.
table Layout | parts: List<Part>              | gap: Size | margin: Size {
  whole      | [:title, :meter, :time, :best] | 3         | 1
  no_title   | [:meter, :time, :best]         | 3         | 1
  no_meter   | [:time, :best]                 | 3         | 1
  closed_up  | [:time, :best]                 | 1         | 0
  no_best    | [:time]                        | 1         | 0
  no_word    | [:figures]                     | 1         | 0
}

pub fn show_top_line(title: Str, now: Size, best: Ghost?, columns: Size) {
  line = TopLine {
    title,
    meter: "bell {stroke_meter(now)}",
    time: "time {padded(now)}",
    best: best_time(best),
    figures: seconds(now),
  }

  layout = Layout.all.first_where(widest => line.width_in(widest) <= columns) else Layout.no_word
  ui.row(gap: layout.gap, padding: (layout.margin, 0), () => {
    for part in layout.parts {
      match part {
        :title => ui.label(line.title, style: title_style, width: :fill)
        :meter | :best => ui.label(line.text_of(part))
        :time | :figures => ui.label(line.text_of(part), style: Style { bold: true })
      }
    }
  })
}

data TopLine { title: Str, meter: Text, time: Text, best: Text, figures: Text }

fn TopLine.text_of(self, part: Part) -> Str {
  match part {
    :title => @title
    :meter => @meter
    :time => @time
    :best => @best
    :figures => @figures
  }
}

// The fewest columns that a layout takes. Only the title can be cut short, as far as an ellipsis.
fn TopLine.width_in(self, layout: Layout) -> Int {
  words = layout.parts.sum(part => if part == :title { 1 } else { @text_of(part).char_count() })
  words + layout.gap * (layout.parts.size - 1) + 2 * layout.margin
}

// Fills up as the next stroke gets nearer.
fn stroke_meter(now: Size) -> Text {
  width = 8
  filled = now % stroke_ticks * width / stroke_ticks + 1
  "█".repeat(filled) + "░".repeat(width - filled)
}
