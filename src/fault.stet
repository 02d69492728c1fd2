// Why a plan is refused, in words for whoever drew it.
import ./grid { Spot }

pub type Problem =
  | too_tall(most: Int)
  | too_wide(most: Int)
  | ragged
  | unknown_mark(Char)
  | missing(Char)
  | repeated(Char)
  | split_door
  | no_way_out(has_door: Bool)
  | dead_end(has_door: Bool)
  | too_intricate

pub data Fault { problem: Problem, at: Spot? = none }

pub fn Fault.describe(self) -> Text {
  words = match @problem {
    :too_tall(most) => "a plan can't have more than {most} lines"
    :too_wide(most) => "a line can't have more than {most} marks"
    :ragged => "this line isn't as long as the first"
    :unknown_mark(mark) => "{spelled(mark)} isn't a mark"
    :missing(mark) => "there's no {name_of(mark)} ({mark})"
    :repeated(mark) => "there's a second {name_of(mark)} ({mark})"
    :split_door => "this door is drawn both shut (D) and open (d)"
    :no_way_out(has_door) => "the search found no way out{door_note(has_door)}"
    :dead_end(has_door) =>
      "a dead end: you can get here, and the search found no way out again{door_note(has_door)}"
    :too_intricate => "it's too intricate to search"
  }

  if @at is some(at) { "line {at.y + 1}, column {at.x + 1}: {words}" } else { words }
}

fn door_note(has_door: Bool) -> Str {
  if has_door { " (it never works a door)" } else { "" }
}

table name_of(mark: Char) -> Str {
  'B'  => "bell"
  '@'  => "start"
  'G'  => "gate"
  else => "mark"
}

// Any other character might not show, or might look just like a mark.
fn spelled(mark: Char) -> Text {
  if mark is ' '..='~' { "'{mark}'" } else { "U+{Int(mark).hex(4).upper_ascii()}" }
}
