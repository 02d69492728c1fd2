// A school as somebody drew it, and the rules for drawing one. `School.parse` explains the marks.
import ./fault { Fault }
import ./grid { Spot }
import ./school { School }

pub const max_lines = 30
pub const max_columns = 100

// `marks` has an LF between each line and the next, whatever line ends the plan was drawn with.
pub type Plan { pub readonly marks: Text, pub readonly school: Frozen<School> }
  claim identical(@school, School.parse(@marks))
  claim @marks.has('G')

pub fn Plan.new(lines: [Str]) -> Plan {
  drawn = lines[..lines.find_last_where(line => not line.is_empty()).map(y => y + 1) else 0]
  if drawn.size > max_lines {
    fail Fault { problem: :too_tall(max_lines), at: Spot { x: 0, y: max_lines } }
  }

  if drawn.find_where(line => line.char_count() > max_columns) is some(y) { fail too_wide(y) }

  marks = drawn.join("\n")
  school = School.parse(marks)
  if not marks.has('G') { fail Fault { problem: :missing('G') } }
  if find_split_door(drawn) is some(at) { fail Fault { problem: :split_door, at } }
  Plan { marks, school: Frozen.of(school) }
}

pub fn too_wide(y: Int) -> Fault {
  Fault { problem: :too_wide(max_columns), at: Spot { x: max_columns, y } }
}

// Returns the first door mark that disagrees with the one above it.
fn find_split_door(lines: [Str]) -> Spot? {
  for y in 1..lines.size {
    for x, mark in lines[y].bytes {
      if (lines[y - 1].get(x), mark) is (some('D'), 'd') | (some('d'), 'D') { return Spot { x, y } }
    }
  }

  none
}
