// Makes a level from a plan file, which it only reads.
import io
import printf
import ./levels { Level }
import ./plan { Plan, max_columns, max_lines, too_wide }
import ./special_files

// A longer line has too many characters, even if each takes four bytes.
const max_line_bytes = 4 * max_columns + 2

// Fails with a Fault if the plan is faulty or unfair.
pub fn load(path: Path) -> Level {
  special_files.refuse(path)
  lines = read_lines(path)
  Level.own(title_of(path.display()), Plan.new(lines.map(line => line[..])))
}

// Keeps no more than it takes to judge the plan, since the file could be anything. So a line that's
// too long even to read is reported at once, ahead of the faults that `Plan.new` finds.
fn read_lines(path: Path) -> List<Text> {
  var reader = io.reader(path), lines = List<Text>()
  while lines.size <= max_lines {
    next = reader.read_line(max_line_bytes) catch io.Error { reason: :too_large, line_number, .. } {
      fail too_wide(line_number - 1)
    }

    line = next else break
    if lines.size < max_lines or not line.is_empty() { lines.push(line.utf8_lossy()) }
  }

  lines
}

// A dot at the start of a name doesn't begin an extension.
fn title_of(path: Str) -> Text {
  name = path.cut_last('/').1 else path
  stem = name.cut_last('.').0
  printf.replace_control_chars(if stem.is_empty() { name } else { stem })
}
