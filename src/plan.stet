// A school as somebody drew it, and all the rules for drawing one. `School.new` explains the marks.
import ./fault { Fault }
import ./grid { Spot }
import ./school { School, is_mark, spots_of }

part proofs/plan

pub const max_lines = 30
pub const max_columns = 100

// `marks` has an LF between each line and the next, whatever line ends the plan was drawn with.
pub type Plan {
  pub readonly marks: Text,
  pub readonly school: Frozen<School>,
  lines: ProofOnly<List<Text>>,
}
  // The marks decide the school, and can't spell a built-in school's name.
  claim @lines == @marks.parts('\n') and identical(@school, School.new(@lines))
  claim @marks.has('G')

pub fn Plan.new(lines: [Str]) -> Plan {
  drawn = lines[..lines.find_last_where(line => not line.is_empty()).map(y => y + 1) else 0]
  if first_fault(drawn) is some(fault) { fail fault }

  proof joining_keeps_lines(drawn)
  Plan { marks: drawn.join("\n"), school: Frozen.of(School.new(drawn)), lines: proof_only(drawn) }
}

// Only one fault is reported, so this is their order.
fn first_fault(lines: [Str]) -> Fault? {
  claim if result is none {
    (every line in lines { not line.has('\n') }) and any line in lines { line.has('G') }
  }

  extra_line(lines)
    else long_line(lines)
    else ragged_line(lines)
    else unknown_mark(lines)
    else missing(lines, 'B')
    else repeated(lines, 'B')
    else missing(lines, '@')
    else repeated(lines, '@')
    else missing(lines, 'G')
    else split_door(lines)
}

fn extra_line(lines: [Str]) -> Fault? {
  if lines.size <= max_lines { return none }
  Fault { problem: :too_tall(max_lines), at: Spot { x: 0, y: max_lines } }
}

fn long_line(lines: [Str]) -> Fault? {
  too_wide(try lines.find_where(line => line.char_count() > max_columns))
}

pub fn too_wide(y: Int) -> Fault {
  Fault { problem: :too_wide(max_columns), at: Spot { x: max_columns, y } }
}

fn ragged_line(lines: [Str]) -> Fault? {
  widths = lines.map(line => line.char_count())
  y = try widths.find_where(width => width != widths[0])
  Fault { problem: :ragged, at: Spot { x: min(widths[y], widths[0]), y } }
}

// Every mark is one byte, so up to the first that's unknown, a byte's position is its column.
fn unknown_mark(lines: [Str]) -> Fault? {
  claim if result is none {
    every line in lines { not line.has('\n') }
  }

  for y, line in lines {
    if line.bytes.find_where(byte => not is_mark(byte)) is some(x) {
      return Fault { problem: :unknown_mark(line.char_list()[x]), at: Spot { x, y } }
    }
  }

  none
}

fn missing(lines: [Str], mark: u8) -> Fault? {
  if lines.any(line => line.has(mark)) { none } else { Fault { problem: :missing(Char(mark)) } }
}

fn repeated(lines: [Str], mark: u8) -> Fault? {
  Fault { problem: :repeated(Char(mark)), at: some(try spots_of(lines, mark).get(1)) }
}

// Finds the first door mark that disagrees with the one above it.
fn split_door(lines: [Str]) -> Fault? {
  for y in 1..lines.size {
    for x, mark in lines[y].bytes {
      if (lines[y - 1].get(x), mark) is (some('D'), 'd') | (some('d'), 'D') {
        return Fault { problem: :split_door, at: Spot { x, y } }
      }
    }
  }

  none
}
