// The plans and ghost files that many tests share, and the ways to make a school from a plan.
import ./plan { Plan }
import ./school { School }

pub fn plan_of(text: Str) -> Plan { Plan.new(text.lines()) }

// The text needn't keep all the rules for a plan, so it can do without a gate.
pub fn school_of(text: Str) -> Frozen<School> { Frozen.of(School.new(text.lines())) }

pub const shed = "#B...#....\n#..@.#...G\n==========\n"

// The shed with these marks in place of its inner wall, and the cell after that.
pub fn shed_with_wall(marks: Str) -> Text { shed.replace(".#.", ".{marks}") }

pub const porch = "B...#.....\n..@.D....G\n==========\n"

// A field with a shaft in column 7.
pub fn pit(depth: Int) -> Text {
  "..........\n..........\n.B.@.....G\n{"======.===\n".repeat(depth)}==========\n"
}

// The only way into its shaft is through the gate.
pub const drop = "@.B...G\n===...G\n======.\n======.\n=======\n"

// A cell of a generated plan, as a position in a palette of eight marks.
pub type Mark = Int where 0 <= it < 8

// Draws each cell from the palette, apart from the `fixed` marks, which each have an x and a y.
pub fn draw_plan<columns, lines>(
  cells: [[Mark; columns]; lines],
  palette: Str,
  fixed: [(Char, Int, Int)],
) -> Text {
  var marks = cells.map(row => row.map(mark => palette.char_list()[mark]))
  for (mark, x, y) in fixed { marks[y][x] = mark }
  marks.map(row => row.map(mark => "{mark}").join("")).join("\n")
}

// Where the ghosts are kept if HOME is /home/pupil.
pub const ghost_folder = "/home/pupil/.local/state/jelly-bell"
pub const ghost_path: Text = "{ghost_folder}/ghosts.json"

// A damaged ghost file.
pub const cut_short = `{"by_level":{"gym"`
