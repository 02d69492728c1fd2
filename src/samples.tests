// The plans that many tests share.

pub const shed = "#B...#....\n#..@.#...G\n==========\n"

// The shed with these marks in place of its inner wall, and the cell after that.
pub fn shed_with_wall(marks: Str) -> Text { shed.replace(".#.", ".{marks}") }

pub const porch = "B...#.....\n..@.D....G\n==========\n"

// A field with a shaft in column 7.
pub fn pit(depth: Int) -> Text {
  "..........\n..........\n.B.@.....G\n{"======.===\n".repeat(depth)}==========\n"
}

// The only way into its shaft is through the gate.
pub const drop = "@.B...G\n===...G\n======.\n======.\n=======\n"
