// The schools that there are to escape from. `School.parse` explains the marks in their plans.
import ./escape { Escape, Move }
import ./plan { Plan }

// A school in the menu. Its ghost is kept under `name`.
pub type Level {
  pub readonly title: Text,
  pub readonly hint: Text,
  pub readonly signs: List<Sign>,
  pub readonly plan: Plan,
  pub readonly name: Text,
  pub readonly to_beat: Escape,
}

pub fn BuiltIn.level(self) -> Level {
  Level {
    title: @title,
    hint: @hint,
    signs: @signs(),
    plan: @plan(),
    name: @name,
    to_beat: @to_beat(),
  }
}

// A ghost is saved under its level's name, so a level whose plan changes needs a new one.
// levels.tests records which plan each name stands for.
pub table BuiltIn | title: Str          | hint: Str {
  infants         | "The Infants"       | "Push into a wall while it's jelly. Jump off a jelly floor to go high."
  gym             | "The Gym"           | "Jump as a ring passes, and it carries you along with it."
  corridor        | "The Long Corridor" | "A shut door holds the sound for two seconds. Open it, and the ring follows."
  big_school      | "Big School"        | "The sound takes a short cut downstairs. Is there one for you?"
}

const infants_plan: Str = embed "plans/infants.txt"
const gym_plan: Str = embed "plans/gym.txt"
const corridor_plan: Str = embed "plans/corridor.txt"
const big_school_plan: Str = embed "plans/big_school.txt"

pub fn BuiltIn.plan(self) -> Plan {
  text = match self {
    :infants => infants_plan
    :gym => gym_plan
    :corridor => corridor_plan
    :big_school => big_school_plan
  }

  Plan.new(text.lines()) catch _ { panic("a level's plan is faulty") }
}

// What the search finds, written out so that the menu needn't wait for it. If the search or the
// physics change, levels.tests fails and shows the new moves.
fn BuiltIn.to_beat(self) -> Escape {
  (ticks, marks) = match self {
    :infants => (141, ">>>>>>>>>>>>>>>>>>><<<>^>>>v>>>>>>>>")
    :gym => (241, ">>>>>>>>>>>>>>>>>>><^<<<><<>^>>>>>>>>>>><v^>>><<>>>>>>>>>>>>>")
    :corridor => (
      420,
      ">>>>>>>>>>>>>>>>>>>>>>>>>>>>>>>>>>>>>>>>>>>>>>>>>>>>>"
        + "^>>>>>>>>>>>>>>>>>>>>>>>>>>>>>>>>>>>>^>>>>>>>>>>>>>>",
    )
    :big_school =>
      (289, ">>>>>>>>>>>>>>>>>>>>>>>>>>>>>>>>>^>>>>>>>>>>>>>>>>>^>>>>>>>>>^>>>>>>>>>>>")
  }

  moves = marks.char_list().map(mark => {
    Move.all.first_where(move => move.mark == mark) else panic("that isn't a move")
  })

  Escape { moves, ticks }
}

// Writing on the back wall, which starts at this cell.
pub data Sign { x: Int, y: Int, text: Text }

pub fn BuiltIn.signs(self) -> List<Sign> {
  match self {
    :infants => [Sign { x: 5, y: 5, text: "Aa Bb Cc" }, Sign { x: 17, y: 5, text: "CLOAKROOM" }]
    :gym => [Sign { x: 26, y: 2, text: "HOME 0 : 0 AWAY" }]
    :corridor => [
      Sign { x: 15, y: 8, text: "NO RUNNING" },
      Sign { x: 27, y: 8, text: "NO JUMPING" },
      Sign { x: 38, y: 8, text: "NO WOBBLING" },
    ]
    :big_school => [
      Sign { x: 5, y: 5, text: "DETENTION" },
      Sign { x: 21, y: 4, text: "MUSIC" },
      Sign { x: 48, y: 5, text: "STAIRS v" },
      Sign { x: 34, y: 11, text: "LIBRARY" },
      Sign { x: 20, y: 10, text: "LAB" },
      Sign { x: 2, y: 11, text: "v STAIRS" },
      Sign { x: 25, y: 17, text: "CANTEEN" },
      Sign { x: 42, y: 17, text: "WAY OUT >" },
    ]
  }
}
