// The schools that there are to escape from. What the player calls a school is three things here:
//
// - A `School` is just the cells, the bell and the start, which is all that the physics needs.
// - A `Plan` is marks that keep the rules for drawing a school, with the School that they draw.
// - A `Level` is a line of the menu: a Plan with a title, a hint and a time to beat.
import ./escape { Escape, Move }
import ./fairness
import ./plan { Plan }

pub type Level {
  pub readonly title: Text,
  pub readonly hint: Text,
  pub readonly signs: List<Sign>,
  pub readonly plan: Plan,
  pub readonly ghost_key: Text,  // what its ghost is saved under, which is often the whole plan
  pub readonly to_beat: Escape,
}
  claim @ghost_key == ghost_key_for(@plan)

// A level that the player drew. It fails if that isn't fair.
pub fn Level.own(title: Str, plan: Plan) -> Level {
  claim if succeeds {
    identical(result.plan, plan) and result.to_beat.is_real(plan.school)
  }

  to_beat = fairness.check(plan.school)
  hint = "A school of your own. The clock starts at your first move."
  Level { title, hint, signs: [], plan, ghost_key: ghost_key_for(plan), to_beat }
}

pub fn BuiltIn.level(self) -> Level {
  plan = @plan()
  Level {
    title: @title,
    hint: @hint,
    signs: @signs(),
    plan,
    ghost_key: ghost_key_for(plan),
    to_beat: @to_beat(),
  }
}

// A ghost belongs to a plan's marks, so they're its key. The built-in plans' ghosts have always
// been saved under their names, which no plan can spell.
fn ghost_key_for(plan: Plan) -> Text {
  for built_in in BuiltIn.all {
    if built_in.marks() == plan.marks { return built_in.name }
  }

  plan.marks
}

// Levels share a best if and only if they have the same marks, and then they're the same school.
pub proof fn a_ghost_has_one_school(a: Level, b: Level) {
  claim (a.ghost_key == b.ghost_key) == (a.plan.marks == b.plan.marks)
  claim if a.ghost_key == b.ghost_key { identical(a.plan.school, b.plan.school) }
}

// The four that come with the game. One whose plan changes needs a new name, or it would get the
// old plan's ghost. levels.tests records which plan each name stands for.
pub table BuiltIn | title: Str          | hint: Str {
  infants         | "The Infants"       | "Push into a wall while it's jelly. Jump off a jelly floor to go high."
  gym             | "The Gym"           | "Jump as a ring passes, and it carries you along with it."
  corridor        | "The Long Corridor" | "A shut door holds the sound for two seconds. Open it, and the ring follows."
  big_school      | "Big School"        | "The sound takes a short cut downstairs. Is there one for you?"
}

const infants_plan: Str = embed "plans/infants.txt"
const gym_plan: Str = embed "plans/gym.txt"
const corridor_plan: Str = embed "plans/corridor.txt"
const big_school_plan: Str = embed "plans/big_school.txt"

fn BuiltIn.marks(self) -> Str {
  text = match self {
    :infants => infants_plan
    :gym => gym_plan
    :corridor => corridor_plan
    :big_school => big_school_plan
  }

  text.trim_end()
}

pub fn BuiltIn.plan(self) -> Plan {
  Plan.new(@marks().lines()) catch _ { panic("a level's plan is faulty") }
}

// What the search finds, written out so that the menu needn't wait for it. If the search or the
// physics change, levels.tests fails and shows the new moves.
fn BuiltIn.to_beat(self) -> Escape {
  (ticks, marks) = match self {
    :infants => (141, ">>>>>>>>>>>>>>>>>>><<<>^>>>v>>>>>>>>")
    :gym => (241, ">>>>>>>>>>>>>>>>>>><^<<<><<>^>>>>>>>>>>><v^>>><<>>>>>>>>>>>>>")
    :corridor => (
      420,
      ">>>>>>>>>>>>>>>>>>>>>>>>>>>>>>>>>>>>>>>>>>>>>>>>>>>>>"
        + "^>>>>>>>>>>>>>>>>>>>>>>>>>>>>>>>>>>>>^>>>>>>>>>>>>>>",
    )
    :big_school =>
      (289, ">>>>>>>>>>>>>>>>>>>>>>>>>>>>>>>>>^>>>>>>>>>>>>>>>>>^>>>>>>>>>^>>>>>>>>>>>")
  }

  moves = marks.char_list().map(mark => {
    Move.all.first_where(move => move.mark == mark) else panic("that isn't a move")
  })

  Escape { moves, ticks }
}

// Writing on the back wall, which starts at this cell.
pub data Sign { x: Int, y: Int, text: Text }

pub fn BuiltIn.signs(self) -> List<Sign> {
  match self {
    :infants => [Sign { x: 5, y: 5, text: "Aa Bb Cc" }, Sign { x: 17, y: 5, text: "CLOAKROOM" }]
    :gym => [Sign { x: 26, y: 2, text: "HOME 0 : 0 AWAY" }]
    :corridor => [
      Sign { x: 15, y: 8, text: "NO RUNNING" },
      Sign { x: 27, y: 8, text: "NO JUMPING" },
      Sign { x: 38, y: 8, text: "NO WOBBLING" },
    ]
    :big_school => [
      Sign { x: 5, y: 5, text: "DETENTION" },
      Sign { x: 21, y: 4, text: "MUSIC" },
      Sign { x: 48, y: 5, text: "STAIRS v" },
      Sign { x: 34, y: 11, text: "LIBRARY" },
      Sign { x: 20, y: 10, text: "LAB" },
      Sign { x: 2, y: 11, text: "v STAIRS" },
      Sign { x: 25, y: 17, text: "CANTEEN" },
      Sign { x: 42, y: 17, text: "WAY OUT >" },
    ]
  }
}
