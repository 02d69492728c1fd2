// The schools that there are to escape from. `School.parse` explains the marks in their plans.
import ./school { School }

// A ghost is saved under its level's name, so a level whose plan changes needs a new one.
pub table Level | title: Str          | hint: Str {
  infants       | "The Infants"       | "Push into a wall while it's jelly. Jump off a jelly floor to go high."
  gym           | "The Gym"           | "Jump as a ring passes, and it carries you along with it."
  corridor      | "The Long Corridor" | "A shut door holds the sound for two seconds. Open it, and the ring follows."
  big_school    | "Big School"        | "The sound knows short cuts. Race it down the stairs."
}

const infants_plan: Str = embed "plans/infants.txt"
const gym_plan: Str = embed "plans/gym.txt"
const corridor_plan: Str = embed "plans/corridor.txt"
const big_school_plan: Str = embed "plans/big_school.txt"

pub fn Level.school(self) -> Frozen<School> {
  plan = match self {
    :infants => infants_plan
    :gym => gym_plan
    :corridor => corridor_plan
    :big_school => big_school_plan
  }

  Frozen.of(School.parse(plan) catch _ { panic("a level's plan is faulty") })
}
