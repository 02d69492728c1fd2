import ./samples { Mark, draw_plan, school_of }

pub const run = Controls { heading: 1 }

pub fn attempt_at(plan: Str) -> Attempt { Attempt.new(school_of(plan)) }

pub type Ticks = Int where 1 <= it <= 30
pub data Move { controls: Controls, swings: Bool, ticks: Ticks }

test "in any school, a wall only ever puts the pupil back where they came in" (
  cells: [[Mark; 7]; 3],
  moves: [Move; 12],
) {
  var attempt = attempt_at(draw_plan(cells, "...#:=Dd", [('B', 0, 0), ('@', 2, 2)]))
  var last_open = attempt.pupil.at
  for move in moves {
    if move.swings { attempt.swing_door() }
    for _ in 0..move.ticks {
      was = attempt.pupil.at
      attempt.tick(move.controls)
      at = attempt.pupil.at
      if attempt.caught_at == attempt.world.now {
        expect at == last_open
      } else {
        expect (at.x - was.x).abs() <= 1 and (at.y - was.y).abs() <= 1
      }

      expect attempt.world.stuff(at) is :open | :jelly_wall
      if attempt.world.is_open(at) { last_open = at }
    }
  }
}
