// Which door D works, and what that does to the sound. The springs are in springs.tests.
import ./app { App }
import ./attempt { attempt_at, run }
import ./caption { caption_for }
import ./grid { Spot }
import ./keyboard { down, left, right }
import ./play { Play }
import ./player { Player }
import ./pupil { Controls }
import ./samples { Mark, draw_plan, school_of }

test "the nearest door within three cells can be worked, but not through a wall" {
  expect attempt_at("B@..D").door_in_reach() == 1
  expect attempt_at("B@...D").door_in_reach() is none
  expect attempt_at("B@#D").door_in_reach() is none
  expect attempt_at("BD.@d").door_in_reach() == 2
  expect attempt_at("BD@.d").door_in_reach() == 1
}

test "a door is worked only across open air, on either side" {
  mark = each(".", ":", "#", "=", "G")
  gap = each(mark, "{mark}.", ".{mark}")
  var attempt = attempt_at(each("B@{gap}D", "D{gap}@B"))
  expect (attempt.door_in_reach() == 1) == (mark == ".")
  attempt.swing_door()
  expect attempt.world.open_doors.has(1) == (mark == ".")
}

test "a door can't be shut from its doorway, or from the wall beside it" {
  var attempt = attempt_at("B@d:.")
  for x in [2, 3] {
    while attempt.pupil.at.x < x { attempt.tick(run) }
    attempt.swing_door()
    expect attempt.world.open_doors.has(1)
  }
}

test "opening a door brings the ring through sooner, and shutting one holds it back" {
  (plan, swings, ticks) =
    each(("BD@#", false, 52), ("BD@#", true, 12), ("Bd@#", false, 12), ("Bd@#", true, 52))
  var attempt = attempt_at(plan)
  if swings { attempt.swing_door() }
  while attempt.world.stuff(Spot { x: 3, y: 0 }) == :hard { attempt.tick(Controls {}) }
  expect attempt.world.now == ticks
}

test "sound gets past a shut door or a wall that meets another only at a corner" {
  (plan, ticks) = each(("B..#......\n..@.?....G", 44), ("B...#.....\n..@.D....G", 80))
  var attempt = attempt_at("{plan.replace("?", each("D", "#"))}\n==========")
  while attempt.world.stuff(Spot { x: 9, y: 2 }) == :hard { attempt.tick(Controls {}) }
  expect attempt.world.now == ticks
}

test "the screen offers the door that's in reach" {
  var player = Player.new()
  player.type_keys("{down}{down}\r{right}")
  player.wait(5)
  expect player.screen().contains("D opens the door")
  player.type_keys("d")
  expect player.screen().contains("D shuts the door")
}

const lobby = "B.#.#..\n.@D.D.G\n======="
const cubicle = "B.#.#..\n..D@D.G\n======="

fn mirrored(plan: Str) -> Text {
  plan.lines().map(line => line.char_list().reversed().map(mark => "{mark}").join("")).join("\n")
}

fn Player.open_doors(self) -> List<Size> { @attempt().world.open_doors.keys().sorted() }

test "midway between two doors, D works the one ahead" {
  (plan, ahead) = each((Text(lobby), right), (mirrored(lobby), left))
  var player = Player.at(plan)
  player.type_keys("d{ahead}")
  player.type_keys(down, at: 4)
  expect player.screen_at(7).contains("D opens the door.")
  player.type_keys("d", at: 8)
  expect player.open_doors() == [1, 2]
  player.type_keys(ahead, at: 12)
  expect player.screen_at(80).contains("Out in 1.00s!")
}

test "D works the left of two doors until an arrow is pressed in this run" {
  var player = Player.at(cubicle)
  player.type_keys("d")
  expect player.open_doors() == [1]

  player.type_keys("r{right}")
  player.type_keys(down, at: 4)
  player.type_keys("d", at: 8)
  player.type_keys(right, at: 12)
  expect player.screen_at(80).contains("Out in 0.90s!") and player.open_doors() == [2]

  player.type_keys("rd")
  expect player.open_doors() == [1]
}

type Step = left | right | stop | door | pause | wait

// The column of the door that D should work. It looks ever further off, first the way that's faced.
fn column_to_work(row: Str, x: Int, facing: Int) -> Int? {
  if row[x] is not '.' | '@' { return none }
  for offset in [1, -1, 2, -2, 3, -3] {
    column = x + facing * offset
    if row.get(column) is some('D' | 'd')
        and row.bytes[min(x, column) + 1..max(x, column)].all(mark => mark is '.' | '@') {
      return column
    }
  }

  none
}

test "in any row, D and its line are for the nearest door, and then the one that I face" (
  cells: [Mark; 9],
  steps: [Step; 20],
) {
  corridor = draw_plan([cells], "...#Dd.D", [('@', 4, 0)])
  school = school_of("B........\n=========\n{corridor}")
  app = App.new()
  var play = Play.new(school), facing = -1
  for step in steps {
    before = copy play.attempt.world
    column = column_to_work(corridor, play.attempt.pupil.at.x, facing)
    if play.phase == :running {
      expect caption_for(app, play).message == match column {
        some(x) if before.is_open(Spot { x, y: 2 }) => "D shuts the door."
        some(_) => "D opens the door."
        none => ""
      }
    }

    match step {
      :left => {
        play.obey(:left)
        facing = -1
      }
      :right => {
        play.obey(:right)
        facing = 1
      }
      :stop => play.obey(:down)
      :pause => play.obey(:pause)
      :wait => play.tick()
      :door => {
        play.obey(:door)
        for x in 0..corridor.size {
          spot = Spot { x, y: 2 }
          expect (play.attempt.world.is_open(spot) != before.is_open(spot)) == (column == x)
        }
      }
    }
  }
}
