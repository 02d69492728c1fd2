// Plays a school in every way at once, a key at a time, with its doors left as they're drawn.
//
// It moves the pupil by the game's own physics, so whatever it finds can be done. But of pupils
// that are much alike it follows only the first, so there may be more that it doesn't find.
import ./escape { Escape, Move, move_ticks }
import ./grid { Spot, Unit }
import ./pupil { Controls, Pupil, has_room }
import ./timetable { Instant, Timetable }
import ./world { Surroundings, stroke_ticks }

// A key that was pressed, and the position in `presses` of the one before it.
data Press { move: Move, after: u32? }

data Runner { pupil: Pupil, heading: Unit, last_press: u32? }

// What pupils who are much alike have in common, with the tick of the bell's stroke.
data Likeness { x: u8, y: u8, stroke_tick: u8, heading: Unit, pose: u8 }

pub type Search {
  timetable: read Timetable,
  now: Size,
  runners: List<Runner>,
  presses: List<Press> = [],
  seen: Set<Likeness> = Set(),
  pub readonly places: Set<Spot> = Set(),  // the open cells that have been stood on, in order
  pub readonly escape: Escape? = none,     // the quickest so far
}
  claim every runner in @runners { fits(runner.pupil, @timetable) }

// No door moves, so it's the same at any tick.
spec fn fits(pupil: Pupil, timetable: Timetable) -> Bool {
  has_room(pupil, Instant { timetable, now: 0 })
}

// Sets off from the middle of a cell at the tick `now`. An escape's time counts from tick 0.
pub fn Search.new(timetable: Timetable, from: Spot, now: Size) -> Search {
  require Instant { timetable, now }.is_open(from)

  Search {
    timetable,
    now,
    runners: [Runner { pupil: Pupil.new(from), heading: 0, last_press: none }],
  }
}

// How many pupils it's following. At 0 it has found all that it can.
pub fn Search.breadth(self) -> Size { @runners.size }

// Tries each key for each pupil, and moves on by the ticks that a key takes.
pub fn Search.advance(edit self) {
  later = Instant { timetable: @timetable, now: @now + move_ticks }

  // Until the rings have settled, a later stroke may open ways that an earlier one didn't. So the
  // search then goes everywhere once more, and meanwhile it keeps the pupils who can wait for that.
  is_settled = later.now >= @timetable.settled
  if is_settled and @now < @timetable.settled { @seen.clear() }

  var seen_now = Set<Likeness>()
  for runner in replace(edit @runners, []) {
    for move in Move.all {
      press = Press { move, after: runner.last_press }
      controls = controls_after(move, runner.heading)
      pupil = @follow(runner.pupil, controls, press) else continue

      is_waiting = not is_settled
        and ((controls.heading == 0 and pupil.is_standing(later))
          or @timetable.is_awaiting_sound(pupil.at, later.now))
      edit seen = if is_waiting { seen_now } else { @seen }
      likeness = likeness_of(pupil, controls.heading, later.now)
      if seen.has(likeness) { continue }

      seen.add(likeness)
      @runners.push(Runner { pupil, heading: controls.heading, last_press: u32(@presses.size) })
      @presses.push(press)
    }
  }

  @now = later.now
}

fn controls_after(move: Move, heading: Unit) -> Controls {
  match move {
    :right => Controls { heading: 1 }
    :left => Controls { heading: -1 }
    :stop => Controls { heading: 0 }
    :jump => Controls { heading, jumps: true }
  }
}

fn likeness_of(pupil: Pupil, heading: Unit, now: Size) -> Likeness {
  Likeness {
    x: u8(pupil.at.x),
    y: u8(pupil.at.y),
    stroke_tick: u8(now % stroke_ticks),
    heading,
    pose: pupil.rough_pose(),
  }
}

// Returns the pupil as the next key falls due, or none if they're out by then.
fn Search.follow(edit self, take pupil: Pupil, controls: Controls, press: Press) -> Pupil? {
  proved require fits(pupil, @timetable)

  claim if result is some(moved) { fits(moved, @timetable) }

  for tick in 1..=move_ticks {
    instant = Instant { timetable: @timetable, now: @now + tick }
    pupil.step(instant, Controls { ..controls, jumps: controls.jumps and tick == 1 })
    if instant.is_gate(pupil.at) {
      if not (@escape is some(quickest) and quickest.ticks <= instant.now) {
        @escape = Escape { moves: @moves_up_to(press), ticks: instant.now }
      }

      return none
    }

    if pupil.entered_from is none and pupil.is_standing(instant) { @places.add(pupil.at) }
  }

  pupil
}

fn Search.moves_up_to(self, last: Press) -> List<Move> {
  var moves: List<Move> = [last.move], press = last
  while press.after is some(earlier) {
    press = @presses[earlier]
    moves.push(press.move)
  }

  moves.reversed()
}
