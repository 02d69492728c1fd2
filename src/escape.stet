// A way from the start to the gate, as the keys that a person would press.
import ./play { Command, Play }
import ./school { School }

// An escape has one key for every so many ticks. To carry on as before, it repeats an arrow.
pub const move_ticks = 4

pub table Move | command: Command | mark: Char {
  right        | :right           | '>'
  left         | :left            | '<'
  stop         | :down            | 'v'
  jump         | :jump            | '^'
}

// The first move starts the clock, and the pupil is at the gate after `ticks`.
pub data Escape { moves: List<Move>, ticks: Size }

// The key to press when the clock shows this tick.
pub fn Escape.key_at(self, now: Size) -> Command? {
  // There's at most one key in any 4 ticks, and it never works a door.
  claim if result is some(key) { now % 4 == 0 and key is :left | :right | :down | :jump }

  if now % move_ticks == 0 { @moves.get(now / move_ticks)?.command } else { none }
}

// Presses the keys in a run like any other, and returns whether that's out in just this time.
pub fn Escape.is_real(self, school: Frozen<School>) -> Bool {
  var play = Play.new(school)
  for now in 0..@ticks {
    if @key_at(now) is some(key) { play.obey(key) }
    play.tick()
  }

  play.attempt.has_escaped() and play.attempt.world.now == @ticks
}
