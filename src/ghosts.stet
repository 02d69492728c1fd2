// The best escape from each level. Here a level is known only by its `ghost_key`.
import json { Json }
import ./grid { Spot }

// Where the pupil was at each tick of an escape, from 0.
pub data Ghost { trail: List<Spot> } where trail.size > 0

pub fn Ghost.ticks(self) -> Size { @trail.size - 1 }

// Returns none once the ghost has gone out of the gate.
pub fn Ghost.at(self, tick: Size) -> Spot? {
  claim if tick < @trail.size { result == @trail[tick] } else { result is none }

  @trail.get(tick)
}

pub type Ghosts { pub readonly by_level: Map<Text, Ghost> = Map() }
  // No level's best is ever dropped, or replaced by one that isn't quicker.
  claim every method { keeps_bests(old self, self) }

pub Ghosts is Json { is_saved = true }

pub spec fn keeps_bests(before: Ghosts, after: Ghosts) -> Bool {
  every level, was in before.by_level {
    after.by_level.get(level) is some(now) and (now == was or now.trail.size < was.trail.size)
  }
}

// The ghost that a level has after another is offered. The earlier one wins a tie.
pub spec fn best_of(earlier: Ghost?, offered: Ghost?) -> Ghost? {
  was = earlier else return offered
  if offered is some(ghost) and ghost.trail.size < was.trail.size { offered } else { earlier }
}

pub spec fn is_merge(merged: Ghosts, earlier: Ghosts, offered: Ghosts) -> Bool {
  every level: Text {
    merged.by_level.get(level) == best_of(earlier.by_level.get(level), offered.by_level.get(level))
  }
}

pub fn Ghosts.new() -> Ghosts { Ghosts {} }

// Keeps an escape if it's the level's first or its quickest, and returns whether it did.
pub fn Ghosts.offer(edit self, level: Str, ghost: Ghost) -> Bool {
  claim result
    == not ((old @by_level).get(level) is some(was) and was.trail.size <= ghost.trail.size)
  claim if result { @by_level.get(level) == ghost } else { identical(self, old self) }
  claim every other: Text {
    other == level or @by_level.get(other) == (old @by_level).get(other)
  }

  if @by_level.get(level) is some(best) and best.ticks() <= ghost.ticks() { return false }
  @by_level[level] = ghost
  true
}

// Keeps the quicker ghost for each level.
pub fn Ghosts.merge(edit self, other: Ghosts) {
  claim is_merge(self, old self, other)

  for level, ghost in other.by_level { _ = @offer(level, ghost) }
}
