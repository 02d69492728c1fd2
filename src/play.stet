// An attempt as the keys and the clock drive it, and the rules for what each does to it.
import ./attempt { Attempt, have_doors_sprung }
import ./escape { Escape }
import ./ghosts { Ghost }
import ./pupil { Controls }
import ./school { Door, School }

pub type Command = left | right | up | down | jump | door | pause | restart | confirm | back | watch

// The clock only goes while it's `running`.
pub type Phase = ready | running | paused | escaped

// A terminal doesn't say when a key is let go, so `controls.heading` lasts until another is chosen.
pub type Play {
  pub readonly attempt: Attempt,
  pub readonly rival: Ghost?,     // the best escape when this attempt began
  pub readonly watched: Escape?,  // the escape whose keys are pressed, in place of the player's
  pub readonly phase: Phase,
  pub readonly controls: Controls = Controls {},
}
  claim (@phase == :escaped) == @attempt.has_escaped()

  // A run stays against the same ghost, and is either watched or the player's from start to end.
  claim every method { @rival == old @rival and @watched == old @watched }

pub fn Play.new(school: Frozen<School>, rival: Ghost? = none, watched: Escape? = none) -> Play {
  claim identical(result.attempt.world.school, school)
  claim result.rival == rival and result.watched == watched

  // The player's clock waits for a move, and watching starts at once.
  claim result.attempt.world.now == 0
  claim result.phase == if watched is none { :ready } else { :running }

  // The doors are as they're drawn, with no count running.
  claim identical(result.attempt.world.open_doors, school.doors_left_open)
  claim result.attempt.world.opened_at.is_empty()

  // The pupil faces left.
  claim result.attempt.facing == -1

  phase: Phase = if watched is none { :ready } else { :running }
  Play { attempt: Attempt.new(school), rival, watched, phase }
}

pub fn Play.is_watched(self) -> Bool { @watched is not none }

// Takes a key from the player.
pub fn Play.obey(edit self, command: Command) {
  // No key changes the record of where the pupil has been.
  claim @attempt.trail == old @attempt.trail

  // P pauses a watched run or starts it again, and no other key does anything to it.
  claim if @watched is not none { identical(self, Play { ..old self, phase: @phase }) }

  // Only P begins a pause. P ends one, and in the player's own run any move starts the clock.
  claim @phase == match (old @phase, command) {
    (:escaped, _) => :escaped
    (:running, :pause) => :paused
    (:paused, :pause) => :running
    (_, :left | :right | :up | :down | :jump | :door) if @watched is none => :running
    (was, _) => was
  }

  // Until the player is out, each move does its own job and no other.
  spec is_playing = old @watched is none and old @phase != :escaped
  claim if is_playing {
    @controls.heading == match command {
      :left => -1
      :right => 1
      :down => 0
      else => old @controls.heading
    }
  }

  claim if is_playing {
    @controls.jumps == (old @controls.jumps or command is :up | :jump)
  }

  // The pupil faces the way of the last arrow.
  claim if is_playing {
    @attempt.facing == match command {
      :left => -1
      :right => 1
      else => old @attempt.facing
    }
  }

  // D works the door in reach, and nothing else works any.
  claim if is_playing {
    every door: Door {
      (@attempt.world.open_doors.has(door) != (old @attempt).world.open_doors.has(door))
        == (command == :door and (old @attempt).door_in_reach() == door)
    }
  }

  // A door's count begins when a key opens it, and no key changes it while the door stays open.
  claim every door in @attempt.world.open_doors {
    @attempt.world.opened_at.get(door)
      == if (old @attempt).world.open_doors.has(door) {
        (old @attempt).world.opened_at.get(door)
      } else {
        some(@attempt.world.now)
      }
  }

  if not @is_watched() or command == :pause { @press(command) }
}

// Any move starts the clock, or starts it again.
fn Play.press(edit self, command: Command) {
  if @phase == :escaped { return }
  match command {
    :left => (@controls.heading, @attempt.facing) = (-1, -1)
    :right => (@controls.heading, @attempt.facing) = (1, 1)
    :down => @controls.heading = 0
    :up | :jump => @controls.jumps = true
    :door => @attempt.swing_door()
    :pause if @phase == :running => {
      @phase = :paused
      return
    }
    :pause if @phase == :paused => {}
    :pause | :confirm | :restart | :back | :watch => return
  }

  @phase = :running
}

// What the keys have made of the controls, once any that a watched run has due is pressed.
spec fn controls_due(play: Play) -> Controls {
  if play.phase != :running { return play.controls }
  match play.watched?.key_at(play.attempt.world.now) {
    some(:left) => Controls { ..play.controls, heading: -1 }
    some(:right) => Controls { ..play.controls, heading: 1 }
    some(:down) => Controls { ..play.controls, heading: 0 }
    some(:jump) => Controls { ..play.controls, jumps: true }
    else => play.controls
  }
}

pub fn Play.tick(edit self) {
  // Nothing happens while the clock is stopped, not even to a door, and a tick never pauses it.
  spec was_running = old @phase == :running
  claim if was_running { @phase is :running | :escaped } else { identical(self, old self) }

  claim if was_running { @attempt.trail == old @attempt.trail + [@attempt.pupil.at] }
  claim if was_running { have_doors_sprung(old @attempt, @attempt) }

  // The pupil gets the controls as the keys left them. A heading lasts, and a jump is used once.
  claim before Attempt.tick(_, controls) { controls == controls_due(old self) }
  claim if was_running {
    @controls == Controls { ..controls_due(old self), jumps: false }
  }

  // Only a key turns the player round.
  claim @watched is not none or @attempt.facing == old @attempt.facing

  if @phase != :running { return }
  if @watched?.key_at(@attempt.world.now) is some(key) { @press(key) }

  @attempt.tick(@controls)
  @controls.jumps = false
  if @attempt.has_escaped() { @phase = :escaped }
}

// A run after a key, and after a tick. App claims that its run changes in just these ways, so all
// the claims above hold for the game.
pub spec fn after_key(play: Play, command: Command) -> Play {
  var next = play
  next.obey(command)
  next
}

pub spec fn after_tick(play: Play) -> Play {
  var next = play
  next.tick()
  next
}
