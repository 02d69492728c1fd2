// An attempt as the keys and the clock drive it.
import ./attempt { Attempt }
import ./ghosts { Ghost }
import ./pupil { Controls }

pub type Command = left | right | up | down | jump | door | pause | restart | confirm | back | watch

// The clock only goes while it's `running`.
pub type Phase = ready | running | paused | escaped

// A terminal doesn't say when a key is let go, so `controls.heading` lasts until another is chosen.
pub data Play {
  attempt: Attempt,
  rival: Ghost?,             // the best escape when this attempt began
  is_watched: Bool = false,  // the keys are those of the time to beat, and not the player's
  phase: Phase = :ready,
  controls: Controls = Controls {},
}

// Any move starts the clock, or starts it again.
pub fn Play.obey(edit self, command: Command) {
  if @phase == :escaped { return }
  match command {
    :left => (@controls.heading, @attempt.facing) = (-1, -1)
    :right => (@controls.heading, @attempt.facing) = (1, 1)
    :down => @controls.heading = 0
    :up | :jump => @controls.jumps = true
    :door => @attempt.swing_door()
    :pause if @phase == :running => {
      @phase = :paused
      return
    }
    :pause if @phase == :paused => {}
    :pause | :confirm | :restart | :back | :watch => return
  }

  @phase = :running
}

pub fn Play.tick(edit self) {
  if @phase != :running { return }

  @attempt.tick(@controls)
  @controls.jumps = false
  if @attempt.has_escaped() { @phase = :escaped }
}
