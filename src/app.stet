// The game as a whole: the menu, the run that's on, and what each command does. This module knows
// nothing about the screen or the clock.
import ./attempt { Attempt }
import ./ghosts { Ghost, Ghosts, keeps_bests }
import ./grid { Unit }
import ./levels { Level }
import ./pupil { Controls }

pub const tick_time = 50ms

pub type Command = left | right | up | down | jump | door | pause | restart | confirm | back

// The clock only goes while it's `running`.
pub type Phase = ready | running | paused | escaped

// A terminal doesn't say when a key is let go, so `controls.heading` lasts until another is chosen.
pub data Play {
  attempt: Attempt,
  rival: Ghost?,  // the best escape when this attempt began
  phase: Phase = :ready,
  controls: Controls = Controls {},
}

// How things stand between the ghosts here and those in the file.
pub type Storage = up_to_date | save_due | unreadable(Text) | not_saved(Text)

pub type App {
  pub readonly level: Level = :infants,
  pub readonly play: Play? = none,  // none in the menu
  pub readonly ghosts: Ghosts = Ghosts.new(),
  pub storage: Storage = :up_to_date,
}
  // Nothing that the player does loses a best escape.
  claim every method { keeps_bests(old @ghosts, @ghosts) }

pub fn App.new() -> App { App {} }

pub fn App.add_ghosts(edit self, ghosts: Ghosts) { @ghosts.merge(ghosts) }

pub fn App.is_running(self) -> Bool { @play?.phase == :running }

pub fn App.obey(edit self, command: Command) {
  phase = @play?.phase else return @obey_in_menu(command)
  match command {
    :back => @play = none
    :restart => @start()
    :confirm if phase == :escaped => {
      is_last = Int(@level) == Level.all.size - 1
      if is_last {
        @play = none
      } else {
        @choose(1)
        @start()
      }
    }
    else => if edit @play is some(play) { play.obey(command) }
  }
}

fn App.obey_in_menu(edit self, command: Command) {
  match command {
    :up => @choose(-1)
    :down => @choose(1)
    :confirm | :jump => @start()
    :left | :right | :door | :pause | :restart | :back => {}
  }
}

fn App.choose(edit self, step: Unit) {
  @level = Level.all[(Int(@level) + step).floor_mod(Level.all.size)]
}

fn App.start(edit self) {
  @play = Play { attempt: Attempt.new(@level.school()), rival: @ghosts.by_level.get(@level.name) }
}

// Any move starts the clock, or starts it again.
fn Play.obey(edit self, command: Command) {
  if @phase == :escaped { return }
  match command {
    :left => @controls.heading = -1
    :right => @controls.heading = 1
    :down => @controls.heading = 0
    :up | :jump => @controls.jumps = true
    :door => @attempt.swing_door()
    :pause if @phase == :running => {
      @phase = :paused
      return
    }
    :pause => {}
    :confirm | :restart | :back => return
  }

  @phase = :running
}

pub fn App.tick(edit self) {
  edit play = @play else return
  if play.phase != :running { return }

  play.attempt.tick(play.controls)
  play.controls.jumps = false
  if play.attempt.has_escaped() {
    play.phase = :escaped
    if @ghosts.offer(@level.name, Ghost { trail: play.attempt.trail }) { @storage = :save_due }
  }
}
