// The game as a whole: the menu, the run that's on, and what each command does. This module knows
// nothing about the screen or the clock.
import ./attempt { Attempt, have_doors_sprung }
import ./escape { Escape }
import ./ghosts { Ghost, best_of, keeps_bests }
import ./grid { Unit }
import ./levels { BuiltIn, Level }
import ./play { Command, Play }
import ./pupil { Controls }
import ./records { Records, SaveOutcome }
import ./school { Door }

pub const tick_time = 50ms

pub type App {
  pub readonly levels: List<Level>,
  pub readonly chosen: Size = 0,
  pub readonly play: Play? = none,  // none in the menu
  pub readonly records: Records,
}
  claim @chosen < @levels.size
  claim every method { identical(@levels, old @levels) }

  // Nothing that the player does loses a best escape.
  claim every method { keeps_bests(old @records.ghosts, @records.ghosts) }

  // A run is in the chosen level's school, so its ghost is kept under the right key.
  claim if @play is some(play) {
    identical(play.attempt.world.school, @levels[@chosen].plan.school)
  }

  // No escape is missed. Once the player is at the gate, the level's best is at least as quick.
  claim if @play is some(play) { (play.phase == :escaped) == play.attempt.has_escaped() }
  claim if @play is some(play) and play.phase == :escaped and not play.is_watched {
    @records.ghosts.by_level.get(@levels[@chosen].ghost_key) is some(best)
      and best.trail.size <= play.attempt.trail.size
  }

  // An escape that beats `other_best` is the level's best. Otherwise `other_best` is the best time.
  claim if @play is some(play) {
    best = @records.ghosts.by_level.get(@levels[@chosen].ghost_key)
    if is_new_best(play, @records.other_best) {
      best == Ghost { trail: play.attempt.trail }
    } else {
      best?.ticks() == @records.other_best
    }
  }

spec fn is_new_best(play: Play, other_best: Size?) -> Bool {
  play.phase == :escaped
    and not play.is_watched
    and not (other_best is some(ticks) and ticks <= play.attempt.world.now)
}

// The player's own levels follow the four.
pub fn App.new(own: [Level] = [], take records: Records = Records.new()) -> App {
  App { levels: BuiltIn.all.map(built_in => built_in.level()) + own, records }
}

pub fn App.level(self) -> read Level { @levels[@chosen] }

pub fn App.best(self) -> read Ghost? { @records.best(@level()) }

pub fn App.note_save(edit self, outcome: SaveOutcome) {
  // The run goes on as it was, against the same ghost.
  claim identical(@play, old @play) and @chosen == old @chosen

  @records.note_save(@levels[@chosen], outcome)
}

pub fn App.is_running(self) -> Bool { @play?.phase == :running }

pub fn App.is_watching(self) -> Bool { @play?.is_watched == true }

spec fn ends_run(command: Command, play: Play) -> Bool {
  command is :back | :restart
    or (command == :confirm and play.phase == :escaped and not play.is_watched)
}

pub fn App.obey(edit self, command: Command) {
  claim identical(@records.ghosts, old @records.ghosts) and @records.storage == old @records.storage

  // A run is given up only by Esc or R, or by Enter at its end. Any other key leaves its trail and
  // its rival alone, and a new run is against the best.
  claim if old @play is some(was) and not ends_run(command, was) {
    @play is some(play) and play.attempt.trail == was.attempt.trail and play.rival == was.rival
  } else if @play is some(play) {
    play.attempt.world.now == 0 and play.rival == @records.ghosts.by_level.get(@level().ghost_key)
  } else {
    true
  }

  // Watching begins only with W in the menu, and lasts until R or Esc.
  claim @is_watching()
    == if old @play is none {
      command == :watch
    } else {
      (old self).is_watching() and command is not :back | :restart
    }

  // It starts at once, P pauses it or starts it again, and no other key does anything to it.
  claim if @play is some(play) and play.is_watched {
    @chosen == old @chosen
      and if old @play is some(was) {
        identical(play, Play { ..was, phase: play.phase })
          and play.phase == match (was.phase, command) {
            (:running, :pause) => :paused
            (:paused, :pause) => :running
            else => was.phase
          }
      } else {
        play.phase == :running
      }
  }

  // The player's clock waits for a move. Only a move or P ends a pause, and only P begins one.
  claim if @play is some(play) and not play.is_watched {
    play.phase == match ((old @play)?.phase, command) {
      (none, _) | (_, :restart) | (some(:escaped), :confirm) => :ready
      (some(:escaped), _) => :escaped
      (_, :left | :right | :up | :down | :jump | :door) | (some(:paused), :pause) => :running
      (some(:running), :pause) => :paused
      (some(was), _) => was
    }
  }

  // In a run, each move does its own job and no other.
  claim if old @play is some(was)
      and not was.is_watched
      and was.phase != :escaped
      and not ends_run(command, was) {
    @play is some(play)
      and play.controls.heading == match command {
        :left => -1
        :right => 1
        :down => 0
        else => was.controls.heading
      }
      and play.attempt.facing == match command {
        :left => -1
        :right => 1
        else => was.attempt.facing
      }
      and play.controls.jumps == (was.controls.jumps or command is :up | :jump)
      and every door: Door {
        (play.attempt.world.open_doors.has(door) != was.attempt.world.open_doors.has(door))
          == (command == :door and was.attempt.door_in_reach() == door)
      }
  }

  // A door's count begins when a key opens it, and no key changes it while the door stays open. A
  // new run has its doors as they're drawn, no count running, and the pupil facing left.
  claim if @play is some(play) {
    world = play.attempt.world
    if old @play is some(was) and not ends_run(command, was) {
      every door in world.open_doors {
        world.opened_at.get(door)
          == if was.attempt.world.open_doors.has(door) {
            was.attempt.world.opened_at.get(door)
          } else {
            some(world.now)
          }
      }
    } else {
      identical(world.open_doors, world.school.doors_left_open)
        and world.opened_at.is_empty()
        and play.attempt.facing == -1
    }
  }

  // Esc goes to the menu, and R starts the same level again.
  claim if old @play is not none and command is :back | :restart {
    (@play is none) == (command == :back) and @chosen == old @chosen
  }

  phase = @play?.phase else return @obey_in_menu(command)
  match command {
    :back => @play = none
    :restart => @start()
    _ if @is_watching() and command != :pause => {}
    :confirm if phase == :escaped => {
      @play = none
      is_last = @chosen == @levels.size - 1
      if not is_last {
        @choose(1)
        @start()
      }
    }
    else => if edit @play is some(play) { play.obey(command) }
  }
}

fn App.obey_in_menu(edit self, command: Command) {
  proved require @play is none

  match command {
    :up => @choose(-1)
    :down => @choose(1)
    :confirm | :jump => @start()
    :watch => @start(is_watched: true)
    :left | :right | :door | :pause | :restart | :back => {}
  }
}

fn App.choose(edit self, step: Unit) {
  proved require @play is none

  @chosen = (@chosen + step).floor_mod(@levels.size)
}

fn App.start(edit self, is_watched: Bool = false) {
  @records.begin_run(@levels[@chosen])
  @play = Play {
    attempt: Attempt.new(@level().plan.school),
    rival: @best(),
    is_watched,
    phase: if is_watched { :running } else { :ready },
  }
}

// What the keys have made of the controls, once any that a watched run has due is pressed.
spec fn controls_due(play: Play, to_beat: Escape) -> Controls {
  if not play.is_watched or play.phase != :running { return play.controls }
  match to_beat.key_at(play.attempt.world.now) {
    some(:left) => Controls { ..play.controls, heading: -1 }
    some(:right) => Controls { ..play.controls, heading: 1 }
    some(:down) => Controls { ..play.controls, heading: 0 }
    some(:jump) => Controls { ..play.controls, jumps: true }
    else => play.controls
  }
}

pub fn App.tick(edit self) {
  claim @chosen == old @chosen and @play?.rival == (old @play)?.rival
  claim @is_watching() == (old self).is_watching()
  claim if old @play is some(was) {
    @play is some(play)
      and play.attempt.trail
        == if was.phase == :running {
          was.attempt.trail + [play.attempt.pupil.at]
        } else {
          was.attempt.trail
        }
  }

  // The pupil gets the controls as the keys left them. A heading lasts, and a jump is used once.
  claim before Attempt.tick(_, controls) {
    old @play is some(was) and controls == controls_due(was, (old self).level().to_beat)
  }

  claim if old @play is some(was) {
    due = controls_due(was, @level().to_beat)
    @play?.controls == Controls { ..due, jumps: due.jumps and was.phase != :running }
  }

  // Only a key turns the player round.
  claim @is_watching() or @play?.attempt.facing == (old @play)?.attempt.facing

  // Doors swing shut by the run's clock, so nothing happens to them while that's stopped.
  claim if old @play is some(was) and @play is some(play) {
    if was.phase == :running {
      have_doors_sprung(was.attempt, play.attempt)
    } else {
      identical(play.attempt, was.attempt)
    }
  }

  // A tick neither starts the clock nor pauses it.
  claim @play?.phase == (old @play)?.phase or ((old self).is_running() and @play?.phase == :escaped)

  // Watching never counts as an escape, and saves nothing.
  claim if @is_watching() { identical(@records, old @records) }

  // The player's run that has just reached the gate is offered as its level's ghost, and nothing
  // else is.
  claim if (old self).is_running()
      and @play is some(play)
      and not play.is_watched
      and play.attempt.has_escaped() {
    @records.ghosts.by_level.get(@level().ghost_key)
      == best_of((old @records.ghosts).by_level.get(@level().ghost_key), Ghost {
        trail: play.attempt.trail,
      })
  } else {
    identical(@records, old @records)
  }

  claim every other: Text {
    other == @level().ghost_key
      or @records.ghosts.by_level.get(other) == (old @records.ghosts).by_level.get(other)
  }

  // A new best is due to be saved.
  claim @records.storage == :save_due or identical(@records, old @records)

  edit play = @play else return
  if play.phase != :running { return }

  if play.is_watched and @levels[@chosen].to_beat.key_at(play.attempt.world.now) is some(key) {
    play.obey(key)
  }

  play.tick()
  if play.phase == :escaped and not play.is_watched {
    @records.offer(@levels[@chosen], Ghost { trail: play.attempt.trail })
  }
}
