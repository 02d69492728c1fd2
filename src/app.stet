// The game as a whole: the menu, how runs begin and end, and which escapes count. The rules within
// a run are in play.stet. This module knows nothing about the screen or the clock.
import ./ghosts { Ghost, best_of, keeps_bests }
import ./grid { Unit }
import ./levels { BuiltIn, Level }
import ./play { Command, Play, after_key, after_tick }
import ./records { Records, SaveOutcome }

pub const tick_time = 50ms

pub type App {
  pub readonly levels: List<Level>,
  pub readonly chosen: Size = 0,
  pub readonly play: Play? = none,  // none in the menu
  pub readonly records: Records,
}
  claim @chosen < @levels.size
  claim every method { identical(@levels, old @levels) }

  // Nothing that the player does loses a best escape.
  claim every method { keeps_bests(old @records.ghosts, @records.ghosts) }

  // A run is in the chosen level's school, so its ghost is kept under the right key.
  claim if @play is some(play) {
    identical(play.attempt.world.school, @levels[@chosen].plan.school)
  }

  // What's watched is that level's time to beat.
  claim if @play?.watched is some(escape) { escape == @levels[@chosen].to_beat }

  // No escape is missed. Once the player is at the gate, the level's best is at least as quick.
  claim if @play is some(play) and is_own_escape(play) {
    kept_ghost(@records, @levels[@chosen]) is some(best)
      and best.trail.size <= play.attempt.trail.size
  }

  // An escape that beats `other_best` is the level's best. Otherwise `other_best` is the best time.
  claim if @play is some(play) {
    best = kept_ghost(@records, @levels[@chosen])
    if is_new_best(play, @records.other_best) {
      best == Ghost { trail: play.attempt.trail }
    } else {
      best?.ticks() == @records.other_best
    }
  }

spec fn kept_ghost(records: Records, level: Level) -> Ghost? {
  records.ghosts.by_level.get(level.ghost_key)
}

spec fn is_own_escape(play: Play) -> Bool { play.attempt.has_escaped() and play.watched is none }

spec fn is_new_best(play: Play, other_best: Size?) -> Bool {
  is_own_escape(play) and not (other_best is some(ticks) and ticks <= play.attempt.world.now)
}

// The player's own levels follow the built-in ones.
pub fn App.new(own: [Level] = [], take records: Records = Records.new()) -> App {
  App { levels: BuiltIn.all.map(built_in => built_in.level()) + own, records }
}

pub fn App.level(self) -> read Level { @levels[@chosen] }

pub fn App.best(self) -> read Ghost? { @records.best(@level()) }

pub fn App.note_save(edit self, outcome: SaveOutcome) {
  // The run goes on as it was, against the same ghost.
  claim identical(@play, old @play) and @chosen == old @chosen

  @records.note_save(@levels[@chosen], outcome)
}

pub fn App.is_running(self) -> Bool { @play?.phase == :running }

pub fn App.is_watching(self) -> Bool { @play?.watched is not none }

spec fn ends_run(command: Command, play: Play) -> Bool {
  command is :back | :restart or (command == :confirm and is_own_escape(play))
}

pub fn App.obey(edit self, command: Command) {
  claim identical(@records.ghosts, old @records.ghosts) and @records.storage == old @records.storage

  // A run is given up only by Esc or R, or by Enter at its end. Any other key goes to the run, and
  // a new run is against the best.
  claim if old @play is some(was) and not ends_run(command, was) {
    @chosen == old @chosen and @play is some(play) and identical(play, after_key(was, command))
  } else if @play is some(play) {
    identical(play, Play.new(@level().plan.school, kept_ghost(@records, @level()), play.watched))
  } else {
    true
  }

  // Watching begins only with W in the menu, in the chosen level, and lasts until R or Esc.
  claim @is_watching()
    == if old @play is none {
      command == :watch
    } else {
      (old self).is_watching() and command is not :back | :restart
    }

  claim if @is_watching() { @chosen == old @chosen }

  // Esc goes to the menu, and R starts the same level again.
  claim if old @play is not none and command is :back | :restart {
    (@play is none) == (command == :back) and @chosen == old @chosen
  }

  phase = @play?.phase else return @obey_in_menu(command)
  match command {
    :back => @play = none
    :restart => @start()
    :confirm if phase == :escaped and not @is_watching() => {
      @play = none
      is_last = @chosen == @levels.size - 1
      if not is_last {
        @choose(1)
        @start()
      }
    }
    else => if edit @play is some(play) { play.obey(command) }
  }
}

fn App.obey_in_menu(edit self, command: Command) {
  proved require @play is none

  match command {
    :up => @choose(-1)
    :down => @choose(1)
    :confirm | :jump => @start()
    :watch => @start(is_watched: true)
    :left | :right | :door | :pause | :restart | :back => {}
  }
}

fn App.choose(edit self, step: Unit) {
  proved require @play is none

  @chosen = (@chosen + step).floor_mod(@levels.size)
}

fn App.start(edit self, is_watched: Bool = false) {
  @records.begin_run(@levels[@chosen])
  watched = if is_watched { some(@level().to_beat) } else { none }
  @play = Play.new(@level().plan.school, rival: @best(), watched)
}

pub fn App.tick(edit self) {
  claim @chosen == old @chosen
  claim if old @play is some(was) {
    @play is some(play) and identical(play, after_tick(was))
  } else {
    @play is none
  }

  // Watching never counts as an escape, and saves nothing.
  claim if @is_watching() { identical(@records, old @records) }

  // The player's run that has just reached the gate is offered as its level's ghost, and nothing
  // else is.
  claim if (old self).is_running() and @play is some(play) and is_own_escape(play) {
    kept_ghost(@records, @level())
      == best_of(kept_ghost(old @records, @level()), Ghost { trail: play.attempt.trail })
  } else {
    identical(@records, old @records)
  }

  claim every other: Text {
    other == @level().ghost_key
      or @records.ghosts.by_level.get(other) == (old @records).ghosts.by_level.get(other)
  }

  // A new best is due to be saved.
  claim @records.storage == :save_due or identical(@records, old @records)

  edit play = @play else return
  if play.phase != :running { return }

  play.tick()
  if play.phase == :escaped and not play.is_watched() {
    @records.offer(@levels[@chosen], Ghost { trail: play.attempt.trail })
  }
}
