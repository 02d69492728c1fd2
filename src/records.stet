// The best escapes that this game knows, and all that it has heard from the ghost file.
import ./ghost_file { Saved }
import ./ghosts { Ghost, Ghosts, is_merge, keeps_bests }
import ./levels { Level }

// How things stand between the ghosts here and those in the file.
pub type Storage = up_to_date | save_due | unreadable(Text) | damaged(path: Text) | not_saved(Text)

pub type SaveOutcome = saved(Saved) | failed(reason: Text)

pub type Records {
  pub readonly ghosts: Ghosts,
  pub readonly storage: Storage,

  // These two are about the latest run, and start afresh with the next.
  pub readonly other_best: Size? = none,    // the ticks of its level's quickest other escape
  pub readonly set_aside_as: Text? = none,  // the new name of a damaged file that a save has found
}
  claim every method { keeps_bests(old @ghosts, @ghosts) }

pub fn Records.new(storage: Storage = :up_to_date, take ghosts: Ghosts = Ghosts.new()) -> Records {
  Records { ghosts, storage }
}

pub fn Records.best(self, level: Level) -> read Ghost? { @ghosts.by_level.get(level.ghost_key) }

pub fn Records.begin_run(edit self, level: Level) {
  (@other_best, @set_aside_as) = (@best(level)?.ticks(), none)
}

// Keeps an escape if it's the level's first or its quickest, and a save is then due.
pub fn Records.offer(edit self, level: Level, ghost: Ghost) {
  if @ghosts.offer(level.ghost_key, ghost) { @storage = :save_due }
}

// Takes in all that a save found. The latest run, which is in this level, is then measured against
// other games' escapes too.
pub fn Records.note_save(edit self, level: Level, outcome: SaveOutcome) {
  claim match outcome {
    :saved(saved) => is_merge(@ghosts, old @ghosts, saved.found) and @storage == :up_to_date
    :failed(reason) => identical(self, Records { ..old self, storage: :not_saved(reason) })
  }

  match outcome {
    :failed(reason) => @storage = :not_saved(reason)
    :saved(saved) => {
      @storage = :up_to_date
      @ghosts.merge(saved.found)
      if saved.found.by_level.get(level.ghost_key) is some(ghost) {
        @other_best = min(@other_best else ghost.ticks(), ghost.ticks())
      }

      if saved.set_aside_as is some(name) { @set_aside_as = name }
    }
  }
}
