// Keeps the ghosts in a file under the user's home, from one game to the next.
import io
import json
import settings
import ./ghosts { Ghosts, is_merge }

// The screen stands still during a save, so it doesn't wait long for another game's.
const longest_wait = 2s

fn folder() -> Path {
  settings.path("XDG_STATE_HOME/jelly-bell")
    else settings.path("HOME/.local/state/jelly-bell")
    else fail settings.invalid("HOME", "it isn't set")
}

fn ghost_path() -> Path { "{folder()}/ghosts.json" }

// Whether a file with these contents holds just these ghosts. A missing one holds none.
spec fn holds(contents: [u8]?, ghosts: Ghosts) -> Bool {
  saved = contents else return ghosts.by_level.is_empty()
  json.means_as_saved(json.unmarked(saved), ghosts)
}

pub fn load() -> Ghosts {
  claim never uses files except [io.stat, io.read]

  // Only a file is read, or something whose read fails at once. Anything else may never end.
  claim before io.read(path, _) {
    last io.stat(path) returned found and found?.kind is none | some(:file | :folder)
  }

  claim if succeeds {
    (any io.read(_, _) returned saved { holds(saved, result) })
      or (io.read failed io.Error { reason: :missing, .. } and result.by_level.is_empty())
  }

  path = ghost_path()
  if io.stat(path) is some(found) and found.kind is not :file | :folder {
    fail io.error(path, :not_file)
  }

  saved = io.read(path) catch io.Error { reason: :missing, .. } { return Ghosts.new() }
  json.decode_saved<Ghosts>(saved)
}

// Merges these ghosts with the file's, since another game may have saved a quicker one, and returns
// what the file then holds. A file that can't be read is left as it is.
pub fn save(ghosts: Ghosts) -> Ghosts {
  claim never uses files except [io.make_private_folders, io.update]
  claim io.update.calls.size <= 1
  claim if succeeds { io.update returned _ }
  claim if succeeds {
    any was: Ghosts { is_merge(result, was, ghosts) }
  }

  io.make_private_folders(folder())
  var merged = Ghosts.new()
  io.update(ghost_path(), wait: longest_wait, f: contents => {
    // What's written has each level's quicker ghost, of the file's and this game's.
    claim if succeeds {
      json.spells(result, merged)
        and any was: Ghosts { holds(contents, was) and is_merge(merged, was, ghosts) }
    }

    merged = if contents is some(saved) { json.decode_saved<Ghosts>(saved) } else { Ghosts.new() }
    merged.merge(ghosts)
    json.encode(merged).into_bytes()
  })

  merged
}
