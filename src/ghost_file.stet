// Keeps the ghosts in a file under the user's home, from one game to the next.
import io
import json
import settings
import ./ghosts { Ghosts, is_merge }
import ./special_files

// The screen stands still during a save, so it doesn't wait long for another game's.
const longest_wait = 2s

const aside_prefix = "ghosts.damaged-"

fn folder() -> Path {
  settings.path("XDG_STATE_HOME/jelly-bell")
    else settings.path("HOME/.local/state/jelly-bell")
    else fail settings.invalid("HOME", "it isn't set")
}

fn ghost_path() -> Path { "{folder()}/ghosts.json" }

// Whether a file with these contents holds just these ghosts. A missing one holds none.
spec fn holds(contents: [u8]?, ghosts: Ghosts) -> Bool {
  saved = contents else return ghosts.by_level.is_empty()
  json.means_as_saved(json.unmarked(saved), ghosts)
}

spec fn is_ghosts(saved: [u8]) -> Bool {
  is_utf8(json.unmarked(saved)) and any ghosts: Ghosts { holds(saved, ghosts) }
}

// A file whose bytes can be read, but aren't ghosts.
pub type Damaged { pub readonly path: Text, bytes: List<u8> }
  claim not is_ghosts(@bytes)

// What a save found in the file, and the new name of a damaged one that was in its place.
pub data Saved { found: Ghosts, set_aside_as: Text? = none }

fn decode(saved: [u8]) -> Ghosts {
  json.decode_saved<Ghosts>(saved) catch _ {
    fail Damaged { path: ghost_path().display(), bytes: copy saved }
  }
}

pub fn load() -> Ghosts {
  claim never uses files except [io.stat, io.read]

  // Only a file is read, or something whose read fails at once. Anything else may never end.
  claim before io.read(path, _) {
    last io.stat(path) returned found and found?.kind is none | some(:file | :folder)
  }

  claim if succeeds {
    (any io.read(_, _) returned saved { holds(saved, result) })
      or (io.read failed io.Error { reason: :missing, .. } and result.by_level.is_empty())
  }

  path = ghost_path()
  special_files.refuse(path)
  saved = io.read(path) catch io.Error { reason: :missing, .. } { return Ghosts.new() }
  decode(saved)
}

// Merges these ghosts with the file's, since another game may have saved a quicker one. A damaged
// file is set aside first, and one that can't be read is left as it is.
pub fn save(ghosts: Ghosts) -> Saved {
  claim never uses files except [io.make_private_folders, merge_into_file, set_aside]
  claim merge_into_file.calls.size <= 2
  claim before merge_into_file(offered, _) { identical(offered, ghosts) }
  claim if succeeds {
    last merge_into_file returned found and identical(found, result.found)
  }

  // Damaged bytes are written over only once they've been kept, and under the name that's returned.
  claim before merge_into_file(_, kept) {
    if kept is some(damaged) { set_aside(damaged) returned _ }
  }

  claim if succeeds {
    if result.set_aside_as is some(name) { set_aside returned name } else { set_aside never called }
  }

  io.make_private_folders(folder())
  Saved { found: merge_into_file(ghosts, kept: none) } catch Damaged(damaged) {
    name = set_aside(damaged)
    found = merge_into_file(ghosts, kept: damaged) catch Damaged(_) {
      fail io.error(ghost_path(), :changed)
    }

    Saved { found, set_aside_as: name }
  }
}

// Returns what the file held before. It fails for a damaged file, unless those very bytes are
// `kept`.
fn merge_into_file(ghosts: Ghosts, kept: Damaged?) -> Ghosts {
  claim never uses files except [io.update]
  claim io.update.calls.size <= 1
  claim if succeeds { io.update returned _ }

  var found = Ghosts.new()
  io.update(ghost_path(), wait: longest_wait, f: contents => {
    // What's written has each level's quicker ghost, of the file's and this game's.
    claim if succeeds {
      (holds(contents, found) or (contents == kept?.bytes and found.by_level.is_empty()))
        and any merged: Ghosts {
          json.spells(result, merged) and is_merge(merged, found, ghosts)
        }
    }

    found = if contents is some(saved) and saved != kept?.bytes {
      decode(saved)
    } else {
      Ghosts.new()
    }

    var merged = copy found
    merged.merge(ghosts)
    json.encode(merged).into_bytes()
  })

  found
}

// Keeps the bytes under the lowest number that's free, and returns that name. It copies them, since
// a rename could take away a good file that another game has just saved.
fn set_aside(damaged: Damaged) -> Text {
  // `save_new` never replaces anything.
  claim never uses files except [io.real_path, io.save_new]
  claim if succeeds {
    any io.save_new(_, bytes, _) returned _ { bytes == damaged.bytes }
  }

  // A save follows links, so it would write over a file that has already been set aside.
  if io.real_path(ghost_path()).cut_last('/').1 is some(target)
      and target.starts_with(aside_prefix) {
    fail io.error(ghost_path(), :link)
  }

  var number = 1
  loop {
    name = "{aside_prefix}{number}.json"
    path: Path = "{folder()}/{name}"
    io.save_new(path, damaged.bytes, wait: longest_wait) catch io.Error { reason: :exists, .. } {
      number += 1
      continue
    }

    return name
  }
}
