// Keeps the ghosts in a file under the user's home, from one game to the next.
import io
import json
import settings
import ./ghosts { Ghosts }

// The screen stands still during a save, so it doesn't wait long for another game's.
const longest_wait = 2s

fn folder() -> Path {
  settings.path("XDG_STATE_HOME/jelly-bell")
    else settings.path("HOME/.local/state/jelly-bell")
    else fail settings.invalid("HOME", "it isn't set")
}

pub fn load() -> Ghosts {
  saved = io.read("{folder()}/ghosts.json") catch io.Error { reason: :missing, .. } {
    return Ghosts.new()
  }

  json.decode_saved<Ghosts>(saved)
}

// Merges these ghosts with the file's, since another game may have saved a quicker one, and returns
// what the file then holds. A file that can't be read is left as it is.
pub fn save(ghosts: Ghosts) -> Ghosts {
  io.make_private_folders(folder())
  var merged = Ghosts.new()
  io.update("{folder()}/ghosts.json", wait: longest_wait, f: contents => {
    merged = if contents is some(saved) { json.decode_saved<Ghosts>(saved) } else { Ghosts.new() }
    merged.merge(ghosts)
    json.encode(merged).into_bytes()
  })

  merged
}
