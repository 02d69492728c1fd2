// Keeps the game from reading a named pipe or a device, which may never end.
import io

// A folder or a missing file is let through, since reading that fails at once with its own reason.
pub fn refuse(path: Path) {
  if io.stat(path) is some(found) and found.kind is not :file | :folder {
    fail io.error(path, :not_file)
  }
}
