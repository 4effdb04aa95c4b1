// An open file can be written wherever it's moved to, but its user will look for it at its path.
import io

pub fn is_at(file: io.File, path: Path) -> Bool {
  // A loop of links is invalid, and leads nowhere.
  found = io.stat(path) catch io.Error { reason: :invalid, .. } { return false }
  found is some(stat) and stat.is_same_file(file.stat())
}
