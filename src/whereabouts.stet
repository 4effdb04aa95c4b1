// Which file a path leads to.
import io

// An open file can be written wherever it's moved to, but its user will look for it at its path.
pub fn is_at(file: io.File, path: Path) -> Bool {
  // A loop of links is invalid, and leads nowhere.
  found = io.stat(path) catch io.Error { reason: :invalid, .. } { return false }
  found is some(stat) and stat.is_same_file(file.stat())
}

// Whether messages go into the regular file at this path.
pub fn is_standard_error(path: Path) -> Bool {
  if io.stat(path)?.kind != :file { return false }

  // After sudo, standard error may be in a folder that this user can't look into.
  io.is_same_file(path, "/dev/stderr") catch io.Error { reason: :denied, .. } { false }
}
