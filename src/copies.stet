// The other copies of a state that its folder may hold, in which forgotten values would stay.
import file_details
import file_trees
import io
import ./forget
import ./image

// A backup isn't this program's to remove, so it's a reason to refuse.
pub fn check_no_backup(folder: Path) {
  names = io.list_names(folder)
    .filter(name => not is_unfinished_copy(name) and is_state_file("{folder}/{name}"))
  if names.size > 1 { fail forget.Refusal.backup(names) }
}

fn is_state_file(path: Path) -> Bool {
  if file_details.metadata(path, follow: false)?.kind != :file { return false }
  file = io.open(path)
  image.has_header(size => file.read_exact(0, size))
}

// A save that's cut short leaves a hidden copy. The next save removes only the usual one, and says
// nothing if it can't.
pub fn remove_unfinished(folder: Path) {
  for name in io.list_names(folder) {
    if is_unfinished_copy(name) { io.remove("{folder}/{name}") }
  }
}

fn is_unfinished_copy(name: Str) -> Bool {
  name.starts_with(".state.") and file_trees.is_unfinished(name)
}
