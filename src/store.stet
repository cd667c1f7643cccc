// The folder that holds the state file.
import io
import ./catalog { Item }
import ./image { Contents, Image, Restored }

// Long enough for a report, or a saver that has just been killed, to let go of the folder.
const lock_wait = 2s

fn state_path(folder: Path) -> Path { "{folder}/state" }

// Never replaces a state file, since that would reset the odometer.
pub fn create(folder: Path, items: [Item]) {
  io.make_folders(folder)
  io.save_new(state_path(folder), Image.new(Contents.unset(items)).file)
}

pub fn inspect(folder: Path) -> Restored {
  _lock = io.lock("{folder}/", lock_wait, shared: true)
  image.restore(io.read(state_path(folder)))
}
