// The commands on the whole folder that holds a state file.
import io
import ./catalog { Item, Listed }
import ./copies
import ./forget { Wipe }
import ./image { Contents, Image, Restored }
import ./update { Update }

// Long enough for a report, or a saver that has just been killed, to let go of the folder.
const lock_wait = 2s

pub fn state_path(folder: Path) -> Path { "{folder}/state" }

// Never replaces a state file, since that would reset the odometer.
pub fn create(folder: Path, items: [Item]) {
  claim never uses files except [io.make_folders, io.save_new]

  io.make_folders(folder)
  io.save_new(state_path(folder), Image.new(Contents.unset(items)).file)
}

// Every command that reads a state begins here. It keeps the others out for as long as it holds the
// lock, though those that only read may share that.
pub fn lock_and_read(folder: Path, shared: Bool = false) -> (io.Lock, Restored) {
  // Without the slash, a missing folder would be created as an empty file, and that would be
  // locked.
  lock = io.lock("{folder}/", lock_wait, shared)

  // A link could lead to a file in another folder, which has a lock of its own.
  path = state_path(folder)
  if io.stat_no_follow(path)?.kind == :link { fail io.error(path, :link) }
  (lock, image.restore(io.read(path)))
}

pub fn inspect(folder: Path) -> Restored { lock_and_read(folder, shared: true).1 }

// Gives the state a new list of items. A whole new file is renamed over the old one, so a cut
// leaves one or the other. That's done even if nothing differs, since what was read may not be
// synced.
pub fn replace_items(folder: Path, list: [Listed], allows_loss: Bool) -> Update {
  // All that's written is a whole file of what was decided for the state that was read.
  claim before io.save(_, saved, _) {
    last image.restore returned found
      and last update.decide(given, given_list, allowed) returned next
      and given == found
      and given_list == list
      and allowed == allows_loss
      and last Image.new(contents) returned fresh
      and contents == next.contents
      and fresh.index.entries == contents.entries
      and image.holds(saved, fresh.layout, fresh.index, contents.values)
  }

  claim io.save.calls.size <= 1
  claim succeeds == io.save(durable: true) returned _
  claim never uses files except [files.read, io.lock, io.save]

  (_lock, restored) = lock_and_read(folder)
  decided = update.decide(restored, list, allows_loss)
  io.save(state_path(folder), Image.new(decided.contents).file)
  decided
}

// Unsets the named items. Their earlier values are in the file's spare places, so a whole new file
// is renamed over it, even if the items are already unset.
pub fn forget_items(folder: Path, names: [Text]) -> Wipe {
  // All that's written is a file that's made afresh from what was decided for the state that was
  // read.
  claim before io.save(_, saved, _) {
    last image.restore returned found
      and last forget.decide(given, given_names) returned next
      and given == found
      and given_names == names
      and last Image.new(contents) returned fresh
      and contents == next.contents
      and saved == fresh.file
  }

  claim before io.save(_, _, _) {
    copies.check_no_backup returned _ and copies.remove_unfinished returned _
  }

  claim before io.remove(_, _) {
    forget.decide returned _ and copies.check_no_backup returned _
  }

  claim io.save.calls.size <= 1
  claim succeeds == io.save(durable: true) returned _
  claim never uses files except [files.read, io.lock, io.remove, io.save]

  (_lock, restored) = lock_and_read(folder)
  decided = forget.decide(restored, names)
  copies.check_no_backup(folder)
  copies.remove_unfinished(folder)
  io.save(state_path(folder), Image.new(decided.contents).file)
  decided
}
