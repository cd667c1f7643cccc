// The state file, as a running saver keeps it open and saves in it.
import io
import system
import ./dashboard { Change }
import ./image { Image, Index, Layout, Restored }
import ./state_folder
import ./timings { Timings, piece_bytes }

const trial_writes_per_size = 3

// `index` is the last one that's known to be on the disk.
pub type Store {
  path: Path,
  lock: io.Lock,  // never read, but held for as long as the saver runs
  file: io.File,
  pub readonly layout: Layout,
  pub readonly index: Index,
  pub readonly has_failed: Bool = false,
  pub readonly timings: Timings = Timings.new(),
}
  claim @index.entries.size == @layout.values.size

pub fn open(folder: Path) -> (Store, Restored) {
  claim if succeeds { image.has_room_for(result.0.layout, result.1.contents.items) }
  claim if succeeds { result.0.index.entries == result.1.contents.entries }
  claim if succeeds {
    last image.restore returned restored and restored == result.1
  }

  claim if succeeds and image.is_consistent(result.1.contents) {
    last io.save(_, saved, _) returned _
      and image.holds(saved, result.0.layout, result.0.index, result.1.contents.values)
  }

  claim never uses files except [
    files.read,
    io.lock,
    io.save,
    io.open_to_write,
    Store.make_trial_writes,
  ]

  (lock, restored) = state_folder.lock_and_read(folder)
  path = state_folder.state_path(folder)

  // After a kill or a failed sync, what was just read may be only in the kernel's cache. A new copy
  // is surely on the disk, and has all its blocks allocated before any warning.
  fresh = Image.new(restored.contents)
  io.save(path, fresh.file)

  file = io.open_to_write(path, create: false)
  var store = Store { path, lock, file, layout: fresh.layout, index: fresh.index }
  store.make_trial_writes()
  (store, restored)
}

// Times some writes to a spare side, so that even the first warning has measurements to go by.
fn Store.make_trial_writes(edit self) {
  claim before io.File.write_at(_, at, data) {
    image.is_spare(old @layout, old @index, at, data.size)
  }

  claim never uses files except [io.File.write_at, Disk.sync_yielding]
  claim never uses Timings.record

  largest = @layout.values.find_max_by(pair => pair.side_bytes) else return
  pair = @layout.values[largest]
  for size in [1, min(pair.side_bytes, piece_bytes)] {
    filler = List.filled(size, u8(0xa5))
    for _ in 0..trial_writes_per_size {
      began = Clock.monotonic()
      @file.write_at(pair.offset(@index.entries[largest].spare_side()), filler)
      sync_data(@file)
      @timings.record_trial(size, Clock.monotonic() - began)
    }
  }
}

// Whether a start after a power cut would report just the `older` items as such. After a failure
// nobody knows, since the failed save may have reached the disk.
pub fn Store.reports(self, older: [Bool]) -> Bool {
  not @has_failed and @index.entries.map(entry => entry.is_older) == older
}

pub type Outcome = saved | gave_way

// Saves all of `changes` or none, and marks the other `older` items as such. Between the pieces
// of a large save, it asks whether to drop it, given how long the rest is expected to take.
pub fn Store.commit(
  edit self,
  changes: [Change],
  older: [Bool],
  should_give_way: fn(Duration) -> Bool,
) -> Outcome {
  proved require dashboard.is_in_order(changes)
  proved require every change in changes {
    @layout.values.get(change.position) is some(pair) and change.value.size <= pair.side_bytes
  }

  // No write touches what the last confirmed save is made of.
  claim before io.File.write_at(_, at, data) {
    image.is_spare(old @layout, old @index, at, data.size)
  }

  claim never uses files except [files.read, io.open_to_write, io.File.write_at, Disk.sync_yielding]

  // Nothing is written but the changed values and the next index, each in its own place.
  claim before io.File.write_at(_, at, data) {
    changes.any(change => is_piece_of(change.value, spare_start(old self, change), at, data))
      or (last Index.encode returned encoded
        and data == encoded
        and at == image.start_of((old @layout).indexes, 1 - (old @index).sequence % 2))
  }

  // A confirmed save has written all of those.
  claim if succeeds and result is :saved {
    every change in changes {
      every offset in 0..change.value.size { is_written(spare_start(old self, change) + offset) }
    }
  } except [should_give_way]

  claim if succeeds and result is :saved {
    last Index.encode(index) returned encoded
      and index == @index
      and last io.File.write_at(_, at, data) returned _
      and data == encoded
      and at == image.start_of(@layout.indexes, @index.sequence % 2)
  } except [should_give_way]

  // The index moves on just when a save is confirmed.
  claim @layout == old @layout
  claim if succeeds and result is :saved {
    image.follows(@index, old @index, changes, older) and not @has_failed
  } else {
    @index == old @index and @has_failed == (fails or old @has_failed)
  }

  // A save of one piece never gives way.
  claim if succeeds and result is :gave_way {
    changes.sum(change => change.value.size) > piece_bytes
  }

  // Each save is timed, along with its size.
  claim if succeeds and result is :saved {
    last Timings.record(_, bytes) returned _ and bytes == changes.sum(change => change.value.size)
  } except [should_give_way]

  // A save is confirmed only once everything that it wrote has been synced.
  claim if succeeds and result is :saved {
    after io.File.write_at returned _ { Disk.sync_yielding returned :done }
  } except [should_give_way]

  began = Clock.monotonic()
  next = @index.after(changes, older, Clock.now())
  outcome = {
    @check_file()

    // A handle whose sync has failed takes no more writes.
    if @has_failed { @file = io.open_to_write(@path, create: false) }
    @write(changes, next, should_give_way)
  } catch e {
    @has_failed = true
    fail e
  }

  if outcome is :saved {
    (@index, @has_failed) = (next, false)
    @timings.record(changes.sum(change => change.value.size), Clock.monotonic() - began)
  }

  outcome
}

spec fn spare_start(store: Store, change: Change) -> Int {
  pair = store.layout.values.get(change.position) else return 0
  entry = store.index.entries.get(change.position) else return 0
  image.start_of(pair, 1 - entry.side)
}

spec fn is_piece_of(value: [u8], start: Int, at: Int, data: [u8]) -> Bool {
  start <= at
    and at + data.size <= start + value.size
    and data == value[at - start..at - start + data.size]
}

spec fn is_written(offset: Int) -> Bool {
  any io.File.write_at(_, at, data) returned _ { at <= offset < at + data.size }
}

// A save builds on the last one, so it would be lost in a file that has been moved, cut short or
// replaced, as by a backup or a link. The folder's lock keeps out this program's other commands,
// but not other programs.
fn Store.check_file(self) {
  found = io.stat_no_follow(@path) else fail io.error(@path, :missing)
  encoded = @index.encode()
  is_as_left = found.is_same_file(@file.stat())
    and found.size == @layout.file_bytes
    and @file.read_exact(@layout.indexes.offset(@index.side()), encoded.size) == encoded
  if not is_as_left { fail io.error(@path, :changed) }
}

fn Store.write(
  self,
  changes: [Change],
  next: Index,
  should_give_way: fn(Duration) -> Bool,
) -> Outcome {
  var room = piece_bytes, left = changes.sum(change => change.value.size)
  for at, change in changes {
    invariant piece_bytes - room <= changes[..at].sum(each => each.value.size)

    start = @layout.values[change.position].offset(next.entries[change.position].side)
    var done = 0
    while done < change.value.size {
      invariant piece_bytes - room <= changes[..at].sum(each => each.value.size) + done

      if room == 0 {
        sync_data(@file)
        if should_give_way(@timings.estimate(left)) { return :gave_way }
        @check_file()
        room = piece_bytes
      }

      piece = change.value.bytes[done..].first_items(room)
      @file.write_at(start + done, piece)
      done += piece.size
      room -= piece.size
      left -= piece.size
    }
  }

  @file.write_at(@layout.indexes.offset(next.side()), next.encode())
  sync_data(@file)
  :saved
}

// This is fdatasync. `File.sync` would also save the file's times, and so wait for the file
// system's journal, which other programs may have filled.
fn sync_data(file: io.File) {
  match Disk.sync_yielding(file.handle, whole: false) {
    :done => {}
    :failed(reason) => fail file.error(reason)
    :timed_out => fail file.error(:busy)
    :canceled => fail file.error(:canceled)
    :malformed => fail file.error(:other)
  }
}
