// The bytes of the state file. Its size is fixed, and each part starts a new block:
//
//     header | index | index | first item | first item | second item | second item | ...
//
// Each pair has a side that's in use and a spare one. A save writes the changed values and a new
// index to spare sides only. A save counts only if its index and all the values that it wrote match
// their checksums, so one sync is enough, in whatever order the disk does the writes.
import bytes { Bytes }
import crc
import ./catalog { Item }
import ./dashboard { Change }

part image_cuts, image_damage

const block_bytes = 4096
const frame_head_bytes = 12  // a checksum and a length
const max_entry_bytes = 64

pub type Side = Int where 0 <= it <= 1

data Header { items: List<Item> }
Header is Bytes { is_saved = true }

pub data Entry {
  side: Side,
  length: Size,
  checksum: u64,
  saved_at: Moment?,
  is_older: Bool,  // the item has had a later value than this one
}

pub spec fn describes(entry: Entry, value: [u8]) -> Bool {
  entry.length == value.size and entry.checksum == crc.crc64_of(0, value)
}

pub data Index { sequence: Size, entries: List<Entry> }
Index is Bytes { is_saved = true }

// All that a state file holds.
pub data Contents { items: List<Item>, entries: List<Entry>, values: List<Text> }
  where items.size == entries.size == values.size

pub fn Contents.has_value(self, at: Size) -> Bool { not @values[at].is_empty() }

pub spec fn is_consistent(contents: Contents) -> Bool {
  every at, value in contents.values {
    describes(contents.entries[at], value) and value.size <= contents.items[at].size
  }
}

pub data Restored {
  contents: Contents,
  has_broken_write: Bool,
  damaged: List<Text> = [],  // the names of the items that were unset for damage to their group
}

pub data Damaged {}

Damaged is Shown {
  fn text(self) -> LogLine { "the saved state is damaged" }
}

pub data Pair { start: Size, side_bytes: Size }

pub type Layout {
  pub readonly indexes: Pair,
  pub readonly values: List<Pair>,
  pub readonly file_bytes: Size,
}
  // No two places share a block, and all of them are inside the file.
  claim is_aligned(@indexes) and end_of(@indexes) <= @file_bytes
  claim every pair in @values {
    is_aligned(pair) and end_of(@indexes) <= pair.start and end_of(pair) <= @file_bytes
  }
  claim every later in 0..@values.size {
    every earlier in 0..later { end_of(@values[earlier]) <= @values[later].start }
  }
  claim @indexes.side_bytes >= (@values.size + 1) * max_entry_bytes

spec fn is_aligned(pair: Pair) -> Bool {
  pair.start % 4096 == 0 and pair.side_bytes % 4096 == 0 and pair.side_bytes > 0
}

spec fn end_of(pair: Pair) -> Int { pair.start + 2 * pair.side_bytes }

pub spec fn start_of(pair: Pair, side: Int) -> Int {
  if side == 0 { pair.start } else { pair.start + pair.side_bytes }
}

pub spec fn has_room_for(layout: Layout, items: [Item]) -> Bool {
  layout.values.size == items.size
    and every at, item in items { item.size <= layout.values[at].side_bytes }
}

pub fn Pair.offset(self, side: Side) -> Size {
  claim result == start_of(self, side)

  @start + side * @side_bytes
}

fn Pair.end(self) -> Size { @start + 2 * @side_bytes }

fn Layout.new(items: [Item], header_bytes: Size) -> Layout {
  claim header_bytes <= result.indexes.start
  claim has_room_for(result, items)

  indexes = Pair {
    start: header_bytes.round_up(block_bytes),
    side_bytes: ((items.size + 1) * max_entry_bytes).round_up(block_bytes),
  }

  var values = List<Pair>(), end = indexes.end()
  for item in items {
    pair = Pair { start: end, side_bytes: item.size.round_up(block_bytes) }
    values.push(pair)
    end = pair.end()
  }

  Layout { indexes, values, file_bytes: end }
}

pub fn Entry.spare_side(self) -> Side { 1 - @side }

pub fn Index.side(self) -> Side { @sequence % 2 }

// Returns the index that commits `changes`. Any other item that's `older` is marked as such,
// so the report costs no write of its own.
pub fn Index.after(self, changes: [Change], older: [Bool], now: Moment) -> Index {
  require older.size == @entries.size
  claim result.sequence > @sequence and result.side() != @side()
  claim if dashboard.is_in_order(changes) { follows(result, self, changes, older) }
  claim every change in changes { result.entries.get(change.position)?.saved_at == now }

  var entries = List.filled_by(older.size, at => Entry { ..@entries[at], is_older: older[at] })
  for change in changes {
    entries[change.position] = entry_for(change.value, @entries[change.position].spare_side(), now)
  }

  Index { sequence: @sequence + 1, entries }
}

pub spec fn follows(next: Index, index: Index, changes: [Change], older: [Bool]) -> Bool {
  // Each changed item moves to its other side, and is current.
  are_moved = every change in changes {
    next.entries.get(change.position) is some(entry)
      and index.entries.get(change.position) is some(was)
      and entry.side != was.side
      and describes(entry, change.value)
      and not entry.is_older
  }

  // Any other item keeps its side, its value and its time, and has the mark that it's given.
  are_kept = older.size == index.entries.size == next.entries.size
    and every at, was in index.entries {
      if not changes.any(change => change.position == at) {
        next.entries[at] == Entry { ..was, is_older: older[at] }
      }
    }

  next.sequence == index.sequence + 1 and are_moved and are_kept
}

// Whether the `size` bytes from `at` are all in one place that `index` makes no use of.
pub spec fn is_spare(layout: Layout, index: Index, at: Int, size: Int) -> Bool {
  is_inside(layout.indexes, 1 - index.sequence % 2, at, size) or any item, entry in index.entries {
    layout.values.get(item) is some(pair) and is_inside(pair, 1 - entry.side, at, size)
  }
}

spec fn is_inside(pair: Pair, side: Int, at: Int, size: Int) -> Bool {
  start_of(pair, side) <= at and at + size <= start_of(pair, side) + pair.side_bytes
}

fn entry_for(value: Str, side: Side, saved_at: Moment?) -> Entry {
  Entry { side, length: value.size, checksum: crc.crc64(0, value), saved_at, is_older: false }
}

pub fn Entry.unset(is_older: Bool) -> Entry { Entry { ..entry_for("", 0, none), is_older } }

pub fn Index.encode(self) -> List<u8> {
  claim encodes(result, self)

  encoded = frame(bytes.encode(self))
  if encoded.size > (@entries.size + 1) * max_entry_bytes { panic("an index fits its place") }
  encoded
}

spec fn encodes(framed: [u8], index: Index) -> Bool {
  payload_at(framed, 0) is some(payload)
    and framed.size == frame_head_bytes + payload.size
    and bytes.try_decode<Index>(payload) == index
}

fn frame(payload: [u8]) -> List<u8> {
  claim payload_at(result, 0) == payload and result.size == frame_head_bytes + payload.size

  checked = concat([u32(payload.size).be_bytes(), payload])
  concat([crc.crc64(0, checked).be_bytes(), checked])
}

spec fn payload_at(file: [u8], at: Int) -> [u8]? {
  if at < 0 or at + 12 > file.size { return none }
  end = at + 12 + big_endian(file[at + 8..at + 12])
  if end > file.size or big_endian(file[at..at + 8]) != crc.crc64_of(0, file[at + 8..end]) {
    return none
  }

  file[at + 12..end]
}

// Returns the payload of the frame that starts at `at`, if it's whole.
fn unframe(file: [u8], at: Size) -> [u8]? {
  claim result == payload_at(file, at)

  length = try file.be32(at + 8)
  checked = try file.slice(at + 8, at + frame_head_bytes + length)
  if file.be64(at) == crc.crc64(0, checked) { checked[4..] } else { none }
}

// Whether a file begins as a state file does, given a way to read that many of its first bytes.
pub fn has_header<E>(first_bytes: fn(Size) -> List<u8>? fails E) -> Bool {
  length = first_bytes(frame_head_bytes)?.be32(8) else return false
  first_bytes(frame_head_bytes + length) is some(start) and unframe(start, 0) is not none
}

pub fn Contents.unset(items: [Item]) -> Contents {
  Contents {
    items,
    entries: List.filled(items.size, Entry.unset(is_older: false)),
    values: List.filled(items.size, ""),
  }
}

// A whole new file, with what's needed to go on saving in it.
pub data Image { file: List<u8>, layout: Layout, index: Index }

pub fn Image.new(contents: Contents) -> Image {
  claim has_room_for(result.layout, contents.items) and result.index.entries == contents.entries
  claim if is_consistent(contents) {
    holds(result.file, result.layout, result.index, contents.values)
  }

  var file = frame(bytes.encode(Header { items: contents.items }))
  layout = Layout.new(contents.items, file.size)
  entries = contents.entries
  spec header = file
  for sequence in 0..2 {
    invariant header.is_prefix_of(file)
      and file.size <= layout.indexes.start + sequence * layout.indexes.side_bytes
    invariant if sequence == 2 {
      start_of(layout.indexes, 1) <= file.size
        and encodes(file[start_of(layout.indexes, 1)..], Index { sequence: 1, entries })
    }

    file.grow_to(layout.indexes.offset(sequence), 0)
    file.extend(Index { sequence, entries: copy entries }.encode())
  }

  spec head = file
  for at, value in contents.values {
    invariant head.is_prefix_of(file)
    invariant if is_consistent(contents) {
      file.size <= layout.file_bytes
        and every later in at..layout.values.size { file.size <= layout.values[later].start }
    }

    invariant if is_consistent(contents) {
      every done in 0..at {
        is_stored(file, contents.values[done], layout.values[done], entries[done].side)
      }
    }

    file.grow_to(layout.values[at].offset(entries[at].side), 0)
    file.extend(value)
  }

  file.grow_to(layout.file_bytes, 0)
  proof frame_reads_anywhere(file, header, 0)
  proof frame_reads_anywhere(file, head[start_of(layout.indexes, 1)..], start_of(layout.indexes, 1))
  Image { file, layout, index: Index { sequence: 1, entries } }
}

// Returns the latest state that was written in full, without any group that has been damaged since.
pub fn restore(file: [u8]) -> Restored {
  claim if succeeds {
    every at, value in result.contents.values { describes(result.contents.entries[at], value) }
  }

  // If either side has a whole save, what comes back is a whole save that's no earlier.
  claim every layout: Layout {
    every side: Side {
      every values: List<Text> {
        if has_layout(file, layout)
            and index_at(file, layout, side) is some(index)
            and has_values(file, layout, index, values) {
          succeeds
            and (is_from(result, index, values)
              or is_from_side(result, file, layout, 1 - side, since: index.sequence))
        }
      }
    }
  }

  // Damage that isn't the latest save's alone never takes a counter back, or unsets it.
  claim every layout: Layout {
    every side: Side {
      if succeeds
          and has_layout(file, layout)
          and read_side(file, layout, side) is some(save)
          and stands(save, read_side(file, layout, 1 - side)) {
        every at, item in result.contents.items {
          if item.counter or not result.damaged.has(item.name) {
            is_kept(result.contents, save, at)
          }
        }
      }
    }
  }

  payload = unframe(file, 0) else fail Damaged {}
  header = bytes.try_decode<Header>(payload) else fail Damaged {}
  layout = Layout.new(header.items, frame_head_bytes + payload.size)
  if file.size != layout.file_bytes { fail Damaged {} }

  (first, second) = (read_side(file, layout, 0), read_side(file, layout, 1))
  prove every other: Layout {
    if has_layout(file, other) { other == layout }
  }

  prove every values: List<Text> {
    if first is some(found) and has_values(file, layout, found.index, values) {
      is_intact(found) and every at, value in values { found.values[at] == value }
    }
  }

  prove every values: List<Text> {
    if second is some(found) and has_values(file, layout, found.index, values) {
      is_intact(found) and every at, value in values { found.values[at] == value }
    }
  }

  (save, has_broken_write) = choose_save(first, second)
  without_damaged_groups(header.items, save, has_broken_write)
}

spec fn is_from(restored: Restored, index: Index, values: [Text]) -> Bool {
  restored.contents.entries == index.entries and restored.contents.values == values
}

// What's restored is a whole save on that side, whose number is at least `since`.
spec fn is_from_side(
  restored: Restored,
  file: [u8],
  layout: Layout,
  side: Int,
  since: Int,
) -> Bool {
  index_at(file, layout, side) is some(index)
    and index.sequence >= since
    and restored.contents.entries == index.entries
    and has_values(file, layout, index, restored.contents.values)
}

spec fn has_layout(file: [u8], layout: Layout) -> Bool {
  payload_at(file, 0) is some(payload)
    and frame_head_bytes + payload.size <= layout.indexes.start
    and bytes.try_decode<Header>(payload) is some(header)
    and Layout.new(header.items, frame_head_bytes + payload.size) returns _
    and Layout.new(header.items, frame_head_bytes + payload.size) == layout
    and file.size == layout.file_bytes
}

spec fn index_at(file: [u8], layout: Layout, side: Int) -> Index? {
  bytes.try_decode<Index>(try payload_at(file, start_of(layout.indexes, side)))
}

// Whether `index` is on that side of the file, and each of the `values` is where it says.
spec fn is_whole(file: [u8], layout: Layout, side: Side, index: Index, values: [Text]) -> Bool {
  index_at(file, layout, side) == index and has_values(file, layout, index, values)
}

spec fn has_values(file: [u8], layout: Layout, index: Index, values: [Text]) -> Bool {
  values.size == index.entries.size == layout.values.size and every at, entry in index.entries {
    describes(entry, values[at])
      and appears_at(file, values[at], start_of(layout.values[at], entry.side))
  }
}

fn read_side(file: [u8], layout: Layout, side: Side) -> Save? {
  claim (result is not none) == (index_at(file, layout, side)?.entries.size == layout.values.size)
  claim if result is some(save) {
    index_at(file, layout, side) == save.index and every at, entry in save.index.entries {
      is_read_truly(save.values[at], file, layout.values[at], entry)
    }
  }

  index = try bytes.try_decode<Index>(try unframe(file, layout.indexes.offset(side)))
  if index.entries.size != layout.values.size { return none }
  values =
    List.filled_by(index.entries.size, at => read_value(file, layout.values[at], index.entries[at]))
  Save { index, values }
}

// A value is found just when it's in its place, and matches its checksum.
spec fn is_read_truly(found: Text?, file: [u8], pair: Pair, entry: Entry) -> Bool {
  every value: Text {
    (found == value)
      == (describes(entry, value) and appears_at(file, value, start_of(pair, entry.side)))
  }
}

fn read_value(file: [u8], pair: Pair, entry: Entry) -> Text? {
  claim is_read_truly(result, file, pair, entry)

  start = pair.offset(entry.side)
  value = try file.slice(start, start + entry.length)
  if crc.crc64(0, value) != entry.checksum { return none }
  try value.utf8()
}
