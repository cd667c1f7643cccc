fn two_items() -> List<Item> {
  [Item { name: "seat", size: 9, importance: 1 }, Item { name: "mirrors", size: 9, importance: 1 }]
}

test "a save counts only if all of its writes reach the disk" {
  Image { file: before, layout, index } = Image.new(Contents.unset(two_items()))
  changes = [Change { position: 0, value: "12" }, Change { position: 1, value: "34" }]
  next = index.after(changes, [true, true], Moment.epoch())
  writes: List<(Int, List<u8>)> = [
    (layout.values[0].offset(1), copy "12".bytes),
    (layout.values[1].offset(1), copy "34".bytes),
    (layout.indexes.offset(next.side()), next.encode()),
  ]

  var file = copy before, is_whole = true
  for (start, written) in writes {
    kept = each(0, 1, written.size)
    for at in 0..kept { file[start + at] = written[at] }
    if kept < written.size { is_whole = false }
  }

  expect restore(file).contents.values == if is_whole { ["12", "34"] } else { ["", ""] }
  if is_whole { expect not restore(file).has_broken_write }
}

test "a changed item that a save leaves out is marked as older" {
  index = Image.new(Contents.unset(two_items())).index
  next = index.after([Change { position: 0, value: "1" }], [true, true], Moment.epoch())
  expect next.entries.map(entry => entry.is_older) == [false, true]
}

test "a new file reads back as it was" (saved: List<(Text, Side, Moment?, Bool)>) {
  contents = Contents {
    items: saved.map(((value, _, _, _)) => Item {
      name: "a",
      size: max(value.size, 1),
      importance: 1,
    }),
    entries: saved.map(((value, side, at, is_older)) => Entry {
      ..entry_for(value, side, at),
      is_older,
    }),
    values: saved.map(((value, _, _, _)) => copy value),
  }

  expect restore(Image.new(contents).file) == Restored { contents, has_broken_write: false }
}

test "the largest index fits its place" {
  count = each(0, 1, 2, 63, 1000)
  entry = Entry {
    side: 1,
    length: 1 << 56,
    checksum: u64.max_value(),
    saved_at: Moment.from_ms(500_000_000_000_000),
    is_older: true,
  }

  index = Index { sequence: 1 << 56, entries: List.filled(count, entry) }
  expect index.encode().size <= (count + 1) * max_entry_bytes
}

test "damage is never taken for an empty dashboard" {
  var file = Image.new(Contents.unset(two_items())).file
  expect restore(file[..each(0, 5, 4096, file.size - 1)]) fails Damaged {}
  expect restore(List.filled(file.size, u8(0))) fails Damaged {}

  file[4096 + 14] ^= 1
  expect restore(file).has_broken_write
  file[8192 + 14] ^= 1
  expect restore(file) fails Damaged {}
}
