// What a start finds in the file, if a save was cut short or was finished. The claims on
// `Store.commit` say that it makes the writes which these lemmas suppose.
part of image

// The file has a save in full, and no part of that runs over its place.
pub spec fn holds(file: [u8], layout: Layout, index: Index, values: [Text]) -> Bool {
  has_layout(file, layout)
    and is_whole(file, layout, index.side(), index, values)
    and payload_at(file, start_of(layout.indexes, index.side())) is some(payload)
    and frame_head_bytes + payload.size <= layout.indexes.side_bytes
    and every at, value in values { value.size <= layout.values[at].side_bytes }
}

spec fn differs_only_in_spares(file: [u8], was: [u8], layout: Layout, index: Index) -> Bool {
  file.size == was.size
    and every at, byte in file { byte == was[at] or is_spare(layout, index, at, 1) }
}

// Whatever a cut leaves in the spare places, a start restores the confirmed save, unless the other
// side has a whole one that's no earlier.
pub proof fn confirmed_save_stands(
  was: [u8],
  file: [u8],
  layout: Layout,
  index: Index,
  values: [Text],
) {
  require holds(was, layout, index, values), differs_only_in_spares(file, was, layout, index)
  require file.size <= Size.max_items()
  claim holds(file, layout, index, values)
  claim if restore(file) returns restored {
    is_from(restored, index, values)
      or is_from_side(restored, file, layout, 1 - index.side(), since: index.sequence)
  }

  spares_are_apart(was, file, layout, index, values)
}

// Once all of a save's writes are in the file, a start restores that save: each changed item has
// its new value, and the others have the ones that they had.
pub proof fn finished_save_comes_back(
  was: [u8],
  file: [u8],
  layout: Layout,
  index: Index,
  values: [Text],
  changes: [Change],
  older: [Bool],
  next: Index,
  encoded: [u8],
  next_values: [Text],
) {
  require holds(was, layout, index, values), differs_only_in_spares(file, was, layout, index)
  require file.size <= Size.max_items()
  require follows(next, index, changes, older), encodes(encoded, next)
  require is_stored(file, encoded, layout.indexes, next.side())
  require next_values.size == values.size
  require every change in changes {
    is_stored(
      file,
      change.value,
      layout.values[change.position],
      1 - index.entries[change.position].side,
    ) and next_values[change.position] == change.value
  }

  require every at, value in values {
    if not changes.any(change => change.position == at) { next_values[at] == value }
  }

  claim holds(file, layout, next, next_values)
  claim if restore(file) returns restored { is_from(restored, next, next_values) }

  spares_are_apart(was, file, layout, index, values)
  prove payload_at(file, start_of(layout.indexes, next.side())) == payload_at(encoded, 0)
  prove has_values(file, layout, next, next_values)
}

spec fn is_stored(file: [u8], data: [u8], pair: Pair, side: Int) -> Bool {
  data.size <= pair.side_bytes and appears_at(file, data, start_of(pair, side))
}

proof fn spares_are_apart(was: [u8], file: [u8], layout: Layout, index: Index, values: [Text]) {
  require holds(was, layout, index, values), differs_only_in_spares(file, was, layout, index)
  claim holds(file, layout, index, values)

  // The header, the index and the values are each outside every spare place.
  prove file[..layout.indexes.start] == was[..layout.indexes.start]

  start = start_of(layout.indexes, index.side())
  prove every at in start..start + layout.indexes.side_bytes { file[at] == was[at] }
  prove has_values(file, layout, index, values)
}

proof fn frame_reads_anywhere(file: [u8], framed: [u8], at: Int) {
  require appears_at(file, framed, at), payload_at(framed, 0) is not none
  claim payload_at(file, at) == payload_at(framed, 0)
}
