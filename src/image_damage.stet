// Which save a start restores, and how much of it, when values don't match their checksums.
part of image

// An index that matches its checksum, with each of its values that does too.
type Save { index: Index, values: List<Text?> }
  claim @values.size == @index.entries.size and every at, found in @values {
    if found is some(value) { describes(@index.entries[at], value) }
  }

spec fn is_kept(contents: Contents, save: Save, at: Int) -> Bool {
  contents.entries.get(at) == save.index.entries.get(at)
    and save.values.get(at) is some(found)
    and found == contents.values.get(at)
}

// It's the latest save that can be read, and any earlier one lacks each value that it does.
spec fn stands(save: Save, other: Save?) -> Bool {
  earlier = other else return true
  earlier.index.sequence < save.index.sequence
    and earlier.values.size == save.values.size
    and every at, found in save.values {
      if found is none {
        earlier.values[at] is none and earlier.index.entries[at].side == save.index.entries[at].side
      }
    }
}

// Damage to a value that both saves use says nothing about whether either was finished.
fn Save.is_broken(self, other: Save) -> Bool {
  for at, found in @values {
    is_shared = other.values[at] is none and other.index.entries[at].side == @index.entries[at].side
    if found is none and not is_shared { return true }
  }

  false
}

// Returns the save to restore, and whether the other one is broken.
fn choose_save(take first: Save?, take second: Save?) -> (Save, Bool) {
  claim fails == (first is none and second is none)
  claim if succeeds { first == result.0 or second == result.0 }
  claim if succeeds {
    is_no_worse(result.0, first, second) and is_no_worse(result.0, second, first)
  }

  match take (first, second) {
    (some(a), some(b)) => {
      (earlier, later) = if a.index.sequence < b.index.sequence { (a, b) } else { (b, a) }
      if later.is_broken(earlier) { return (earlier, true) }
      is_earlier_broken = earlier.is_broken(later)
      (later, is_earlier_broken)
    }
    (some(only), none) | (none, some(only)) => (only, true)
    (none, none) => fail Damaged {}
  }
}

// A save that stands is chosen, and an intact one loses only to an intact one that's no earlier.
spec fn is_no_worse(chosen: Save, one: Save?, other: Save?) -> Bool {
  save = one else return true
  chosen == save
    or (not stands(save, other)
      and (not is_intact(save)
        or (is_intact(chosen) and chosen.index.sequence >= save.index.sequence)))
}

spec fn is_intact(save: Save) -> Bool {
  every found in save.values { found is not none }
}

fn without_damaged_groups(items: [Item], save: Save, has_broken_write: Bool) -> Restored {
  require save.values.size == items.size

  // An unset counter would count from 0 again, so damage to its group is an error.
  spec labels = catalog.groups(items)
  claim fails == any at, item in items { item.counter and has_damage(labels[at], labels, save) }
  claim if succeeds { result.contents.items == items }
  claim if is_intact(save) {
    succeeds
      and result.contents.entries == save.index.entries
      and every at, value in result.contents.values { save.values[at] == value }
  }

  claim if succeeds {
    every at, entry in result.contents.entries {
      describes(entry, result.contents.values[at])
        and if has_damage(labels[at], labels, save) {
          is_unset(entry, result.contents.values[at]) and result.damaged.has(items[at].name)
        } else {
          is_kept(result.contents, save, at)
        }
    }
  }

  groups = catalog.groups(items)
  damaged_groups = save.damaged_groups(groups)
  var entries = List<Entry>(), values = List<Text>(), damaged = List<Text>()
  for at, item in items {
    invariant every done in 0..at {
      describes(entries[done], values[done])
        and if has_damage(groups[done], groups, save) {
          not items[done].counter
            and is_unset(entries[done], values[done])
            and damaged.has(items[done].name)
        } else {
          entries[done] == save.index.entries[done] and save.values[done] == values[done]
        }
    }

    if save.values[at] is some(value) and not damaged_groups.has(groups[at]) {
      entries.push(save.index.entries[at])
      values.push(value)
    } else {
      if item.counter { fail Damaged {} }
      entries.push(Entry.unset(is_older: true))
      values.push("")
      damaged.push(item.name)
    }
  }

  Restored { contents: Contents { items, entries, values }, has_broken_write, damaged }
}

fn Save.damaged_groups(self, groups: [Size]) -> Set<Size> {
  claim every group: Size { result.has(group) == has_damage(group, groups, self) }

  var damaged = Set<Size>()
  for at, found in @values {
    if found is none { damaged.add(groups[at]) }
  }

  damaged
}

spec fn is_unset(entry: Entry, value: Str) -> Bool {
  value == "" and entry.is_older and entry.saved_at is none
}

spec fn has_damage(group: Size, groups: [Size], save: Save) -> Bool {
  any at, found in save.values { found is none and groups.get(at) == group }
}
