// Whether items may be forgotten, what that leaves of a state, and what it says.
import ./catalog
import ./image { Contents, Entry, Image, Restored }
import ./report

pub data Wipe { contents: Contents, lines: List<Text> }

pub type Refusal =
  | unknown(Text)
  | counter(Text)
  | left_out(List<Text>)  // the relatives that have a value, and weren't named
  | backup(List<Text>)    // the names of all the state files in the folder

pub fn Refusal.lines(self) -> List<Text> {
  // A LogLine quotes odd text, which a mistyped name or a file's name may be.
  line: LogLine = match self {
    :unknown(name) => "there's no item named {name}"
    :counter(name) => "{name} is a counter with a value, and can't be forgotten"
    :backup(files) => {
      listed = files.join(", ")
      "a backup would keep the values, so move it away first. The state files are {listed}"
    }
    :left_out(names) =>
      return names.map(name => "{name} is related and has a value, so it can't be left out")
  }

  ["{line}"]
}

pub fn decide(restored: Restored, names: [Text]) -> Wipe {
  spec was = restored.contents
  spec are_known = every name in names {
    any item in was.items { item.name == name }
  }

  claim succeeds
    == (are_known and names_all_relatives(was, names) and every at, item in was.items {
      not (names.has(item.name) and item.counter and was.values[at] != "")
    })

  claim if succeeds { result.contents.items == was.items }
  claim if succeeds {
    every at, item in was.items {
      (entry, value) = (result.contents.entries[at], result.contents.values[at])
      if names.has(item.name) {
        value == "" and is_blank(entry)
      } else {
        value == was.values[at] and entry == was.entries[at]
      }
    }
  }

  // No request winds a counter back.
  claim if succeeds {
    every at, item in was.items {
      if item.counter { result.contents.values[at] == was.values[at] }
    }
  }

  // No request splits a group: any two related items are both as they were, or both unset.
  spec groups = catalog.groups(was.items)
  claim if succeeds {
    every at, value in result.contents.values {
      every other_at, other in result.contents.values {
        if groups[at] == groups[other_at] {
          (value == was.values[at] and other == was.values[other_at])
            or (value == "" and other == "")
        }
      }
    }
  }

  stored = restored.contents
  for name in names { check(name, stored) }
  left_out = relatives_left_out(stored, names)
  if not left_out.is_empty() { fail Refusal.left_out(left_out) }

  forgotten = stored.items.filter(item => names.has(item.name))
  Wipe {
    contents: without_values(stored, names),
    lines: report.notes(restored) + forgotten.map(item => "forgot {item.name}"),
  }
}

spec fn is_blank(entry: Entry) -> Bool {
  image.describes(entry, "") and entry.side == 0 and entry.saved_at is none and not entry.is_older
}

// The new file is the same byte for byte, whatever values, times and marks the named items had.
pub proof fn leaves_no_trace(one: Restored, other: Restored, names: [Text]) {
  require one.contents.items == other.contents.items
  require every at, item in one.contents.items {
    names.has(item.name)
      or (one.contents.values[at] == other.contents.values[at]
        and one.contents.entries[at] == other.contents.entries[at])
  }

  claim if decide(one, names) returns first and decide(other, names) returns second {
    Image.new(first.contents).file == Image.new(second.contents).file
  }
}

// An unset counter would count from 0 again, so forgetting the odometer would wind it back.
fn check(name: Str, stored: Contents) {
  spec is_known = any item in stored.items { item.name == name }
  claim succeeds
    == (is_known and every at, item in stored.items {
      not (item.name == name and item.counter and stored.values[at] != "")
    })

  if not stored.items.any(item => item.name == name) { fail Refusal.unknown(name) }
  for at, item in stored.items {
    if item.name == name and item.counter and stored.has_value(at) { fail Refusal.counter(name) }
  }
}

// Each item that has a value, and shares a group with a named one, is named too.
spec fn names_all_relatives(stored: Contents, names: [Text]) -> Bool {
  groups = catalog.groups(stored.items)
  every at, item in stored.items {
    every other_at, other in stored.items {
      if names.has(item.name) and groups[other_at] == groups[at] and stored.values[other_at] != "" {
        names.has(other.name)
      }
    }
  }
}

fn relatives_left_out(stored: Contents, names: [Text]) -> List<Text> {
  claim result.is_empty() == names_all_relatives(stored, names)

  groups = catalog.groups(stored.items)
  var named_groups = Set<Size>()
  for at, item in stored.items {
    invariant every group: Size {
      named_groups.has(group)
        == any done in 0..at { names.has(stored.items[done].name) and groups[done] == group }
    }

    if names.has(item.name) { named_groups.add(groups[at]) }
  }

  var left_out = List<Text>()
  for at, item in stored.items {
    invariant left_out.is_empty() == every done in 0..at {
      if named_groups.has(groups[done]) and stored.values[done] != "" {
        names.has(stored.items[done].name)
      }
    }

    if named_groups.has(groups[at]) and stored.has_value(at) and not names.has(item.name) {
      left_out.push(item.name)
    }
  }

  left_out
}

fn without_values(stored: Contents, names: [Text]) -> Contents {
  named = stored.items.map(item => names.has(item.name))
  unset = Entry.unset(is_older: false)
  Contents {
    items: stored.items,
    entries: List.filled_by(named.size, at => if named[at] { unset } else { stored.entries[at] }),
    values: List.filled_by(named.size, at => if named[at] { "" } else { stored.values[at] }),
  }
}
