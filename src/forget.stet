// Whether items may be forgotten, what that leaves of a state, and what it says.
import ./catalog
import ./image { Contents, Entry, Image, Restored }
import ./report

pub data Wipe { contents: Contents, lines: List<Text> }

pub type Refusal = unknown(Text) | counter(Text)

Refusal is Shown {
  fn text(self) -> LogLine {
    match self {
      :unknown(name) => "there's no item named {name}"
      :counter(name) => "{name} is a counter with a value, and can't be forgotten"
    }
  }
}

pub fn decide(restored: Restored, names: [Text]) -> Wipe {
  spec was = restored.contents
  spec are_known = every name in names {
    any item in was.items { item.name == name }
  }

  claim succeeds
    == (are_known and every at, item in was.items {
      not (names.has(item.name) and item.counter and was.values[at] != "")
    })

  claim if succeeds { result.contents.items == was.items }
  claim if succeeds {
    every at, item in was.items {
      (entry, value) = (result.contents.entries[at], result.contents.values[at])
      if names.has(item.name) {
        value == "" and is_blank(entry)
      } else {
        value == was.values[at] and entry == was.entries[at]
      }
    }
  }

  // No request winds a counter back.
  claim if succeeds {
    every at, item in was.items {
      if item.counter { result.contents.values[at] == was.values[at] }
    }
  }

  // No request splits a group: any two related items are both as they were, or both unset.
  spec groups = catalog.groups(was.items)
  claim if succeeds {
    every at, value in result.contents.values {
      every other_at, other in result.contents.values {
        if groups[at] == groups[other_at] {
          (value == was.values[at] and other == was.values[other_at])
            or (value == "" and other == "")
        }
      }
    }
  }

  stored = restored.contents
  for name in names { check(name, stored) }

  forgotten = stored.items.filter(item => names.has(item.name))
  Wipe {
    contents: without_values(stored, names),
    lines: report.notes(restored) + forgotten.map(item => "forgot {item.name}"),
  }
}

spec fn is_blank(entry: Entry) -> Bool {
  image.describes(entry, "") and entry.side == 0 and entry.saved_at is none and not entry.is_older
}

// The new file is the same byte for byte, whatever values, times and marks the named items had.
pub proof fn leaves_no_trace(one: Restored, other: Restored, names: [Text]) {
  require one.contents.items == other.contents.items
  require every at, item in one.contents.items {
    names.has(item.name)
      or (one.contents.values[at] == other.contents.values[at]
        and one.contents.entries[at] == other.contents.entries[at])
  }

  claim if decide(one, names) returns first and decide(other, names) returns second {
    Image.new(first.contents).file == Image.new(second.contents).file
  }
}

// An unset counter would count from 0 again, so forgetting the odometer would wind it back.
fn check(name: Str, stored: Contents) {
  if not stored.items.any(item => item.name == name) { fail Refusal.unknown(name) }
  for at, item in stored.items {
    if item.name == name and item.counter and stored.has_value(at) { fail Refusal.counter(name) }
  }
}

fn without_values(stored: Contents, names: [Text]) -> Contents {
  named = stored.items.map(item => names.has(item.name))
  unset = Entry.unset(is_older: false)
  Contents {
    items: stored.items,
    entries: List.filled_by(named.size, at => if named[at] { unset } else { stored.entries[at] }),
    values: List.filled_by(named.size, at => if named[at] { "" } else { stored.values[at] }),
  }
}
