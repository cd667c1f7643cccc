// Whether items may be forgotten, what that leaves of a state, and what it says.
import ./image { Contents, Entry, Restored }
import ./report

pub data Wipe { contents: Contents, lines: List<Text> }

pub type Refusal = unknown(Text) | counter(Text)

Refusal is Shown {
  fn text(self) -> LogLine {
    match self {
      :unknown(name) => "there's no item named {name}"
      :counter(name) => "{name} is a counter with a value, and can't be forgotten"
    }
  }
}

pub fn decide(restored: Restored, names: [Text]) -> Wipe {
  stored = restored.contents
  for name in names { check(name, stored) }

  forgotten = stored.items.filter(item => names.has(item.name))
  Wipe {
    contents: without_values(stored, names),
    lines: report.notes(restored) + forgotten.map(item => "forgot {item.name}"),
  }
}

// An unset counter would count from 0 again, so forgetting the odometer would wind it back.
fn check(name: Str, stored: Contents) {
  if not stored.items.any(item => item.name == name) { fail Refusal.unknown(name) }
  for at, item in stored.items {
    if item.name == name and item.counter and stored.has_value(at) { fail Refusal.counter(name) }
  }
}

fn without_values(stored: Contents, names: [Text]) -> Contents {
  var entries = List<Entry>(), values = List<Text>()
  for at, item in stored.items {
    if names.has(item.name) {
      entries.push(Entry.unset(is_older: false))
      values.push("")
    } else {
      entries.push(stored.entries[at])
      values.push(stored.values[at])
    }
  }

  Contents { items: stored.items, entries, values }
}
