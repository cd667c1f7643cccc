// What a start says about the state that it finds.
import time
import ./image { Restored }

pub fn lines(restored: Restored) -> List<Text> {
  // After any notes, each item has a line, which calls it current only if it isn't marked as older.
  spec note_count = [restored.has_broken_write, restored.damaged != []].count(is_noted => is_noted)
  claim result.size == note_count + restored.contents.items.size
  claim every at, entry in restored.contents.entries {
    line = result[note_count + at]
    name = restored.contents.items[at].name
    line.starts_with(if entry.is_older { "older {name} " } else { "current {name} " })
      and (entry.saved_at is none or line.ends_with(" {restored.contents.values[at]}"))
  }

  contents = restored.contents
  var report = notes(restored)
  for at, entry in contents.entries {
    status = if entry.is_older { "older" } else { "current" }
    saved = if entry.saved_at is some(moment) {
      "{time.format(moment)} {contents.values[at]}"
    } else {
      "unset"
    }

    report.push("{status} {contents.items[at].name} {saved}")
  }

  report
}

pub fn notes(restored: Restored) -> List<Text> {
  var noted = List<Text>()
  if restored.has_broken_write {
    noted.push("note an unfinished or damaged write was passed over")
  }

  if not restored.damaged.is_empty() { noted.push("note damaged {restored.damaged.join(" ")}") }
  noted
}
