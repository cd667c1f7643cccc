// What a start says about the state that it finds.
import time
import ./image { Restored }

pub fn lines(restored: Restored) -> List<Text> {
  // After any notes, each item has a line, which calls it current only if it isn't marked as older.
  spec notes = [restored.has_broken_write, restored.damaged != []].count(is_noted => is_noted)
  claim result.size == notes + restored.contents.items.size
  claim every at, entry in restored.contents.entries {
    line = result[notes + at]
    name = restored.contents.items[at].name
    line.starts_with(if entry.is_older { "older {name} " } else { "current {name} " })
      and (entry.saved_at is none or line.ends_with(" {restored.contents.values[at]}"))
  }

  contents = restored.contents
  var report = List<Text>()
  if restored.has_broken_write {
    report.push("note an unfinished or damaged write was passed over")
  }

  if not restored.damaged.is_empty() { report.push("note damaged {restored.damaged.join(" ")}") }

  for at, entry in contents.entries {
    status = if entry.is_older { "older" } else { "current" }
    saved = if entry.saved_at is some(moment) {
      "{time.format(moment)} {contents.values[at]}"
    } else {
      "unset"
    }

    report.push("{status} {contents.items[at].name} {saved}")
  }

  report
}
