// What a start says about the state that it finds.
import time
import ./image { Restored }

pub fn lines(restored: Restored) -> List<Text> {
  contents = restored.contents
  var report = List<Text>()
  if restored.has_broken_write {
    report.push("note an unfinished or damaged write was passed over")
  }

  for at, entry in contents.entries {
    status = if entry.is_older { "older" } else { "current" }
    saved = if entry.saved_at is some(moment) {
      "{time.format(moment)} {contents.values[at]}"
    } else {
      "unset"
    }

    report.push("{status} {contents.items[at].name} {saved}")
  }

  report
}
