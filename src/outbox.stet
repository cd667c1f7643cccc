// Prints lines from a task of its own, so that a reader that's slow or gone can't hold up a save.
import io
import tasks

const max_waiting = 100_000
const activity = tasks.Notify.new()

shared port Outbox = Backlog { add, pop_all, finish_printing, is_empty }
default Outbox = Backlog {}

type Backlog { lines: List<Text> = [], dropped: Int = 0, is_printing: Bool = false }

fn Backlog.add(edit self, line: Str) {
  if @lines.size < max_waiting { @lines.push("{line}\n") } else { @dropped += 1 }
  activity.wake_all()
}

fn Backlog.pop_all(edit self) -> Text? {
  if @lines.is_empty() { return none }
  if @dropped > 0 { @lines.push("dropped {@dropped} lines\n") }
  text = @lines.join("")
  self = Backlog { is_printing: true }
  text
}

fn Backlog.finish_printing(edit self) {
  @is_printing = false
  activity.wake_all()
}

fn Backlog.is_empty(self) -> Bool { @lines.is_empty() and not @is_printing }

pub fn say(line: Str) { Outbox.add(line) }

// Runs until it's canceled.
pub fn print_lines() {
  var has_complained = false
  while activity.wait_for_item(() => Outbox.pop_all()) is :ok(text) {
    io.write_stdout(text) catch e {
      // The reader is only slow, and standard error may be the same pipe.
      if tasks.is_canceled() { return }
      if not has_complained { Log.line("dashsave: output was lost: {e}") }
      has_complained = true
    }

    Outbox.finish_printing()
  }
}

// Gives the reader a last chance, before the program ends.
pub fn flush() { _ = activity.wait_until(5s, () => Outbox.is_empty()) }

test "a reader that falls far behind is told what it missed" {
  var backlog = Backlog {}
  for _ in 0..max_waiting + 2 { backlog.add("a") }
  expect backlog.pop_all() == "a\n".repeat(max_waiting) + "dropped 2 lines\n"
  expect backlog.pop_all() is none
}
