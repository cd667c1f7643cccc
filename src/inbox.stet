// Collects what arrives while the saver is waiting for the disk.
import io
import tasks

// Beyond either of these, input waits in its pipe.
const max_lines = 4096
const max_bytes = 16 << 20

const activity = tasks.Notify.new()

shared port Inbox = Arrivals { add_line, end, pop_all, has_room, has_news }
default Inbox = Arrivals {}

pub type Ending = stopped | input_failed

pub data Arrivals { lines: List<List<u8>> = [], bytes: Int = 0, ending: Ending? = none }

fn Arrivals.add_line(edit self, line: [u8]) {
  @lines.push(line)
  @bytes += line.size
  activity.wake_all()
}

fn Arrivals.end(edit self, ending: Ending) {
  @ending = ending
  activity.wake_all()
}

fn Arrivals.pop_all(edit self) -> Arrivals {
  activity.wake_all()
  replace(edit self, Arrivals {})
}

fn Arrivals.has_room(self) -> Bool { @lines.size < max_lines and @bytes < max_bytes }

fn Arrivals.has_news(self) -> Bool { not @lines.is_empty() or @ending is not none }

pub fn read_lines() {
  io.each_stdin_line(line => {
    if not activity.wait_until(() => Inbox.has_room()) {
      fail io.error("standard input", :canceled)
    }

    Inbox.add_line(line)
  }) catch e {
    if tasks.is_canceled() { return }
    Log.line("dashsave: {e}")
    return Inbox.end(:input_failed)
  }

  Inbox.end(:stopped)
}

pub fn collect() -> Arrivals { Inbox.pop_all() }

pub fn wait(until: MonotonicTime) {
  _ = activity.wait_until(until - Clock.monotonic(), () => Inbox.has_news())
}
