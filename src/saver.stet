// The running saver. One task owns the state, and takes in changes only between saves.
import tasks
import ./dashboard { Dashboard }
import ./inbox { Ending }
import ./outbox { say }
import ./plan { Candidate }
import ./report
import ./schedule { Schedule }
import ./store { Store }

type Saver {
  board: Dashboard,
  schedule: Schedule,
  store: Store,
  lines_read: Int = 0,
  lines_acknowledged: Int = 0,
  ending: Ending? = none,
}

// Runs until it's told to stop. Returns whether all of the input was read and saved.
pub fn run(folder: Path, window: Duration, interval: Duration) -> Bool {
  tasks.cancel_when(
    () => {
      var saver = Saver.start(folder, window, interval)
      saver.work()
      outbox.flush()
      saver.ending == :stopped and saver.is_all_saved()
    },
    () => { _ = tasks.all(inbox.read_lines, outbox.print_lines) },
  )
}

fn Saver.start(folder: Path, window: Duration, interval: Duration) -> Saver {
  (opened, restored) = store.open(folder)
  for line in report.lines(restored) { say(line) }
  say("ready")
  Saver {
    board: Dashboard.new(restored.contents.items, restored.contents.values),
    schedule: Schedule.new(window, interval, Clock.monotonic()),
    store: opened,
  }
}

fn Saver.work(edit self) {
  while tasks.yield_now() {
    @take_input()
    @acknowledge()
    match @schedule.next_action(@board, @store.timings, @is_marked(), Clock.monotonic()) {
      :save(candidate) => @save(candidate)
      :mark => @mark()
      :wait(until) => {
        if @ending is not none { return }
        inbox.wait(until)
      }
    }
  }
}

fn Saver.is_marked(self) -> Bool { @store.reports(@board.changed()) }

fn Saver.is_all_saved(self) -> Bool { not @board.changed().has(true) and @is_marked() }

fn Saver.take_input(edit self) {
  arrivals = inbox.collect()
  if @ending is not none { return }

  for line in arrivals.lines {
    @lines_read += 1
    @board.apply_line(line) catch e { say("refused {@lines_read} {e}") }
  }

  @ending = arrivals.ending
  if @ending is not none { @schedule.request_round() }
}

// A line is acknowledged once the disk has its values, or says that it lacks them. So an item is
// known to be older even if the power goes with no warning at all.
fn Saver.acknowledge(edit self) {
  if @lines_acknowledged < @lines_read and @is_marked() {
    @lines_acknowledged = @lines_read
    say("acknowledged {@lines_read}")
  }
}

fn Saver.mark(edit self) {
  _ = @store.commit([], @board.changed(), () => false) catch e {
    say("failed to mark the changed items: {e}")
    @schedule.record_failed_mark(Clock.monotonic())
  }
}

fn Saver.save(edit self, candidate: Candidate) {
  group = candidate.group
  label = @label(group)
  began = Clock.monotonic()
  _ = @store.commit(@board.changes_in(group), @board.changed(), () => false) catch e {
    @schedule.record_save(group, succeeded: false)
    return say("failed to save {label}: {e}")
  }

  @board.confirm(group)
  @schedule.record_save(group, succeeded: true)
  say("saved {label} ({Clock.monotonic() - began})")
}

// Names a group's changed items, with the value of each counter.
fn Saver.label(self, group: Size) -> Text {
  var words = List<Text>()
  for cell in @board.cells {
    if cell.group == group and cell.unsaved is some(value) {
      words.push(if cell.item.counter { "{cell.item.name}={value}" } else { cell.item.name })
    }
  }

  words.join(" ")
}
