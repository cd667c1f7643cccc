// Holds the lines and signals that arrive while the saver is waiting for the disk. reader.stet and
// signals.stet fill it, and the saver empties it.
import io
import tasks
import ./dashboard { Line }

// Beyond either of these, no more input is read until the saver has caught up.
const max_lines = 4096
const max_bytes = 16 << 20

const activity = tasks.Notify.new()

pub shared port Inbox = Arrivals {
  add_line,
  add_signal,
  request_stop,
  end,
  pop_input,
  pop_signals,
  has_room,
  has_news,
  is_stopping,
}

default Inbox = Arrivals {}

pub type Ending = stopped | input_failed(io.Error)

// `may_be_back` is true if the warning before this one came together with a return of power, and no
// return has come since. Their order is unknown, so the power may have been back all along.
pub type PowerSignal = warning(MonotonicTime, may_be_back: Bool) | restored(MonotonicTime)

pub data Input { lines: List<Frozen<Line>> = [], bytes: Int = 0, ending: Ending? = none }

type Arrivals {
  input: Input = Input {},
  signals: List<PowerSignal> = [],
  has_stop_signal: Bool = false,
}

fn Arrivals.add_line(edit self, line: Frozen<Line>, bytes: Size) {
  @input.lines.push(line)
  @input.bytes += bytes
  activity.wake_all()
}

fn Arrivals.add_signal(edit self, signal: PowerSignal) {
  @signals.push(signal)
  activity.wake_all()
}

fn Arrivals.request_stop(edit self) {
  @has_stop_signal = true
  activity.wake_all()
}

fn Arrivals.end(edit self, ending: Ending) {
  @input.ending = ending
  activity.wake_all()
}

fn Arrivals.pop_input(edit self) -> Input {
  activity.wake_all()
  replace(edit @input, Input {})
}

fn Arrivals.pop_signals(edit self) -> List<PowerSignal> { replace(edit @signals, []) }

fn Arrivals.has_room(self) -> Bool { @input.lines.size < max_lines and @input.bytes < max_bytes }

fn Arrivals.has_news(self) -> Bool {
  not @signals.is_empty() or not @input.lines.is_empty() or @input.ending is not none
}

fn Arrivals.is_stopping(self) -> Bool { @has_stop_signal }

pub fn wait_for_news(until: MonotonicTime) {
  _ = activity.wait_until(until - Clock.monotonic(), () => Inbox.has_news())
}

// Returns false if the task is canceled.
pub fn wait_for_room() -> Bool { activity.wait_until(() => Inbox.has_room()) }

pub fn wait_for_stop() { _ = activity.wait_until(() => Inbox.is_stopping()) }
