// Collects what arrives while the saver is waiting for the disk.
import io
import sockets
import tasks
import unix

pub const signal_kinds: List<unix.SignalKind> = [:pwr, :usr1, :term, :int, :hup]

// Beyond either of these, input waits in its pipe.
const max_lines = 4096
const max_bytes = 16 << 20

const activity = tasks.Notify.new()

shared port Inbox = Arrivals {
  add_line,
  add_signal,
  end,
  pop_input,
  pop_signals,
  has_room,
  has_news,
}

default Inbox = Arrivals {}

pub type Ending = stopped | input_failed

pub type PowerSignal = warning(MonotonicTime) | restored(MonotonicTime)
pub data Input { lines: List<List<u8>> = [], bytes: Int = 0, ending: Ending? = none }

type Arrivals { input: Input = Input {}, signals: List<PowerSignal> = [] }

fn Arrivals.add_line(edit self, line: [u8]) {
  @input.lines.push(line)
  @input.bytes += line.size
  activity.wake_all()
}

fn Arrivals.add_signal(edit self, signal: PowerSignal) {
  @signals.push(signal)
  activity.wake_all()
}

fn Arrivals.end(edit self, ending: Ending) {
  @input.ending = ending
  activity.wake_all()
}

fn Arrivals.pop_input(edit self) -> Input {
  activity.wake_all()
  replace(edit @input, Input {})
}

fn Arrivals.pop_signals(edit self) -> List<PowerSignal> { replace(edit @signals, []) }

fn Arrivals.has_room(self) -> Bool { @input.lines.size < max_lines and @input.bytes < max_bytes }

fn Arrivals.has_news(self) -> Bool {
  not @signals.is_empty() or not @input.lines.is_empty() or @input.ending is not none
}

pub fn read_lines() {
  io.each_stdin_line(line => {
    if not activity.wait_until(() => Inbox.has_room()) {
      fail io.error("standard input", :canceled)
    }

    Inbox.add_line(line)
  }) catch e {
    if tasks.is_canceled() { return }
    Log.line("dashsave: {e}")
    return Inbox.end(:input_failed)
  }

  Inbox.end(:stopped)
}

// A signal's time is noted here, since the power is fading even while the saver is busy.
pub fn listen(signals: sockets.SignalQueue) {
  while signals.next() is some(kind) {
    match kind {
      :pwr => Inbox.add_signal(:warning(Clock.monotonic()))
      :usr1 => Inbox.add_signal(:restored(Clock.monotonic()))
      else => Inbox.end(:stopped)
    }
  }
}

pub fn collect_input() -> Input { Inbox.pop_input() }

pub fn collect_signals() -> List<PowerSignal> { Inbox.pop_signals() }

pub fn wait(until: MonotonicTime) {
  _ = activity.wait_until(until - Clock.monotonic(), () => Inbox.has_news())
}
