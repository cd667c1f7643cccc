// Collects what arrives while the saver is waiting for the disk.
import cores
import io
import sockets
import streams
import system
import tasks
import unix
import ./dashboard { Line }
import ./source { Source }

pub const signal_kinds: List<unix.SignalKind> = [:pwr, :usr1, :term, :int, :hup]

// Beyond either of these, input waits in its pipe.
const max_lines = 4096
const max_bytes = 16 << 20

const long_line_bytes = 4096

// After a stop signal, it reads enough to empty the largest pipe, and waits a few times for input
// that's still on its way. Both are limited, so that a dashboard that goes on sending, quickly or
// slowly, can't put off the stop.
const last_bytes = 1 << 20
const last_waits = 16
const last_wait = 10ms

const activity = tasks.Notify.new()

shared port Inbox = Arrivals {
  add_line,
  add_signal,
  request_stop,
  end,
  pop_input,
  pop_signals,
  has_room,
  has_news,
  is_stopping,
}

default Inbox = Arrivals {}

pub type Ending = stopped | input_failed(io.Error)

pub type PowerSignal = warning(MonotonicTime, may_be_back: Bool) | restored(MonotonicTime)
pub data Input { lines: List<Frozen<Line>> = [], bytes: Int = 0, ending: Ending? = none }

type Arrivals {
  input: Input = Input {},
  signals: List<PowerSignal> = [],
  has_stop_signal: Bool = false,
}

fn Arrivals.add_line(edit self, line: Frozen<Line>, bytes: Size) {
  @input.lines.push(line)
  @input.bytes += bytes
  activity.wake_all()
}

fn Arrivals.add_signal(edit self, signal: PowerSignal) {
  @signals.push(signal)
  activity.wake_all()
}

fn Arrivals.request_stop(edit self) {
  @has_stop_signal = true
  activity.wake_all()
}

fn Arrivals.end(edit self, ending: Ending) {
  @input.ending = ending
  activity.wake_all()
}

fn Arrivals.pop_input(edit self) -> Input {
  activity.wake_all()
  replace(edit @input, Input {})
}

fn Arrivals.pop_signals(edit self) -> List<PowerSignal> { replace(edit @signals, []) }

fn Arrivals.has_room(self) -> Bool { @input.lines.size < max_lines and @input.bytes < max_bytes }

fn Arrivals.has_news(self) -> Bool {
  not @signals.is_empty() or not @input.lines.is_empty() or @input.ending is not none
}

fn Arrivals.is_stopping(self) -> Bool { @has_stop_signal }

// Only this ends the input, so no line can come after the end.
pub fn read_lines() {
  claim never uses Log  // It would stop every task while standard error is full.

  var lines = streams.LineReader.new(system.no_limit), feed = Feed { source: Source.new() }
  {
    while lines.next(() => feed.next_chunk()) {
      if not activity.wait_until(() => Inbox.has_room()) { return }
      line = parse(lines.line()) else return
      Inbox.add_line(line, lines.line().size)
    }
  } catch e {
    if tasks.is_canceled() { return }
    io.Error(failure) = e else panic("a line may have any length")
    return Inbox.end(:input_failed(failure))
  }

  Inbox.end(:stopped)
}

// A long line is parsed by another thread, so that signals and saves needn't wait for it. Returns
// none if the task is canceled.
fn parse(text: [u8]) -> Frozen<Line>? {
  if text.size < long_line_bytes { return Frozen.of(dashboard.parse(text)) }
  cores.compute(() => Frozen.of(dashboard.parse(text)))
}

// Standard input, with what's left of a stop's limits.
type Feed { source: Source, bytes_left: Int = last_bytes, waits_left: Int = last_waits }

// A stop signal can overtake lines that were sent before it, so it ends the input only after them.
fn Feed.next_chunk(edit self) -> List<u8>? {
  if not Inbox.is_stopping() {
    {
      return tasks.cancel_when(
        () => @source.read(),
        () => { _ = activity.wait_until(() => Inbox.is_stopping()) },
      )
    } catch io.Error { reason: :canceled, .. } {}
  }

  if @bytes_left <= 0 { return none }
  var chunk = @read_within(0s)
  if chunk is none and @waits_left > 0 {
    @waits_left -= 1
    chunk = @read_within(last_wait)
  }

  if chunk is some(bytes) { @bytes_left -= bytes.size }
  chunk
}

// Unlike a deadline, which may pass before the read begins, this always gets what's already there.
fn Feed.read_within(edit self, limit: Duration) -> List<u8>? {
  tasks.cancel_when(
    () => @source.read(),
    () => { _ = tasks.sleep(limit) },
  ) catch io.Error { reason: :canceled, .. } {
    none
  }
}

// Signals that wait together have no order, and their repeats are merged. So a warning and a return
// that are found together are taken as a new warning, though the power may be back. The warning
// after that is then a new one too.
pub fn listen(signals: sockets.SignalQueue) {
  var may_be_back = false
  while signals.next() is some(first) {
    // The time is noted here, since the power is fading even while the saver is busy.
    now = Clock.monotonic()
    var kinds: List<unix.SignalKind> = [first]
    while signals.next(wait: 0s) is some(kind) { kinds.push(kind) }

    (is_warned, is_restored) = (kinds.has(:pwr), kinds.has(:usr1))
    if is_restored { Inbox.add_signal(:restored(now)) }
    if is_warned { Inbox.add_signal(:warning(now, may_be_back)) }
    if is_warned or is_restored { may_be_back = is_warned and is_restored }
    if kinds.any(kind => kind is not :pwr | :usr1) { Inbox.request_stop() }
  }
}

pub fn collect_input() -> Input { Inbox.pop_input() }

pub fn collect_signals() -> List<PowerSignal> { Inbox.pop_signals() }

pub fn wait(until: MonotonicTime) {
  _ = activity.wait_until(until - Clock.monotonic(), () => Inbox.has_news())
}
