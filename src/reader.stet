// Reads the lines of standard input into the inbox. The input is either a stream of bytes or a
// packet socket.
import cores
import exec { Exec }
import io
import streams
import system { Stdin }
import tasks
import ./dashboard { Line }
import ./inbox { Inbox }
import ./stop { StopLimits }

const long_line_bytes = 4096
const max_read_bytes = 1 << 20  // `Stdin.read_into` takes no more, however large its buffer.

// Only this ends the input, so no line can come after the end.
pub fn read_lines() {
  claim never uses Log  // It would stop every task while standard error is full.

  var lines = streams.LineReader.new(system.no_limit)
  var feed = Feed { source: Source.new(), limits: StopLimits.new() }
  {
    while lines.next(() => feed.next_chunk()) {
      if not inbox.wait_for_room() { return }
      line = parse(lines.line()) else return
      Inbox.add_line(line, lines.line().size)
    }
  } catch e {
    if tasks.is_canceled() { return }
    io.Error(failure) = e else panic("a line may have any length")
    return Inbox.end(:input_failed(failure))
  }

  Inbox.end(:stopped)
}

// A long line is parsed by another thread, so that signals and saves needn't wait for it. Returns
// none if the task is canceled.
fn parse(text: [u8]) -> Frozen<Line>? {
  if text.size < long_line_bytes { return Frozen.of(dashboard.parse(text)) }
  cores.compute(() => Frozen.of(dashboard.parse(text)))
}

// Standard input, with what's left of a stop's limits.
type Feed { source: Source, limits: StopLimits }

// A stop signal can overtake lines that were sent before it, so it ends the input only after them.
fn Feed.next_chunk(edit self) -> List<u8>? {
  if not Inbox.is_stopping() {
    {
      return tasks.cancel_when(() => @source.read(), () => inbox.wait_for_stop())
    } catch io.Error { reason: :canceled, .. } {}
  }

  @limits.next_chunk(time => @source.read_within(time))
}

pub port InputKind {
  has_packets() -> Bool
}

default InputKind = RealInput {}

type RealInput {}

RealInput is InputKind {
  // A packet socket can't be opened as a stream. Any other input is left open, since closing it
  // would end standard input.
  fn has_packets(self) -> Bool { Exec.standard_stream(:input) is :failed(:invalid) }
}

type Source = stream | packets(buffer: List<u8>)

fn Source.new() -> Source {
  if InputKind.has_packets() { :packets(List.filled(max_read_bytes, 0)) } else { :stream }
}

// Returns none at the end of the input.
fn Source.read(edit self) -> List<u8>? {
  if edit self is :packets(buffer) { read_packet(edit buffer) } else { io.read_stdin_chunk() }
}

// Unlike a deadline, which may pass before the read begins, this always gets what's already there,
// even within 0s. That works only because a read of waiting input doesn't yield, so it's over
// before the sleep begins. Stet's docs don't promise that, so `stop_saves_waiting_lines` in
// test/inputs.py checks it on the built program, with each kind of input.
fn Source.read_within(edit self, time: Duration) -> List<u8>? {
  tasks.cancel_when(
    () => @read(),
    () => { _ = tasks.sleep(time) },
  ) catch io.Error { reason: :canceled, .. } {
    none
  }
}

// Linux drops what a read has no room for, so a packet that fills the buffer may have been cut.
fn read_packet(edit buffer: [u8]) -> List<u8>? {
  reason: system.FsError = match Stdin.read_into(edit buffer) {
    :ok(size) if size < buffer.size => return buffer[..size]
    :ok(_) => :too_large
    :closed => return none
    :failed(cause) => cause
    :timed_out => :busy
    :canceled => :canceled
    :malformed => :other
  }

  fail io.Error { path: "standard input", reason }
}
