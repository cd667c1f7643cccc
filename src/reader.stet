// Reads the lines of standard input into the inbox. The input is either a stream of bytes or a
// packet socket.
import cores
import exec { Exec }
import io
import streams
import system { Stdin }
import tasks
import ./dashboard { Line }
import ./inbox { Inbox }

const long_line_bytes = 4096
const max_read_bytes = 1 << 20  // `Stdin.read_into` takes no more, however large its buffer.

// After a stop signal, it reads enough to empty the largest pipe, and waits a few times for input
// that's still on its way. Both are limited, so that a dashboard that goes on sending, quickly or
// slowly, can't put off the stop.
const last_bytes = 1 << 20
const last_waits = 16
const last_wait = 10ms

// Only this ends the input, so no line can come after the end.
pub fn read_lines() {
  claim never uses Log  // It would stop every task while standard error is full.

  var lines = streams.LineReader.new(system.no_limit), feed = Feed { source: Source.new() }
  {
    while lines.next(() => feed.next_chunk()) {
      if not inbox.wait_for_room() { return }
      line = parse(lines.line()) else return
      Inbox.add_line(line, lines.line().size)
    }
  } catch e {
    if tasks.is_canceled() { return }
    io.Error(failure) = e else panic("a line may have any length")
    return Inbox.end(:input_failed(failure))
  }

  Inbox.end(:stopped)
}

// A long line is parsed by another thread, so that signals and saves needn't wait for it. Returns
// none if the task is canceled.
fn parse(text: [u8]) -> Frozen<Line>? {
  if text.size < long_line_bytes { return Frozen.of(dashboard.parse(text)) }
  cores.compute(() => Frozen.of(dashboard.parse(text)))
}

// Standard input, with what's left of a stop's limits.
type Feed { source: Source, bytes_left: Int = last_bytes, waits_left: Int = last_waits }

// A stop signal can overtake lines that were sent before it, so it ends the input only after them.
fn Feed.next_chunk(edit self) -> List<u8>? {
  if not Inbox.is_stopping() {
    {
      return tasks.cancel_when(() => @source.read(), () => inbox.wait_for_stop())
    } catch io.Error { reason: :canceled, .. } {}
  }

  if @bytes_left <= 0 { return none }
  var chunk = @read_within(0s)
  if chunk is none and @waits_left > 0 {
    @waits_left -= 1
    chunk = @read_within(last_wait)
  }

  if chunk is some(bytes) { @bytes_left -= bytes.size }
  chunk
}

// Unlike a deadline, which may pass before the read begins, this always gets what's already there.
fn Feed.read_within(edit self, limit: Duration) -> List<u8>? {
  tasks.cancel_when(
    () => @source.read(),
    () => { _ = tasks.sleep(limit) },
  ) catch io.Error { reason: :canceled, .. } {
    none
  }
}

pub port InputKind {
  has_packets() -> Bool
}

default InputKind = RealInput {}

type RealInput {}

RealInput is InputKind {
  // A packet socket can't be opened as a stream. Any other input is left open, since closing it
  // would end standard input.
  fn has_packets(self) -> Bool { Exec.standard_stream(:input) is :failed(:invalid) }
}

type Source = stream | packets(buffer: List<u8>)

fn Source.new() -> Source {
  if InputKind.has_packets() { :packets(List.filled(max_read_bytes, 0)) } else { :stream }
}

// Returns none at the end of the input.
fn Source.read(edit self) -> List<u8>? {
  if edit self is :packets(buffer) { read_packet(edit buffer) } else { io.read_stdin_chunk() }
}

// Linux drops what a read has no room for, so a packet that fills the buffer may have been cut.
fn read_packet(edit buffer: [u8]) -> List<u8>? {
  reason: system.FsError = match Stdin.read_into(edit buffer) {
    :ok(size) if size < buffer.size => return buffer[..size]
    :ok(_) => :too_large
    :closed => return none
    :failed(cause) => cause
    :timed_out => :busy
    :canceled => :canceled
    :malformed => :other
  }

  fail io.Error { path: "standard input", reason }
}
