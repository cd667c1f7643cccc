// Reads standard input, which is either a stream of bytes or a packet socket.
import exec { Exec }
import io
import system { Stdin }

const max_read_bytes = 1 << 20  // `Stdin.read_into` takes no more, however large its buffer.

pub port InputKind {
  has_packets() -> Bool
}

default InputKind = RealInput {}

type RealInput {}

RealInput is InputKind {
  // A packet socket can't be opened as a stream. Any other input is left open, since closing it
  // would end standard input.
  fn has_packets(self) -> Bool { Exec.standard_stream(:input) is :failed(:invalid) }
}

pub type Source = stream | packets(buffer: List<u8>)

pub fn Source.new() -> Source {
  if InputKind.has_packets() { :packets(List.filled(max_read_bytes, 0)) } else { :stream }
}

// Returns none at the end of the input.
pub fn Source.read(edit self) -> List<u8>? {
  if edit self is :packets(buffer) { read_packet(edit buffer) } else { io.read_stdin_chunk() }
}

// Linux drops what a read has no room for, so a packet that fills the buffer may have been cut.
fn read_packet(edit buffer: [u8]) -> List<u8>? {
  reason: system.FsError = match Stdin.read_into(edit buffer) {
    :ok(size) if size < buffer.size => return buffer[..size]
    :ok(_) => :too_large
    :closed => return none
    :failed(cause) => cause
    :timed_out => :busy
    :canceled => :canceled
    :malformed => :other
  }

  fail io.Error { path: "standard input", reason }
}
