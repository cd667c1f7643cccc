import sim
import ./fixtures { Pipe }
import ./inbox { Ending }

// An input that hands over one piece in each read, as a terminal or a packet socket does.
shared type Pieces { waiting: Deque<List<u8>> = Deque() }

Pieces is Stdin {
  fn read(edit self, max_bytes: Int) -> Stdin.read {
    piece = @waiting.pop_front() else return :closed
    :ok(piece.first_items(min(max_bytes, 64 << 10)))
  }

  fn read_into(edit self, edit into: [u8]) -> Stdin.read_into {
    piece = @waiting.pop_front() else return :closed
    size = min(piece.size, into.size)
    for at in 0..size { into[at] = piece[at] }
    :ok(size)
  }

  fn open_file(self) -> Stdin.open_file { :stream }

  fn stat_file(self) -> Stdin.stat_file { :stream }
}

fn Pieces.send(edit self, piece: [u8]) { @waiting.push_back(piece) }

with Stdin = Pieces {}, InputKind = Pipe {}

fn make_it_a_packet_socket() { InputKind.has_packets.answer_next(true) }

// Pads a reading to a line of at least `size` bytes.
fn reading(number: Int, size: Size) -> Text { "\{\"odometer\": {number}}\n".pad_start(size) }

// Empties the inbox as a saver does, and returns the readings and how the input ended.
fn receive_all() -> (List<Int>, Ending?) {
  // Input that's waiting is read at once. A late read is just like input that hadn't been sent.
  sim.set_max_delay(0ms)
  var readings = List<Int>(), ending: Ending? = none
  _ = tasks.all(
    () => while ending is none {
      inbox.wait_for_news(Clock.monotonic() + 1s)
      input = Inbox.pop_input()
      for line in input.lines {
        readings.push(if line is :members([member]) { member.value.to_int() else -1 } else { -1 })
      }

      ending = input.ending
    },
    read_lines,
  )

  (readings, ending)
}

type PieceBytes = Int where 1 <= it <= 64 << 10
type PieceCount = Int where 0 <= it <= 300
type LineBytes = Int where 20 <= it <= 5000

test "a stop takes in each waiting line of the first 1 MB, however the input divides them" (
  piece_bytes: PieceBytes,
  piece_count: PieceCount,
  line_bytes: LineBytes,
) {
  if each(false, true) { make_it_a_packet_socket() }
  count = min(piece_bytes * piece_count, 1 << 20) / line_bytes
  text = List.filled_by(count, at => reading(at, line_bytes)).join("")
  for piece in text.bytes.chunks(piece_bytes) { Stdin.send(piece) }
  Inbox.request_stop()
  (readings, ending) = receive_all()
  expect readings.size == count
  expect readings == List.filled_by(count, at => at) and ending == :stopped
}

test "an input that's never empty can't put off a stop" {
  for number in 0..2000 { Stdin.send(reading(number, 1024)) }
  Inbox.request_stop()
  (readings, ending) = receive_all()
  expect readings.size == 1024 and ending == :stopped
}

// A packet's size is within a byte of a power of two, where a buffer is likely to end.
type Doublings = Int where 0 <= it <= 20
type Slack = Int where -1 <= it <= 1
type Packets = List<(Doublings, Slack)> where it.size <= 5

test "each packet's line arrives whole, or else the input fails there" (packets: Packets) {
  make_it_a_packet_socket()
  sizes = packets.map(((doublings, slack)) => Size((1 << doublings) + slack))
  for at, size in sizes { Stdin.send(reading(at, size)) }
  (readings, ending) = receive_all()
  too_large = sizes.find_where(size => size >= 1 << 20)
  expect readings == List.filled_by(too_large else sizes.size, at => at)
  if too_large is none {
    expect ending == :stopped
  } else {
    expect ending is some(:input_failed(io.Error { reason: :too_large, .. }))
  }
}
