// How much more input is taken in after a stop signal.
//
// It's what's already waiting, and what comes during a few short waits. Both are limited, so that a
// dashboard that goes on sending, quickly or slowly, can't put off the stop.

const max_stop_bytes = 1 << 20
const max_stop_waits = 16
const stop_wait = 10ms

pub type StopLimits { bytes_left: Int = max_stop_bytes, waits_left: Int = max_stop_waits }

pub fn StopLimits.new() -> StopLimits { StopLimits {} }

// Returns the next chunk of input, or none once the stop has taken in all that it will.
pub fn StopLimits.next_chunk<E>(
  edit self,
  read_within: fn(Duration) -> List<u8>? fails E,
) -> List<u8>? {
  if @bytes_left <= 0 { return none }
  var chunk = read_within(0s)
  if chunk is none and @waits_left > 0 {
    @waits_left -= 1
    chunk = read_within(stop_wait)
  }

  if chunk is some(bytes) { @bytes_left -= bytes.size }
  chunk
}
