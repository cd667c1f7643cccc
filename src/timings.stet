// Predicts how long a save will take, from the latest ones.
//
// A save costs some time for each sync, and some for each byte. Small saves measure the first and
// large ones the second. They're kept apart, so that a run of small saves can't push out all that's
// known about large ones.

// A save is synced after each piece of this size, so that a warning needn't wait for all of it.
pub const piece_bytes = 256 << 10

const large_bytes = 32 << 10
const remembered = 5
const margin_percent = 25

pub type Timings { per_sync: List<Duration> = [], per_piece: List<Duration> = [] }

pub fn Timings.new() -> Timings { Timings {} }

pub fn Timings.record(edit self, bytes: Size, took: Duration) {
  if bytes < large_bytes { return remember(edit @per_sync, took) }

  // On a quick disk, a large save can beat the typical small one by chance.
  transfer = max(took - typical(@per_sync) * syncs(bytes), 0s)
  remember(edit @per_piece, transfer * piece_bytes / bytes)
}

pub fn Timings.estimate(self, bytes: Size) -> Duration {
  // It allows a typical sync for each piece that's begun, the typical time for the bytes, and a
  // quarter more.
  spec pieces = if bytes == 0 { 1 } else { (bytes - 1) / piece_bytes + 1 }
  claim result
    == (typical(@per_sync) * pieces + typical(@per_piece) * bytes / piece_bytes) * 125 / 100

  expected = typical(@per_sync) * syncs(bytes) + typical(@per_piece) * bytes / piece_bytes
  expected * (100 + margin_percent) / 100
}

fn syncs(bytes: Size) -> Int { max(bytes.ceil_div(piece_bytes), 1) }

fn remember(edit samples: List<Duration>, sample: Duration) {
  claim samples
    == if old samples.size < 5 { old samples + [sample] } else { (old samples)[1..] + [sample] }

  samples.push(sample)
  if samples.size > remembered { _ = samples.remove(0) }
}

// This is the median, since one stall shouldn't make a warning give up on every optional item.
fn typical(samples: [Duration]) -> Duration {
  claim if samples.is_empty() { result == 0s } else { samples.has(result) }
  claim samples.count(sample => sample < result) * 2 <= samples.size
  claim samples.count(sample => sample > result) * 2 <= samples.size

  if samples.is_empty() { 0s } else { samples.sorted()[samples.size / 2] }
}
