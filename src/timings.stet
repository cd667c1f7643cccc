// Predicts how long a save will take, from the latest ones.
//
// A save costs some time for each sync, and some for each byte. Small saves measure the first and
// large ones the second. They're kept apart, so that a run of small saves can't push out all that's
// known about large ones.
//
// The first timings are of trial writes at the start, when a car's disk is busiest. So once there
// have been enough real saves, those can no longer raise an estimate.

// A save is synced after each piece of this size, so that a warning needn't wait for all of it.
pub const piece_bytes = 256 << 10

const large_bytes = 32 << 10
const remembered = 5
const trial_lifetime = 20  // in saves
const margin_percent = 25

pub type Timings {
  with_trials: Samples = Samples {},
  saves_alone: Samples = Samples {},
  save_count: Int = 0,
}
  claim every method except [record] {
    identical(@saves_alone, old @saves_alone) and @save_count == old @save_count
  }

pub fn Timings.new() -> Timings { Timings {} }

pub fn Timings.record_trial(edit self, bytes: Size, took: Duration) {
  @with_trials.record(bytes, took)
}

pub fn Timings.record(edit self, bytes: Size, took: Duration) {
  claim @save_count == old @save_count + 1

  @with_trials.record(bytes, took)
  @saves_alone.record(bytes, took)
  @save_count += 1
}

pub fn Timings.estimate(self, bytes: Size) -> Duration {
  claim result == @with_trials.estimate(bytes)
    or (@save_count >= 20 and result == @saves_alone.estimate(bytes))
  claim if @save_count >= 20 { result <= @saves_alone.estimate(bytes) }

  // Quick trial writes still count, or one stall in the only large save would be believed.
  expected = @with_trials.estimate(bytes)
  if @save_count < trial_lifetime { expected } else { min(expected, @saves_alone.estimate(bytes)) }
}

type Samples { per_sync: List<Duration> = [], per_piece: List<Duration> = [] }

fn Samples.record(edit self, bytes: Size, took: Duration) {
  if bytes < large_bytes { return remember(edit @per_sync, took) }

  // On a quick disk, a large save can beat the typical small one by chance.
  transfer = max(took - typical(@per_sync) * syncs(bytes), 0s)
  remember(edit @per_piece, transfer * piece_bytes / bytes)
}

fn Samples.estimate(self, bytes: Size) -> Duration {
  // It allows a typical sync for each piece that's begun, the typical time for the bytes, and a
  // quarter more.
  spec pieces = if bytes == 0 { 1 } else { (bytes - 1) / piece_bytes + 1 }
  claim result
    == (typical(@per_sync) * pieces + typical(@per_piece) * bytes / piece_bytes) * 125 / 100

  expected = typical(@per_sync) * syncs(bytes) + typical(@per_piece) * bytes / piece_bytes
  expected * (100 + margin_percent) / 100
}

fn syncs(bytes: Size) -> Int { max(bytes.ceil_div(piece_bytes), 1) }

fn remember(edit samples: List<Duration>, sample: Duration) {
  claim samples
    == if old samples.size < 5 { old samples + [sample] } else { (old samples)[1..] + [sample] }

  samples.push(sample)
  if samples.size > remembered { _ = samples.remove(0) }
}

// This is the median, since one stall shouldn't make a warning give up on every optional item.
fn typical(samples: [Duration]) -> Duration {
  claim if samples.is_empty() { result == 0s } else { samples.has(result) }
  claim samples.count(sample => sample < result) * 2 <= samples.size
  claim samples.count(sample => sample > result) * 2 <= samples.size

  if samples.is_empty() { 0s } else { samples.sorted()[samples.size / 2] }
}
