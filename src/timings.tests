// A disk that takes 8 ms to sync, and 4 ms more for each piece.
fn measured() -> Timings {
  var timings = Timings.new()
  for _ in 0..5 {
    timings.record(10, 8ms)
    timings.record(piece_bytes, 12ms)
  }

  timings
}

expect measured().estimate(0) == 10ms
expect measured().estimate(piece_bytes / 2) == 12500us
expect measured().estimate(4 * piece_bytes) == 60ms

test "one stall is ignored, but a disk that stays slow is believed, until it recovers" {
  var timings = measured()
  timings.record(10, 80ms)
  expect timings.estimate(0) == 10ms
  for _ in 0..2 { timings.record(10, 80ms) }
  expect timings.estimate(0) == 100ms
  for _ in 0..3 { timings.record(10, 8ms) }
  expect timings.estimate(0) == 10ms
}

test "many small saves leave the cost of a large one known" {
  var timings = measured()
  for _ in 0..100 { timings.record(10, 8ms) }
  expect timings.estimate(4 * piece_bytes) == 60ms
}

test "more bytes are never expected to take less time" (saves: List<(u32, u32)>, a: u32, b: u32) {
  var timings = Timings.new()
  for (bytes, micros) in saves { timings.record(bytes, 1us * micros) }
  expect 0s <= timings.estimate(min(a, b)) <= timings.estimate(max(a, b))
}

fn after_trials(small: Duration, large: Duration) -> Timings {
  var timings = Timings.new()
  for _ in 0..3 { timings.record_trial(1, small) }
  for _ in 0..3 { timings.record_trial(piece_bytes, large) }
  timings
}

test "slow trial writes count until the twentieth save" {
  var timings = after_trials(8ms, 60ms)
  for _ in 0..19 { timings.record(10, 8ms) }
  expect timings.estimate(4 * piece_bytes) == 300ms
  timings.record(10, 8ms)
  expect timings.estimate(4 * piece_bytes) == 40ms
}

test "slow small trial writes lapse even if every save is large" {
  var timings = after_trials(60ms, 60ms)
  for _ in 0..20 { timings.record(piece_bytes, 12ms) }
  expect timings.estimate(4 * piece_bytes) == 60ms
}

test "quick trial writes go on outweighing one stall" {
  var timings = after_trials(8ms, 12ms)
  for _ in 0..20 { timings.record(10, 8ms) }
  timings.record(piece_bytes, 1s)
  expect timings.estimate(4 * piece_bytes) == 60ms
}
