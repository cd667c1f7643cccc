// Checks which timings the real saver goes by when it plans a warning.
import server/scenarios { HostProcess, power_loss, set_disk_fault, start_command, wait }
import ./commands { await_output, await_syncs, saver_with, story, watch_for, watch_until, with_car }
import ./fixtures
import ./reader { InputKind }

with scenarios, InputKind = fixtures.Pipe {}

// Starts a saver whose three small trial writes, and then its three large ones, are held up.
fn saver_after_trials(small_delay: Duration, large_delay: Duration) -> HostProcess {
  saver = start_command("run car --interval 300ms")
  await_syncs(2)  // for the state's new copy
  set_disk_fault(:slow(small_delay), optional: true)
  watch_until(() => Disk.sync_yielding.calls.count(call => not call.args.whole) >= 3)
  set_disk_fault(:slow(large_delay), optional: true)
  watch_for(saver, "ready\n")
  saver
}

fn save_twenty_readings(saver: HostProcess) {
  for reading in 1..=20 {
    saver.type_text("\{\"odometer\": {reading}}\n")
    await_output(saver, "saved odometer={reading} ")
  }
}

// Warns as soon as a route is acknowledged, and returns what's printed within the window.
fn warning_with_route(saver: HostProcess, letters: Int) -> Text {
  saver.type_text("\{\"route\": \"{"x".repeat(letters)}\"}\n")
  watch_for(saver, "acknowledged 21\n")
  saver.signal(:pwr)
  wait(200ms)
  power_loss()
  story(saver).cut_text("warning\n").1 else panic("it was warned")
}

test "a warning goes by the latest saves, small or large, and not by the trial writes" {
  with_car(() => {
    (name, length) = each(("radio", 1), ("route", 200_000))
    saver = saver_with("\{}", "run car --window 50ms --interval 1s")
    has_slowed = each(false, true)
    if has_slowed { set_disk_fault(:slow(60ms)) }
    wait(500ms)
    for version in 1..=4 {
      saver.type_text("\{\"{name}\": \"{"{version}".repeat(length)}\"}\n")
      wait(if version < 4 { 1s } else { 100ms })
    }

    saver.signal(:pwr)
    wait(50ms)
    expect story(saver).ends_with(if has_slowed { "finished without {name}" } else { "finished" })
    power_loss()
  })
}

test "slow trial writes don't cost the route twenty saves later, but a disk that stays slow does" {
  run_as_written()  // With a damaged line, there would be no save to wait for.
  with_car(() => {
    stays_slow = each(false, true)
    saver = saver_after_trials(if stays_slow { 60ms } else { 0s }, 60ms)
    if not stays_slow { set_disk_fault(:ok) }
    save_twenty_readings(saver)
    expect warning_with_route(saver, 1_000_000)
      == if stays_slow {
        "skip route\nfinished without route"
      } else {
        "plan route\nsaved route\nfinished"
      }
  })
}

test "however slow the trial writes were, a route that fits is saved twenty saves later" {
  run_as_written()
  with_car(() => {
    saver = saver_after_trials(each(0s, 60ms, 1s), each(0s, 60ms, 500ms))
    set_disk_fault(:ok)
    save_twenty_readings(saver)
    letters = each(1, 100_000, 1_999_998)
    expect warning_with_route(saver, letters) == "plan route\nsaved route\nfinished"
  })
}
