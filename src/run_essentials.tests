// Checks that the real saver puts essential changes first in a warning, and in what order.
import server/scenarios { HostProcess, power_loss, set_disk_fault, wait }
import ./commands {
  drive, line_with_route, next_start, odometer_and_faults, odometer_item, saver_with, saves,
  slow_syncs_to_15ms, story, with_car, with_items, with_related_route,
}
import ./fixtures
import ./reader { InputKind }

with scenarios, InputKind = fixtures.Pipe {}

// Warns a saver whose odometer is related to a 5 MB route, and cuts the power after the window.
fn with_long_route(window: Duration, check: fn(HostProcess)) {
  with_related_route(() => {
    saver = saver_with(line_with_route(odometer_and_faults, 5_000_000), "run car --window {window}")
    saver.signal(:pwr)
    wait(window)
    power_loss()
    check(saver)
  })
}

// Warns a saver whose syncs take 90 ms, and sends it a line every 5 ms until the power is cut.
fn saves_while_busy(cut_at: Duration, line: fn(Int) -> Text) -> List<Text> {
  set_disk_fault(:slow(86ms))
  saver = saver_with(`{"odometer": 100, "trip": 5, "fault_codes": [0]}`)
  saver.signal(:pwr)
  for count in 1..=cut_at.ms() / 5 {
    saver.type_text("{line(count)}\n")
    wait(5ms)
  }

  power_loss()
  saves(saver)
}

test "an essential change during a warning is saved next, and then optional saves go on" {
  settings = List.filled_by(40, at => "\{\"name\": \"s{at}\", \"size\": 64, \"importance\": 1}")
  changes = List.filled_by(40, at => "\"s{at}\": 1")
  with_items("[{odometer_item}, {settings.join(", ")}]", () => {
    slow_syncs_to_15ms()
    saver = saver_with("\{\"odometer\": 100, {changes.join(", ")}}")
    saver.signal(:pwr)
    wait(33ms)
    saver.type_text(`{"odometer": 101}` + "\n")
    wait(167ms)
    power_loss()
    expect saves(saver)[..6] == ["odometer=100", "s0", "s1", "odometer=101", "s2", "s3"]
    expect next_start()[0] == "current odometer=101"
  })
}

test "an odometer that keeps changing takes a whole warning from the radio" {
  with_car(() => {
    slow_syncs_to_15ms()
    saver = saver_with(`{"radio": 1}`)
    drive(saver, 1, 10)
    saver.signal(:pwr)
    drive(saver, 10, 54)
    power_loss()
    expect saves(saver).size >= 13
    expect saves(saver).filter(save => not save.starts_with("odometer=")) == []
  })
}

test "an essential save that fails three times in a warning lets the optional ones be tried" {
  with_car(() => {
    saver = saver_with(`{"odometer": 1, "radio": 1}`)
    set_disk_fault(:error)
    saver.signal(:pwr)
    wait(200ms)
    tries = story(saver).lines().filter_map(line => line.cut(':').0.strip_prefix("failed to save "))
    expect tries.join(" ") == "odometer=1 odometer=1 odometer=1 radio radio radio"
    power_loss()
    set_disk_fault(:ok)
  })
}

test "fault codes go ahead of an odometer whose route doesn't fit" {
  with_long_route(200ms, saver => {
    expect story(saver) == "warning\nplan faults\nplan odometer=100 route\nsaved faults"
    expect next_start() == ["older odometer", `current faults=["P0420"`, "older route"]
  })
}

test "essential saves that all fit go by importance, whatever they carry" {
  with_long_route(10s, saver => {
    expect saves(saver) == ["odometer=100 route", "faults"]
    expect next_start()
      == ["current odometer=100", `current faults=["P0420"`, `current route="xxxxxxx`]
  })
}

test "fault codes that keep changing leave the odometer and its trip the second save" {
  with_car(() => {
    expect saves_while_busy(200ms, count => "\{\"fault_codes\": [{count}]}")
      == ["fault_codes", "odometer=100 trip"]
    expect next_start()[..2] == ["current odometer=100", "current trip=5"]
  })
}

test "fault codes and an odometer that both keep changing are saved by turns" {
  with_car(() => {
    saved = saves_while_busy(
      600ms,
      count => "\{\"fault_codes\": [{count}], \"odometer\": {100 + count}, \"trip\": {5 + count}}",
    )

    expect saved.map(save => save.cut('=').0).join(" ")
      == "fault_codes odometer fault_codes odometer fault_codes odometer"
  })
}
