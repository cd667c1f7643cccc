// These tests run the real main on a simulated machine.
import server/scenarios {
  CommandResult, HostProcess, power_loss, read_file_bytes, run_command, set_disk_fault,
  start_command, wait, write_file,
}
import ./commands {
  await_output, await_syncs, busy_saver, damage, drive, expect_failure, line_with_route, next_start,
  odometer_and_faults, odometer_item, report, saver_with, saves, slow_syncs_to_15ms, story,
  watch_for, watch_until, with_car, with_items, with_related_route,
}
import ./fixtures
import ./source { InputKind }

with scenarios, InputKind = fixtures.Pipe {}

test "a new state has every item unset" {
  with_car(() => {
    expect run_command("report car").stdout == """
      current odometer unset
      current trip unset
      current trip_fuel unset
      current fault_codes unset
      current seat unset
      current mirrors unset
      current route unset
      current radio unset

      """
  })
}

test "a state is never replaced, and one that's missing or damaged is an error" {
  with_car(() => {
    expect_failure("init car items.json", [`"car/state": it already exists`])
    expect_failure("report van", [`"van/": no such file or folder`])
    write_file("car/state", "")
    expect_failure("report car", ["the saved state is damaged"])
  })
}

test "a mistake in the items is explained" {
  with_car(() => {
    write_file("bad.json", `[{"name": "odometer", "size": 9, "importance": 1}]`)
    expect_failure("init van bad.json", ["the odometer has to be a counter"])
  })
}

test "a large routine save gives way to a warning" {
  with_car(() => {
    saver = busy_saver()
    wait(29s)
    for _ in 0..100 {
      if not saver.stdout().contains("saved seat") { wait(20ms) }
    }

    saver.type_text(`{"odometer": 9}` + "\n")
    saver.signal(:pwr)
    wait(70ms)
    power_loss()
    expect saver.stdout().contains("interrupted route")
    expect next_start()[0] == "current odometer=9"
  })
}

test "a large save that fits doesn't give way to the warning that it was planned for" {
  with_car(() => {
    saver = saver_with(`{"route": "` + "7".repeat(600_000) + `"}`)
    saver.signal(:pwr)
    wait(200ms)
    expect story(saver) == "warning\nplan route\nsaved route\nfinished"
    power_loss()
  })
}

test "a warning goes by the latest saves, small or large, and not by the trial writes" {
  with_car(() => {
    (name, length) = each(("radio", 1), ("route", 200_000))
    saver = saver_with("\{}", "run car --window 50ms --interval 1s")
    has_slowed = each(false, true)
    if has_slowed { set_disk_fault(:slow(60ms)) }
    wait(500ms)
    for version in 1..=4 {
      saver.type_text("\{\"{name}\": \"{"{version}".repeat(length)}\"}\n")
      wait(if version < 4 { 1s } else { 100ms })
    }

    saver.signal(:pwr)
    wait(50ms)
    expect story(saver).ends_with(if has_slowed { "finished without {name}" } else { "finished" })
    power_loss()
  })
}

test "an essential change during a warning is saved next, and then optional saves go on" {
  settings = List.filled_by(40, at => "\{\"name\": \"s{at}\", \"size\": 64, \"importance\": 1}")
  changes = List.filled_by(40, at => "\"s{at}\": 1")
  with_items("[{odometer_item}, {settings.join(", ")}]", () => {
    slow_syncs_to_15ms()
    saver = saver_with("\{\"odometer\": 100, {changes.join(", ")}}")
    saver.signal(:pwr)
    wait(33ms)
    saver.type_text(`{"odometer": 101}` + "\n")
    wait(167ms)
    power_loss()
    expect saves(saver)[..6] == ["odometer=100", "s0", "s1", "odometer=101", "s2", "s3"]
    expect next_start()[0] == "current odometer=101"
  })
}

test "an odometer that keeps changing takes a whole warning from the radio" {
  with_car(() => {
    slow_syncs_to_15ms()
    saver = saver_with(`{"radio": 1}`)
    drive(saver, 1, 10)
    saver.signal(:pwr)
    drive(saver, 10, 54)
    power_loss()
    expect saves(saver).size >= 13
    expect saves(saver).filter(save => not save.starts_with("odometer=")) == []
  })
}

test "an essential save that fails three times in a warning lets the optional ones be tried" {
  with_car(() => {
    saver = saver_with(`{"odometer": 1, "radio": 1}`)
    set_disk_fault(:error)
    saver.signal(:pwr)
    wait(200ms)
    tries = story(saver).lines().filter_map(line => line.cut(':').0.strip_prefix("failed to save "))
    expect tries.join(" ") == "odometer=1 odometer=1 odometer=1 radio radio radio"
    power_loss()
    set_disk_fault(:ok)
  })
}

// Warns a saver whose odometer is related to a 5 MB route, and cuts the power after the window.
fn with_long_route(window: Duration, check: fn(HostProcess)) {
  with_related_route(() => {
    saver = saver_with(line_with_route(odometer_and_faults, 5_000_000), "run car --window {window}")
    saver.signal(:pwr)
    wait(window)
    power_loss()
    check(saver)
  })
}

test "fault codes go ahead of an odometer whose route doesn't fit" {
  with_long_route(200ms, saver => {
    expect story(saver) == "warning\nplan faults\nplan odometer=100 route\nsaved faults"
    expect next_start() == ["older odometer", `current faults=["P0420"`, "older route"]
  })
}

test "essential saves that all fit go by importance, whatever they carry" {
  with_long_route(10s, saver => {
    expect saves(saver) == ["odometer=100 route", "faults"]
    expect next_start()
      == ["current odometer=100", `current faults=["P0420"`, `current route="xxxxxxx`]
  })
}

test "a lost odometer stays older until an accepted line gives it a value" {
  with_car(() => {
    expect run_command("run car", input: `{"odometer": 100}`).exit_code == 0
    current = report()[0]
    expect current.starts_with("current odometer ") and current.ends_with(" 100")
    older = current.replace("current", "older")
    _ = saver_with(`{"odometer": 130}`)
    power_loss()

    idle = start_command("run car")
    await_output(idle, "ready\n")
    wait(1s)
    power_loss()
    expect idle.stdout().starts_with(older)
    expect report()[0] == older

    warned = saver_with(`{"radio": 1}`)
    warned.signal(:pwr)
    await_output(warned, "finished")
    warned.close_input()
    expect warned.wait_for_exit(5s) == 0
    expect warned.stdout().starts_with(older)
    expect story(warned) == "warning\nplan radio\nsaved radio\nfinished"
    expect report()[0] == older

    refused = run_command("run car", input: each(`{"odometer": 99}`, `{"odometer": 100, "x": 1}`))
    expect refused.exit_code == 0 and refused.stdout.contains("refused 1")
    expect report()[0] == older

    repeated = saver_with(`{"odometer": 100}`)
    wait(each(0s, 31s))
    power_loss()
    expect repeated.stdout().ends_with("ready\nacknowledged 1\n")
    expect report()[0] == current
  })
}

test "a lost item stays older when one that's related to it is saved" {
  with_car(() => {
    expect run_command("run car", input: `{"seat": 1, "mirrors": 2}`).exit_code == 0
    _ = saver_with(`{"seat": 5, "mirrors": 6}`)
    power_loss()
    expect run_command("run car", input: `{"seat": 3}`).exit_code == 0
    expect next_start() == ["current seat=3", "older mirrors=2"]
  })
}

// Warns a saver whose syncs take 90 ms, and sends it a line every 5 ms until the power is cut.
fn saves_while_busy(cut_at: Duration, line: fn(Int) -> Text) -> List<Text> {
  set_disk_fault(:slow(86ms))
  saver = saver_with(`{"odometer": 100, "trip": 5, "fault_codes": [0]}`)
  saver.signal(:pwr)
  for count in 1..=cut_at.ms() / 5 {
    saver.type_text("{line(count)}\n")
    wait(5ms)
  }

  power_loss()
  saves(saver)
}

test "fault codes that keep changing leave the odometer and its trip the second save" {
  with_car(() => {
    expect saves_while_busy(200ms, count => "\{\"fault_codes\": [{count}]}")
      == ["fault_codes", "odometer=100 trip"]
    expect next_start()[..2] == ["current odometer=100", "current trip=5"]
  })
}

test "fault codes and an odometer that both keep changing are saved by turns" {
  with_car(() => {
    saved = saves_while_busy(
      600ms,
      count => "\{\"fault_codes\": [{count}], \"odometer\": {100 + count}, \"trip\": {5 + count}}",
    )

    expect saved.map(save => save.cut('=').0).join(" ")
      == "fault_codes odometer fault_codes odometer fault_codes odometer"
  })
}

// The warning comes 30 ms into the routine save of the odometer and a 5 MB route.
fn warned_in_routine_save(members: Str, window: Duration) -> HostProcess {
  saver = start_command("run car --window {window} --interval 1s")
  watch_for(saver, "ready\n")
  saver.type_text("{line_with_route(members, 5_000_000)}\n")
  wait(1030ms)
  saver.signal(:pwr)
  saver
}

test "a routine save of the odometer and a long route gives way to fault codes" {
  with_related_route(() => {
    saver = warned_in_routine_save(odometer_and_faults, 200ms)
    wait(200ms)
    expect story(saver) == """
      warning
      interrupted odometer=100 route
      plan faults
      plan odometer=100 route
      saved faults
      """
    is_cut = each(true, false)
    if not is_cut { wait(300ms) }
    power_loss()
    expect next_start()
      == if is_cut {
        ["older odometer", `current faults=["P0420"`, "older route"]
      } else {
        ["current odometer=100", `current faults=["P0420"`, `current route="xxxxxxx`]
      }
  })
}

test "that save doesn't give way if the fault codes fit after it, or haven't changed" {
  with_related_route(() => {
    has_faults = each(true, false)
    saver = if has_faults {
      warned_in_routine_save(odometer_and_faults, 10s)
    } else {
      warned_in_routine_save(`"odometer": 100`, 200ms)
    }

    wait(500ms)
    power_loss()
    rest = if has_faults { "plan faults\nsaved faults\nfinished" } else { "finished" }
    expect story(saver) == "warning\nsaved odometer=100 route\n{rest}"
  })
}

test "a route that a warning planned gives way to a new odometer, and to no other line" {
  with_car(() => {
    slow_syncs_to_15ms()
    saver = saver_with(line_with_route(`"odometer": 100`, 1_900_000), "run car --window 10s")
    saver.signal(:pwr)
    wait(35ms)
    (line, rest) = each(
      (`{"odometer": 101}`, "interrupted route, saved odometer=101, saved route"),
      (`{"odometer": 99}`, "saved route"),
      (`{"odometer": 100}`, "saved route"),
      (`{"odometer": 101, "horn": 1}`, "saved route"),
      (`{"radio": 1}`, "saved route, saved radio"),
    )

    saver.type_text("{line}\n")
    wait(2ms + 15ms + 15ms)  // to read the line, for one piece, and for the odometer's own sync
    expect saves(saver).has("odometer=101") == rest.contains("odometer=101")
    wait(200ms)
    power_loss()
    attempts =
      story(saver).lines().filter(each => each.cut(' ').0 is "saved" | "interrupted").join(", ")
    expect attempts == "saved odometer=100, {rest}"
  })
}

const map_items = `
  [
    {"name": "map", "size": 1200002, "importance": 5, "essential": true},
    {"name": "route", "size": 1200002, "importance": 4, "related": ["map"]},
    {"name": "faults", "size": 9, "importance": 3, "essential": true},
    {"name": "notes", "size": 9, "importance": 2, "related": ["faults"]},
    {"name": "radio", "size": 9, "importance": 1}
  ]
  `

type MapItem = map | route | faults | notes | radio
type LargeSave = essential | optional | mixed
type Occasion = routine | warning | warning_that_saved_faults
type Piece = Int where 2 <= it <= 4  // of five. It takes the first to show that a save has begun.

fn send(saver: HostProcess, edit values: List<Text>, changes: [(MapItem, Text)]) {
  for (item, value) in changes { values[Int(item)] = value }
  members = changes.map(((item, value)) => "\"{item.name}\": {value}")
  saver.type_text("\{{members.join(", ")}}\n")
}

test "whatever comes during a large save, it gives way just when it should, and nothing is lost" (
  large: LargeSave,
  occasion: Occasion,
  is_hurried: Bool,
  news: [Bool?; 5],  // for each item, a new value or its first one again
  piece: Piece,
) {
  set_time_limit(120s)
  with_items(map_items, () => {
    zeros = `{"map": 0, "route": 0, "faults": 0, "notes": 0, "radio": 0}`
    expect run_command("run car", input: zeros).exit_code == 0
    slow_syncs_to_15ms()
    is_short = is_hurried and large is not :optional  // which has to fit, or it isn't begun
    saver = start_command("run car --interval 1s --window {if is_short { 30ms } else { 10s }}")
    watch_for(saver, "ready\n")

    var values: List<Text> = List.filled(5, "0")
    if occasion is not :routine { saver.signal(:pwr) }
    if occasion is :warning_that_saved_faults {
      send(saver, edit values, [(:faults, "1")])
      watch_for(saver, "saved faults")
    }

    long = "\"{"x".repeat(1_200_000)}\""
    match large {
      :essential => send(saver, edit values, [(:map, long)])
      :optional => send(saver, edit values, [(:route, long)])
      :mixed => send(saver, edit values, [(:map, "1"), (:route, long)])
    }

    if occasion is :routine { wait(990ms) }
    await_syncs(piece - 1)
    before = copy values
    send(saver, edit values, MapItem.all.filter_map(item => {
      (item, Text(if try news[Int(item)] { "2" } else { "0" }))
    }))

    if occasion is :routine { saver.signal(:pwr) }
    changed = MapItem.all.filter(item => values[Int(item)] != before[Int(item)])
    gives_way = match large {
      :essential => false
      :optional => occasion is :routine or changed.has(:faults)
      :mixed => changed.has(:faults)
        and not changed.has(:notes)
        and is_short
        and occasion is not :warning_that_saved_faults
    }

    await_syncs(1)
    wait(7ms)  // for its output, which is less than another piece takes
    expect saver.stdout().contains("interrupted") == gives_way
    wait(200ms)
    saver.signal(:usr1)
    wait(200ms)
    power_loss()
    expect saver.stdout().count("interrupted") == if gives_way { 1 } else { 0 }
    expect next_start()
      == MapItem.all.map(item => "current {item.name}={values[Int(item)].first_bytes(8)}")
  })
}

// Saves five items, starts once more, and changes a byte of one value. Returns the earlier report.
fn report_before_damaging(value: Str) -> Text {
  line = `{"odometer": 48200, "trip": 12345, "seat": "low", "mirrors": "wide", "radio": "Jazz FM"}`
  for input in [line, ""] { expect run_command("run car", input: input).exit_code == 0 }
  earlier = run_command("report car").stdout
  damage(value)
  earlier
}

test "a bad byte in the radio or the seat costs only that group, and is noted until a run starts" {
  run_as_written()  // With a damaged line, there would be no value to find.
  with_car(() => {
    (value, names) = each(("Jazz", "radio"), ("low", "seat mirrors"))
    earlier = report_before_damaging(value).lines()
    expect earlier.count(line => line.starts_with("current") and not line.ends_with("unset")) == 5
    items = earlier.map(line => {
      name = line.split(' ').list()[1]
      if names.split(' ').has(name) { "older {name} unset" } else { "{line}" }
    })

    (expected, damaged) =
      ("note damaged {names}\n{items.join("\n")}\n", read_file_bytes("car/state"))
    expect run_command("report car") == CommandResult { stdout: expected }
    expect read_file_bytes("car/state") == damaged

    ran = run_command("run car", input: `{"odometer": 48300}`)
    expect ran.exit_code == 0 and ran.stdout.starts_with("{expected}ready\nsaved odometer=48300 (")
    later = run_command("report car").stdout
    expect later.lines()[0].starts_with("current odometer") and later.lines()[0].ends_with(" 48300")
    expect later.lines()[1..].join("\n") == items[1..].join("\n")
  })
}

test "a bad byte in the odometer's group or the list of items is an error, and changes nothing" {
  run_as_written()
  with_car(() => {
    _ = report_before_damaging(each("12345", "48200", "trip_fuel"))
    expect_failure(each("report car", "run car"), ["the saved state is damaged"])
  })
}

// Starts a saver whose three small trial writes, and then its three large ones, are held up.
fn saver_after_trials(small_delay: Duration, large_delay: Duration) -> HostProcess {
  saver = start_command("run car --interval 300ms")
  await_syncs(2)  // for the state's new copy
  set_disk_fault(:slow(small_delay), optional: true)
  watch_until(() => Disk.sync_yielding.calls.count(call => not call.args.whole) >= 3)
  set_disk_fault(:slow(large_delay), optional: true)
  watch_for(saver, "ready\n")
  saver
}

fn save_twenty_readings(saver: HostProcess) {
  for reading in 1..=20 {
    saver.type_text("\{\"odometer\": {reading}}\n")
    await_output(saver, "saved odometer={reading} ")
  }
}

// Warns as soon as a route is acknowledged, and returns what's printed within the window.
fn warning_with_route(saver: HostProcess, letters: Int) -> Text {
  saver.type_text("\{\"route\": \"{"x".repeat(letters)}\"}\n")
  watch_for(saver, "acknowledged 21\n")
  saver.signal(:pwr)
  wait(200ms)
  power_loss()
  story(saver).cut_text("warning\n").1 else panic("it was warned")
}

test "slow trial writes don't cost the route twenty saves later, but a disk that stays slow does" {
  run_as_written()  // With a damaged line, there would be no save to wait for.
  with_car(() => {
    stays_slow = each(false, true)
    saver = saver_after_trials(if stays_slow { 60ms } else { 0s }, 60ms)
    if not stays_slow { set_disk_fault(:ok) }
    save_twenty_readings(saver)
    expect warning_with_route(saver, 1_000_000)
      == if stays_slow {
        "skip route\nfinished without route"
      } else {
        "plan route\nsaved route\nfinished"
      }
  })
}

test "however slow the trial writes were, a route that fits is saved twenty saves later" {
  run_as_written()
  with_car(() => {
    saver = saver_after_trials(each(0s, 60ms, 1s), each(0s, 60ms, 500ms))
    set_disk_fault(:ok)
    save_twenty_readings(saver)
    letters = each(1, 100_000, 1_999_998)
    expect warning_with_route(saver, letters) == "plan route\nsaved route\nfinished"
  })
}
