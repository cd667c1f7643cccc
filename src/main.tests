// These tests run the real main on a simulated machine.
import server/scenarios {
  CommandResult, HostProcess, power_loss, read_file_bytes, run_command, set_disk_fault,
  start_command, wait, write_file,
}
import ./commands {
  await_output, await_syncs, damage, expect_failure, next_start, report, saver_with, story,
  watch_for, watch_until, with_car,
}
import ./fixtures
import ./source { InputKind }

with scenarios, InputKind = fixtures.Pipe {}

test "a new state has every item unset" {
  with_car(() => {
    expect run_command("report car").stdout == """
      current odometer unset
      current trip unset
      current trip_fuel unset
      current fault_codes unset
      current seat unset
      current mirrors unset
      current route unset
      current radio unset

      """
  })
}

test "a state is never replaced, and one that's missing or damaged is an error" {
  with_car(() => {
    expect_failure("init car items.json", [`"car/state": it already exists`])
    expect_failure("report van", [`"van/": no such file or folder`])
    write_file("car/state", "")
    expect_failure("report car", ["the saved state is damaged"])
  })
}

test "a mistake in the items is explained" {
  with_car(() => {
    write_file("bad.json", `[{"name": "odometer", "size": 9, "importance": 1}]`)
    expect_failure("init van bad.json", ["the odometer has to be a counter"])
  })
}

test "a warning goes by the latest saves, small or large, and not by the trial writes" {
  with_car(() => {
    (name, length) = each(("radio", 1), ("route", 200_000))
    saver = saver_with("\{}", "run car --window 50ms --interval 1s")
    has_slowed = each(false, true)
    if has_slowed { set_disk_fault(:slow(60ms)) }
    wait(500ms)
    for version in 1..=4 {
      saver.type_text("\{\"{name}\": \"{"{version}".repeat(length)}\"}\n")
      wait(if version < 4 { 1s } else { 100ms })
    }

    saver.signal(:pwr)
    wait(50ms)
    expect story(saver).ends_with(if has_slowed { "finished without {name}" } else { "finished" })
    power_loss()
  })
}

test "a lost odometer stays older until an accepted line gives it a value" {
  with_car(() => {
    expect run_command("run car", input: `{"odometer": 100}`).exit_code == 0
    current = report()[0]
    expect current.starts_with("current odometer ") and current.ends_with(" 100")
    older = current.replace("current", "older")
    _ = saver_with(`{"odometer": 130}`)
    power_loss()

    idle = start_command("run car")
    await_output(idle, "ready\n")
    wait(1s)
    power_loss()
    expect idle.stdout().starts_with(older)
    expect report()[0] == older

    warned = saver_with(`{"radio": 1}`)
    warned.signal(:pwr)
    await_output(warned, "finished")
    warned.close_input()
    expect warned.wait_for_exit(5s) == 0
    expect warned.stdout().starts_with(older)
    expect story(warned) == "warning\nplan radio\nsaved radio\nfinished"
    expect report()[0] == older

    refused = run_command("run car", input: each(`{"odometer": 99}`, `{"odometer": 100, "x": 1}`))
    expect refused.exit_code == 0 and refused.stdout.contains("refused 1")
    expect report()[0] == older

    repeated = saver_with(`{"odometer": 100}`)
    wait(each(0s, 31s))
    power_loss()
    expect repeated.stdout().ends_with("ready\nacknowledged 1\n")
    expect report()[0] == current
  })
}

test "a lost item stays older when one that's related to it is saved" {
  with_car(() => {
    expect run_command("run car", input: `{"seat": 1, "mirrors": 2}`).exit_code == 0
    _ = saver_with(`{"seat": 5, "mirrors": 6}`)
    power_loss()
    expect run_command("run car", input: `{"seat": 3}`).exit_code == 0
    expect next_start() == ["current seat=3", "older mirrors=2"]
  })
}

// Saves five items, starts once more, and changes a byte of one value. Returns the earlier report.
fn report_before_damaging(value: Str) -> Text {
  line = `{"odometer": 48200, "trip": 12345, "seat": "low", "mirrors": "wide", "radio": "Jazz FM"}`
  for input in [line, ""] { expect run_command("run car", input: input).exit_code == 0 }
  earlier = run_command("report car").stdout
  damage(value)
  earlier
}

test "a bad byte in the radio or the seat costs only that group, and is noted until a run starts" {
  run_as_written()  // With a damaged line, there would be no value to find.
  with_car(() => {
    (value, names) = each(("Jazz", "radio"), ("low", "seat mirrors"))
    earlier = report_before_damaging(value).lines()
    expect earlier.count(line => line.starts_with("current") and not line.ends_with("unset")) == 5
    items = earlier.map(line => {
      name = line.split(' ').list()[1]
      if names.split(' ').has(name) { "older {name} unset" } else { "{line}" }
    })

    (expected, damaged) =
      ("note damaged {names}\n{items.join("\n")}\n", read_file_bytes("car/state"))
    expect run_command("report car") == CommandResult { stdout: expected }
    expect read_file_bytes("car/state") == damaged

    ran = run_command("run car", input: `{"odometer": 48300}`)
    expect ran.exit_code == 0 and ran.stdout.starts_with("{expected}ready\nsaved odometer=48300 (")
    later = run_command("report car").stdout
    expect later.lines()[0].starts_with("current odometer") and later.lines()[0].ends_with(" 48300")
    expect later.lines()[1..].join("\n") == items[1..].join("\n")
  })
}

test "a bad byte in the odometer's group or the list of items is an error, and changes nothing" {
  run_as_written()
  with_car(() => {
    _ = report_before_damaging(each("12345", "48200", "trip_fuel"))
    expect_failure(each("report car", "run car"), ["the saved state is damaged"])
  })
}

// Starts a saver whose three small trial writes, and then its three large ones, are held up.
fn saver_after_trials(small_delay: Duration, large_delay: Duration) -> HostProcess {
  saver = start_command("run car --interval 300ms")
  await_syncs(2)  // for the state's new copy
  set_disk_fault(:slow(small_delay), optional: true)
  watch_until(() => Disk.sync_yielding.calls.count(call => not call.args.whole) >= 3)
  set_disk_fault(:slow(large_delay), optional: true)
  watch_for(saver, "ready\n")
  saver
}

fn save_twenty_readings(saver: HostProcess) {
  for reading in 1..=20 {
    saver.type_text("\{\"odometer\": {reading}}\n")
    await_output(saver, "saved odometer={reading} ")
  }
}

// Warns as soon as a route is acknowledged, and returns what's printed within the window.
fn warning_with_route(saver: HostProcess, letters: Int) -> Text {
  saver.type_text("\{\"route\": \"{"x".repeat(letters)}\"}\n")
  watch_for(saver, "acknowledged 21\n")
  saver.signal(:pwr)
  wait(200ms)
  power_loss()
  story(saver).cut_text("warning\n").1 else panic("it was warned")
}

test "slow trial writes don't cost the route twenty saves later, but a disk that stays slow does" {
  run_as_written()  // With a damaged line, there would be no save to wait for.
  with_car(() => {
    stays_slow = each(false, true)
    saver = saver_after_trials(if stays_slow { 60ms } else { 0s }, 60ms)
    if not stays_slow { set_disk_fault(:ok) }
    save_twenty_readings(saver)
    expect warning_with_route(saver, 1_000_000)
      == if stays_slow {
        "skip route\nfinished without route"
      } else {
        "plan route\nsaved route\nfinished"
      }
  })
}

test "however slow the trial writes were, a route that fits is saved twenty saves later" {
  run_as_written()
  with_car(() => {
    saver = saver_after_trials(each(0s, 60ms, 1s), each(0s, 60ms, 500ms))
    set_disk_fault(:ok)
    save_twenty_readings(saver)
    letters = each(1, 100_000, 1_999_998)
    expect warning_with_route(saver, letters) == "plan route\nsaved route\nfinished"
  })
}
