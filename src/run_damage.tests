// Changes a byte of a saved state, and gives it to the real `report` and `run`.
import server/scenarios { CommandResult, read_file_bytes, run_command }
import ./commands { damage, expect_failure, with_car }
import ./fixtures
import ./reader { InputKind }

with scenarios, InputKind = fixtures.Pipe {}

// Saves five items, starts once more, and changes a byte of one value. Returns the earlier report.
fn report_before_damaging(value: Str) -> Text {
  line = `{"odometer": 48200, "trip": 12345, "seat": "low", "mirrors": "wide", "radio": "Jazz FM"}`
  for input in [line, ""] { expect run_command("run car", input: input).exit_code == 0 }
  earlier = run_command("report car").stdout
  damage(value)
  earlier
}

test "a bad byte in the radio or the seat costs only that group, and is noted until a run starts" {
  run_as_written()  // With a damaged line, there would be no value to find.
  with_car(() => {
    (value, names) = each(("Jazz", "radio"), ("low", "seat mirrors"))
    earlier = report_before_damaging(value).lines()
    expect earlier.count(line => line.starts_with("current") and not line.ends_with("unset")) == 5
    items = earlier.map(line => {
      name = line.split(' ').list()[1]
      if names.split(' ').has(name) { "older {name} unset" } else { "{line}" }
    })

    (expected, damaged) =
      ("note damaged {names}\n{items.join("\n")}\n", read_file_bytes("car/state"))
    expect run_command("report car") == CommandResult { stdout: expected }
    expect read_file_bytes("car/state") == damaged

    ran = run_command("run car", input: `{"odometer": 48300}`)
    expect ran.exit_code == 0 and ran.stdout.starts_with("{expected}ready\nsaved odometer=48300 (")
    later = run_command("report car").stdout
    expect later.lines()[0].starts_with("current odometer") and later.lines()[0].ends_with(" 48300")
    expect later.lines()[1..].join("\n") == items[1..].join("\n")
  })
}

test "a bad byte in the odometer's group or the list of items is an error, and changes nothing" {
  run_as_written()
  with_car(() => {
    _ = report_before_damaging(each("12345", "48200", "trip_fuel"))
    expect_failure(each("report car", "run car"), ["the saved state is damaged"])
  })
}
