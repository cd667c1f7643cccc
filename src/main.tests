// These tests run the real main on a simulated machine.
import server/scenarios {
  CommandResult, HostProcess, becomes_true, power_loss, run_command, set_disk_fault, start_command,
  wait, write_file,
}
import ./fixtures { example_items }

with scenarios

// Runs a scene on a machine whose folder `car` has a new state for the example's items.
fn with_car(scene: fn()) {
  scenarios.run(main, autostart: false, files: [("items.json", example_items)], () => {
    expect run_command("init car items.json") == CommandResult {}
    scene()
  })
}

fn failure(message: Str) -> CommandResult {
  CommandResult { exit_code: 1, stderr: "dashsave: {message}\n" }
}

fn await_output(saver: HostProcess, text: Str) {
  _ = becomes_true(5s, () => saver.stdout().contains(text))
  expect saver.stdout().contains(text)
}

// Starts a saver, and has it acknowledge a line.
fn saver_with(line: Str) -> HostProcess {
  saver = start_command("run car")
  saver.type_text("{line}\n")
  await_output(saver, "acknowledged 1\n")
  saver
}

// The next start's report, without its times or the items that nothing has happened to.
fn next_start() -> List<Text> {
  result = run_command("run car")
  expect result.exit_code == 0
  result.stdout.lines().filter_map(line => match line.split(' ').list() {
    ["older", name, "unset"] => "older {name}"
    [status, name, _, value] => "{status} {name}={value.first_bytes(8)}"
    else => none
  })
}

test "a new state has every item unset" {
  with_car(() => {
    expect run_command("report car").stdout == """
      current odometer unset
      current trip unset
      current trip_fuel unset
      current fault_codes unset
      current seat unset
      current mirrors unset
      current route unset
      current radio unset

      """
  })
}

test "a state is never replaced, and one that's missing or damaged is an error" {
  with_car(() => {
    expect run_command("init car items.json") == failure(`"car/state": it already exists`)
    expect run_command("report van") == failure(`"van/": no such file or folder`)
    write_file("car/state", "")
    expect run_command("report car") == failure("the saved state is damaged")
  })
}

test "a mistake in the items is explained" {
  with_car(() => {
    write_file("bad.json", `[{"name": "odometer", "size": 9, "importance": 1}]`)
    expect run_command("init van bad.json") == failure("the odometer has to be a counter")
  })
}

test "the end of the input saves everything, and the next start reports it" {
  with_car(() => {
    expect run_command("run car", input: `{"odometer": 12, "radio": "Jazz"}`).exit_code == 0
    power_loss()
    expect next_start() == ["current odometer=12", `current radio="Jazz"`]
    expect run_command("run car", input: `{"odometer": 11}`).stdout
      .ends_with("ready\nrefused 1 \"odometer\" can't go down\nacknowledged 1\n")
  })
}

test "after a cut with no warning, what changed since the routine save is older" {
  with_car(() => {
    saver = saver_with(`{"odometer": 12, "trip": 2, "radio": 1}`)
    wait(30s)
    await_output(saver, "saved odometer=12 trip (")
    saver.type_text(`{"odometer": 13, "seat": 4}` + "\n")
    await_output(saver, "acknowledged 2\n")
    power_loss()
    expect next_start() == ["older odometer=12", "current trip=2", "older seat", "current radio=1"]
  })
}

test "a disk that fails confirms nothing, and the exit code says so" {
  with_car(() => {
    saver = saver_with(`{"odometer": 12}`)
    set_disk_fault(:error)
    saver.close_input()
    expect saver.wait_for_exit(10s) == 1
    expect saver.stdout().count("failed to save odometer=12") == 3
    expect not saver.stdout().contains("saved")
    set_disk_fault(:ok)
  })
}

test "saving goes on when nobody reads the output" {
  with_car(() => {
    saver = saver_with(`{"odometer": 12}`)
    saver.close_output()
    saver.type_text(`{"odometer": 13}` + "\n")
    wait(31s)
    power_loss()
    expect next_start() == ["current odometer=13"]
  })
}

test "a line can't forge a confirmation" {
  with_car(() => {
    output = run_command("run car", input: `{"x\nsaved odometer=9": 1}`).stdout
    expect output.contains("refused 1") and not output.contains("\nsaved")
  })
}
