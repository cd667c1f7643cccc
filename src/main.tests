// These tests run the real main on a simulated machine.
import server/scenarios { CommandResult, run_command, write_file }
import ./fixtures { example_items }

with scenarios

// Runs a scene on a machine whose folder `car` has a new state for the example's items.
fn with_car(scene: fn()) {
  scenarios.run(main, autostart: false, files: [("items.json", example_items)], () => {
    expect run_command("init car items.json") == CommandResult {}
    scene()
  })
}

fn failure(message: Str) -> CommandResult {
  CommandResult { exit_code: 1, stderr: "dashsave: {message}\n" }
}

test "a new state has every item unset" {
  with_car(() => {
    expect run_command("report car").stdout == """
      current odometer unset
      current trip unset
      current trip_fuel unset
      current fault_codes unset
      current seat unset
      current mirrors unset
      current route unset
      current radio unset

      """
  })
}

test "a state is never replaced, and one that's missing or damaged is an error" {
  with_car(() => {
    expect run_command("init car items.json") == failure(`"car/state": it already exists`)
    expect run_command("report van") == failure(`"van/": no such file or folder`)
    write_file("car/state", "")
    expect run_command("report car") == failure("the saved state is damaged")
  })
}

test "a mistake in the items is explained" {
  with_car(() => {
    write_file("bad.json", `[{"name": "odometer", "size": 9, "importance": 1}]`)
    expect run_command("init van bad.json") == failure("the odometer has to be a counter")
  })
}
