// Runs the real main's `init` and `report` on a simulated machine. The tests of `run` are in
// run_*.tests, with a file for each subject.
import server/scenarios { run_command, write_file }
import ./commands { expect_failure, with_car }
import ./fixtures
import ./source { InputKind }

with scenarios, InputKind = fixtures.Pipe {}

test "a new state has every item unset" {
  with_car(() => {
    expect run_command("report car").stdout == """
      current odometer unset
      current trip unset
      current trip_fuel unset
      current fault_codes unset
      current seat unset
      current mirrors unset
      current route unset
      current radio unset

      """
  })
}

test "a state is never replaced, and one that's missing or damaged is an error" {
  with_car(() => {
    expect_failure("init car items.json", [`"car/state": it already exists`])
    expect_failure("report van", [`"van/": no such file or folder`])
    write_file("car/state", "")
    expect_failure("report car", ["the saved state is damaged"])
  })
}

test "a mistake in the items is explained" {
  with_car(() => {
    write_file("bad.json", `[{"name": "odometer", "size": 9, "importance": 1}]`)
    expect_failure("init van bad.json", ["the odometer has to be a counter"])
  })
}
