// Tries the real main's command line, `init` and `report` on a simulated machine. The saver's tests
// are in run_*.tests, with a file for each subject.
import server/scenarios { CommandResult, read_file_bytes, run_command, write_file }
import ./commands { expect_failure, printed, report, with_car, with_items }
import ./fixtures { example_items }
import ./reader { InputKind }

with scenarios, InputKind = fixtures.Pipe {}

test "a new state has every item unset" {
  with_car(() => {
    expect run_command("report car").stdout == """
      current odometer unset
      current trip unset
      current trip_fuel unset
      current fault_codes unset
      current seat unset
      current mirrors unset
      current route unset
      current radio unset

      """
  })
}

test "a state is never replaced, and one that's missing or damaged is an error" {
  with_car(() => {
    expect_failure("init car items.json", [`"car/state": it already exists`])
    expect_failure("report van", [`"van/": no such file or folder`])
    write_file("car/state", "")
    expect_failure("report car", ["the saved state is damaged"])
  })
}

test "a mistake in the items is explained" {
  with_car(() => {
    write_file("bad.json", `[{"name": "odometer", "size": 9, "importance": 1}]`)
    expect_failure("init van bad.json", ["the odometer has to be a counter"])
  })
}

test "a time that isn't more than 0 is a wrong command line, and changes nothing" {
  with_car(() => {
    before = read_file_bytes("car/state")
    (option, value) = each(("--window", "0ms"), ("--interval", "0s"), ("--window", "fast"))
    result = run_command("run car {option} {value}", input: `{"odometer": 1}`)
    expect result.exit_code == 2 and result.stdout == ""
    expect result.stderr.lines()[0].contains(option)
    expect read_file_bytes("car/state") == before
  })
}

test "a state may have no items, and be given some later" {
  with_items("[]", () => {
    expect run_command("report car") == CommandResult {}
    expect run_command("run car", input: `{"radio": 1}`)
      == printed(["ready", "refused 1 there's no item named radio", "acknowledged 1"])

    write_file("new.json", example_items)
    names = "odometer trip trip_fuel fault_codes seat mirrors route radio".split(' ').list()
    expect run_command("update car new.json")
      == printed(names.map(name => "added {name}") + ["updated"])
    expect report() == names.map(name => "current {name} unset")
  })
}
