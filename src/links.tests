// Reaches one state by several paths, with the real main on a simulated machine.
import file_details
import io
import server/scenarios { HostProcess, run_command, set_disk_fault, start_command, wait }
import ./fixtures { example_items }
import ./main

with scenarios

fn with_state_in(folder: Str, scene: fn()) {
  run_as_written()  // With a damaged line, there would be no reading to look for.
  scenarios.run(main.main, autostart: false, files: [("items.json", example_items)], () => {
    expect run_command("init {folder} items.json").exit_code == 0
    scene()
  })
}

fn link(at: Path, to: Path) {
  file_details.make_symlink(to, at) catch _ { panic("the name is free") }
}

fn confirmed(saver: HostProcess) -> Int {
  readings = saver.stdout()
    .lines()
    .filter_map(line => (try line.strip_prefix("saved odometer=")).cut(' ').0.to_int())
  readings.last() else 0
}

// An odometer that's unset stands at 0.
fn restored(folder: Str) -> Int {
  result = run_command("report {folder}")
  expect result.exit_code == 0
  result.stdout.lines()[0].cut_last(' ').1?.to_int() else 0
}

fn drive(saver: HostProcess, from: Int, to: Int) {
  for reading in from..to {
    saver.type_text("\{\"odometer\": {reading}}\n")
    wait(5ms)
  }
}

test "an update of a linked state's own folder doesn't wind the odometer back" {
  with_state_in("car/v1", () => {
    link("car/state", to: "v1/state")
    saver = start_command("run car --interval 1ms")
    drive(saver, 1, 30)
    updating = start_command("update car/v1 items.json")
    drive(saver, 30, 60)
    saver.close_input()
    expect saver.wait_for_exit(5s) is not none and updating.wait_for_exit(5s) is not none
    expect restored("car/v1") >= confirmed(saver)
  })
}
