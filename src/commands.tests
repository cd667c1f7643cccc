// Helpers for tests that run commands on a simulated machine, with a state in its folder `car`.
import server/scenarios {
  CommandResult, HostProcess, becomes_true, main_host, read_file_bytes, run_command, start_command,
  write_file,
}
import ./fixtures { example_items }
import ./main

// Runs a scene on a new machine, once `init` has made a state for the items in items.json.
pub fn with_items(items: [u8], folder: Str = "car", scene: fn()) {
  scenarios.run(main.main, autostart: false, files: [("items.json", items)], () => {
    expect run_command("init {folder} items.json") == CommandResult {}
    scene()
  })
}

pub fn with_car(scene: fn()) { with_items(example_items, scene) }

// Like `with_car`, once each line has been saved by a run of its own.
pub fn with_saved_car(lines: [Text], scene: fn()) {
  run_as_written()  // With a damaged line, the scene wouldn't find its values.
  with_car(() => {
    for line in lines { expect run_command("run car", input: line).exit_code == 0 }
    scene()
  })
}

pub fn report() -> List<Text> {
  result = run_command("report car")
  expect result.exit_code == 0
  result.stdout.lines().map(line => Text(line))
}

pub fn printed(lines: [Text]) -> CommandResult { CommandResult { stdout: lines.join("\n") + "\n" } }

// Expects the command to change nothing, and to fail with these lines.
pub fn expect_failure(command: Str, lines: [Text]) {
  before = read_file_bytes("car/state")
  stderr = lines.map(line => "dashsave: {line}\n").join("")
  expect run_command(command) == CommandResult { exit_code: 1, stderr }
  expect read_file_bytes("car/state") == before
}

pub fn leave_free(bytes: Int) { main_host().edit_disk(disk => disk.free_bytes = bytes) }

pub fn saver_with(line: Str) -> HostProcess {
  saver = start_command("run car")
  saver.type_text("{line}\n")
  expect becomes_true(5s, () => saver.stdout().contains("acknowledged 1\n"))
  saver
}

pub fn damage(value: Str) {
  var state = read_file_bytes("car/state") else panic("init made it")
  state[state.find_bytes(value) else panic("it was saved")] ^= 1
  write_file("car/state", state)
}
