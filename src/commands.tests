// Helpers for tests that run commands on a simulated machine, with a state in its folder `car`.
import server/scenarios {
  CommandResult, HostProcess, becomes_true, main_host, read_file_bytes, run_command, start_command,
  wait, write_file,
}
import ./fixtures { example_items }
import ./main

// Runs a scene on a new machine, once `init` has made a state for the items in items.json.
pub fn with_items(items: [u8], folder: Str = "car", scene: fn()) {
  scenarios.run(main.main, autostart: false, files: [("items.json", items)], () => {
    expect run_command("init {folder} items.json") == CommandResult {}
    scene()
  })
}

pub fn with_car(scene: fn()) { with_items(example_items, scene) }

// Like `with_car`, once each line has been saved by a run of its own.
pub fn with_saved_car(lines: [Text], scene: fn()) {
  run_as_written()  // With a damaged line, the scene wouldn't find its values.
  with_car(() => {
    for line in lines { expect run_command("run car", input: line).exit_code == 0 }
    scene()
  })
}

pub fn report() -> List<Text> {
  result = run_command("report car")
  expect result.exit_code == 0
  result.stdout.lines().map(line => Text(line))
}

pub fn printed(lines: [Text]) -> CommandResult { CommandResult { stdout: lines.join("\n") + "\n" } }

// Expects the command to change nothing, and to fail with these lines.
pub fn expect_failure(command: Str, lines: [Text]) {
  before = read_file_bytes("car/state")
  stderr = lines.map(line => "dashsave: {line}\n").join("")
  expect run_command(command) == CommandResult { exit_code: 1, stderr }
  expect read_file_bytes("car/state") == before
}

pub fn leave_free(bytes: Int) { main_host().edit_disk(disk => disk.free_bytes = bytes) }

pub fn damage(value: Str) {
  var state = read_file_bytes("car/state") else panic("init made it")
  state[state.find_bytes(value) else panic("it was saved")] ^= 1
  write_file("car/state", state)
}

pub fn await_output(saver: HostProcess, text: Str) {
  _ = becomes_true(5s, () => saver.stdout().contains(text))
  expect saver.stdout().contains(text)
}

// Starts a saver, and has it acknowledge a line.
pub fn saver_with(line: Str, command: Str = "run car") -> HostProcess {
  saver = start_command(command)
  saver.type_text("{line}\n")
  await_output(saver, "acknowledged 1\n")
  saver
}

// Sends a higher odometer every 5 ms.
pub fn drive(saver: HostProcess, from: Int, to: Int) {
  for reading in from..to {
    saver.type_text("\{\"odometer\": {reading}}\n")
    wait(5ms)
  }
}

// A saver's line without the measured or estimated time that may end it.
pub fn without_time(line: Str) -> Str { line.cut_text(" (").0 }

// What each of a saver's confirmed saves held.
pub fn saves(saver: HostProcess) -> List<Text> {
  saver.stdout().lines().filter_map(line => Text(try without_time(line).strip_prefix("saved ")))
}

pub fn number(text: Str) -> Int { text.to_int() else panic("not a number: {text}") }
