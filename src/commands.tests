// Helpers for tests that run commands on a simulated machine, with a state in its folder `car`.
import server/scenarios {
  CommandResult, HostProcess, becomes_true, main_host, read_file_bytes, run_command, set_disk_fault,
  start_command, wait, write_file,
}
import ./fixtures { example_items }
import ./main

// Runs a scene on a new machine, once `init` has made a state for the items in items.json.
pub fn with_items(items: [u8], folder: Str = "car", scene: fn()) {
  scenarios.run(main.main, autostart: false, files: [("items.json", items)], () => {
    expect run_command("init {folder} items.json") == CommandResult {}
    scene()
  })
}

pub fn with_car(scene: fn()) { with_items(example_items, scene) }

// Like `with_car`, once each line has been saved by a run of its own.
pub fn with_saved_car(lines: [Text], scene: fn()) {
  run_as_written()  // With a damaged line, the scene wouldn't find its values.
  with_car(() => {
    for line in lines { expect run_command("run car", input: line).exit_code == 0 }
    scene()
  })
}

pub const odometer_item =
  `{"name": "odometer", "size": 16, "importance": 100, "essential": true, "counter": true}`

// The odometer is related to a route of up to 6 MB, and the essential `faults` stand alone.
pub fn with_related_route(scene: fn()) {
  faults = `{"name": "faults", "size": 64, "importance": 90, "essential": true}`
  route = `{"name": "route", "size": 6000000, "importance": 1, "related": ["odometer"]}`
  with_items("[{odometer_item}, {faults}, {route}]", () => {
    slow_syncs_to_15ms()
    scene()
  })
}

pub const odometer_and_faults = `"odometer": 100, "faults": ["P0420"]`

pub fn report() -> List<Text> {
  result = run_command("report car")
  expect result.exit_code == 0
  result.stdout.lines().map(line => Text(line))
}

// The next start's report, without its times or the items that nothing has happened to.
pub fn next_start() -> List<Text> {
  result = run_command("run car")
  expect result.exit_code == 0
  result.stdout.lines().filter_map(line => match line.split(' ').list() {
    ["older", name, "unset"] => "older {name}"
    [status, name, _, value] => "{status} {name}={value.first_bytes(8)}"
    else => none
  })
}

pub fn printed(lines: [Text]) -> CommandResult { CommandResult { stdout: lines.join("\n") + "\n" } }

// Expects the command to change nothing, and to fail with these lines.
pub fn expect_failure(command: Str, lines: [Text]) {
  before = read_file_bytes("car/state")
  stderr = lines.map(line => "dashsave: {line}\n").join("")
  expect run_command(command) == CommandResult { exit_code: 1, stderr }
  expect read_file_bytes("car/state") == before
}

pub fn leave_free(bytes: Int) { main_host().edit_disk(disk => disk.free_bytes = bytes) }

// The simulated disk takes 4 ms by itself.
pub fn slow_syncs_to_15ms() { set_disk_fault(:slow(11ms)) }

pub fn damage(value: Str) {
  var state = read_file_bytes("car/state") else panic("init made it")
  state[state.find_bytes(value) else panic("it was saved")] ^= 1
  write_file("car/state", state)
}

// Looks every 0.4 s, so it may return that long after the text was printed.
pub fn await_output(saver: HostProcess, text: Str) {
  _ = becomes_true(5s, () => saver.stdout().contains(text))
  expect saver.stdout().contains(text)
}

// Unlike `await_output`, this returns within a millisecond of the event.
pub fn watch_until(has_happened: fn() -> Bool) {
  for _ in 0..5000 {
    if has_happened() { break }
    wait(1ms)
  }

  expect has_happened()
}

pub fn watch_for(saver: HostProcess, text: Str) { watch_until(() => saver.stdout().contains(text)) }

pub fn await_syncs(count: Int) {
  goal = Disk.sync_yielding.calls.size + count
  watch_until(() => Disk.sync_yielding.calls.size >= goal)
}

// Starts a saver, and has it acknowledge a line.
pub fn saver_with(line: Str, command: Str = "run car") -> HostProcess {
  saver = start_command(command)
  saver.type_text("{line}\n")
  await_output(saver, "acknowledged 1\n")
  saver
}

// Every group has a change, on a disk whose syncs take 20 ms. The route needs eight of them.
pub fn busy_saver() -> HostProcess {
  set_disk_fault(:slow(20ms))
  route = "7".repeat(1_999_998)
  saver_with(
    `{"radio": 5, "seat": 4, "trip": 2, "fault_codes": 3, "odometer": 1, "route": "` + route + `"}`
  )
}

pub fn line_with_route(members: Str, route_bytes: Int) -> Text {
  "\{{members}, \"route\": \"{"x".repeat(route_bytes)}\"}"
}

// Sends a higher odometer every 5 ms.
pub fn drive(saver: HostProcess, from: Int, to: Int) {
  for reading in from..to {
    saver.type_text("\{\"odometer\": {reading}}\n")
    wait(5ms)
  }
}

// A saver's line without the measured or estimated time that may end it.
pub fn without_time(line: Str) -> Str { line.cut_text(" (").0 }

// What a saver has printed since its first acknowledgment, without the times.
pub fn story(saver: HostProcess) -> Text {
  since = saver.stdout().cut_text("acknowledged 1\n").1 else panic("it was awaited")
  since.lines().map(line => without_time(line)).join("\n")
}

// What each of a saver's confirmed saves held.
pub fn saves(saver: HostProcess) -> List<Text> {
  saver.stdout().lines().filter_map(line => Text(try without_time(line).strip_prefix("saved ")))
}

pub fn number(text: Str) -> Int { text.to_int() else panic("not a number: {text}") }
