// Helpers for tests that run commands on a simulated machine, with a state in its folder `car`.
import server/scenarios {
  CommandResult, HostProcess, becomes_true, main_host, read_file_bytes, run_command, start_command,
  write_file,
}

pub fn report() -> List<Text> {
  result = run_command("report car")
  expect result.exit_code == 0
  result.stdout.lines().map(line => Text(line))
}

pub fn printed(lines: [Text]) -> CommandResult { CommandResult { stdout: lines.join("\n") + "\n" } }

// Expects the command to change nothing, and to fail with these lines.
pub fn expect_failure(command: Str, lines: [Text]) {
  before = read_file_bytes("car/state")
  stderr = lines.map(line => "dashsave: {line}\n").join("")
  expect run_command(command) == CommandResult { exit_code: 1, stderr }
  expect read_file_bytes("car/state") == before
}

pub fn leave_free(bytes: Int) { main_host().edit_disk(disk => disk.free_bytes = bytes) }

pub fn saver_with(line: Str) -> HostProcess {
  saver = start_command("run car")
  saver.type_text("{line}\n")
  expect becomes_true(5s, () => saver.stdout().contains("acknowledged 1\n"))
  saver
}

pub fn damage(value: Str) {
  var state = read_file_bytes("car/state") else panic("init made it")
  state[state.find_bytes(value) else panic("it was saved")] ^= 1
  write_file("car/state", state)
}
