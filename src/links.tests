// Reaches one state by several paths, with the real main on a simulated machine.
import file_details
import io
import server/scenarios {
  HostProcess, read_file_bytes, run_command, start_command, wait, write_file,
}
import ./commands { drive, expect_failure, with_car, with_items }
import ./fixtures { example_items }
import ./reader { InputKind }

with scenarios, InputKind = fixtures.Pipe {}

fn link(at: Path, to: Path) {
  file_details.make_symlink(to, at) catch _ { panic("the name is free") }
}

fn confirmed(saver: HostProcess) -> Int {
  readings = saver.stdout()
    .lines()
    .filter_map(line => (try line.strip_prefix("saved odometer=")).cut(' ').0.to_int())
  readings.last() else 0
}

// An odometer that's unset stands at 0.
fn restored(folder: Str) -> Int {
  result = run_command("report {folder}")
  expect result.exit_code == 0
  result.stdout.lines()[0].cut_last(' ').1?.to_int() else 0
}

test "an update of a linked state's own folder doesn't wind the odometer back" {
  run_as_written()  // With a damaged line, there would be no reading to look for.
  with_items(example_items, folder: "car/v1", () => {
    link("car/state", to: "v1/state")
    saver = start_command("run car --interval 1ms")
    drive(saver, 1, 30)
    updating = start_command("update car/v1 items.json")
    drive(saver, 30, 60)
    saver.close_input()
    expect saver.wait_for_exit(5s) is not none and updating.wait_for_exit(5s) is not none
    expect restored("car/v1") >= confirmed(saver)
  })
}

// `alias` is a link to `car`.
table Folder | path: Str {
  outer      | "car"
  inner      | "car/v1"
  alias      | "alias"
}

type Rival = update | forget | run

fn Rival.command(self, folder: Str) -> Text {
  match self {
    :update => "update {folder} items.json"
    :forget => "forget {folder} radio"
    :run => "run {folder}"
  }
}

// When the state is moved from `car` to `car/v1`, and a link is left in its place.
type Move = not_at_all | before_the_start | while_saving
type Lead = Int where 1 <= it <= 8

fn move_and_link() {
  io.rename("car/state", "car/v1/state") catch _ { panic("init made it") }
  link("car/state", to: "v1/state")
}

test "by whatever paths two commands reach a state, no confirmed odometer is lost" (lead: Lead) {
  set_time_limit(120s)
  run_as_written()
  with_car(() => {
    write_file("car/v1/notes", "")
    link("alias", to: "car")
    move = each(Move.all)
    if move is :before_the_start { move_and_link() }
    saver = start_command("run {each(Folder.all).path} --interval 1ms")
    drive(saver, 1, 2)
    wait(1s)
    if move is :while_saving { move_and_link() }

    drive(saver, 2, 2 + lead)
    rival = start_command(each(Rival.all).command(each(Folder.all).path))
    rival.close_input()
    drive(saver, 10, 25)
    expect rival.wait_for_exit(5s) is some(0 | 1)
    saver.close_input()
    expect saver.wait_for_exit(5s) is some(0 | 1)
    expect restored(if move is :not_at_all { "car" } else { "car/v1" }) >= confirmed(saver)
  })
}

test "every command refuses a linked state, and a saver on its own folder goes on" {
  run_as_written()
  with_items(example_items, folder: "car/v1", () => {
    link("car/state", to: each("v1/state", "nowhere"))
    saver = start_command("run car/v1")
    wait(1s)
    before = read_file_bytes("car/v1/state")
    others: List<Text> = ["report car", "update car items.json --dry-run"]
    for command in Rival.all.map(rival => rival.command("car")) + others {
      expect_failure(command, [`"car/state": it's a symbolic link, which isn't followed`])
    }

    expect_failure("init car items.json", [`"car/state": it already exists`])
    expect read_file_bytes("car/v1/state") == before
    drive(saver, 7, 8)
    saver.close_input()
    expect saver.wait_for_exit(5s) == 0 and restored("car/v1") == 7
    expect run_command("report car/v1").stdout.starts_with("current odometer ")
  })
}

test "a link to the folder works, and shares its lock" {
  run_as_written()
  with_car(() => {
    link("alias", to: "car")
    (ours, theirs) = each(("alias", "car"), ("car", "alias"))
    saver = start_command("run {ours}")
    wait(1s)
    command = each(Rival.all).command(theirs)
    kept_out = run_command(command)
    expect kept_out.exit_code == 1 and kept_out.stderr.contains("busy")
    drive(saver, 7, 8)
    saver.close_input()
    expect saver.wait_for_exit(5s) == 0
    expect run_command(command).exit_code == 0 and restored(theirs) == 7
  })
}
