// Runs the real main's `forget` on a simulated machine.
import server/scenarios {
  CommandResult, check_all_or_nothing, check_concurrent, kill, main_host, power_loss,
  read_file_bytes, run_command, set_disk_fault, start_command, wait, write_file,
}
import ./commands {
  damage, expect_failure, leave_free, printed, report, saver_with, with_saved_car,
}
import ./fixtures { example_items }
import ./reader { InputKind }

with scenarios, InputKind = fixtures.Pipe {}

const trips: List<Text> = [
  `{"odometer": 48200, "trip": 123, "fault_codes": ["P0420"], `
    + `"seat": "low", "route": "12 Home Street", "radio": "Jazz FM"}`,
  `{"route": "9 Office Park"}`,
]

// The values that the route and the radio have had.
const secrets: List<Text> = ["Home Street", "Office Park", "Jazz FM"]

fn readable_secrets() -> List<Text> {
  files = main_host().edit_disk(disk => disk.files.values())
  secrets.filter(secret => files.any(file => file.contains(secret)))
}

const forget_both = "forget car radio route radio"
const forgot_both: List<Text> = ["forgot route", "forgot radio"]

fn without_both(before: [Text]) -> List<Text> {
  before[..6] + ["current route unset", "current radio unset"]
}

fn left_out(names: [Text]) -> List<Text> {
  names.map(name => "{name} is related and has a value, so it can't be left out")
}

test "forgotten items are unset, with no copy of their values, and it may be repeated" {
  with_saved_car(trips, () => {
    expected = without_both(report())
    expect readable_secrets() == secrets
    for _ in 0..2 {
      expect run_command(forget_both) == printed(forgot_both)
      power_loss()
      expect report() == expected and readable_secrets() == []
    }
  })
}

test "a forgotten item is saved afresh when it's given its old value" {
  with_saved_car(trips, () => {
    before = report()[3]
    expect run_command("forget car fault_codes") == printed(["forgot fault_codes"])
    wait(1s)
    output = run_command("run car", input: `{"fault_codes": ["P0420"]}`).stdout
    expect output.contains("\ncurrent fault_codes unset\n")
    expect output.contains("\nsaved fault_codes (")

    after = report()[3]
    expect after.starts_with("current fault_codes ") and after.ends_with(` ["P0420"]`)
    expect after != before
  })
}

test "an older item is current once it's forgotten, and another stays older" {
  with_saved_car(trips, () => {
    before = report()
    _ = saver_with(`{"radio": "News", "route": "Airport"}`)
    power_loss()
    expect report()[7] == before[7].replace("current", "older")
    expect run_command("forget car radio") == printed(["forgot radio"])
    expect report() == before[..6] + [before[6].replace("current", "older"), "current radio unset"]
  })
}

test "nothing is forgotten with an unknown name, or with no names" {
  with_saved_car(trips, () => {
    expect_failure("forget car route phone", ["there's no item named phone"])
    result = run_command("forget car")
    expect result.exit_code == 2 and result.stdout == ""
  })
}

test "the odometer can't be wound back by forgetting it, or the trip that's related to it" {
  with_saved_car(trips, () => {
    expect_failure("forget car route odometer", [
      `"odometer" is a counter with a value, and can't be forgotten`,
    ])

    expect_failure("forget car trip", left_out(["odometer"]))
    expect run_command("run car", input: `{"odometer": 48199}`).stdout
      .contains("\nrefused 1 \"odometer\" can't go down\n")
  })
}

test "forgetting fails wherever a report would" {
  with_saved_car(trips, () => {
    expect_failure("forget van route", [`"van/": no such file or folder`])
    write_file("van/other", "")
    expect_failure("forget van route", [`"van/state": no such file or folder`])

    saver = saver_with("\{}")
    busy = run_command("report car").stderr.trim_prefix("dashsave: ").trim()
    expect busy.contains("busy")
    expect_failure("forget car route", [busy])
    saver.close_input()
    expect saver.wait_for_exit(5s) == 0

    damage("48200")
    expect_failure("forget car route", ["the saved state is damaged"])
  })
}

test "a damaged radio is noted once, and stays older unless it's forgotten too" {
  with_saved_car(trips, () => {
    before = report()
    damage("Jazz")
    expect run_command("forget car route") == printed(["note damaged radio", "forgot route"])
    expect report() == before[..6] + ["current route unset", "older radio unset"]
    expect run_command("forget car radio") == printed(["forgot radio"])
    expect report() == without_both(before)
  })
}

// The list, two indexes, and two places for the route and for each of seven small items.
const file_bytes = (3 + 2 * 489 + 2 * 7) * 4096

test "forgetting needs as much free space as the file takes" {
  with_saved_car(trips, () => {
    leave_free(each(0, file_bytes - 1))
    expect_failure(forget_both, [`"car/state": the disk is full`])
    leave_free(file_bytes)
    expect run_command(forget_both) == printed(forgot_both)
  })
}

fn files_in_car() -> List<Text> {
  main_host().edit_disk(disk => disk.files.keys()).filter(path => path.starts_with("car/")).sorted()
}

// Kills an update midway, and returns the path of the copy that it leaves.
fn leave_unfinished_copy() -> Text {
  set_disk_fault(:slow(1s))
  _update = start_command("update car items.json")
  wait(500ms)
  kill()
  set_disk_fault(:ok)
  [unfinished, "car/state"] = files_in_car() else panic("the update was syncing its copy")
  unfinished
}

fn copy_state_to(path: Str) {
  write_file(path, read_file_bytes("car/state") else panic("init made it"))
}

test "the copies that unfinished saves left are removed, which frees their space" {
  with_saved_car(trips, () => {
    unfinished = leave_unfinished_copy()

    // A save takes this name while another, such as a mistaken init, has the usual one.
    if each(false, true) { copy_state_to(unfinished.replace(".saving~", "-2.saving~")) }
    before = files_in_car()
    expect run_command("forget car phone").exit_code == 1 and files_in_car() == before

    leave_free(0)
    expect run_command("forget car route") == printed(["forgot route"])
    power_loss()
    expect files_in_car() == ["car/state"] and readable_secrets() == ["Jazz FM"]
  })
}

test "nothing is forgotten if an unfinished copy can't be removed" {
  with_saved_car(trips, () => {
    unfinished = leave_unfinished_copy()
    main_host().edit_disk(disk => disk.denied = [unfinished])
    expect_failure("forget car route", ["\"{unfinished}\": access is denied"])
  })
}

test "nothing is forgotten while the folder has a backup, even one from before an update" {
  with_saved_car(trips, () => {
    copy_state_to("car/backup")
    if each(false, true) {
      write_file("new.json", example_items.replace("2000000", "99"))
      expect run_command("update car new.json").exit_code == 0
    }

    expect_failure("forget car route", [
      `a backup would keep the values, so move it away first. The state files are "backup, state"`,
    ])

    expect files_in_car() == ["car/backup", "car/state"]
  })
}

test "other files in the folder are left alone" {
  with_saved_car(trips, () => {
    write_file("car/items.json", example_items)
    write_file("car/.state.notes", "")
    write_file("car/zeros", List.filled(99, u8(0)))
    write_file("car/manuals/radio", "Press the button.")
    before = files_in_car()
    expect run_command(forget_both) == printed(forgot_both) and files_in_car() == before
  })
}

test "wherever forgetting is killed, loses power or meets a failing disk, it's all or nothing" {
  with_saved_car(trips, () => check_all_or_nothing(forget_both, reads: ["report car"]))
}

test "whatever fails, no cut brings a value back once `forgot` is printed" {
  with_saved_car(trips, () => {
    before = report()
    copy_state_to(leave_unfinished_copy().replace(".saving~", "-2.saving~"))
    var output = ""
    simulate(() => output = run_command(forget_both).stdout)
    if output == "" {
      expect [before, without_both(before)].has(report())
      expect run_command(forget_both) == printed(forgot_both)
    }

    power_loss()
    expect report() == without_both(before) and readable_secrets() == []
  })
}

test "forgetting takes turns with a report, an update or another forget" {
  with_saved_car(trips, () => {
    other = each("report car", "update car items.json", "forget car seat")
    check_concurrent(forget_both, other, reads: ["report car"], busy: ["busy"])
  })
}

test "a saver that starts during a forget waits for it, and its odometer is kept" {
  with_saved_car(trips, () => {
    expected = without_both(report())
    set_disk_fault(:slow(200ms))
    forgetting = start_command(forget_both)
    wait(each(100ms, 300ms))
    expect forgetting.stdout() == ""
    expect run_command("run car", input: `{"odometer": 48300}`).exit_code == 0
    expect forgetting.wait_for_exit(5s) == 0
    power_loss()
    expect report()[0].ends_with(" 48300") and report()[1..] == expected[1..]
    expect readable_secrets() == []
  })
}

test "the seat isn't forgotten without the mirrors" {
  with_saved_car(trips, () => {
    expect run_command("run car", input: `{"seat": "low", "mirrors": "down"}`).exit_code == 0
    before = report()
    expect_failure(each("forget car seat", "forget car seat radio"), left_out(["mirrors"]))

    _ = saver_with(`{"seat": "high", "mirrors": "up"}`)
    power_loss()
    expect report()[5] == before[5].replace("current", "older")
    expect_failure("forget car seat radio", left_out(["mirrors"]))

    expect run_command("forget car mirrors seat") == printed(["forgot seat", "forgot mirrors"])
    expect report() == before[..4] + ["current seat unset", "current mirrors unset"] + before[6..]
  })
}

test "each relative with a value is named, even through a chain, and one without is no obstacle" {
  with_saved_car(trips, () => {
    expect run_command("run car", input: `{"trip_fuel": 9}`).exit_code == 0
    expect_failure("forget car trip_fuel", left_out(["odometer", "trip"]))
    expect_failure("forget car trip trip_fuel", left_out(["odometer"]))
    expect_failure("forget car trip trip_fuel odometer", [
      `"odometer" is a counter with a value, and can't be forgotten`,
    ])

    expect run_command("forget car seat") == printed(["forgot seat"])
  })
}
