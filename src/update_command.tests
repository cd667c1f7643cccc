// Runs the real main's updates on a simulated machine, with changes to the example's list.
import json
import server/scenarios {
  CommandResult, check_all_or_nothing, check_concurrent, kill, set_disk_fault, main_host,
  power_loss, run_command, start_command, wait, write_file,
}
import ./catalog { Capacity, Listed, Name }
import ./commands {
  damage, expect_failure, leave_free, printed, report, saver_with, saves, with_saved_car,
}
import ./fixtures { example_items, listed }
import ./reader { InputKind }

with scenarios, InputKind = fixtures.Pipe {}

const trips: List<Text> = [
  `{"odometer": 48200, "trip": 123, "trip_fuel": 9, `
    + `"seat": "low", "mirrors": "wide", "radio": "Jazz FM"}`,
]

type NewList { items: List<Listed> }

fn example() -> NewList { NewList { items: catalog.parse_list(example_items) } }

fn NewList.changing(take self, name: Str, change: fn(edit Listed)) -> NewList {
  at = @items.find_where(each => each.item().name == name) else panic("{name} is listed")
  change(edit @items[at])
  self
}

fn NewList.sized(take self, name: Str, size: Capacity) -> NewList {
  @changing(name, each => each.fields.value.size = size)
}

fn NewList.counting(take self, name: Str) -> NewList {
  @changing(name, each => each.fields.value.counter = true)
}

fn NewList.relating(take self, name: Str, related: [Name]) -> NewList {
  @changing(name, each => each.fields.value.related = related)
}

fn NewList.renaming(take self, was: Name, name: Name) -> NewList {
  @changing(was, each => {
    each.fields.value.name = name
    each.was = was
  })
}

fn NewList.without(self, name: Str) -> NewList {
  NewList { items: @items.filter(each => each.item().name != name) }
}

fn NewList.adding(self, item: Listed) -> NewList { NewList { items: @items + [item] } }

fn NewList.write(self) { write_file("new.json", json.encode(@items)) }

fn expect_failure_dry_or_not(command: Str, lines: [Text]) {
  for flag in [" --dry-run", ""] { expect_failure(command + flag, lines) }
}

fn NewList.expect_refusal(self, reasons: [Text]) {
  @write()
  expect_failure_dry_or_not(
    "update car new.json",
    reasons + ["the update is refused, and --allow-loss would help"],
  )
}

fn NewList.expect_refusal_for_odometer(self, outcome: Str) {
  @write()
  expect_failure_dry_or_not("update car new.json --allow-loss", [
    "odometer is a counter with a value, and would be {outcome}",
    "the update is refused, and --allow-loss wouldn't help",
  ])
}

// Expects the update to keep all of the example's items but these, which need --allow-loss.
fn NewList.expect_update(self, cleared: [Name] = []) {
  var expected = report(), lines = List<Text>()
  for at, item in catalog.items_of(@items) {
    if cleared.has(item.name) { expected[at] = "older {item.name} unset" }
    lines.push(if cleared.has(item.name) { "cleared {item.name}" } else { "kept {item.name}" })
  }

  @write()
  flag = if cleared.is_empty() { "" } else { " --allow-loss" }
  expect run_command("update car new.json{flag} --dry-run") == printed(lines)
  expect run_command("update car new.json{flag}") == printed(lines + ["updated"])
  expect report() == expected
}

fn with_station() -> NewList {
  example().without("route").renaming("radio", "station").adding(listed("climate", 16))
}

const first_six_kept: List<Text> = [
  "kept odometer", "kept trip", "kept trip_fuel", "kept fault_codes", "kept seat", "kept mirrors",
]

const station_lines = first_six_kept + ["renamed radio station", "added climate", "dropped route"]

// What the report should be once the list is `with_station`.
fn station_report(before: [Text]) -> List<Text> {
  before[..6] + [before[7].replace(" radio ", " station "), "current climate unset"]
}

test "an update keeps, renames, adds and drops items, and may be repeated" {
  with_saved_car(trips, () => {
    before = report()
    expect before[7].starts_with("current radio ") and before[7].ends_with(` "Jazz FM"`)
    with_station().write()
    expect run_command("update car new.json") == printed(station_lines + ["updated"])
    power_loss()
    expect report() == station_report(before)

    input = [`{"climate": 21}`, `{"radio": 1}`, `{"odometer": 48199}`].join("\n")
    output = run_command("run car", input: input).stdout
    expect output.contains("\nsaved climate (")
    expect output.contains("\nrefused 2 there's no item named radio\n")
    expect output.contains("\nrefused 3 \"odometer\" can't go down\n")

    driven = report()
    expect run_command("update car new.json")
      == printed(first_six_kept + ["kept station", "kept climate", "updated"])
    expect report() == driven
  })
}

test "a dry run says the same, changes nothing and needs no free space" {
  with_saved_car(trips, () => {
    with_station().write()
    leave_free(0)
    before = main_host().edit_disk(disk => (copy disk.files, disk.changes_tried))
    expect run_command("update car new.json --dry-run") == printed(station_lines)
    expect main_host().edit_disk(disk => (copy disk.files, disk.changes_tried)) == before
  })
}

test "a list that would take the radio over twice is invalid, for update and init alike" {
  with_saved_car(trips, () => {
    (list, message) = each(
      (
        with_station().adding(listed("radio")),
        "\"radio\" is given as a `was`, but is still an item",
      ),
      (
        with_station().changing("climate", each => each.was = "radio"),
        "two items have radio as their `was`",
      ),
    )

    list.write()
    expect_failure(each("update car new.json", "init van new.json"), [message])
  })
}

test "mirrors that no longer fit are cleared with their new group, but only if that's allowed" {
  with_saved_car(trips, () => {
    example().sized("mirrors", 6).expect_update()

    small = example().sized("mirrors", 5)
    why = "would be cleared with its group: the value is larger than the size of mirrors"
    small.expect_refusal(["seat has a value, and {why}", "mirrors has a value, and {why}"])
    if each(true, false) {
      small.expect_update(cleared: ["seat", "mirrors"])
    } else {
      small.relating("seat", []).expect_update(cleared: ["mirrors"])
    }
  })
}

test "a radio that has a value is dropped only if that's allowed" {
  with_saved_car(trips, () => {
    before = report()
    example().without("radio").expect_refusal(["radio has a value, and would be dropped"])
    expect run_command("update car new.json --allow-loss")
      == printed(first_six_kept + ["kept route", "dropped radio", "updated"])
    expect report() == before[..7]
  })
}

test "nothing allows the odometer to be dropped, cleared or renamed" {
  with_saved_car(trips, () => {
    too_large = "cleared with its group: the value is larger than the size of"
    apart = example().relating("trip", ["trip_fuel"])
    apart.without("odometer").expect_refusal_for_odometer("dropped")
    example().sized("odometer", 4).expect_refusal_for_odometer("{too_large} odometer")
    example().sized("trip", 2).expect_refusal_for_odometer("{too_large} trip")
    example()
      .renaming("odometer", "mileage")
      .relating("trip", ["mileage", "trip_fuel"])
      .expect_refusal_for_odometer("renamed")

    apart.sized("trip", 2).expect_update(cleared: ["trip", "trip_fuel"])
  })
}

test "an item that becomes a counter keeps a whole number, and loses any other value" {
  with_saved_car(trips, () => {
    if each(true, false) {
      example().counting("trip").expect_update()
      expect run_command("run car", input: `{"trip": 122}`).stdout
        .contains("\nrefused 1 \"trip\" can't go down\n")
    } else {
      why = `would be cleared with its group: "radio" takes a whole number from 0 up`
      example().counting("radio").expect_refusal(["radio has a value, and {why}"])
      example().counting("radio").expect_update(cleared: ["radio"])
    }
  })
}

test "current items may be joined" {
  with_saved_car(trips, () => example().relating("radio", [each("seat", "trip")]).expect_update())
}

test "an older radio stays older, and can't join another group without clearing it" {
  with_saved_car(trips, () => {
    radio = report()[7]
    _ = saver_with(`{"radio": "News"}`)
    power_loss()
    example().sized("radio", 9000).expect_update()
    expect report()[7] == radio.replace("current", "older")

    why = "cleared with its group: \"radio\" is older, "
      + "and may not be from the same moment as its new group"
    example().relating("radio", ["trip"]).expect_refusal_for_odometer(why)

    joined = example().relating("radio", ["seat"])
    group: List<Name> = ["seat", "mirrors", "radio"]
    joined.expect_refusal(group.map(name => "{name} has a value, and would be {why}"))
    joined.expect_update(cleared: group)
  })
}

test "the new order, size, importance and flags apply to the next run" {
  with_saved_car(trips, () => {
    before = report()
    radio =
      catalog.parse_list(`[{"name": "radio", "size": 10000, "importance": 200, "essential": true}]`)

    NewList { items: radio + example().without("radio").items }.write()
    expect run_command("update car new.json").exit_code == 0
    expect report() == before[7..] + before[..7]

    letters = json.quote("x".repeat(9000))
    saver = saver_with("\{\"odometer\": 48300, \"radio\": {letters}}")
    saver.signal(:pwr)
    wait(200ms)
    power_loss()
    expect saves(saver) == ["radio", "odometer=48300"]

    after = report()
    expect after.all(line => line.starts_with("current ")) and after[2..] == before[1..7]
    expect after[0].ends_with(" {letters}") and after[1].ends_with(" 48300")
  })
}

test "a damaged radio is noted as a report notes it, and is no loss" {
  with_saved_car(trips, () => {
    var expected = station_report(report())
    expected[6] = "older station unset"

    // The radio was saved last, so until the next start, damage to it looks like a torn write.
    has_restarted = each(true, false)
    if has_restarted { expect run_command("run car").exit_code == 0 }
    damage("Jazz")
    note: Text = if has_restarted {
      "note damaged radio"
    } else {
      "note an unfinished or damaged write was passed over"
    }

    expect report()[0] == note
    with_station().write()
    expect run_command("update car new.json") == printed([note] + station_lines + ["updated"])
    expect report() == expected
  })
}

test "an update fails wherever a report would" {
  with_saved_car(trips, () => {
    with_station().write()
    expect_failure_dry_or_not("update van new.json", [`"van/": no such file or folder`])
    write_file("van/other", "")
    expect_failure_dry_or_not("update van new.json", [`"van/state": no such file or folder`])

    saver = saver_with("\{}")
    busy = run_command("report car").stderr.trim_prefix("dashsave: ").trim()
    expect busy.contains("busy")
    expect_failure_dry_or_not("update car new.json", [busy])
    saver.close_input()
    expect saver.wait_for_exit(5s) == 0

    damage("123")
    expect_failure_dry_or_not("update car new.json --allow-loss", ["the saved state is damaged"])
  })
}

// The list, two indexes and two places for each of eight small items.
const station_file_bytes = (3 + 2 * 8) * 4096

test "an update needs as much free space as the new file takes" {
  with_saved_car(trips, () => {
    with_station().write()
    leave_free(each(0, station_file_bytes - 1))
    expect_failure("update car new.json", [`"car/state": the disk is full`])
    leave_free(station_file_bytes)
    expect run_command("update car new.json").exit_code == 0
  })
}

test "wherever an update is killed, loses power or meets a failing disk, it's all or nothing" {
  with_saved_car(trips, () => {
    with_station().write()
    check_all_or_nothing("update car new.json", reads: ["report car"])
  })
}

test "the copy that an unfinished update leaves doesn't take the space for the next" {
  with_saved_car(trips, () => {
    before = report()
    with_station().write()
    leave_free(station_file_bytes)
    set_disk_fault(:slow(1s))
    unfinished = start_command("update car new.json")
    wait(500ms)
    kill()
    expect unfinished.stdout() == "" and report() == before
    expect main_host().edit_disk(disk => disk.free_bytes) == 0
    expect run_command("update car new.json") == printed(station_lines + ["updated"])
  })
}

test "an update takes turns with a report or another update" {
  with_saved_car(trips, () => {
    with_station().write()
    write_file("other.json", json.encode(example().without("radio").items))
    other = each("report car", "update car other.json --allow-loss")
    check_concurrent("update car new.json", other, reads: ["report car"], busy: ["busy"])
  })
}

test "a saver that starts during an update waits for it, and its odometer is kept" {
  with_saved_car(trips, () => {
    expected = station_report(report())
    with_station().write()
    set_disk_fault(:slow(200ms))
    updating = start_command("update car new.json")
    wait(each(100ms, 300ms))
    expect updating.stdout() == ""
    expect run_command("run car", input: `{"odometer": 48300}`).exit_code == 0
    expect updating.wait_for_exit(5s) == 0
    power_loss()
    expect report()[0].ends_with(" 48300") and report()[1..] == expected[1..]
  })
}
