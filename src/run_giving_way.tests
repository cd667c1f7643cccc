// Checks when the real saver drops a large save that's under way.
import server/scenarios { HostProcess, power_loss, run_command, start_command, wait }
import ./commands {
  await_syncs, busy_saver, line_with_route, next_start, odometer_and_faults, saver_with, saves,
  slow_syncs_to_15ms, story, watch_for, with_car, with_items, with_related_route,
}
import ./fixtures
import ./reader { InputKind }

with scenarios, InputKind = fixtures.Pipe {}

// The warning comes 30 ms into the routine save of the odometer and a 5 MB route.
fn warned_in_routine_save(members: Str, window: Duration) -> HostProcess {
  saver = start_command("run car --window {window} --interval 1s")
  watch_for(saver, "ready\n")
  saver.type_text("{line_with_route(members, 5_000_000)}\n")
  wait(1030ms)
  saver.signal(:pwr)
  saver
}

test "a large routine save gives way to a warning" {
  with_car(() => {
    saver = busy_saver()
    wait(29s)
    for _ in 0..100 {
      if not saver.stdout().contains("saved seat") { wait(20ms) }
    }

    saver.type_text(`{"odometer": 9}` + "\n")
    saver.signal(:pwr)
    wait(70ms)
    power_loss()
    expect saver.stdout().contains("interrupted route")
    expect next_start()[0] == "current odometer=9"
  })
}

test "a large save that fits doesn't give way to the warning that it was planned for" {
  with_car(() => {
    saver = saver_with(`{"route": "` + "7".repeat(600_000) + `"}`)
    saver.signal(:pwr)
    wait(200ms)
    expect story(saver) == "warning\nplan route\nsaved route\nfinished"
    power_loss()
  })
}

test "a routine save of the odometer and a long route gives way to fault codes" {
  with_related_route(() => {
    saver = warned_in_routine_save(odometer_and_faults, 200ms)
    wait(200ms)
    expect story(saver) == """
      warning
      interrupted odometer=100 route
      plan faults
      plan odometer=100 route
      saved faults
      """
    is_cut = each(true, false)
    if not is_cut { wait(300ms) }
    power_loss()
    expect next_start()
      == if is_cut {
        ["older odometer", `current faults=["P0420"`, "older route"]
      } else {
        ["current odometer=100", `current faults=["P0420"`, `current route="xxxxxxx`]
      }
  })
}

test "that save doesn't give way if the fault codes fit after it, or haven't changed" {
  with_related_route(() => {
    has_faults = each(true, false)
    saver = if has_faults {
      warned_in_routine_save(odometer_and_faults, 10s)
    } else {
      warned_in_routine_save(`"odometer": 100`, 200ms)
    }

    wait(500ms)
    power_loss()
    rest = if has_faults { "plan faults\nsaved faults\nfinished" } else { "finished" }
    expect story(saver) == "warning\nsaved odometer=100 route\n{rest}"
  })
}

test "a route that a warning planned gives way to a new odometer, and to no other line" {
  with_car(() => {
    slow_syncs_to_15ms()
    saver = saver_with(line_with_route(`"odometer": 100`, 1_900_000), "run car --window 10s")
    saver.signal(:pwr)
    wait(35ms)
    (line, rest) = each(
      (`{"odometer": 101}`, "interrupted route, saved odometer=101, saved route"),
      (`{"odometer": 99}`, "saved route"),
      (`{"odometer": 100}`, "saved route"),
      (`{"odometer": 101, "horn": 1}`, "saved route"),
      (`{"radio": 1}`, "saved route, saved radio"),
    )

    saver.type_text("{line}\n")
    wait(2ms + 15ms + 15ms)  // to read the line, for one piece, and for the odometer's own sync
    expect saves(saver).has("odometer=101") == rest.contains("odometer=101")
    wait(200ms)
    power_loss()
    attempts =
      story(saver).lines().filter(each => each.cut(' ').0 is "saved" | "interrupted").join(", ")
    expect attempts == "saved odometer=100, {rest}"
  })
}

const map_items = `
  [
    {"name": "map", "size": 1200002, "importance": 5, "essential": true},
    {"name": "route", "size": 1200002, "importance": 4, "related": ["map"]},
    {"name": "faults", "size": 9, "importance": 3, "essential": true},
    {"name": "notes", "size": 9, "importance": 2, "related": ["faults"]},
    {"name": "radio", "size": 9, "importance": 1}
  ]
  `

type MapItem = map | route | faults | notes | radio
type LargeSave = essential | optional | mixed
type Occasion = routine | warning | warning_that_saved_faults
type Piece = Int where 2 <= it <= 4  // of five. It takes the first to show that a save has begun.

fn send(saver: HostProcess, edit values: List<Text>, changes: [(MapItem, Text)]) {
  for (item, value) in changes { values[Int(item)] = value }
  members = changes.map(((item, value)) => "\"{item.name}\": {value}")
  saver.type_text("\{{members.join(", ")}}\n")
}

test "whatever comes during a large save, it gives way just when it should, and nothing is lost" (
  large: LargeSave,
  occasion: Occasion,
  is_hurried: Bool,
  news: [Bool?; 5],  // for each item, a new value or its first one again
  piece: Piece,
) {
  set_time_limit(120s)
  with_items(map_items, () => {
    zeros = `{"map": 0, "route": 0, "faults": 0, "notes": 0, "radio": 0}`
    expect run_command("run car", input: zeros).exit_code == 0
    slow_syncs_to_15ms()
    is_short = is_hurried and large is not :optional  // which has to fit, or it isn't begun
    saver = start_command("run car --interval 1s --window {if is_short { 30ms } else { 10s }}")
    watch_for(saver, "ready\n")

    var values: List<Text> = List.filled(5, "0")
    if occasion is not :routine { saver.signal(:pwr) }
    if occasion is :warning_that_saved_faults {
      send(saver, edit values, [(:faults, "1")])
      watch_for(saver, "saved faults")
    }

    long = "\"{"x".repeat(1_200_000)}\""
    match large {
      :essential => send(saver, edit values, [(:map, long)])
      :optional => send(saver, edit values, [(:route, long)])
      :mixed => send(saver, edit values, [(:map, "1"), (:route, long)])
    }

    if occasion is :routine { wait(990ms) }
    await_syncs(piece - 1)
    before = copy values
    send(saver, edit values, MapItem.all.filter_map(item => {
      (item, Text(if try news[Int(item)] { "2" } else { "0" }))
    }))

    if occasion is :routine { saver.signal(:pwr) }
    changed = MapItem.all.filter(item => values[Int(item)] != before[Int(item)])
    gives_way = match large {
      :essential => false
      :optional => occasion is :routine or changed.has(:faults)
      :mixed => changed.has(:faults)
        and not changed.has(:notes)
        and is_short
        and occasion is not :warning_that_saved_faults
    }

    await_syncs(1)
    wait(7ms)  // for its output, which is less than another piece takes
    expect saver.stdout().contains("interrupted") == gives_way
    wait(200ms)
    saver.signal(:usr1)
    wait(200ms)
    power_loss()
    expect saver.stdout().count("interrupted") == if gives_way { 1 } else { 0 }
    expect next_start()
      == MapItem.all.map(item => "current {item.name}={values[Int(item)].first_bytes(8)}")
  })
}
