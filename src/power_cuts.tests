// Drives the real main through random trips and failures, and checks each restart against what the
// dashboard sent and what the saver told it.
import server/scenarios {
  HostProcess, kill, power_loss, run_command, set_disk_fault, start_command, wait,
}
import ./commands { number, report, with_items }
import ./fixtures
import ./reader { InputKind }

with scenarios, InputKind = fixtures.Pipe {}

const items = `
  [
    {"name": "odometer", "size": 9, "importance": 1, "essential": true, "counter": true},
    {"name": "trip", "size": 9, "importance": 2, "related": ["odometer"]},
    {"name": "seat", "size": 9, "importance": 3, "related": ["mirrors"]},
    {"name": "mirrors", "size": 9, "importance": 4}
  ]
  `

const names: List<Text> = ["odometer", "trip", "seat", "mirrors"]

// There are few positions, so that an item often goes back to its saved value.
type Position = Int where 1 <= it <= 3
type Pause = Int where 0 <= it <= 25

type Event =
  | drive
  | reset_trip
  | adjust(seat: Position, mirrors: Position)
  | warning
  | power_back
  | disk_fails
  | disk_recovers

// `moments` has every item's value at the start, and after each line. An unset item is 0.
type Trip {
  saver: HostProcess,
  restored: List<Reported>,
  moments: List<List<Int>>,
  lines: List<List<(Int, Int)>> = [],  // the items that each line named, with their values
}

// For each item, its last acknowledged value and all that were sent after it, in whichever trip.
type Latest = List<List<Int>>

data Reported { value: Int, is_current: Bool }

fn reported() -> List<Reported> {
  report().filter(line => not line.starts_with("note")).map(line => Reported {
    value: if line.ends_with("unset") { 0 } else { number(line.split(' ').list()[3]) },
    is_current: line.starts_with("current"),
  })
}

fn Trip.start() -> Trip {
  restored = reported()
  saver = start_command("run car --window 20ms --interval 150ms")
  wait(100ms)
  Trip { saver, restored, moments: [restored.map(item => item.value)] }
}

fn Trip.play(edit self, event: Event) {
  last = @moments[@moments.size - 1]
  match event {
    :drive => @send([(0, last[0] + 1), (1, last[1] + 1)])
    :reset_trip => @send([(1, 1)])
    :adjust(seat, mirrors) => @send([(2, seat), (3, mirrors)])
    :warning => @saver.signal(:pwr)
    :power_back => @saver.signal(:usr1)
    :disk_fails => set_disk_fault(:error, optional: true)
    :disk_recovers => set_disk_fault(:slow(8ms), optional: true)
  }
}

fn Trip.send(edit self, changes: [(Int, Int)]) {
  var values = copy @moments[@moments.size - 1]
  for (at, value) in changes { values[at] = value }
  @moments.push(values)
  @lines.push(changes)
  members = changes.map(((at, value)) => "\"{names[at]}\": {value}")
  @saver.type_text("\{{members.join(", ")}}\n")
}

// The number after the last output line that starts with `prefix`, or 0.
fn Trip.last_said(self, prefix: Str) -> Int {
  output = @saver.stdout()
  line = output.lines().last_where(each => each.starts_with(prefix)) else return 0
  number(line.trim_prefix(prefix).cut(' ').0)
}

fn Trip.check_restart(self, edit latest: Latest) {
  found = reported()
  values = found.map(item => item.value)
  expect values[0] >= @last_said("saved odometer=")
  for first in [0, 2] {
    expect @moments.any(moment => moment[first..first + 2] == values[first..first + 2])
  }

  acknowledged = @last_said("acknowledged ")
  for index, line in @lines {
    for (at, value) in line {
      if index < acknowledged { latest[at].clear() }
      latest[at].push(value)
    }
  }

  since_acknowledged = @moments[acknowledged..]
  for at, item in found {
    if item.is_current {
      expect since_acknowledged.any(moment => moment[at] == item.value)
      expect latest[at].has(item.value)
    }

    is_named = @lines.any(line => line.any(change => change.0 == at))
    if not is_named { expect item == @restored[at] }
  }
}

test "the rules hold after any three trips" (
  first: List<(Event, Pause)>,
  second: List<(Event, Pause)>,
  third: List<(Event, Pause)>,
  is_first_only_killed: Bool,
) {
  with_items(items, () => {
    var latest: Latest = [[0], [0], [0], [0]]
    for at, events in [first, second, third] {
      set_disk_fault(:slow(8ms), optional: true)
      var trip = Trip.start()
      for (event, pause) in events {
        trip.play(event)
        wait(1ms * pause)
      }

      if at == 0 and is_first_only_killed { kill() } else { power_loss() }
      trip.check_restart(edit latest)
    }
  })
}

test "the rules hold whatever fails, from the start to the end of two warnings" {
  with_items(items, () => {
    expect run_command("run car", input: `{"odometer": 7, "trip": 7}`).exit_code == 0
    events: List<Event> = [
      :drive,
      :adjust(1, 2),
      :warning,
      :power_back,
      :drive,
      :adjust(2, 3),
      :warning,
    ]
    restored = reported()
    trip = simulate(() => {
      var begun = Trip { saver: start_command("run car"), restored, moments: [[7, 7, 0, 0]] }
      wait(100ms)
      for event in events {
        begun.play(event)
        wait(10ms)
      }

      begun
    })

    power_loss()
    var latest: Latest = [[7], [7], [0], [0]]
    trip.check_restart(edit latest)
  })
}
