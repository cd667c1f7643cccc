// Drives the real main through random trips with two essential items, and with saves that take
// several pieces. A plain model follows all that the saver prints, and checks each save as well as
// each restart.
import server/scenarios {
  HostProcess, kill, main_host, power_loss, run_command, set_disk_fault, start_command, wait,
}
import ./commands { number, with_items, without_time }
import ./fixtures
import ./timings { piece_bytes }
import ./reader { InputKind }

with scenarios, InputKind = fixtures.Pipe {}

// The essential items are the least important, so that importance alone gives the wrong order.
const items = `
  [
    {"name": "odometer", "size": 9, "importance": 2, "essential": true, "counter": true},
    {"name": "log", "size": 270000, "importance": 3, "related": ["odometer"]},
    {"name": "faults", "size": 9, "importance": 1, "essential": true},
    {"name": "destination", "size": 9, "importance": 4, "related": ["route"]},
    {"name": "route", "size": 540000, "importance": 6},
    {"name": "radio", "size": 9, "importance": 5}
  ]
  `

table Item    | group: Int | is_essential: Bool | full_pieces: Int {
  odometer    | 0          | true               | 0
  log         | 0          | false              | 1
  faults      | 1          | true               | 0
  destination | 2          | false              | 0
  route       | 2          | false              | 2
  radio       | 3          | false              | 0
}

fn Item.json(self, value: Int) -> Text {
  if @full_pieces == 0 { "{value}" } else { "\"{"{value}".repeat(@full_pieces * piece_bytes)}\"" }
}

// An item that's unset has the value 0.
data State { value: Int, is_lost: Bool }

type Model {
  saved: List<Int>,
  moments: List<List<State>>,  // every item at the start, and after each line that was sent
  applied: Int = 0,            // the moment that the saver has reached
  acknowledged: Int = 0,
  confirmed: List<Int> = [0, 0, 0, 0],  // the moment of each group's last confirmed save
  failures: List<Int> = [0, 0, 0, 0, 0, 0],  // of each item's latest value
  attempted: Set<Int> = Set(),  // the groups that have been tried since the power last changed
  is_warned: Bool = false,
  is_planned: Bool = false,  // so a save that ends now began in this warning
  turns: List<Int> = [],  // the groups of the saves that this warning has begun and confirmed
  has_failed: Bool = false,  // in this warning
  could_begin_optional: Bool = false,  // just before a change of power since the last save
}

fn Model.changed(self) -> List<Item> {
  Item.all.filter(item => @moments[@applied][Int(item)].value != @saved[Int(item)])
}

fn Model.waiting_essentials(self) -> List<Item> {
  @changed().filter(
    item => item.is_essential
      and (not @attempted.has(item.group) or (@is_warned and @failures[Int(item)] < 3))
  )
}

fn Model.hear(edit self, line: Str) {
  words = without_time(line).cut(':').0.split(' ').map(word => Text(word))
  match words {
    ["refused", ..] => @apply_next_line()
    ["acknowledged", count] => @acknowledged = number(count).ceil_div(2)
    ["warning"] => @change_power(is_warned: true)
    ["power", ..] => @change_power(is_warned: false)
    ["plan", ..] => @is_planned = true
    ["saved", ..] => {
      group = @check_attempt(words[1..], may_be_from_before: not @is_warned)
      if @is_planned { @take_turn(group) }
      @attempted.add(group)
      @confirmed[group] = @applied
      for item in Item.all {
        if item.group == group { @saved[Int(item)] = @moments[@applied][Int(item)].value }
      }
    }
    ["failed", "to", "save", ..] => {
      group = @check_attempt(words[3..], may_be_from_before: not @is_warned)
      @attempted.add(group)
      @has_failed = true
      for item in Item.all {
        if item.group == group { @failures[Int(item)] += 1 }
      }
    }
    ["interrupted", ..] => {
      group = @check_attempt(words[1..], may_be_from_before: true)
      written = @changed().filter(item => item.group == group)
      expect @is_warned and written.any(item => not item.is_essential)
      if written.any(item => item.is_essential) {
        faults = Int(Item.faults)
        expect not @turns.has(Item.faults.group)
        expect @moments[@applied..].any(moment => moment[faults].value != @saved[faults])
      }
    }
    ["finished"] => expect @changed() == []
    ["finished", "without", ..] => {
      expect words[2..] == @changed().map(item => Text(item.name))
      expect @waiting_essentials() == []
    }
    else => {}
  }
}

fn Model.apply_next_line(edit self) {
  @applied += 1
  @could_begin_optional = false
  for at, state in @moments[@applied] {
    if state.value != @moments[@applied - 1][at].value { @failures[at] = 0 }
  }
}

fn Model.change_power(edit self, is_warned: Bool) {
  if @waiting_essentials().is_empty() { @could_begin_optional = true }
  @is_warned = is_warned
  @attempted.clear()
  @turns.clear()
  (@is_planned, @has_failed) = (false, false)
}

// Turns that end in failures are checked in schedule.tests.
fn Model.take_turn(edit self, group: Int) {
  if not @has_failed and @turns.find_last_where(each => each == group) is some(last) {
    expect @waiting_essentials().all(item => @turns[last..].has(item.group))
  }

  @turns.push(group)
}

// Returns the group. A save in several pieces may have begun before the power last changed.
fn Model.check_attempt(edit self, label: [Text], may_be_from_before: Bool) -> Int {
  group = (Item.from_name(label[0].cut('=').0) else panic("no such item")).group
  written = @changed().filter(item => item.group == group)
  odometer = @moments[@applied][0].value
  expect label
    == written.map(item => if item is :odometer { "odometer={odometer}" } else { "{item.name}" })

  is_from_before =
    may_be_from_before and @could_begin_optional and written.any(item => item.full_pieces > 0)
  if not is_from_before and not written.any(item => item.is_essential) {
    expect @waiting_essentials() == []
  }

  @could_begin_optional = false
  group
}

fn Model.check_restart(self, found: [State]) {
  // Each group is from one moment, which is no earlier than its last confirmed save.
  for group, since in @confirmed {
    members = Item.all.filter(item => item.group == group).map(item => Int(item))
    expect @moments[since..].any(moment => members.all(at => moment[at].value == found[at].value))
  }

  // Each "current" and each "older" was true at the last acknowledgment, or at some time since.
  for at, state in found {
    expect @moments[@acknowledged..].any(
      moment => state.is_lost == (moment[at].is_lost or moment[at].value != state.value)
    )
  }
}

fn reported(output: Str) -> List<State> {
  lines = output.lines().filter(line => not line.starts_with("note"))
  Item.all.map(item => {
    (status, rest) = lines[Int(item)].cut(' ')
    text = rest?.cut_last(' ').1 else panic("a line has a value")
    value = if text == "unset" {
      0
    } else {
      number(if item.full_pieces > 0 { text[1..2] } else { text })
    }

    expect value == 0 or text == item.json(value)
    State { value, is_lost: status == "older" }
  })
}

// There are few values, so that an item often goes back to its saved one.
type Value = Int where 1 <= it <= 3
type Pause = Int where 0 <= it <= 30

type Event =
  | drive
  | log_drive(Value)
  | fault(Value)
  | navigate(Value)
  | change(Item, Value)
  | warning
  | power_back
  | flicker  // a warning that's over at once
  | disk_fails
  | disk_recovers

type Events = List<(Event, Pause)> where it.size <= 16
type Ending = killed | cut | torn(seed: u8) | cut_after_recovery

type Trip {
  saver: HostProcess,
  model: Model,
  delivered_by: MonotonicTime = MonotonicTime.distant_past(),  // a long line takes time in the pipe
}

fn Trip.start(interval: Duration) -> Trip {
  set_disk_fault(:slow(8ms), optional: true)
  saver = start_command("run car --window 80ms --interval {interval}")
  while not saver.stdout().ends_with("ready\n") { wait(20ms) }
  restored = reported(saver.stdout())
  Trip { saver, model: Model { saved: restored.map(state => state.value), moments: [restored] } }
}

fn Trip.play(edit self, event: Event) {
  match event {
    :drive => @send([:odometer], 1)
    :log_drive(value) => @send([:odometer, :log], value)
    :fault(value) => @send([:faults], value)
    :navigate(value) => @send([:destination, :route], value)
    :change(item, value) => @send([item], value)
    :warning => @saver.signal(:pwr)
    :power_back => @saver.signal(:usr1)
    :flicker => {
      @saver.signal(:pwr)
      wait(1ms)
      @saver.signal(:usr1)
    }
    :disk_fails => set_disk_fault(:error, optional: true)
    :disk_recovers => set_disk_fault(:slow(8ms), optional: true)
  }
}

// Gives each item the value, or adds that to the odometer. A blank line follows, whose refusal
// shows between which saves the change was taken in.
fn Trip.send(edit self, named: [Item], value: Int) {
  var moment = copy @model.moments[@model.moments.size - 1]
  for item in named {
    base = if item is :odometer { moment[0].value } else { 0 }
    moment[Int(item)] = State { value: base + value, is_lost: false }
  }

  members = named.map(item => "\"{item.name}\": {item.json(moment[Int(item)].value)}")
  @saver.type_text("\{{members.join(", ")}}\n\n")
  @model.moments.push(moment)
  @delivered_by = max(@delivered_by, Clock.monotonic()) + 2ms * named.sum(item => item.full_pieces)
}

// Power that returns has the saver save all that has reached it.
fn Trip.begin_round(edit self) {
  wait(max(@delivered_by - Clock.monotonic(), 0s))
  @play(:flicker)
}

fn Trip.end(edit self, ending: Ending) {
  if ending is :cut_after_recovery {
    @play(:disk_recovers)
    @begin_round()

    // A flicker may be taken for a warning, so this return of power comes by itself.
    wait(20ms)
    @play(:power_back)
    wait(280ms)
  }

  if ending is :cut | :cut_after_recovery { power_loss() } else { kill() }
  if ending is :torn(seed) {
    main_host().edit_disk((edit disk) => {
      disk.garbles_torn_writes = true
      disk.restart(seed)
    })
  }

  for line in @story().lines() { @model.hear(line) }
  @model.check_restart(reported(run_command("report car").stdout))
  if ending is :cut_after_recovery {
    expect @model.applied == @model.moments.size - 1 and @model.changed() == []
  }
}

fn Trip.story(self) -> Text {
  @saver.stdout().cut_text("ready\n").1 else panic("it was awaited")
}

test "every save and every restart keeps the rules, through any two trips" (
  trips: [(Events, Ending); 2],
  saves_often: Bool,
) {
  set_time_limit(120s)
  with_items(items, () => {
    for (events, ending) in trips {
      var trip = Trip.start(if saves_often { 50ms } else { 1h })
      for (event, pause) in events {
        trip.play(event)
        wait(1ms * pause)
      }

      trip.end(ending)
    }
  })
}

// A drawn trip needn't have all of these, so this one makes sure of them.
test "the rules hold wherever a trip is cut whose route gives way, and is then saved in pieces" {
  run_as_written()  // The shorter scenes in run_*.tests try this code with damaged input.
  with_items(items, () => {
    var trip = Trip.start(1h)
    for event in [Event.navigate(1), :drive] { trip.play(event) }
    trip.begin_round()
    wait(200ms)
    trip.play(:navigate(2))
    trip.begin_round()
    wait(18ms)
    for event in [Event.log_drive(1), :fault(1), :change(:radio, 1), :warning] { trip.play(event) }

    cut_at = 5ms * each(0..=30)
    wait(min(cut_at, 90ms))
    if cut_at > 90ms {
      trip.play(:power_back)
      wait(cut_at - 90ms)
    }

    trip.end(each(:killed, :cut, :torn(1), :torn(2)))
    if cut_at == 150ms {
      expect trip.saves() == """
        saved odometer=1
        saved destination route
        interrupted destination route
        saved odometer=2 log
        saved faults
        saved radio
        saved destination route
        """
    }
  })
}

fn Trip.saves(self) -> Text {
  lines = @story().lines().map(line => Text(without_time(line)))
  lines.filter(line => line.starts_with("saved") or line.starts_with("interrupted")).join("\n")
}
