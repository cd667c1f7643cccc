import ./catalog { Item }
import ./dashboard { parse }
import ./fixtures { new_dashboard, unset_dashboard }

// A saver with a window of 100 ms, whose saves have been taking 24 ms and so are allowed 30.
type Bench { board: Dashboard, timings: Timings, schedule: Schedule, now: MonotonicTime }

fn Bench.new() -> Bench {
  var board = new_dashboard(), timings = Timings.new()
  board.apply_line(parse(`{"radio": 1, "route": 1, "seat": 1, "fault_codes": 1, "odometer": 1}`))
  timings.record(1, 24ms)
  now = Clock.monotonic()
  Bench { board, timings, schedule: Schedule.new(100ms, 1m, now), now }
}

fn Bench.next(edit self, is_marked: Bool = true) -> Action {
  @schedule.next_action(@board, @timings, is_marked, @now)
}

fn Bench.finish(edit self, save: Candidate, took: Duration, succeeded: Bool) {
  @now += took
  changes = @board.changes_in(save.group)
  if succeeded { @board.confirm(changes) } else { @board.record_failure(changes) }
  @schedule.record_save(save.group, succeeded)
}

// Makes up to `count` saves, and returns the names of their groups.
fn Bench.save(edit self, count: Int = 99, took: Duration = 24ms, succeeded: Bool = true) -> Text {
  var names = List<Text>()
  while names.size < count and @next() is :save(candidate) {
    @finish(candidate, took, succeeded)
    names.push(@board.cells[candidate.group].item.name)
  }

  names.join(" ")
}

fn warned() -> Bench {
  var bench = Bench.new()
  expect bench.schedule.warn(bench.now)
  bench
}

test "with steady power, everything is saved once in each interval" {
  var bench = Bench.new()
  expect bench.next() == :wait(bench.now + 1m)
  bench.now += 1m
  expect bench.save() == "odometer fault_codes seat route radio"
}

test "a warning saves what fits, by how long its own saves take" {
  var bench = warned()
  (took, saved) = each(
    (1ms, "odometer fault_codes seat route radio"),
    (24ms, "odometer fault_codes seat"),
    (500ms, "odometer fault_codes"),
  )

  expect bench.save(took: took) == saved
}

test "an unchanged odometer doesn't make its group essential" {
  var bench = warned()
  _ = bench.save(took: 0s)
  bench.board.apply_line(parse(`{"trip": 2, "fault_codes": 2}`))
  bench.schedule.request_round()
  expect bench.save(took: 99ms) == "fault_codes"
}

test "power that returns lifts the deadline, and the next warning starts over" {
  var bench = warned()
  expect bench.save() == "odometer fault_codes seat"
  expect bench.schedule.restore_power(bench.now)
  expect bench.save(count: 1) == "route"

  bench.board.apply_line(parse(`{"odometer": 2}`))
  expect bench.schedule.warn(bench.now)
  expect bench.save() == "odometer radio"
}

test "a save that's under way when the power changes leaves its group due in the new round" {
  var bench = warned()
  :save(under_way) = bench.next() else panic("the odometer has changed")
  expect bench.schedule.restore_power(bench.now)
  if each(false, true) { expect bench.schedule.warn(bench.now) }
  bench.finish(under_way, 1ms, succeeded: true)
  bench.board.apply_line(parse(`{"trip": 2}`))
  expect bench.save(took: 1ms) == "fault_codes odometer seat route radio"
}

fn Bench.gives_way(self, saving: Candidate, planned_under: Power, rest: Duration) -> Bool {
  @schedule.should_give_way(saving, planned_under, rest, @board, @timings, @now)
}

test "a save with a trip gives way to fault codes just when they don't fit after the rest of it" {
  var bench = Bench.new()
  bench.board.apply_line(parse(`{"trip": 1}`))
  bench.now += 1m
  :save(routine) = bench.next() else panic("the odometer has changed")
  expect routine.has_optional and bench.schedule.warn(bench.now)
  expect not bench.gives_way(routine, :steady, rest: 70ms)
  expect bench.gives_way(routine, :steady, rest: 70001us)
}

test "every other waiting essential write counts toward giving way, whatever it carries" {
  mixed = Write { importance: 9, essential_bytes: 1, optional_bytes: 1 }
  writes = [mixed, mixed, Write { importance: 1, essential_bytes: 1, optional_bytes: none }]
  var bench = Bench { ..warned(), board: board_with(writes) }
  :save(first) = bench.next() else panic("all have changed")
  expect not bench.gives_way(first, bench.schedule.power, rest: 40ms)
  expect bench.gives_way(first, bench.schedule.power, rest: 40001us)
}

test "an optional save doesn't give way to an essential value that's out of tries" {
  var bench = warned()
  _ = bench.save(count: 6, took: 1ms, succeeded: false)
  :save(seat) = bench.next() else panic("the seat fits")
  expect not bench.gives_way(seat, bench.schedule.power, rest: 1ms)
  bench.change("odometer", 2)
  expect bench.gives_way(seat, bench.schedule.power, rest: 1ms)
}

test "an odometer that changes again follows the other essential items, and not the optional ones" {
  var bench = warned()
  expect bench.save(count: 1, took: 1ms) == "odometer"
  bench.board.apply_line(parse(`{"odometer": 2}`))
  bench.schedule.request_round()
  expect bench.save(took: 1ms) == "fault_codes odometer seat route radio"
}

test "essential items that keep changing take turns, even past the deadline" {
  var bench = warned()
  for value in 2..12 {
    expect bench.save(count: 1) == if value % 2 == 0 { "odometer" } else { "fault_codes" }
    bench.board.apply_line(parse("\{\"odometer\": {value}, \"fault_codes\": {value}}"))
  }
}

test "essential groups keep their order of turns across an optional save" {
  var bench = warned()
  expect bench.save(count: 2, took: 1ms) == "odometer fault_codes"
  bench.board.apply_line(parse(`{"odometer": 2}`))
  expect bench.save(count: 2, took: 1ms) == "odometer seat"
  bench.board.apply_line(parse(`{"odometer": 3, "fault_codes": 3}`))
  expect bench.save(took: 1ms) == "fault_codes odometer route radio"
}

test "fault codes that change again wait for a trip's turn, whether or not both will fit" {
  var bench = warned()
  expect bench.save(count: 1, took: 1ms) == "odometer"
  expect bench.save(count: 1, took: each(39ms, 40ms)) == "fault_codes"
  bench.board.apply_line(parse(`{"odometer": 2, "trip": 2, "fault_codes": 2}`))
  expect bench.save(count: 2) == "odometer fault_codes"
}

test "turns last through a warning's rounds, and begin again with the next warning" {
  var bench = warned()
  _ = bench.save(took: 1ms)
  bench.change(each("odometer", "trip"), 2)
  expect bench.save(took: 1ms) == "odometer"

  is_new = each(false, true)
  if is_new {
    expect bench.schedule.restore_power(bench.now) and bench.schedule.warn(bench.now)
  }

  for name in ["odometer", "fault_codes"] { bench.change(name, 3) }
  expect bench.save() == if is_new { "odometer fault_codes" } else { "fault_codes odometer" }
}

test "a new essential value gets three tries of its own, and a repeated one doesn't" {
  var bench = warned()
  _ = bench.save(count: 6, took: 1ms, succeeded: false)
  bench.board.apply_line(parse(`{"odometer": 2, "fault_codes": 1}`))
  expect bench.save(count: 4, took: 1ms, succeeded: false) == "odometer odometer odometer seat"
}

test "a failed save is tried three times before the next one" {
  var bench = warned()
  expect bench.save(count: 4, succeeded: false) == "odometer odometer odometer fault_codes"
}

test "a mark never goes ahead of a save, and waits a second after it fails" {
  var bench = warned()
  expect bench.next(is_marked: false) is :save(_)

  bench = Bench.new()
  expect bench.next(is_marked: false) == :mark
  bench.schedule.record_failed_mark(bench.now)
  expect bench.next(is_marked: false) == :wait(bench.now + 1s)
}

type Named = odometer | trip | fault_codes | seat | radio
type Event = change(Named) | good_save | failed_save | warning | power_back

test "in a warning, nothing goes ahead of an essential change until it's saved or has failed thrice" (
  events: List<Event>,
) {
  var bench = warned()

  // The tries that are still owed to the latest essential change in each group.
  var owed = Map<Int, Int>.of_pairs([(0, 3), (3, 3)])
  for at, event in events {
    is_warned = bench.schedule.power is :fading(_)
    match event {
      :change(item) => {
        bench.board.apply_line(parse("\{\"{item.name}\": {at + 2}}"))
        bench.schedule.request_round()
        if item is :odometer { owed[0] = 3 }
        if item is :fault_codes { owed[3] = 3 }
      }
      :good_save | :failed_save => {
        action = bench.next()
        if is_warned and owed.any((_, tries) => tries > 0) {
          expect action is :save(next) and next.is_essential
        }

        :save(candidate) = action else continue
        bench.finish(candidate, 1ms, succeeded: event is :good_save)
        owed.get_or_insert(candidate.group, 0) -= if event is :good_save { 3 } else { 1 }
      }
      :warning => _ = bench.schedule.warn(bench.now)
      :power_back => _ = bench.schedule.restore_power(bench.now)
    }
  }
}

type Length = Int where 1 <= it <= 60

// A group with a changed essential item, and perhaps a changed optional one.
data Write { importance: u8, essential_bytes: Length, optional_bytes: Length? }

fn board_with(writes: [Write]) -> Dashboard {
  var items = List<Item>(), members = List<Text>()
  for at, write in writes {
    items.push(Item { name: "e{at}", size: 60, importance: write.importance, essential: true })
    items.push(Item { name: "o{at}", size: 60, importance: 0, related: ["e{at}"] })
    members.push("\"e{at}\": {"1".repeat(write.essential_bytes)}")
    if write.optional_bytes is some(bytes) { members.push("\"o{at}\": {"1".repeat(bytes)}") }
  }

  var board = unset_dashboard(items)
  board.apply_line(parse("\{{members.join(", ")}}"))
  board
}

test "optional items never make a write of only essential ones miss the deadline" (
  writes: [Write; 4],
  window_ms: u8,
) {
  var timings = Timings.new()
  timings.record(100_000, 100s)
  (now, window) = (Clock.monotonic(), 1ms * window_ms)
  var schedule = Schedule.new(window, 1m, now)
  expect schedule.warn(now)
  steps = schedule.steps(board_with(writes), timings, now)
  expect steps.count(step => step.is_chosen) == writes.size

  var spent = 0s, needed = 0s, done_at = 0s
  for step in steps {
    spent += step.candidate.cost
    if writes[step.candidate.group / 2].optional_bytes is none {
      needed += step.candidate.cost
      done_at = spent
    }
  }

  expect done_at <= max(window, needed)
  if spent <= window {
    expect steps.map(step => writes[step.candidate.group / 2].importance).reversed().is_sorted()
  }
}

type Group = Int where 0 <= it <= 2
type Pause = Int where 0 <= it <= 60

type Happening = change(Group, is_essential: Bool) | change_all | save(succeeded: Bool, took: Pause)

test "in a warning, no group has another turn until each waiting one has had a turn since its last" (
  writes: [Write; 3],
  happenings: List<Happening>,
) {
  var bench = Bench { ..warned(), board: board_with(writes) }
  var turns = List<Int>(), failed_tries = [0, 0, 0]
  for at, happening in happenings {
    match happening {
      :change(group, is_essential) =>
        bench.change(if is_essential { "e{group}" } else { "o{group}" }, -at)
      :change_all => for group in 0..3 { bench.change("e{group}", -at) }
      :save(succeeded, took) => {
        :save(candidate) = bench.next() else continue
        group = candidate.group / 2
        if turns.find_last_where(each => each == group) is some(last) {
          for cell in bench.board.cells {
            is_waiting = cell.item.essential and cell.is_changed() and cell.failed_saves < 3
            if is_waiting { expect turns[last..].has(cell.group / 2) }
          }
        }

        bench.finish(candidate, 1ms * took, succeeded)
        failed_tries[group] = if succeeded { 0 } else { (failed_tries[group] + 1) % 3 }
        if failed_tries[group] == 0 { turns.push(group) }
      }
    }
  }
}

fn Bench.change(edit self, name: Str, value: Int) {
  @board.apply_line(parse("\{\"{name}\": {value}}"))
  @schedule.request_round()
}
