// Decides what the saver does next, from the power, the changed items and the time.
//
// Saving goes in rounds. A group is due only until the round has saved it, so that an item that
// never stops changing can't hold up the others. During a warning, an essential change is urgent,
// and doesn't wait for the next round. It goes ahead of the optional groups, and takes turns only
// with the other essential ones. tries.stet says how failed saves are counted.
import ./dashboard { Cell, Dashboard }
import ./plan { Candidate, Step }
import ./round { Round }
import ./timings { Timings }
import ./tries { max_tries }
import ./turns { Turns }

const mark_retry_delay = 1s

// A saver that's still running this long after the deadline takes the power to be back.
const outlast_delay = 1s

pub type Power = steady | fading(deadline: MonotonicTime)

// `mark` writes no value, only which items are older.
pub type Action = save(Candidate) | mark | wait(until: MonotonicTime)

pub type Schedule {
  window: Duration,
  interval: Duration,
  pub readonly power: Power = :steady,
  round: Round? = none,        // none between rounds
  turns: Turns = Turns.new(),  // taken in this warning, in any of its rounds
  has_picked: Bool = false,    // whether this round has picked a save yet
  next_round: MonotonicTime,
  next_mark: MonotonicTime,
}
  // Every warning gets the same window, and only a change in the power moves the deadline.
  claim every method { @window == old @window }
  claim every method except [warn, restore_power, change_power] { @power == old @power }
  // Only a save that's over, or a change in the power, alters whose turn is next.
  claim every method except [warn, restore_power, change_power, record_save] {
    identical(@turns, old @turns)
  }

pub fn Schedule.new(window: Duration, interval: Duration, now: MonotonicTime) -> Schedule {
  Schedule { window, interval, next_round: now + interval, next_mark: now }
}

spec fn tries_left(schedule: Schedule, group: Size) -> Int {
  if schedule.round is some(current) { round.tries_left(current, group) } else { 0 }
}

// Nothing that was saved or tried earlier costs any group a try or a turn.
spec fn is_fresh(schedule: Schedule) -> Bool {
  not schedule.has_picked
    and identical(schedule.turns, Turns.new())
    and every group: Size { tries_left(schedule, group) == 3 }
}

spec fn time_left(power: Power, now: MonotonicTime) -> Duration {
  if power is :fading(deadline) { deadline - now } else { forever }
}

fn Schedule.begin_round(edit self, now: MonotonicTime) {
  @round = Round.new()
  @has_picked = false
  @next_round = now + @interval
  @next_mark = now
}

fn Schedule.change_power(edit self, power: Power, at: MonotonicTime) {
  @power = power
  @turns = Turns.new()
  @begin_round(at)
}

// Returns whether the warning is news.
pub fn Schedule.warn(edit self, at: MonotonicTime) -> Bool {
  // A repeat up to the deadline buys no more time, and any other warning gets a whole window.
  claim result == (old @power is :steady or (old @power is :fading(deadline) and at > deadline))
  claim @power == if result { Power.fading(at + @window) } else { old @power }
  claim if result { is_fresh(self) } else { identical(self, old self) }

  if @power is :fading(_) and not @is_past_deadline(at) { return false }
  @change_power(:fading(at + @window), at)
  true
}

// Returns whether the power was fading. If it was, it may soon fade again, so all that's left is
// saved at once.
pub fn Schedule.restore_power(edit self, at: MonotonicTime) -> Bool {
  claim @power is :steady and result == (old @power is :fading(_))
  claim if result { is_fresh(self) } else { identical(self, old self) }

  if @power is :steady { return false }
  @change_power(:steady, at)
  true
}

pub fn Schedule.is_past_deadline(self, at: MonotonicTime) -> Bool {
  @power is :fading(deadline) and at > deadline
}

pub fn Schedule.has_outlasted_warning(self, now: MonotonicTime) -> Bool {
  @power is :fading(deadline) and now >= deadline + outlast_delay
}

// Has a round begin as soon as the current one, if any, is over.
pub fn Schedule.request_round(edit self) { @next_round = MonotonicTime.distant_past() }

// The power may change between the pieces of a save, which begins a round. The save doesn't count
// in that one, since it lacks the changes that came while it was under way.
pub fn Schedule.record_save(edit self, group: Size, succeeded: Bool) {
  claim if old @has_picked {
    tries_left(self, group) == if succeeded { 0 } else { max(tries_left(old self, group) - 1, 0) }
  } else {
    identical(self, old self)
  }

  claim every other: Size {
    other == group or tries_left(self, other) == tries_left(old self, other)
  }

  claim if old @has_picked and @power is :fading(_) {
    turns.follows(@turns, old @turns, group, succeeded)
  } else {
    identical(@turns, old @turns)
  }

  if not @has_picked { return }
  if @power is :fading(_) { @turns.record_try(group, succeeded) }
  edit current = @round else panic("a save is part of a round")
  current.record_try(group, succeeded)
}

pub fn Schedule.record_failed_mark(edit self, now: MonotonicTime) {
  @next_mark = now + mark_retry_delay
}

// Asked between the pieces of a save, whose `rest` is how long it's still expected to take.
pub fn Schedule.should_give_way(
  self,
  saving: Candidate,
  planned_under: Power,
  rest: Duration,
  board: Dashboard,
  timings: Timings,
  now: MonotonicTime,
) -> Bool {
  claim if result {
    @power is :fading(_) and (saving.has_optional or not saving.is_essential)
  }

  // An optional save keeps neither a new warning nor another group's essential change waiting.
  claim if @power is :fading(_) and not saving.is_essential and not result {
    @power == planned_under and every cell in board.cells {
      if cell.item.essential and cell.is_changed() and cell.failed_saves < 3 {
        cell.group == saving.group
      }
    }
  }

  // An essential save is dropped only for the first turn of a write of only essential items.
  claim if saving.is_essential and result {
    any cell in board.cells {
      cell.is_changed()
        and cell.group != saving.group
        and @turns.last_of(cell.group) == 0
        and not has_change(cell.group, board, essential: false)
    }
  }

  :fading(deadline) = @power else return false
  others = @essential_groups_waiting(board).filter(group => group != saving.group)
  if not saving.is_essential { return @power != planned_under or not others.is_empty() }
  if not saving.has_optional { return false }
  writes = others.map(group => @candidate_for(group, board, timings))
  writes.any(write => not write.has_optional and write.last_turn == 0)
    and plan.is_time_short(writes, deadline - now - rest)
}

fn Schedule.essential_groups_waiting(self, board: Dashboard) -> List<Size> {
  claim every cell in board.cells {
    if @is_urgent(cell) { result.has(cell.group) }
  }

  claim every group in result { has_change(group, board, essential: true) }

  var groups = List<Size>()
  for cell in board.cells {
    if cell.item.essential and @is_waiting(cell) { groups.push_unique(cell.group) }
  }

  groups
}

// Plans the rest of this round.
pub fn Schedule.steps(self, board: Dashboard, timings: Timings, now: MonotonicTime) -> List<Step> {
  claim every step in result {
    is_accurate(step.candidate, board, timings)
      and has_waiting_change(self, step.candidate.group, board)
  }

  claim every cell in board.cells {
    if cell.item.essential and @is_waiting(cell) {
      result.first_where(step => step.is_chosen) is some(first)
        and first.candidate.is_essential
        and @turns.last_of(first.candidate.group) <= @turns.last_of(cell.group)
    }
  }

  claim every cell in board.cells {
    if cell.is_changed()
        and @is_due(cell.group)
        and result.first_where(step => step.is_chosen) is none {
      is_too_slow(cell.group, board, timings, time_left(@power, now))
    }
  }

  waiting = @candidates(board, timings)
  plan.choose(waiting, if @power is :fading(deadline) { deadline - now } else { forever })
}

fn Schedule.is_due(self, group: Size) -> Bool { @round is some(current) and current.is_due(group) }

// Whether the item has a change that the rest of this round has to plan for.
fn Schedule.is_waiting(self, cell: Cell) -> Bool {
  cell.is_changed() and (@is_due(cell.group) or @is_urgent(cell))
}

spec fn has_waiting_change(schedule: Schedule, group: Size, board: Dashboard) -> Bool {
  any cell in board.cells { cell.group == group and schedule.is_waiting(cell) }
}

fn Schedule.is_urgent(self, cell: Cell) -> Bool {
  @power is :fading(_)
    and cell.item.essential
    and cell.is_changed()
    and cell.failed_saves < max_tries
}

fn Schedule.begin_save(edit self, candidate: Candidate) -> Action {
  @has_picked = true
  :save(candidate)
}

// The plan is made again before each save, with the time that's really left.
fn Schedule.next_save(self, board: Dashboard, timings: Timings, now: MonotonicTime) -> Candidate? {
  // While an essential change is waiting, the next save is an essential one.
  claim every cell in board.cells {
    if cell.item.essential and @is_waiting(cell) {
      result is some(next)
        and next.is_essential
        and @turns.last_of(next.group) <= @turns.last_of(cell.group)
    }
  }

  claim if result is some(next) {
    is_accurate(next, board, timings) and has_waiting_change(self, next.group, board)
  }

  claim every cell in board.cells {
    if cell.is_changed() and @is_due(cell.group) and result is none {
      is_too_slow(cell.group, board, timings, time_left(@power, now))
    }
  }

  @steps(board, timings, now).first_where(step => step.is_chosen)?.candidate
}

// `is_marked` says whether the disk already knows which items are older.
pub fn Schedule.next_action(
  edit self,
  board: Dashboard,
  timings: Timings,
  is_marked: Bool,
  now: MonotonicTime,
) -> Action {
  // During a warning, an essential change that hasn't failed three tries waits only for essential
  // groups, and for none that has had a turn since its own last one.
  claim every cell in board.cells {
    if @power is :fading(_)
        and cell.item.essential
        and cell.is_changed()
        and cell.failed_saves < 3 {
      result is :save(next)
        and next.is_essential
        and has_change(next.group, board, essential: true)
        and @turns.last_of(next.group) <= @turns.last_of(cell.group)
    }
  }

  // Whatever the power, nothing goes ahead of an essential change whose group is still due.
  claim every cell in board.cells {
    if cell.item.essential and cell.is_changed() and tries_left(self, cell.group) > 0 {
      result is :save(next) and has_change(next.group, board, essential: true)
    }
  }

  // Picking a save takes no try away, and a new round gives every group its three tries.
  claim every group: Size {
    if result is :save(_) {
      tries_left(self, group) == 3
        or (old @round is not none and tries_left(self, group) == tries_left(old self, group))
    }
  }

  // A round is over, or isn't begun when it's due, only if each change that's due in it is
  // optional and isn't expected to fit before the deadline.
  claim every cell in board.cells {
    if result is not :save(_)
        and cell.is_changed()
        and (tries_left(old self, cell.group) > 0 or now >= old @next_round) {
      not cell.item.essential and is_too_slow(cell.group, board, timings, time_left(@power, now))
    }
  }

  claim if result is :save(next) {
    is_accurate(next, board, timings) and @round is not none and @has_picked
  }

  // Every save is part of a round, so an urgent change that comes between rounds begins one.
  if @round is none and board.cells.any(cell => @is_urgent(cell)) { @begin_round(now) }
  if @next_save(board, timings, now) is some(candidate) { return @begin_save(candidate) }
  if now >= @next_round {
    @begin_round(now)
    if @next_save(board, timings, now) is some(candidate) { return @begin_save(candidate) }
  }

  @round = none
  if not is_marked and now >= @next_mark { return :mark }

  var until = @next_round
  if not is_marked { until = min(until, @next_mark) }
  if @power is :fading(deadline) { until = min(until, deadline + outlast_delay) }
  :wait(until)
}

// There's one for each group that has a waiting change.
fn Schedule.candidates(self, board: Dashboard, timings: Timings) -> List<Candidate> {
  claim every candidate in result {
    is_accurate(candidate, board, timings)
      and has_waiting_change(self, candidate.group, board)
      and candidate.last_turn == @turns.last_of(candidate.group)
  }

  claim every later in 0..result.size {
    every earlier in 0..later { result[earlier].group != result[later].group }
  }

  claim every cell in board.cells {
    if @is_waiting(cell) {
      any candidate in result {
        candidate.group == cell.group and (candidate.is_essential or not cell.item.essential)
      }
    }
  }

  var groups = List<Size>()
  for at, cell in board.cells {
    invariant every seen in board.cells[..at] {
      if @is_waiting(seen) { groups.has(seen.group) }
    }

    invariant every group in groups { has_waiting_change(self, group, board) }
    invariant every later in 0..groups.size {
      every earlier in 0..later { groups[earlier] != groups[later] }
    }

    if @is_waiting(cell) { groups.push_unique(cell.group) }
  }

  groups.map(group => @candidate_for(group, board, timings))
}

spec fn has_change(group: Size, board: Dashboard, essential: Bool) -> Bool {
  any cell in board.cells {
    cell.group == group and cell.is_changed() and cell.item.essential == essential
  }
}

// The importance is that of the group's highest changed item.
spec fn is_ranked_truly(candidate: Candidate, board: Dashboard) -> Bool {
  (every cell in board.cells {
    if cell.group == candidate.group and cell.is_changed() {
      cell.item.importance <= candidate.importance
    }
  })
    and any cell in board.cells {
      cell.group == candidate.group
        and cell.is_changed()
        and cell.item.importance == candidate.importance
    }
}

spec fn changed_bytes(group: Size, cells: [Cell]) -> Int {
  cells.sum(cell => if cell.group == group and cell.unsaved is some(value) {
    value.size
  } else {
    0
  })
}

spec fn is_cost_of(cost: Duration, group: Size, board: Dashboard, timings: Timings) -> Bool {
  Size.of(changed_bytes(group, board.cells)) is some(bytes) and cost == timings.estimate(bytes)
}

spec fn is_too_slow(group: Size, board: Dashboard, timings: Timings, limit: Duration) -> Bool {
  Size.of(changed_bytes(group, board.cells)) is some(bytes) and timings.estimate(bytes) > limit
}

// All that a candidate says is true of its group's changed items, and there's at least one.
spec fn is_accurate(candidate: Candidate, board: Dashboard, timings: Timings) -> Bool {
  candidate.is_essential == has_change(candidate.group, board, essential: true)
    and candidate.has_optional == has_change(candidate.group, board, essential: false)
    and is_ranked_truly(candidate, board)
    and is_cost_of(candidate.cost, candidate.group, board, timings)
}

// Only the changed items count, toward a group's rank as well as its cost.
fn Schedule.candidate_for(self, group: Size, board: Dashboard, timings: Timings) -> Candidate {
  claim result.group == group and result.last_turn == @turns.last_of(group)
  claim result.is_essential
    == board.cells.any(cell => cell.group == group and cell.is_changed() and cell.item.essential)
  claim result.has_optional == board.cells.any(
    cell => cell.group == group and cell.is_changed() and not cell.item.essential
  )

  claim if board.cells.any(cell => cell.group == group and cell.is_changed()) {
    is_ranked_truly(result, board)
  }

  claim is_cost_of(result.cost, group, board, timings)

  var is_essential = false, has_optional = false, importance = u32(0), bytes = 0
  for at, cell in board.cells {
    invariant every seen in board.cells[..at] {
      if seen.group == group and seen.is_changed() { seen.item.importance <= importance }
    }

    invariant importance == 0 or any seen in board.cells {
      seen.group == group and seen.is_changed() and seen.item.importance == importance
    }

    if cell.group == group and cell.unsaved is some(value) {
      is_essential = is_essential or cell.item.essential
      has_optional = has_optional or not cell.item.essential
      importance = max(importance, cell.item.importance)
      bytes += value.size
    }
  }

  (last_turn, cost) = (@turns.last_of(group), timings.estimate(bytes))
  Candidate { group, is_essential, has_optional, last_turn, importance, cost }
}
