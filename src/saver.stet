// The running saver. One task owns the state. It takes in changes between saves, and during a
// warning also between the pieces of one.
import json
import sockets
import tasks
import ./dashboard { Dashboard }
import ./image
import ./inbox { Ending, Inbox }
import ./outbox { say }
import ./plan { Candidate }
import ./reader
import ./report
import ./schedule { Power, Schedule }
import ./signals
import ./store { Store }

// What has been taken in. Like acknowledgments, refusals are printed only between saves.
type Intake { lines_read: Int = 0, refusals: List<Text> = [], ending: Ending? = none }

type Saver {
  board: Dashboard,
  schedule: Schedule,
  store: Store,
  intake: Intake = Intake {},
  lines_acknowledged: Int = 0,
  explained: Power = :steady,  // the last warning whose plan was printed
  concluded: Power = :steady,  // the last warning whose result was printed
}
  claim image.has_room_for(@store.layout, @board.cells.map(cell => cell.item))
  // The last confirmed index has the values that are taken as saved, and marks every lost item.
  claim every at, cell in @board.cells {
    @store.index.entries.get(at) is some(entry)
      and image.describes(entry, cell.saved)
      and (entry.is_older or not cell.is_lost)
  }

// Runs until it's told to stop. Returns a message for each thing that went wrong.
pub fn run(folder: Path, window: Duration, interval: Duration) -> List<Text> {
  sockets.receive_signals(
    signals.handled,
    queue => tasks.cancel_when(
      () => {
        var saver = Saver.start(folder, window, interval)
        saver.work()
        outbox.flush()
        saver.failures()
      },
      () => {
        _ = tasks.all(() => signals.listen(queue), reader.read_lines, outbox.print_lines)
      },
    ),
  )
}

fn Saver.start(folder: Path, window: Duration, interval: Duration) -> Saver {
  claim if succeeds {
    last image.restore returned restored
      and result.board.cells.map(cell => cell.saved) == restored.contents.values
      and result.board.cells.map(cell => cell.is_lost)
        == restored.contents.entries.map(entry => entry.is_older)
  }

  (opened, restored) = store.open(folder)
  for line in report.lines(restored) { say(line) }
  say("ready")
  contents = restored.contents
  lost = contents.entries.map(entry => entry.is_older)
  Saver {
    board: Dashboard.new(contents.items, contents.values, lost),
    schedule: Schedule.new(window, interval, Clock.monotonic()),
    store: opened,
  }
}

fn Saver.work(edit self) {
  // Each save is the one that the schedule has just picked, for the items and timings as they are.
  claim before Saver.save(saver, candidate) {
    last Schedule.next_action(_, board, timings) returned :save(picked)
      and picked == candidate
      and board == saver.board
      and identical(timings, saver.store.timings)
  }

  // A line may take longer to parse than a warning lasts, so this task never does that.
  claim never uses json.parse

  // The sleep lets the other tasks hand over what has just arrived.
  while tasks.sleep(0s) is :woke {
    follow_power(edit @schedule)
    @intake.take_input(edit @board, edit @schedule)
    for refusal in replace(edit @intake.refusals, []) { say(refusal) }
    @acknowledge()
    @explain_plan()
    match @schedule.next_action(@board, @store.timings, @is_marked(), Clock.monotonic()) {
      :save(candidate) => @save(candidate)
      :mark => @mark()
      :wait(until) => {
        @conclude_warning()

        // What a warning left out can still be saved if the power lasts, so a stop waits to see.
        if @intake.ending is not none and (@schedule.power is :steady or @is_all_saved()) { return }
        inbox.wait_for_news(until)
      }
    }
  }
}

fn follow_power(edit schedule: Schedule) {
  if schedule.has_outlasted_warning(Clock.monotonic())
      and schedule.restore_power(Clock.monotonic()) {
    say("power outlasted the warning")
  }

  for signal in Inbox.pop_signals() {
    match signal {
      :warning(at, may_be_back) => {
        // If the last warning may have been over as soon as it came, this one mustn't pass for its
        // repeat. So the power is first taken to have returned, and this one gets a whole window.
        if schedule.is_past_deadline(at) {
          say("power outlasted the warning")
        } else if may_be_back and schedule.restore_power(at) {
          say("power returned")
        }

        if schedule.warn(at) { say("warning") }
      }
      :restored(at) => if schedule.restore_power(at) { say("power returned") }
    }
  }
}

fn Saver.explain_plan(edit self) {
  if @schedule.power is :steady or @schedule.power == @explained { return }
  @explained = @schedule.power
  for step in @schedule.steps(@board, @store.timings, Clock.monotonic()) {
    verb = if step.is_chosen { "plan" } else { "skip" }
    say("{verb} {@label(step.candidate.group)} (about {step.candidate.cost})")
  }
}

fn Saver.conclude_warning(edit self) {
  if @schedule.power is :steady or @schedule.power == @concluded { return }
  @concluded = @schedule.power
  left =
    @board.cells.filter_map(cell => if cell.is_changed() { some(cell.item.name) } else { none })
  say(if left.is_empty() { "finished" } else { "finished without {left.join(" ")}" })
}

fn Saver.is_marked(self) -> Bool { @store.reports(@board.older()) }

fn Saver.is_all_saved(self) -> Bool {
  claim result == (@is_marked() and every cell in @board.cells { cell.live() == cell.saved })
  claim if result { is_report_true(self) }

  not @board.has_changes() and @is_marked()
}

fn Saver.failures(self) -> List<Text> {
  var messages = List<Text>()
  if @intake.ending is some(:input_failed(e)) { messages.push("{e}") }
  if not @is_all_saved() { messages.push("some changes weren't saved") }
  messages
}

fn Intake.take_input(edit self, edit board: Dashboard, edit schedule: Schedule) {
  claim dashboard.has_moved_on(board, old board)

  input = Inbox.pop_input()
  for line in input.lines {
    invariant dashboard.has_moved_on(board, old board)

    @lines_read += 1
    board.apply_line(line) catch e { @refusals.push("refused {@lines_read} {e}") }
  }

  if input.ending is not none { @ending = input.ending }
  is_urgent = schedule.power is :fading(_) and not input.lines.is_empty()
  if is_urgent or input.ending is not none { schedule.request_round() }
}

// A line is acknowledged once the disk has its values, or says that it lacks them. So an item is
// known to be older even if the power goes with no warning at all.
fn Saver.acknowledge(edit self) {
  claim before say(_) { is_report_true(old self) }

  if @lines_acknowledged < @intake.lines_read and @is_marked() {
    @lines_acknowledged = @intake.lines_read
    say("acknowledged {@lines_acknowledged}")
  }
}

// Every item that the disk calls current has its latest value there.
spec fn is_report_true(saver: Saver) -> Bool {
  not saver.store.has_failed and every at, cell in saver.board.cells {
    saver.store.index.entries.get(at) is some(entry)
      and (entry.is_older or (image.describes(entry, cell.live()) and not cell.is_lost))
  }
}

fn Saver.mark(edit self) {
  _ = @store.commit([], @board.older(), _ => false) catch e {
    say("failed to mark the changed items: {e}")
    @schedule.record_failed_mark(Clock.monotonic())
  }
}

fn Saver.save(edit self, candidate: Candidate) {
  // A group's changes are confirmed only once the store has saved all of them together.
  claim before Dashboard.confirm(_, confirmed) {
    confirmed == (old @board).changes_in(candidate.group)
      and last Store.commit(_, written) returned :saved
      and written == confirmed
  }

  claim before say(line) { not line.starts_with("saved") or Dashboard.confirm called }

  group = candidate.group
  label = @label(group)
  began = Clock.monotonic()
  changes = @board.changes_in(group)
  planned_under = @schedule.power
  timings = @store.timings
  outcome = @store.commit(changes, @board.older(), rest => {
    invariant dashboard.has_moved_on(@board, old @board)

    follow_power(edit @schedule)
    if @schedule.power is :fading(_) { @intake.take_input(edit @board, edit @schedule) }
    @schedule.should_give_way(candidate, planned_under, rest, @board, timings, Clock.monotonic())
  }) catch e {
    @board.record_failure(changes)
    @schedule.record_save(group, succeeded: false)
    return say("failed to save {label}: {e}")
  }

  if outcome is :gave_way { return say("interrupted {label}") }

  spec unconfirmed = @board
  @board.confirm(changes)
  prove every at, cell in @board.cells { cell.is_lost == unconfirmed.cells[at].is_lost }
  prove every at, cell in @board.cells { (old @board).cells[at].is_lost or not cell.is_lost }
  prove every at, cell in (old @board).cells {
    @store.index.entries[at].is_older or not cell.is_lost
  }

  @schedule.record_save(group, succeeded: true)
  say("saved {label} ({Clock.monotonic() - began})")
}

// Names a group's changed items, with the value of each counter.
fn Saver.label(self, group: Size) -> Text {
  var words = List<Text>()
  for cell in @board.cells {
    if cell.group == group and cell.unsaved is some(value) {
      words.push(if cell.item.counter { "{cell.item.name}={value}" } else { cell.item.name })
    }
  }

  words.join(" ")
}
