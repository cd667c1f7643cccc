// Ends the real saver's run by a signal, by the end of its input or by an error in that.
import system { Stdin }
import server/scenarios { power_loss, run_command, set_disk_fault, start_command, wait }
import ./commands { await_output, busy_saver, drive, next_start, saver_with, with_car }
import ./fixtures
import ./reader { InputKind }

with scenarios, InputKind = fixtures.Pipe {}

test "the end of the input saves everything, and the next start reports it" {
  with_car(() => {
    expect run_command("run car", input: `{"odometer": 12, "radio": "Jazz"}`).exit_code == 0
    power_loss()
    expect next_start() == ["current odometer=12", `current radio="Jazz"`]
    expect run_command("run car", input: `{"odometer": 11}`).stdout
      .ends_with("ready\nrefused 1 \"odometer\" can't go down\nacknowledged 1\n")
  })
}

test "input that can't be read is an error, though what came before it is saved" {
  with_car(() => {
    saver = saver_with(`{"odometer": 1}`)
    Stdin.read.answer_next(:failed(:other))
    saver.type_text(`{"odometer": 2}` + "\n")
    expect saver.wait_for_exit(5s) == 1
    expect saver.stderr().starts_with(`dashsave: "standard input": `)
    expect next_start() == ["current odometer=2"]
  })
}

type RunEnd = end_of_input | stop_signal | input_error

test "however a run ends, it reports just the failures that happened" {
  run_as_written()  // With a damaged line, there would be no change to lose.
  with_car(() => {
    (end, does_disk_fail) = (each(RunEnd.all), each(false, true))
    saver = saver_with(`{"odometer": 5}`)
    if does_disk_fail { set_disk_fault(:error) }
    if each(false, true) { saver.signal(:pwr) }
    match end {
      :end_of_input => saver.close_input()
      :stop_signal => saver.signal(:hup)
      :input_error => {
        Stdin.read.answer_next(:failed(:denied))
        saver.type_text("\{}\n")
      }
    }

    var errors = ""
    if end is :input_error {
      errors.add("dashsave: \"standard input\": access is denied\n")
    }

    if does_disk_fail { errors.add("dashsave: some changes weren't saved\n") }
    expect saver.wait_for_exit(10s) == if errors == "" { 0 } else { 1 }
    expect saver.stderr() == errors
    expect saver.stdout().contains("saved odometer=5 ") == not does_disk_fail
    set_disk_fault(:ok)
  })
}

test "a request to stop saves everything, even during a warning" {
  with_car(() => {
    saver = busy_saver()
    if each(false, true) { saver.signal(:pwr) }
    saver.signal(each(:term, :int, :hup))
    expect saver.wait_for_exit(5s) == 0
    expect next_start().count(line => line.starts_with("current")) == 6
  })
}

test "a request to stop saves a burst of lines that came just before it" {
  with_car(() => {
    saver = saver_with(`{"odometer": 0}`)
    saver.type_text(List.filled_by(10_000, at => "\{\"odometer\": {at + 1}}\n").join(""))
    saver.signal(:term)
    expect saver.wait_for_exit(5s) == 0
    expect next_start() == ["current odometer=10000"]
  })
}

// These come to less than 1 MB, which is the most that a pipe holds.
type BurstLines = Int where 0 <= it <= 5000
type RouteBytes = Int where 0 <= it <= 200_000
type Bursts = List<(BurstLines, RouteBytes, u8)> where it.size <= 3

test "however and whenever it's told to stop, all that was sent before is saved" (
  bursts: Bursts,
  is_warned: Bool,
  sync_ms: u8,
) {
  set_time_limit(120s)
  with_car(() => {
    saver = start_command("run car")
    await_output(saver, "ready\n")
    set_disk_fault(:slow(1ms * sync_ms), optional: true)
    if is_warned { saver.signal(:pwr) }

    var reading = 0
    for (lines, route_bytes, pause_us) in bursts {
      var text = "\{\"route\": \"{"x".repeat(route_bytes)}\"}\n"
      for _ in 0..=lines {
        reading += 1
        text.add("\{\"odometer\": {reading}}\n")
      }

      wait(100us * pause_us)
      saver.type_text(text)
    }

    if each(true, false) { saver.close_input() }
    saver.signal(:term)
    expect saver.wait_for_exit(30s) == 0
    expect next_start().first()
      == if reading > 0 { some("current odometer={reading}") } else { none }
  })
}

test "a dashboard that goes on sending can't put off a stop" {
  with_car(() => {
    saver = saver_with(`{"odometer": 0}`)
    saver.signal(:term)
    drive(saver, 1, 60)
    expect saver.exit_code() == 0
  })
}
