// Checks which of its signals the real saver takes for a new warning.
import unix
import server/scenarios { HostProcess, power_loss, wait }
import ./commands { busy_saver, next_start, saver_with, slow_syncs_to_15ms, story, with_car }
import ./fixtures
import ./reader { InputKind }

with scenarios, InputKind = fixtures.Pipe {}

type PowerChange = fades | returns
type Flicker = List<PowerChange> where 1 <= it.size <= 4
type Flickers = List<(Flicker, u8)> where 1 <= it.size <= 3  // too few to outlast a warning

// Sends a flicker's signals at once. Linux hands over those that are pending by their numbers.
fn flicker(saver: HostProcess, changes: Flicker, is_by_number: Bool) {
  for change in if is_by_number { changes.sorted_by(each => each is :fades) } else { changes } {
    saver.signal(if change is :fades { :pwr } else { :usr1 })
  }
}

test "a warning is heeded when it comes right after a dip" {
  with_car(() => {
    saver = saver_with(`{"odometer": 1}`)
    for kind in [unix.SignalKind.pwr, :usr1, :pwr] { saver.signal(kind) }
    wait(50ms)
    saver.type_text(`{"odometer": 2}` + "\n")
    wait(50ms)
    power_loss()
    expect next_start() == ["current odometer=2"]
  })
}

test "a dip that's taken for a warning has the rest saved once that's outlasted" {
  with_car(() => {
    saver = busy_saver()
    for kind in [unix.SignalKind.pwr, :usr1] { saver.signal(kind) }
    wait(1150ms)
    expect story(saver).ends_with("saved radio\nfinished without route")
    wait(300ms)
    expect story(saver).ends_with("power outlasted the warning\nsaved route")
    power_loss()
  })
}

test "however the power flickers, no warning is missed, and a new one gets the whole window" (
  flickers: Flickers,
  is_by_number: Bool,
) {
  with_car(() => {
    saver = saver_with(`{"odometer": 1}`)
    var is_fading = false
    for (changes, pause) in flickers {
      flicker(saver, changes, is_by_number)
      is_fading = changes.last() == :fades
      wait(10ms + 1ms * pause)
    }

    if not is_fading { saver.signal(:pwr) }
    wait(150ms)
    saver.type_text(`{"odometer": 2, "radio": 2}` + "\n")
    wait(40ms)
    power_loss()
    restored = next_start()
    expect restored[0] == "current odometer=2"
    if not is_fading { expect restored[1] == "current radio=2" }
  })
}

test "a warning after the last one's deadline is a new one, and one before it isn't" {
  with_car(() => {
    slow_syncs_to_15ms()
    saver = saver_with("\{}")
    saver.signal(:pwr)
    wait(100ms)
    saver.signal(:pwr)
    wait(300ms)
    saver.type_text(`{"radio": 1}` + "\n")
    wait(200ms)
    saver.signal(:pwr)
    wait(200ms)
    power_loss()
    expect story(saver) == """
      warning
      finished
      acknowledged 2
      power outlasted the warning
      warning
      plan radio
      saved radio
      finished
      """
    expect next_start() == ["current radio=1"]
  })
}

// However these add up, each warning is at least 9 ms from a deadline.
type Gap = Int where 0 <= it <= 26
type Gaps = List<(Gap, Bool)> where 1 <= it.size <= 5

test "however warnings are spaced, each is either in a window or begins a whole one" (gaps: Gaps) {
  with_car(() => {
    saver = saver_with("\{}")
    var left = -1h, may_be_back = false, expected = List<Text>()
    for (gap, has_return) in gaps {
      pause = 50ms * gap + 9ms
      wait(pause)
      left -= pause
      flicker(saver, if has_return { [:returns, :fades] } else { [:fades] }, is_by_number: true)
      if left < 0s or has_return or may_be_back {
        is_outlasted = left < if has_return { -1s } else { 0s }
        expected.push(if is_outlasted { "power outlasted the warning" } else { "power returned" })
        expected.push("warning")
        left = 200ms
      }

      may_be_back = has_return
    }

    wait(max(left - 20ms, 0s))
    saver.type_text(`{"radio": 1}` + "\n")
    wait(20ms)
    power_loss()
    expect story(saver).lines().filter(line => line.cut(' ').0 is "power" | "warning").join(", ")
      == expected[1..].join(", ")
    expect next_start() == ["current radio=1"]
  })
}
