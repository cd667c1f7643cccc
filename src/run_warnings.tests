// Warns the real saver, and checks what it saves in the window and once the power is back.
import server/scenarios { power_loss, set_disk_fault, wait }
import ./commands {
  await_output, busy_saver, next_start, odometer_item, saver_with, saves, slow_syncs_to_15ms, story,
  with_car, with_items,
}
import ./fixtures
import ./reader { InputKind }

with scenarios, InputKind = fixtures.Pipe {}

test "a warning saves what the measured times allow, and the next start says what's older" {
  with_car(() => {
    saver = busy_saver()
    saver.signal(:pwr)
    wait(200ms)
    power_loss()
    expect story(saver) == """
      warning
      plan odometer=1 trip
      plan fault_codes
      plan seat
      skip route
      plan radio
      saved odometer=1 trip
      saved fault_codes
      saved seat
      saved radio
      finished without route
      """
    expect next_start() == [
      "current odometer=1",
      "current trip=2",
      "current fault_codes=3",
      "current seat=4",
      "older route",
      "current radio=5",
    ]
  })
}

test "a change that comes during a warning is saved too" {
  with_car(() => {
    saver = saver_with(`{"odometer": 1}`)
    saver.signal(:pwr)
    wait(50ms)
    saver.type_text(`{"odometer": 2}` + "\n")
    wait(50ms)
    power_loss()
    expect next_start() == ["current odometer=2"]
  })
}

test "an optional change that comes during a warning is saved if there's still time" {
  with_car(() => {
    slow_syncs_to_15ms()
    saver = saver_with(`{"radio": 1}`)
    saver.signal(:pwr)
    (delay, restored) = each((50ms, "current radio=2"), (190ms, "older radio=1"))
    wait(delay)
    saver.type_text(`{"radio": 2}` + "\n")
    wait(50ms)
    power_loss()
    expect next_start() == [restored]
  })
}

test "the window runs from when the warning came, even if the saver was waiting for the disk" {
  with_car(() => {
    saver = saver_with(`{"radio": 1}`)
    set_disk_fault(:slow(300ms))
    saver.type_text(`{"seat": 1}` + "\n")
    wait(10ms)
    saver.signal(:pwr)
    wait(400ms)
    expect story(saver).ends_with("skip seat\nskip radio\nfinished without seat radio")
    power_loss()
  })
}

test "what was skipped is saved if the power returns midway, or outlasts the warning" {
  with_car(() => {
    saver = busy_saver()
    saver.signal(:pwr)
    wait(30ms)
    returns = each(true, false)
    if returns { saver.signal(:usr1) }
    await_output(saver, "saved route")
    expect saver.stdout().contains(if returns { "power returned" } else { "power outlasted" })

    saver.type_text(`{"odometer": 9, "radio": 5}` + "\n")
    await_output(saver, "acknowledged 2")
    saver.signal(:pwr)
    wait(30ms)
    power_loss()
    expect story(saver).ends_with("warning\nplan odometer=9\nsaved odometer=9\nfinished")
    restored = next_start()
    expect restored[0] == "current odometer=9"
      and restored.count(line => line.starts_with("current")) == 6
  })
}

test "power that returns during a long save also saves what changed in its group meanwhile" {
  route = `{"name": "route", "size": 1000002, "importance": 1, "related": ["odometer"]}`
  with_items("[{odometer_item}, {route}]", () => {
    slow_syncs_to_15ms()
    saver = saver_with(`{"odometer": 100, "route": "` + "x".repeat(1_000_000) + `"}`)
    saver.signal(:pwr)
    wait(5ms)
    saver.type_text(`{"odometer": 101}` + "\n")
    wait(5ms)
    saver.signal(:usr1)
    wait(200ms)
    power_loss()
    expect saves(saver) == ["odometer=100 route", "odometer=101"]
    expect next_start()[0] == "current odometer=101"
  })
}
