// Follows an item whose latest value was lost through the real saver's later runs.
import server/scenarios { power_loss, run_command, start_command, wait }
import ./commands { await_output, next_start, report, saver_with, story, with_car }
import ./fixtures
import ./reader { InputKind }

with scenarios, InputKind = fixtures.Pipe {}

test "a lost odometer stays older until an accepted line gives it a value" {
  with_car(() => {
    expect run_command("run car", input: `{"odometer": 100}`).exit_code == 0
    current = report()[0]
    expect current.starts_with("current odometer ") and current.ends_with(" 100")
    older = current.replace("current", "older")
    _ = saver_with(`{"odometer": 130}`)
    power_loss()

    idle = start_command("run car")
    await_output(idle, "ready\n")
    wait(1s)
    power_loss()
    expect idle.stdout().starts_with(older)
    expect report()[0] == older

    warned = saver_with(`{"radio": 1}`)
    warned.signal(:pwr)
    await_output(warned, "finished")
    warned.close_input()
    expect warned.wait_for_exit(5s) == 0
    expect warned.stdout().starts_with(older)
    expect story(warned) == "warning\nplan radio\nsaved radio\nfinished"
    expect report()[0] == older

    refused = run_command("run car", input: each(`{"odometer": 99}`, `{"odometer": 100, "x": 1}`))
    expect refused.exit_code == 0 and refused.stdout.contains("refused 1")
    expect report()[0] == older

    repeated = saver_with(`{"odometer": 100}`)
    wait(each(0s, 31s))
    power_loss()
    expect repeated.stdout().ends_with("ready\nacknowledged 1\n")
    expect report()[0] == current
  })
}

test "a lost item stays older when one that's related to it is saved" {
  with_car(() => {
    expect run_command("run car", input: `{"seat": 1, "mirrors": 2}`).exit_code == 0
    _ = saver_with(`{"seat": 5, "mirrors": 6}`)
    power_loss()
    expect run_command("run car", input: `{"seat": 3}`).exit_code == 0
    expect next_start() == ["current seat=3", "older mirrors=2"]
  })
}
