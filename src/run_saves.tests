// Runs the real saver with steady power: its routine saves, and what it confirms.
import server/scenarios {
  main_host, power_loss, read_file_bytes, run_command, set_disk_fault, start_command, wait,
  write_file,
}
import ./commands {
  await_output, drive, next_start, report, saver_with, saves, slow_syncs_to_15ms, watch_for,
  with_car, with_saved_car,
}
import ./fixtures
import ./reader { InputKind }

with scenarios, InputKind = fixtures.Pipe {}

test "after a cut with no warning, what changed since the routine save is older" {
  with_car(() => {
    saver = saver_with(`{"odometer": 12, "trip": 2, "radio": 1}`)
    wait(30s)
    await_output(saver, "saved odometer=12 trip (")
    saver.type_text(`{"odometer": 13, "seat": 4}` + "\n")
    await_output(saver, "acknowledged 2\n")
    power_loss()
    expect next_start() == ["older odometer=12", "current trip=2", "older seat", "current radio=1"]
  })
}

test "with steady power, an odometer that keeps changing doesn't hold up the radio" {
  with_car(() => {
    slow_syncs_to_15ms()
    saver = start_command("run car --interval 100ms")
    saver.type_text(`{"radio": 1}` + "\n")
    while not saver.stdout().contains("ready\n") { wait(1ms) }
    drive(saver, 1, 30)
    expect saves(saver) is [first, "radio"] and first.starts_with("odometer=")
  })
}

test "a disk that fails confirms nothing, and the exit code says so" {
  with_car(() => {
    saver = saver_with(`{"odometer": 12}`)
    set_disk_fault(:error)
    saver.close_input()
    expect saver.wait_for_exit(10s) == 1
    expect saver.stdout().count("failed to save odometer=12") == 3
    expect not saver.stdout().contains("saved")
    set_disk_fault(:ok)
  })
}

test "nothing is confirmed once a backup has been put over the state" {
  with_car(() => {
    backup = read_file_bytes("car/state") else panic("init made it")
    saver = saver_with(`{"odometer": 100, "radio": 1}`)
    wait(31s)
    write_file("car/state", backup)
    saver.type_text(`{"odometer": 101}` + "\n")
    saver.close_input()
    exit_code = saver.wait_for_exit(5s)
    expect saves(saver) == ["odometer=100", "radio"]
    expect exit_code == 1 and not saver.stdout().contains("acknowledged 2")
    expect read_file_bytes("car/state") == backup
  })
}

test "saving goes on when nobody reads the output" {
  with_car(() => {
    saver = saver_with(`{"odometer": 12}`)
    saver.close_output()
    saver.type_text(`{"odometer": 13}` + "\n")
    wait(31s)
    power_loss()
    expect next_start() == ["current odometer=13"]
  })
}

test "a line can't forge a confirmation" {
  with_car(() => {
    output = run_command("run car", input: `{"x\nsaved odometer=9": 1}`).stdout
    expect output.contains("refused 1") and not output.contains("\nsaved")
  })
}

test "a value that's only spaced differently is unchanged, but 1.0 isn't 1" {
  with_saved_car([`{"radio": [1, 2]}`], () => {
    before = report()
    expect before[7].starts_with("current radio ") and before[7].ends_with(" [1,2]")
    wait(1s)
    expect run_command("run car", input: `{ "radio" : [1,2] }`).stdout
      .ends_with("\nready\nacknowledged 1\n")
    expect report() == before

    expect run_command("run car", input: `{"radio": [1.0, 2]}`).stdout.contains("\nsaved radio (")
    expect report()[7].starts_with("current radio ") and report()[7].ends_with(" [1.0,2]")
  })
}

test "a line whose mark fails is acknowledged only when that works, a second later" {
  with_car(() => {
    saver = start_command("run car")
    await_output(saver, "ready\n")
    main_host().edit_disk(disk => disk.failing_syncs = 1)
    saver.type_text(`{"radio": 1}` + "\n")
    watch_for(saver, "ready\nfailed to mark the changed items: ")
    wait(950ms)
    expect not saver.stdout().contains("acknowledged")
    wait(100ms)
    expect saver.stdout().ends_with("\nacknowledged 1\n")
    saver.signal(:kill)
    expect report()[7] == "older radio unset"
  })
}
