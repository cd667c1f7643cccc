import clock { FakeRandom }
import system { FakeDisk }
import ./catalog { Item }
import ./state_folder { create, inspect }

with Fs, Disk, FileInfo, FileControl = FakeDisk.new(), Random = FakeRandom.new()

fn new_store(size: Int) -> Store {
  create("car", ["a", "b"].map(name => Item { name, size, importance: 1 }))
  open("car").0
}

fn saved_values() -> List<Text> { inspect("car").contents.values }

fn Store.set(edit self, values: [Str]) {
  changes = List.filled_by(values.size, position => Change { position, value: values[position] })
  _ = @commit(changes, [false, false], _ => false)
}

// A value that spans blocks, so that it can be torn.
fn long_value(version: Int) -> Text { "{version}".repeat(5000) }

test "wherever the power is cut, both items are from the last confirmed save or the next" {
  Disk.garbles_torn_writes = each(false, true)
  var store = new_store(5000), confirmed = 0
  store.set([long_value(0), long_value(0)])

  Disk.power_loss_after = each(0..13)
  for version in 1..=3 {
    store.set([long_value(version), long_value(version)]) catch _ { break }
    confirmed = version
  }

  _ = take store
  Disk.restart(each(0..8))
  values = saved_values()
  expect values[0] == values[1]
  expect values[0] == long_value(confirmed) or values[0] == long_value(confirmed + 1)
}

test "a save works again after a failed sync" {
  var store = new_store(9)
  Disk.failing_syncs = 1
  expect store.set(["1", "1"]) fails io.Error { .. }
  expect not store.reports([false, false])

  store.set(["2"])
  expect store.reports([false, false])
  _ = take store
  Disk.restart(each(0..4))
  expect saved_values() == ["2", ""]
}

test "what a start restores stays restored, even if its sync had failed" {
  var store = new_store(9)
  Disk.failing_syncs = 1
  expect store.set(["1", "1"]) fails io.Error { .. }
  _ = take store

  expect open("car").1.contents.values == ["1", "1"]
  Disk.restart(each(0..4))
  expect saved_values() == ["1", "1"]
}

test "a full disk doesn't stop a save" {
  var store = new_store(5000)
  Fs.free_bytes = 0
  store.set([long_value(1), long_value(1)])
}

test "a start needs as much free space as the state takes, and leaves it alone without that" {
  _ = new_store(5000)
  state = io.read("car/state")
  Fs.free_bytes = each(0, state.size - 1)
  expect open("car") fails io.Error { reason: :full, .. }
  expect io.read("car/state") == state and saved_values() == ["", ""]

  Fs.free_bytes = state.size
  _ = open("car")
}

test "a large save that gives way leaves the old value" {
  var store = new_store(piece_bytes + 1)
  store.set(["1"])
  large = "2".repeat(piece_bytes + 1)
  gives_way = each(false, true)
  outcome = store.commit([Change { position: 0, value: large }], [true, false], _ => gives_way)
  expect (outcome is :gave_way) == gives_way

  _ = take store
  expect saved_values()[0] == if gives_way { "1" } else { large }
}

test "between its pieces, a save says how long its unwritten bytes should take" {
  var store = new_store(2 * piece_bytes), told = List<Duration>()
  for _ in 0..5 { store.timings.record(piece_bytes, 1s) }
  expected = [2 * piece_bytes + 9, piece_bytes + 9, 9].map(bytes => store.timings.estimate(bytes))
  changes = [
    Change { position: 0, value: "1".repeat(piece_bytes + 9) },
    Change { position: 1, value: "2".repeat(2 * piece_bytes) },
  ]

  _ = store.commit(changes, [true, true], rest => {
    told.push(rest)
    false
  })

  expect told == expected
}

test "only one saver can use a folder" {
  _store = new_store(9)
  expect open("car") fails io.Error { reason: :busy, .. }
}

test "wherever a save in several pieces is cut, fails or gives way, its items stay together" {
  Disk.garbles_torn_writes = true
  size = piece_bytes + 5000
  var store = new_store(size)
  store.set(["1", "1"])

  // It takes three pieces, of which the second has a part of each item. That's 8 writes and syncs.
  large: List<Text> = ["2".repeat(size), "3".repeat(size)]
  changes = List.filled_by(2, position => Change { position, value: large[position] })
  (step, gives_way_after) = if each(true, false) { (each(0..=8), 3) } else { (8, each(1, 2)) }
  if each(true, false) { Disk.power_loss_after = step } else { Disk.failing_changes = [step] }

  var pieces = 0
  outcome = some(store.commit(changes, [true, true], _ => {
    pieces += 1
    pieces == gives_way_after
  })) catch _ {
    none
  }

  expect (outcome is none) == (step < 8)

  _ = take store
  Disk.failing_changes = []
  Disk.restart(each(0..3))
  found = saved_values()
  match outcome {
    some(:saved) => expect found == large
    some(:gave_way) => expect found == ["1", "1"]
    none => expect found == ["1", "1"] or found == large
  }
}

type Meddling = copy_over | rename_over | move_away | remove | cut_short | start_over
type Step = save(position: Bool, value: u8) | back_up | fail_a_sync | meddle(Meddling)

// Does what an operator might, with an earlier copy of the state.
fn meddle(how: Meddling, backup: [u8]) {
  match how {
    :copy_over | :cut_short => {
      file = io.open_to_write("car/state")
      file.resize(0)
      file.write_at(0, if how is :cut_short { backup[..backup.size - 4096] } else { backup })
    }
    :rename_over => io.save("car/state", backup)
    :move_away => {
      if io.exists("car/state") { io.rename("car/state", "car/moved") }
      io.save("car/state", backup)
    }
    :remove => io.remove("car/state")
    :start_over => {
      io.remove("car/state")
      create("car", [Item { name: "c", size: 9000, importance: 1 }])
    }
  }
}

fn state_bytes() -> List<u8>? {
  io.read("car/state") catch io.Error { reason: :missing, .. } { none }
}

test "whatever is done to the file between saves, a confirmed save is what a start restores" (
  steps: List<Step>,
) {
  var store = new_store(9), backup = io.read("car/state"), is_untouched = true
  var expected: List<Text> = ["", ""]
  for step in steps {
    match step {
      :save(is_second, value) => {
        change = Change { position: if is_second { 1 } else { 0 }, value: "{value}" }
        (before, should_fail) = (state_bytes(), Disk.failing_syncs > 0)
        _ = store.commit([change], [false, false], _ => false) catch _ {
          expect should_fail or (not is_untouched and state_bytes() == before)
          continue
        }

        expected[change.position] = change.value
        expect image.restore(io.read("car/state")).contents.values == expected
      }
      :back_up => if is_untouched { backup = io.read("car/state") }
      :fail_a_sync => Disk.failing_syncs = 1
      :meddle(how) => {
        Disk.failing_syncs = 0
        meddle(how, backup)
        is_untouched = false
      }
    }
  }
}

test "a large save isn't confirmed if the file is replaced between its pieces" {
  var store = new_store(piece_bytes + 1)
  backup = io.read("car/state")
  store.set(["1", "1"])
  large = [Change { position: 0, value: "2".repeat(piece_bytes + 1) }]
  expect store.commit(large, [true, false], _ => {
    meddle(each(Meddling.all), backup) catch _ { panic("the disk works") }
    false
  }) fails io.Error { .. }
}
