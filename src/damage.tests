// Draws a history of saves whose last one may be torn, and then changes bytes of the stored values.
import ./catalog { Item }
import ./dashboard { Change }
import ./image { Contents, Damaged, Image }
import ./report

// The radio stands between two related items, so the report's order isn't that of the groups.
table Named | group: Int {
  odometer  | 0
  trip      | 0
  seat      | 1
  radio     | 2
  mirrors   | 1
}

fn items() -> List<Item> {
  Named.all.map(named => Item {
    name: named.name,
    size: 9,
    importance: 1,
    counter: named is :odometer,
    related: group_of(named).map(other => other.name),
  })
}

fn group_of(named: Named) -> List<Named> { Named.all.filter(other => other.group == named.group) }

data Save { item: Named, has_whole_group: Bool, older: [Bool; 5] }
type Saves = List<Save> where it.size <= 6

// How much of a write reaches the disk.
type Kept = all | part | nothing
data Tear { index: Kept, values: [Kept; 5] }

type Offset = Int where 0 <= it <= 2  // Each value has three digits.
type Mask = u8 where it > 0
data Flip { offset: Offset, mask: Mask }

type History {
  state: Image,
  moments: List<List<Text>>,
  // the items whose values only the latest of two readable indexes uses
  unshared: List<Named> = [],
}

fn History.new(saves: [Save], last: Save, tear: Tear) -> History {
  unset = Contents.unset(items())
  var history = History { state: Image.new(unset), moments: [unset.values] }
  for save in saves { history.save(save, Tear { index: :all, values: [:all; 5] }) }
  history.save(last, tear)
  history
}

fn History.save(edit self, save: Save, tear: Tear) {
  written = if save.has_whole_group { group_of(save.item) } else { [save.item] }
  value = "{@moments.size}".repeat(3)
  changes = written.map(item => Change { position: Int(item), value })
  next = @state.index.after(changes, save.older, Moment.from_seconds(@moments.size))

  var moment = copy @moments[@moments.size - 1]
  for at in written.map(item => Int(item)) {
    moment[at] = value
    @write(@state.layout.values[at].offset(next.entries[at].side), value, tear.values[at])
  }

  @write(@state.layout.indexes.offset(next.side()), next.encode(), tear.index)
  @moments.push(moment)
  @state.index = next
  is_whole = tear.index is :all and written.all(item => tear.values[Int(item)] is :all)
  if tear.index is not :nothing {
    @unshared = if is_whole { written } else { [] }
  }
}

fn History.write(edit self, start: Int, data: [u8], kept: Kept) {
  size = match kept {
    :all => data.size
    :part => data.size / 3
    :nothing => 0
  }

  for at in 0..size { @state.file[start + at] = data[at] }
  if kept is :part { @state.file[start + size] = ~data[size] }
}

fn History.damage(edit self, item: Named, side: image.Side, flip: Flip) {
  @state.file[@state.layout.values[Int(item)].offset(side) + flip.offset] ^= flip.mask
}

test "damage to values that two saves use costs just their groups, or is an error for a counter's" (
  saves: Saves,
  last: Save,
  tear: Tear,
  flips: [Flip?; 5],
) {
  var history = History.new(saves, last, tear), groups = List<Int>()
  undamaged = image.restore(history.state.file)
  for item in Named.all {
    entry = undamaged.contents.entries[Int(item)]
    if flips[Int(item)] is some(flip) and entry.length > 0 and not history.unshared.has(item) {
      history.damage(item, entry.side, flip)
      groups.push(item.group)
    }
  }

  if groups.has(Named.odometer.group) {
    expect image.restore(history.state.file) fails Damaged {}
    return
  }

  var expected = report.lines(undamaged)
  notes = expected.size - Named.all.size
  lost = Named.all.filter(item => groups.has(item.group))
  for item in lost { expected[notes + Int(item)] = "older {item.name} unset" }
  restored = image.restore(history.state.file)
  expect report.lines(image.restore(Image.new(restored.contents).file)) == expected[notes..]

  if lost != [] {
    expected.insert(notes, "note damaged {lost.map(item => item.name).join(" ")}")
  }

  expect report.lines(restored) == expected
}

test "no damage to other groups touches the odometer, mixes moments or restores a bad value" (
  saves: Saves,
  last: Save,
  tear: Tear,
  flips: [[Flip?; 2]; 3],
) {
  var history = History.new(saves, last, tear)
  undamaged = image.restore(history.state.file).contents.values
  for at, item in [Named.seat, :radio, :mirrors] {
    for side in 0..2 {
      if flips[at][side] is some(flip) { history.damage(item, side, flip) }
    }
  }

  values = image.restore(history.state.file).contents.values
  expect values[..2] == undamaged[..2]
  for item in Named.all {
    expect history.moments.any(
      moment => group_of(item).all(each => values[Int(each)] == moment[Int(each)])
    )
  }
}
