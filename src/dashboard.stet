// The items' values in memory: what's known to be saved, and what has changed since.
import json
import ./catalog { Item }

// A value is JSON text, or is empty if the item has never been set.
pub data Cell {
  item: Item,
  group: Size,
  saved: Text,
  unsaved: Text? = none,
  is_lost: Bool,  // an earlier run lost its latest value, and no line has given it one since
  failed_saves: Int = 0,  // since its live value last changed
}

pub data Change { position: Size, value: Text }

// The positions rise, so no item has two changes.
pub spec fn is_in_order(changes: [Change]) -> Bool {
  every later in 0..changes.size {
    every earlier in 0..later { changes[earlier].position < changes[later].position }
  }
}

pub type Dashboard { pub readonly cells: List<Cell> }
  claim every cell in @cells { is_sound(cell) }
  claim every cell in @cells { not (cell.is_lost and cell.is_changed()) }
  // Related items are always in one group.
  claim if catalog.has_distinct_names(@cells.map(cell => cell.item)) {
    every cell in @cells {
      every other in @cells {
        if cell.item.related.has(other.item.name) { cell.group == other.group }
      }
    }
  }
  // No counter ever falls, in its saved value or its live one.
  claim every method {
    @cells.size == (old @cells).size
      and every at, cell in @cells { has_not_fallen((old @cells)[at], cell) }
  }
  // Only a line changes an item's live value, or whether it's lost.
  claim every method except [apply_line, apply] {
    @cells.size == (old @cells).size and every at, cell in @cells {
      cell.live() == (old @cells)[at].live() and cell.is_lost == (old @cells)[at].is_lost
    }
  }
  // Only a confirmation changes what's taken as saved.
  claim every method except [confirm] {
    @cells.size == (old @cells).size
      and every at, cell in @cells { cell.saved == (old @cells)[at].saved }
  }

spec fn has_not_fallen(was: Cell, now: Cell) -> Bool {
  now.item == was.item
    and now.group == was.group
    and (not was.item.counter
      or (reading(was.saved) <= reading(now.saved) and reading(was.live()) <= reading(now.live())))
}

// What's waiting to be saved fits its item, differs from what's saved, and wouldn't lower a
// counter.
spec fn is_sound(cell: Cell) -> Bool {
  if cell.unsaved is some(value) {
    value.size <= cell.item.size and is_progress(cell, value)
  } else {
    true
  }
}

spec fn is_progress(cell: Cell, value: Str) -> Bool {
  value != cell.saved and (not cell.item.counter or reading(cell.saved) <= reading(value))
}

pub type Refusal =
  | not_an_object
  | unknown(Text)
  | too_large(Text)
  | not_a_count(Text)
  | would_fall(Text)

Refusal is Shown {
  fn text(self) -> LogLine {
    match self {
      :not_an_object => "expected a JSON object that names no item twice"
      :unknown(name) => "there's no item named {name}"
      :too_large(name) => "the value is larger than the size of {name}"
      :not_a_count(name) => "{name} takes a whole number from 0 up"
      :would_fall(name) => "{name} can't go down"
    }
  }
}

// A counter that has never been set stands at 0.
fn reading(value: Str) -> u64 { value.to_u64() else 0 }

pub fn Cell.is_changed(self) -> Bool { @unsaved is not none }

pub fn Cell.live(self) -> Str {
  if @unsaved is some(value) { value } else { @saved }
}

// Says why the item can't hold this value, whatever it holds now.
pub fn misfit(item: Item, value: Str) -> Refusal? {
  if value.size > item.size { return :too_large(item.name) }
  if item.counter and value.to_u64() is none { :not_a_count(item.name) } else { none }
}

fn Cell.refusal(self, value: Str) -> Refusal? {
  if misfit(@item, value) is some(refusal) { return refusal }
  if @item.counter and reading(value) < reading(@live()) { :would_fall(@item.name) } else { none }
}

pub fn Dashboard.new(items: [Item], saved: [Text], lost: [Bool]) -> Dashboard {
  require saved.size == lost.size == items.size
  claim result.cells.map(cell => cell.item) == items
  claim result.cells.map(cell => cell.group) == catalog.groups(items)
  claim every at, cell in result.cells {
    cell.saved == saved[at] and cell.is_lost == lost[at] and cell.unsaved is none
  }

  groups = catalog.groups(items)
  cells = List.filled_by(items.size, at => Cell {
    item: items[at],
    group: groups[at],
    saved: saved[at],
    is_lost: lost[at],
  })

  Dashboard { cells }
}

pub data NamedValue { name: Text, value: Text }

// A line of input, such as {"odometer": 1201, "trip": 34}.
pub type Line = members(List<NamedValue>) | not_an_object

pub fn parse(text: [u8]) -> Line {
  document = json.parse(text) catch _ { return :not_an_object }
  members = document.root().as_object() else return :not_an_object
  :members(members.map(member => NamedValue { name: member.name, value: member.value.json() }))
}

// A line's changes all happen at one moment.
pub fn Dashboard.apply_line(edit self, line: Line) {
  claim has_moved_on(self, old self)
  claim if fails { identical(self, old self) }
  claim if succeeds {
    last Dashboard.values_in(_, given) returned values
      and given == line
      and is_applied(values, old @cells, @cells)
  }

  @apply(@values_in(line))
}

// What any number of lines can do to a dashboard.
pub spec fn has_moved_on(board: Dashboard, from: Dashboard) -> Bool {
  board.cells.size == from.cells.size and every at, cell in board.cells {
    was = from.cells[at]
    has_not_fallen(was, cell)
      and cell.saved == was.saved
      and (was.is_lost or not cell.is_lost)
      and (cell.live() == was.live() or cell.live().size <= cell.item.size)
  }
}

// A named item has its new value and is no longer lost. Any other item is just as it was.
spec fn is_applied(values: [Text?], was: [Cell], now: [Cell]) -> Bool {
  values.size == was.size == now.size and every at, cell in now {
    if values[at] is some(value) {
      cell.live() == value
        and cell.saved == was[at].saved
        and not cell.is_lost
        and cell.failed_saves == if value == was[at].live() { was[at].failed_saves } else { 0 }
    } else {
      cell == was[at]
    }
  }
}

spec fn is_acceptable(cell: Cell, value: Str) -> Bool {
  value.size <= cell.item.size
    and (not cell.item.counter or (value.to_u64() is some(count) and count >= reading(cell.live())))
}

// Returns a value for each item, which is none if the line doesn't name it.
fn Dashboard.values_in(self, line: Line) -> List<Text?> {
  :members(members) = line else fail Refusal.not_an_object
  var values: List<Text?> = List.filled(@cells.size, none)
  for member in members {
    name = member.name
    at = @cells.find_where(cell => cell.item.name == name) else fail Refusal.unknown(name)
    values[at] = member.value
  }

  values
}

fn Dashboard.apply(edit self, values: [Text?]) {
  require values.size == @cells.size
  claim if fails { identical(self, old self) }
  claim if succeeds { is_applied(values, old @cells, @cells) }
  claim succeeds == every at, cell in old @cells {
    if values[at] is some(value) { is_acceptable(cell, value) }
  }

  for at, cell in @cells {
    if values[at] is some(value) and cell.refusal(value) is some(refusal) { fail refusal }
  }

  for at, edit cell in @cells {
    if values[at] is some(value) {
      cell.is_lost = false
      if value != cell.live() { cell.failed_saves = 0 }
      cell.unsaved = if value == cell.saved { none } else { value }
    }
  }
}

pub fn Dashboard.has_changes(self) -> Bool { @cells.any(cell => cell.is_changed()) }

// Says for each item whether it has had a later value than its saved one, in this run or before.
pub fn Dashboard.older(self) -> List<Bool> {
  claim result.size == @cells.size
  claim every at, cell in @cells { result[at] == (cell.is_lost or cell.live() != cell.saved) }

  @cells.map(cell => cell.is_changed() or cell.is_lost)
}

// Returns what has to be written to bring a group up to this moment.
pub fn Dashboard.changes_in(self, group: Size) -> List<Change> {
  // Nothing unchanged is written, and nor is a counter that's below its saved value.
  claim every change in result {
    change.position < @cells.size and is_progress(@cells[change.position], change.value)
  }

  // It has only this group's latest values, and each of them once.
  claim every change in result {
    @cells[change.position].group == group and @cells[change.position].unsaved == change.value
  }

  claim is_in_order(result)

  // No related item is left behind.
  claim every at, cell in @cells {
    if cell.group == group and cell.unsaved is some(value) {
      any change in result { change.position == at and change.value == value }
    }
  }

  var changes = List<Change>()
  for position, cell in @cells {
    if cell.group == group and cell.unsaved is some(value) {
      changes.push(Change { position, value })
    }
  }

  changes
}

// The change's item has had this value, though later lines may have given it others.
pub spec fn was_live(change: Change, board: Dashboard) -> Bool {
  board.cells.get(change.position) is some(cell)
    and not cell.is_lost
    and cell.live().size <= cell.item.size
    and (not cell.item.counter
      or reading(cell.saved) <= reading(change.value) <= reading(cell.live()))
}

// Records that the changes are on the disk. An item that has changed again since they were picked
// is still unsaved, even if it went back to the value that they replaced.
pub fn Dashboard.confirm(edit self, take changes: List<Change>) {
  proved require is_in_order(changes) and every change in changes { was_live(change, self) }
  claim every change in changes { @cells[change.position].saved == change.value }

  // Other items' changes stay unsaved.
  claim every at, cell in old @cells {
    if not changes.any(change => change.position == at) { @cells[at] == cell }
  }

  for change in take changes {
    edit cell = @cells[change.position]
    replaced = replace(edit cell.saved, change.value)
    live = cell.unsaved.take() else replaced
    if live != cell.saved { cell.unsaved = live }
  }
}

// Records that the changes couldn't be written.
pub fn Dashboard.record_failure(edit self, changes: [Change]) {
  // Every change stays unsaved, and only the values that were tried use up a try.
  claim every at, cell in old @cells {
    was_tried = any change in changes { change.position == at and change.value == cell.live() }
    @cells[at].unsaved == cell.unsaved
      and @cells[at].failed_saves == cell.failed_saves + if was_tried { 1 } else { 0 }
  }

  for at, edit cell in @cells {
    if changes.any(change => change.position == at and change.value == cell.live()) {
      cell.failed_saves += 1
    }
  }
}
