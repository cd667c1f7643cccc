import format { Flat }
import ./catalog { Item, Listed, Name }
import ./dashboard { Change, Dashboard }
import ./image { Contents, Index }
import ./reader { InputKind }

pub const example_items: [u8] = embed "../example/items.json"

// The example's items, with none of them set.
pub fn new_dashboard() -> Dashboard { unset_dashboard(catalog.parse(example_items)) }

pub fn unset_dashboard(items: [Item]) -> Dashboard {
  Dashboard.new(items, List.filled(items.size, ""), List.filled(items.size, false))
}

pub fn listed(
  name: Name,
  size: catalog.Capacity = 9,
  counter: Bool = false,
  related: [Name] = [],
  was: Name? = none,
) -> Listed {
  Listed { fields: Flat(Item { name, size, importance: 1, counter, related }), was }
}

// A state in which each value that isn't empty was saved at a time of its own.
pub fn stored_as(list: [Listed], values: [Text], older: [Name] = []) -> Contents {
  items = catalog.items_of(list)
  marks = items.map(item => older.has(item.name))
  var index = Index { sequence: 0, entries: Contents.unset(items).entries }
  for position, value in values {
    if value.is_empty() { continue }
    index = index.after([Change { position, value }], marks, Moment.from_seconds(position))
  }

  Contents { items, entries: index.after([], marks, Moment.epoch()).entries, values }
}

// A simulated machine's input can't be opened as a stream, so it would be taken for packets.
pub data Pipe {}

pub Pipe is InputKind {
  fn has_packets(self) -> Bool { false }
}
