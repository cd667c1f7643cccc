// The items that a dashboard holds, as the operator describes them.
import format { Flat }
import json { Json }

pub type Name = Text where is_name(it), "must be letters, digits and underscores"
pub type Capacity = Int where 1 <= it <= 1_000_000_000  // The JSON parser stops at 1 GiB.

pub data Item is Json {
  name: Name,
  size: Capacity,   // the most bytes that its value may take, as JSON
  importance: u32,  // higher goes first
  essential: Bool = false,
  counter: Bool = false,  // its value is a whole number that never falls
  related: List<Name> = [],
}

// An item as a list gives it. Only an update needs its former name, so that isn't stored.
pub data Listed is Json { fields: Flat<Item>, was: Name? = none }

pub fn Listed.item(self) -> read Item { @fields.value }

pub type Problem =
  | repeated(Text)
  | unknown_relation(Text)
  | odometer_may_fall
  | repeated_former_name(Text)
  | former_name_in_use(Text)

Problem is Shown {
  fn text(self) -> LogLine {
    match self {
      :repeated(name) => "two items are named {name}"
      :unknown_relation(name) => "{name} is listed as related, but isn't an item"
      :odometer_may_fall => "the odometer has to be a counter"
      :repeated_former_name(name) => "two items have {name} as their `was`"
      :former_name_in_use(name) => "{name} is given as a `was`, but is still an item"
    }
  }
}

fn is_name(text: Str) -> Bool {
  not text.is_empty() and text.bytes.all(byte => byte.is_letter() or byte.is_digit() or byte == '_')
}

pub spec fn has_distinct_names(items: [Item]) -> Bool {
  every later in 0..items.size {
    every earlier in 0..later { items[earlier].name != items[later].name }
  }
}

pub fn parse(source: [u8]) -> List<Item> {
  claim if succeeds { has_distinct_names(result) }
  claim if succeeds {
    every item in result { item.counter or item.name != "odometer" }
  }

  items_of(parse_list(source))
}

pub fn items_of(list: [Listed]) -> List<Item> { list.map(listed => copy listed.item()) }

pub fn parse_list(source: [u8]) -> List<Listed> {
  claim if succeeds { has_distinct_names(items_of(result)) }
  claim if succeeds {
    every item in items_of(result) { item.counter or item.name != "odometer" }
  }

  claim if succeeds { has_sound_former_names(result) }

  list = json.decode_strict<List<Listed>>(source)
  items = items_of(list)
  var names = Set<Text>()
  for item in items {
    if names.has(item.name) { fail Problem.repeated(item.name) }
    if item.name == "odometer" and not item.counter { fail Problem.odometer_may_fall }
    names.add(item.name)
  }

  for item in items {
    for name in item.related {
      if not names.has(name) { fail Problem.unknown_relation(name) }
    }
  }

  check_former_names(list, names)
  list
}

// No stored item can be taken over twice.
spec fn has_sound_former_names(list: [Listed]) -> Bool {
  every at, listed in list {
    if listed.was is some(was) {
      every other_at, other in list {
        other.item().name != was and (other_at == at or other.was != was)
      }
    }
  }
}

fn check_former_names(list: [Listed], names: Set<Text>) {
  claim succeeds == every at, listed in list {
    if listed.was is some(was) {
      not names.has(was) and every earlier in 0..at { list[earlier].was != was }
    }
  }

  var former_names = Set<Text>()
  for at, listed in list {
    invariant every name: Text {
      former_names.has(name) == any done in 0..at { list[done].was == name }
    }

    was = listed.was else continue
    if names.has(was) { fail Problem.former_name_in_use(was) }
    if former_names.has(was) { fail Problem.repeated_former_name(was) }
    former_names.add(was)
  }
}

// Whether each item has the same label as those that it lists as related.
spec fn keeps_related_together(items: [Item], labels: [Size]) -> Bool {
  labels.size == items.size
    and every at, item in items { are_labeled(item.related, labels[at], items, labels) }
}

spec fn are_labeled(names: [Name], label: Size, items: [Item], labels: [Size]) -> Bool {
  every at, item in items {
    if names.has(item.name) { labels.get(at) == label }
  }
}

// Returns each item's group, which is the position of the group's first item. Relations go both
// ways and through other items, since "the same moment" does.
pub fn groups(items: [Item]) -> List<Size> {
  claim result.size == items.size
  claim if has_distinct_names(items) { keeps_related_together(items, result) }

  // No group is larger than it has to be, so an essential save carries no unrelated item.
  claim every labels: List<Size> {
    if keeps_related_together(items, labels) {
      every at, group in result { labels.get(group) == labels[at] }
    }
  }

  var leaders: List<Size> = List.filled_by(items.size, at => Size(at))
  for at, item in items {
    for joined, name in item.related {
      invariant if has_distinct_names(items) {
        every done in 0..at {
          are_labeled(items[done].related, leaders[done], items, leaders)
        }
      }

      invariant if has_distinct_names(items) {
        are_labeled(item.related[..joined], leaders[at], items, leaders)
      }

      other = items.find_where(each => each.name == name) else panic("parse checks relations")
      (kept, merged) = (min(leaders[at], leaders[other]), max(leaders[at], leaders[other]))
      for edit leader in leaders {
        if leader == merged { leader = kept }
      }
    }
  }

  leaders
}
