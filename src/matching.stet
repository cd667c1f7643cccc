// What a new list of items would make of the stored ones.
import ./catalog { Item, Listed }
import ./dashboard
import ./image { Contents, Entry }

// An item of the new list.
pub data Match {
  item: Item,
  source: Size?,        // the position of the stored item that it takes over, unless it's added
  causes: List<Cause>,  // why its group has to be cleared, if it does
}

pub type Cause = misfit(dashboard.Refusal) | joins_older(Text)

Cause is Shown {
  fn text(self) -> LogLine {
    match self {
      :misfit(refusal) => "{refusal}"
      :joins_older(name) => "{name} is older, and may not be from the same moment as its new group"
    }
  }
}

pub fn match_items(stored: Contents, list: [Listed]) -> List<Match> {
  claim result.size == list.size
  claim every at, each in result {
    each.item == list[at].item() and is_source(each.source, list[at], stored.items)
  }

  spec labels = catalog.groups(catalog.items_of(list))
  spec old_labels = catalog.groups(stored.items)
  claim every at, each in result {
    (each.causes != []) == must_clear(labels[at], labels, old_labels, result, stored)
  }

  items = catalog.items_of(list)
  sources = list.map(listed => source_of(listed, stored.items))
  (old_groups, groups) = (catalog.groups(stored.items), catalog.groups(items))
  List.filled_by(list.size, at => Match {
    item: items[at],
    source: sources[at],
    causes: causes_to_clear(members_of(groups[at], groups, sources), stored, old_groups, items),
  })
}

spec fn is_source(source: Size?, listed: Listed, stored: [Item]) -> Bool {
  has_namesake = any item in stored { item.name == listed.item().name }
  at = source else return not has_namesake and every item in stored { listed.was != item.name }
  stored.get(at) is some(item)
    and if has_namesake { item.name == listed.item().name } else { listed.was == item.name }
}

pub spec fn suits(value: Str, item: Item) -> Bool {
  value == "" or (value.size <= item.size and (not item.counter or value.to_u64() is not none))
}

spec fn must_clear(
  group: Size,
  groups: [Size],
  old_groups: [Size],
  matches: [Match],
  stored: Contents,
) -> Bool {
  has_value = any at, each in matches {
    groups.get(at) == group and taken_value(each, stored) != ""
  }

  has_misfit = any at, each in matches {
    groups.get(at) == group and not suits(taken_value(each, stored), each.item)
  }

  joins_older = any at, each in matches {
    any other_at, other in matches {
      groups.get(at) == group
        and groups.get(other_at) == group
        and each.source is some(source)
        and other.source is some(other_source)
        and old_groups.get(source) != old_groups.get(other_source)
        and stored.entries.get(source)?.is_older == true
    }
  }

  has_value and (has_misfit or joins_older)
}

spec fn taken_value(matched: Match, stored: Contents) -> Str {
  if matched.source is some(source) and stored.values.get(source) is some(value) {
    value
  } else {
    ""
  }
}

fn source_of(listed: Listed, stored: [Item]) -> Size? {
  claim is_source(result, listed, stored)

  namesake = stored.find_where(item => item.name == listed.item().name)
  namesake else stored.find_where(item => listed.was == item.name)
}

// An item's new position and its old one.
data Member { at: Size, source: Size }

// Leaves out the added items, which have no value and are from no old group.
fn members_of(group: Size, groups: [Size], sources: [Size?]) -> List<Member> {
  claim every member in result {
    groups.get(member.at) == group
      and member.at < sources.size
      and sources[member.at] == member.source
  }

  claim every at, found in sources {
    if groups[at] == group and found is some(source) { result.has(Member { at, source }) }
  }

  var members = List<Member>()
  for at, found in sources {
    if groups[at] == group and found is some(source) { members.push(Member { at, source }) }
  }

  members
}

fn causes_to_clear(
  members: [Member],
  stored: Contents,
  old_groups: [Size],
  items: [Item],
) -> List<Cause> {
  require old_groups.size == stored.items.size
  require members.all(member => member.at < items.size and member.source < stored.items.size)
  claim (result != [])
    == ((any member in members { stored.values[member.source] != "" }) and any member in members {
      not suits(stored.values[member.source], items[member.at])
        or (stored.entries[member.source].is_older
          and any other in members { old_groups[other.source] != old_groups[member.source] })
    })

  valued = members.first_where(member => stored.has_value(member.source)) else return []
  is_joined = members.any(member => old_groups[member.source] != old_groups[valued.source])
  var causes = List<Cause>()
  for Member { at, source } in members {
    value = stored.values[source]
    if stored.has_value(source) and dashboard.misfit(items[at], value) is some(refusal) {
      causes.push(:misfit(refusal))
    }

    if is_joined and stored.entries[source].is_older { causes.push(:joins_older(items[at].name)) }
  }

  causes
}

pub fn Match.is_cleared(self) -> Bool { @source is not none and not @causes.is_empty() }

// Returns the item that takes over a stored one, or none if that's dropped.
pub fn successor(matches: [Match], source: Size) -> read Match? {
  matches.first_where(each => each.source == source)
}

// An item has its source's value, time and mark. If it's added or cleared, it's unset, and is older
// just if it's cleared.
pub spec fn is_carried(matched: Match, stored: Contents, entry: Entry, value: Str) -> Bool {
  if matched.source is some(source) and matched.causes == [] {
    stored.entries.get(source) == entry and stored.values[source] == value
  } else {
    value == ""
      and image.describes(entry, value)
      and entry.saved_at is none
      and entry.is_older == (matched.source is not none)
  }
}

pub fn carry_over(stored: Contents, matches: [Match]) -> Contents {
  claim result.items == matches.map(each => each.item)
  claim every at, each in matches {
    is_carried(each, stored, result.entries[at], result.values[at])
  }

  var entries = List<Entry>(), values = List<Text>()
  for each in matches {
    if each.source is some(source) and not each.is_cleared() {
      entries.push(stored.entries[source])
      values.push(stored.values[source])
    } else {
      entries.push(Entry.unset(is_older: each.is_cleared()))
      values.push("")
    }
  }

  Contents { items: matches.map(each => copy each.item), entries, values }
}
