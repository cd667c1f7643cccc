// What a new list of items would make of the stored ones.
import ./catalog { Item, Listed }
import ./dashboard
import ./image { Contents, Entry }

// An item of the new list.
pub data Match {
  item: Item,
  source: Size?,        // the position of the stored item that it takes over, unless it's added
  causes: List<Cause>,  // why its group has to be cleared, if it does
}

pub type Cause = misfit(dashboard.Refusal) | joins_older(Text)

Cause is Shown {
  fn text(self) -> LogLine {
    match self {
      :misfit(refusal) => "{refusal}"
      :joins_older(name) => "{name} is older, and may not be from the same moment as its new group"
    }
  }
}

pub fn match_items(stored: Contents, list: [Listed]) -> List<Match> {
  items = catalog.items_of(list)
  sources = list.map(listed => source_of(listed, stored.items))
  (old_groups, groups) = (catalog.groups(stored.items), catalog.groups(items))
  List.filled_by(list.size, at => Match {
    item: items[at],
    source: sources[at],
    causes: causes_to_clear(members_of(groups[at], groups, sources), stored, old_groups, items),
  })
}

fn source_of(listed: Listed, stored: [Item]) -> Size? {
  namesake = stored.find_where(item => item.name == listed.item().name)
  namesake else stored.find_where(item => listed.was == item.name)
}

// An item's new position and its old one.
data Member { at: Size, source: Size }

// Leaves out the added items, which have no value and are from no old group.
fn members_of(group: Size, groups: [Size], sources: [Size?]) -> List<Member> {
  var members = List<Member>()
  for at, found in sources {
    if groups[at] == group and found is some(source) { members.push(Member { at, source }) }
  }

  members
}

fn causes_to_clear(
  members: [Member],
  stored: Contents,
  old_groups: [Size],
  items: [Item],
) -> List<Cause> {
  valued = members.first_where(member => stored.has_value(member.source)) else return []
  is_joined = members.any(member => old_groups[member.source] != old_groups[valued.source])
  var causes = List<Cause>()
  for Member { at, source } in members {
    value = stored.values[source]
    if stored.has_value(source) and dashboard.misfit(items[at], value) is some(refusal) {
      causes.push(:misfit(refusal))
    }

    if is_joined and stored.entries[source].is_older { causes.push(:joins_older(items[at].name)) }
  }

  causes
}

pub fn Match.is_cleared(self) -> Bool { @source is not none and not @causes.is_empty() }

// Returns the item that takes over a stored one, or none if that's dropped.
pub fn successor(matches: [Match], source: Size) -> read Match? {
  matches.first_where(each => each.source == source)
}

pub fn carry_over(stored: Contents, matches: [Match]) -> Contents {
  var entries = List<Entry>(), values = List<Text>()
  for each in matches {
    if each.source is some(source) and not each.is_cleared() {
      entries.push(stored.entries[source])
      values.push(stored.values[source])
    } else {
      entries.push(Entry.unset(is_older: each.is_cleared()))
      values.push("")
    }
  }

  Contents { items: matches.map(each => copy each.item), entries, values }
}
