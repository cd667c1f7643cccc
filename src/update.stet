// Whether a change to the list of items may go ahead, and what it says.
import ./catalog { Item, Listed }
import ./image { Contents, Restored }
import ./matching { Cause, Match }
import ./report

pub data Update { contents: Contents, lines: List<Text> }

// What would become of a stored item that has a value.
pub type Loss = dropped | cleared(List<Cause>) | renamed | made_ordinary
pub data Obstacle { name: Text, is_counter: Bool, loss: Loss }

pub data Refused { obstacles: List<Obstacle> }

pub fn decide(restored: Restored, list: [Listed], allows_loss: Bool) -> Update {
  spec was = restored.contents
  spec matched = matching.match_items(was, list)
  claim fails == any at, item in was.items {
    was.values[at] != "" and stands_in_way(item, matching.successor(matched, at), allows_loss)
  }

  claim if succeeds { result.contents.items == catalog.items_of(list) }
  claim if succeeds {
    every at, each in matched {
      matching.is_carried(each, was, result.contents.entries[at], result.contents.values[at])
    }
  }

  claim if succeeds {
    every at, value in result.contents.values { matching.suits(value, result.contents.items[at]) }
  }

  spec is_described = every at, value in was.values { image.describes(was.entries[at], value) }
  claim if succeeds and is_described { image.is_consistent(result.contents) }

  // The harms that no list may do.
  claim if succeeds { keeps_counters(was, result.contents) }
  claim if succeeds and not allows_loss { keeps_values(was, result.contents, list) }
  claim if succeeds {
    every at, each in matched {
      if each.source is some(source) and was.entries[source].is_older {
        result.contents.entries[at].is_older
      }
    }
  }

  // An item that keeps a value keeps its relatives too, each from its old group or both current.
  spec groups = catalog.groups(catalog.items_of(list))
  spec old_groups = catalog.groups(was.items)
  claim if succeeds {
    every at, each in matched {
      every other_at, other in matched {
        if groups[at] == groups[other_at]
            and result.contents.values[at] != ""
            and each.source is some(source)
            and other.source is some(other_source) {
          is_kept(was, other_source, result.contents, other_at)
            and (old_groups[source] == old_groups[other_source]
              or not (was.entries[source].is_older or was.entries[other_source].is_older))
        }
      }
    }
  }

  stored = restored.contents
  matches = matching.match_items(stored, list)
  var obstacles = List<Obstacle>()
  for at, item in stored.items {
    if (item.counter or not allows_loss) and loss_of(at, stored, matches) is some(loss) {
      obstacles.push(Obstacle { name: item.name, is_counter: item.counter, loss })
    }
  }

  if not obstacles.is_empty() { fail Refused { obstacles } }
  Update {
    contents: matching.carry_over(stored, matches),
    lines: report.notes(restored) + item_lines(stored, matches),
  }
}

spec fn stands_in_way(item: Item, successor: read Match?, allows_loss: Bool) -> Bool {
  if successor is some(next) and next.causes == [] {
    item.counter and not (next.item.counter and next.item.name == item.name)
  } else {
    item.counter or not allows_loss
  }
}

// Each counter that has a value is still such a counter, so this holds of any series of updates.
spec fn keeps_counters(was: Contents, now: Contents) -> Bool {
  every source, item in was.items {
    if item.counter and was.values[source] != "" {
      any at, next in now.items {
        next.name == item.name and next.counter and is_kept(was, source, now, at)
      }
    }
  }
}

spec fn keeps_values(was: Contents, now: Contents, list: [Listed]) -> Bool {
  every source, item in was.items {
    was.values[source] == "" or any at, next in list {
      (next.item().name == item.name or next.was == item.name) and is_kept(was, source, now, at)
    }
  }
}

spec fn is_kept(was: Contents, source: Int, now: Contents, at: Int) -> Bool {
  now.values.get(at) == was.values.get(source) and now.entries.get(at) == was.entries.get(source)
}

// A counter that lost its name or its flag could be lowered or added afresh later.
fn loss_of(at: Size, stored: Contents, matches: [Match]) -> Loss? {
  if not stored.has_value(at) { return none }
  successor = matching.successor(matches, at) else return :dropped
  if successor.is_cleared() { return :cleared(successor.causes) }
  if not stored.items[at].counter { return none }
  if successor.item.name != stored.items[at].name { return :renamed }
  if successor.item.counter { none } else { :made_ordinary }
}

fn item_lines(stored: Contents, matches: [Match]) -> List<Text> {
  var lines = matches.map(each => line_for(each, stored))
  for at, item in stored.items {
    if matching.successor(matches, at) is none { lines.push("dropped {item.name}") }
  }

  lines
}

fn line_for(matched: Match, stored: Contents) -> Text {
  name = matched.item.name
  source = matched.source else return "added {name}"
  if matched.is_cleared() { return "cleared {name}" }
  old_name = stored.items[source].name
  if old_name == name { "kept {name}" } else { "renamed {old_name} {name}" }
}

pub fn Refused.lines(self) -> List<Text> {
  would = if @obstacles.any(obstacle => obstacle.is_counter) { "wouldn't" } else { "would" }
  var lines = @obstacles.map(obstacle => obstacle.line())
  lines.push("the update is refused, and --allow-loss {would} help")
  lines
}

fn Obstacle.line(self) -> Text {
  standing = if @is_counter { "is a counter with a value" } else { "has a value" }
  outcome: Text = match @loss {
    :dropped => "dropped"
    :cleared(causes) => "cleared with its group: {causes.map(cause => "{cause}").join("; ")}"
    :renamed => "renamed"
    :made_ordinary => "made an ordinary item"
  }

  "{@name} {standing}, and would be {outcome}"
}
