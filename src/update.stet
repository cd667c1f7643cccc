// Whether a change to the list of items may go ahead, and what it says.
import ./catalog { Listed }
import ./image { Contents, Restored }
import ./matching { Cause, Match }
import ./report

pub data Update { contents: Contents, lines: List<Text> }

// What would become of a stored item that has a value.
pub type Loss = dropped | cleared(List<Cause>) | renamed | made_ordinary
pub data Obstacle { name: Text, is_counter: Bool, loss: Loss }

pub data Refused { obstacles: List<Obstacle> }

pub fn decide(restored: Restored, list: [Listed], allows_loss: Bool) -> Update {
  stored = restored.contents
  matches = matching.match_items(stored, list)
  var obstacles = List<Obstacle>()
  for at, item in stored.items {
    if (item.counter or not allows_loss) and loss_of(at, stored, matches) is some(loss) {
      obstacles.push(Obstacle { name: item.name, is_counter: item.counter, loss })
    }
  }

  if not obstacles.is_empty() { fail Refused { obstacles } }
  Update {
    contents: matching.carry_over(stored, matches),
    lines: report.notes(restored) + item_lines(stored, matches),
  }
}

// A counter that lost its name or its flag could be lowered or added afresh later.
fn loss_of(at: Size, stored: Contents, matches: [Match]) -> Loss? {
  if not stored.has_value(at) { return none }
  successor = matching.successor(matches, at) else return :dropped
  if successor.is_cleared() { return :cleared(successor.causes) }
  if not stored.items[at].counter { return none }
  if successor.item.name != stored.items[at].name { return :renamed }
  if successor.item.counter { none } else { :made_ordinary }
}

fn item_lines(stored: Contents, matches: [Match]) -> List<Text> {
  var lines = matches.map(each => line_for(each, stored))
  for at, item in stored.items {
    if matching.successor(matches, at) is none { lines.push("dropped {item.name}") }
  }

  lines
}

fn line_for(matched: Match, stored: Contents) -> Text {
  name = matched.item.name
  source = matched.source else return "added {name}"
  if matched.is_cleared() { return "cleared {name}" }
  old_name = stored.items[source].name
  if old_name == name { "kept {name}" } else { "renamed {old_name} {name}" }
}

pub fn Refused.lines(self) -> List<Text> {
  would = if @obstacles.any(obstacle => obstacle.is_counter) { "wouldn't" } else { "would" }
  var lines = @obstacles.map(obstacle => obstacle.line())
  lines.push("the update is refused, and --allow-loss {would} help")
  lines
}

fn Obstacle.line(self) -> Text {
  standing = if @is_counter { "is a counter with a value" } else { "has a value" }
  outcome: Text = match @loss {
    :dropped => "dropped"
    :cleared(causes) => "cleared with its group: {causes.map(cause => "{cause}").join("; ")}"
    :renamed => "renamed"
    :made_ordinary => "made an ordinary item"
  }

  "{@name} {standing}, and would be {outcome}"
}
