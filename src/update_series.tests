// Draws a car's life of trips and updates, and compares each update with a plain model of the
// rules.
import json
import time
import ./catalog
import ./dashboard { Change }
import ./fixtures { listed }
import ./image { Contents, Image, Index, Restored }
import ./report
import ./update

type Named = odometer | a | b | c | d

table Value | json: Str | is_count: Bool {
  small     | "7"       | true
  large     | "123"     | true
  negative  | "-1"      | false
}

data Drawn { name: Named, is_small: Bool, counter: Bool, related: Named?, was: Named? }
type Event = save(Named, Value) | lose(Named)

// Most of a release's list is the last one's, or nearly every update would be refused.
type Edit = put(Drawn) | remove(Named) | rename(Named, Named) | relate(Named, Named)
type Edits = List<Edit> where it.size <= 3
data Release { trip: [Event; 3], edits: Edits, allows_loss: Bool }

fn edited(list: [Drawn], edits: [Edit]) -> List<Drawn> {
  var next = copy list
  for change in edits {
    match change {
      :put(item) => next.insert(0, item)
      :remove(name) => next.retain(item => item.name != name)
      :rename(was, name) => for edit item in next {
        if item.name == was { item = Drawn { ..item, name, was } }
      }
      :relate(name, other) => for edit item in next {
        if item.name == name { item.related = other }
      }
    }
  }

  made_valid(next)
}

fn made_valid(list: [Drawn]) -> List<Drawn> {
  var valid = List<Drawn>()
  for item in list {
    if valid.any(other => other.name == item.name) { continue }
    is_free =
      list.all(other => item.was != other.name) and valid.all(other => other.was != item.was)
    valid.push(Drawn {
      ..item,
      counter: item.counter or item.name is :odometer,
      related: if list.any(other => item.related == other.name) { item.related } else { none },
      was: if is_free { item.was } else { none },
    })
  }

  valid
}

fn parsed(list: [Drawn]) -> List<catalog.Listed> {
  catalog.parse_list(
    json.encode(
      list.map(
        item => listed(
          item.name.name,
          size: if item.is_small { 1 } else { 3 },
          counter: item.counter,
          related: [(item.related else item.name).name],
          was: item.was.map(name => catalog.Name(name.name)),
        )
      )
    )
  )
}

data Held { saved: (Value, Moment)? = none, is_older: Bool = false }
data Model { list: List<Drawn>, held: Map<Named, Held> }

fn group_of(name: Named, list: [Drawn]) -> List<Drawn> {
  var reached = Set.of([name])
  for _ in list {
    for item in list {
      other = item.related else continue
      if reached.has(item.name) or reached.has(other) { reached.extend([item.name, other]) }
    }
  }

  list.filter(item => reached.has(item.name))
}

fn Model.of(self, name: Named) -> Held { @held.get(name) else panic("it's listed") }

fn Model.source(self, item: Drawn) -> Named? {
  if @held.has(item.name) { item.name } else if @held.has(try item.was) { item.was } else { none }
}

fn Model.must_clear(self, group: [Drawn]) -> Bool {
  sources = group.filter_map(item => @source(item))
  has_misfit = group.any(item => {
    source = @source(item) else return false
    (value, _) = @of(source).saved else return false
    (item.is_small and value.json.size > 1) or (item.counter and not value.is_count)
  })

  is_joined = sources.any(one => sources.any(two => group_of(one, @list) != group_of(two, @list)))
  sources.any(name => @of(name).saved is not none)
    and (has_misfit or (is_joined and sources.any(name => @of(name).is_older)))
}

// Returns what's printed, or none for a refusal.
fn Model.update(edit self, list: [Drawn], allows_loss: Bool) -> List<Text>? {
  var held = Map<Named, Held>(), lines = List<Text>()
  for item in list {
    (state, line) = match @source(item) {
      none => (Held {}, "added {item.name}")
      some(_) if @must_clear(group_of(item.name, list)) => {
        if not allows_loss { return none }
        (Held { is_older: true }, "cleared {item.name}")
      }
      some(source) if source == item.name => (@of(source), "kept {item.name}")
      some(source) => (@of(source), "renamed {source} {item.name}")
    }

    held[item.name] = state
    lines.push(line)
  }

  for stored in @list {
    has_value = @of(stored.name).saved is not none
    if not list.any(item => @source(item) == stored.name) {
      if has_value and not allows_loss { return none }
      lines.push("dropped {stored.name}")
    }

    is_counting = list.any(item => item.name == stored.name and item.counter)
    if stored.counter and has_value and not (is_counting and lines.has("kept {stored.name}")) {
      return none
    }
  }

  self = Model { list, held }
  lines
}

fn Model.report(self) -> List<Text> {
  @list.map(item => {
    status = if @of(item.name).is_older { "older" } else { "current" }
    (value, moment) = @of(item.name).saved else return "{status} {item.name} unset"
    "{status} {item.name} {time.format(moment)} {value.json}"
  })
}

// Does to both what a run would, if it could take the event at all.
fn Model.play(edit self, event: Event, now: Moment, edit stored: Contents) {
  :save(name, _) | :lose(name) = event
  position = @list.find_where(item => item.name == name) else return
  :save(_, value) = event else {
    @held[name] = Held { ..@of(name), is_older: true }
    stored.entries[position].is_older = true
    return
  }

  if dashboard.misfit(stored.items[position], value.json) is not none { return }
  @held[name] = Held { saved: (value, now) }
  index = Index { sequence: 0, entries: stored.entries }
  marks = stored.entries.map(entry => entry.is_older)
  stored.entries = index.after([Change { position, value: value.json }], marks, now).entries
  stored.values[position] = value.json
}

fn reread(contents: Contents) -> Restored { image.restore(Image.new(contents).file) }

test "any series of trips and updates goes as the model does, and each update may be repeated" (
  first: [Drawn; 5],
  releases: [Release; 8],
) {
  first_list = made_valid(first)
  var model = Model { list: first_list, held: Map.of(first_list, item => (item.name, Held {})) }
  var stored = Contents.unset(catalog.items_of(parsed(first_list))), now = Moment.epoch()
  for release in releases {
    for event in release.trip {
      now += 1s
      model.play(event, now, edit stored)
    }

    list = edited(model.list, release.edits)
    lines = model.update(list, release.allows_loss) else {
      expect update.decide(reread(stored), parsed(list), release.allows_loss) fails update.Refused {
        ..,
      }

      continue
    }

    decided = update.decide(reread(stored), parsed(list), release.allows_loss)
    stored = decided.contents
    expect decided.lines == lines and report.lines(reread(stored)) == model.report()
    expect update.decide(reread(stored), parsed(list), allows_loss: false)
      == update.Update { contents: stored, lines: list.map(item => "kept {item.name}") }
  }
}
