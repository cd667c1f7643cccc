// One pass over the changed groups. Each is due until it's saved, or has failed three tries.
import ./tries { max_tries }

pub type Round { saved: Set<Size> = Set(), failed_tries: Map<Size, Int> = Map() }

pub fn Round.new() -> Round {
  claim every group: Size { tries_left(result, group) == 3 }

  Round {}
}

pub spec fn tries_left(round: Round, group: Size) -> Int {
  if round.saved.has(group) { 0 } else { max(3 - (round.failed_tries.get(group) else 0), 0) }
}

pub fn Round.is_due(self, group: Size) -> Bool {
  claim result == (tries_left(self, group) > 0)

  not @saved.has(group) and (@failed_tries.get(group) else 0) < max_tries
}

pub fn Round.record_try(edit self, group: Size, succeeded: Bool) {
  claim tries_left(self, group)
    == if succeeded { 0 } else { max(tries_left(old self, group) - 1, 0) }
  claim every other: Size {
    other == group or tries_left(self, other) == tries_left(old self, other)
  }

  if succeeded { @saved.add(group) } else { @failed_tries.increment(group) }
}
