// The order in which groups have had their turns in one warning. A turn is over once its group is
// saved, or has failed three tries.
import ./tries { max_tries }

pub type Turns {
  count: Int = 0,
  latest: Map<Size, Int> = Map(),
  failed_tries: Map<Size, Int> = Map(),  // in the turn that each group has begun
}
  claim @count >= 0 and every _, turn in @latest { 1 <= turn <= @count }

pub fn Turns.new() -> Turns {
  claim every group: Size {
    result.last_of(group) == 0 and tries_used(result, group) == 0
  }

  Turns {}
}

// Turns are numbered from 1, so this is 0 for a group that has had none.
pub fn Turns.last_of(self, group: Size) -> Int { @latest.get(group) else 0 }

pub spec fn tries_used(turns: Turns, group: Size) -> Int { turns.failed_tries.get(group) else 0 }

pub fn Turns.record_try(edit self, group: Size, succeeded: Bool) {
  claim follows(self, old self, group, succeeded)

  tried = (@failed_tries.get(group) else 0) + 1
  if succeeded or tried >= max_tries {
    @count += 1
    @latest[group] = @count
    @failed_tries[group] = 0
  } else {
    @failed_tries[group] = tried
  }
}

// A group whose turn is over goes behind all of the others, which keep their places and tries.
pub spec fn follows(turns: Turns, was: Turns, group: Size, succeeded: Bool) -> Bool {
  is_over = succeeded or tries_used(was, group) >= 2
  tries_used(turns, group) == (if is_over { 0 } else { tries_used(was, group) + 1 })
    and (is_over or turns.last_of(group) == was.last_of(group))
    and every other: Size {
      if other != group {
        turns.last_of(other) == was.last_of(other)
          and tries_used(turns, other) == tries_used(was, other)
          and (not is_over or turns.last_of(other) < turns.last_of(group))
      }
    }
}
