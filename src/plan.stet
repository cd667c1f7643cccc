// Chooses which groups of related items to save in the time that's left, and in what order.

pub type Cost = Duration where it >= 0s

pub data Candidate {
  group: Size,
  is_essential: Bool,
  has_optional: Bool,
  last_turn: Int,  // its number in this warning, or 0 if the group has had none
  importance: u32,
  cost: Cost,
}

pub data Step { candidate: Candidate, is_chosen: Bool }

// Whether the essential groups aren't all expected to fit.
pub fn is_time_short(candidates: [Candidate], time_left: Duration) -> Bool {
  needed = candidates.sum(each => if each.is_essential { each.cost.micros() } else { 0 })
  needed > time_left.micros()
}

fn outranks(a: Candidate, b: Candidate, is_short: Bool) -> Bool {
  if a.is_essential != b.is_essential { return a.is_essential }
  if a.is_essential and a.last_turn != b.last_turn { return a.last_turn < b.last_turn }
  if is_short and a.has_optional != b.has_optional { return b.has_optional }
  if a.importance != b.importance { return a.importance > b.importance }
  a.cost < b.cost
}

spec fn micros_spent(steps: [Step]) -> Int {
  steps.sum(step => if step.is_chosen { step.candidate.cost.micros() } else { 0 })
}

// Returns every candidate, best first, with whether to save it. `time_left` may be negative.
pub fn choose(candidates: [Candidate], time_left: Duration) -> List<Step> {
  claim is_permutation(result.map(step => step.candidate), candidates)

  // Essential groups come first, in the order of their last turns. Of those that have had none, the
  // ones with no optional item lead if they don't all fit. Otherwise importance decides.
  claim every later in 0..result.size {
    every earlier in 0..later {
      is_in_order(
        result[earlier].candidate,
        result[later].candidate,
        essentials_fit(candidates, time_left),
      )
    }
  }

  // A group is left out just when it's optional and doesn't fit after those that are ahead of it.
  claim every at, step in result {
    step.is_chosen
      == (step.candidate.is_essential
        or micros_spent(result[..at]) + step.candidate.cost.micros() <= time_left.micros())
  }

  // No optional group is part of a plan that's expected to overrun.
  claim if result.any(step => step.is_chosen and not step.candidate.is_essential) {
    micros_spent(result) <= time_left.micros()
  }

  // No group that's essential, or that would fit by itself, outranks the first one that's chosen.
  claim every candidate in candidates {
    if candidate.is_essential or candidate.cost.micros() <= time_left.micros() {
      result.first_where(step => step.is_chosen) is some(first)
        and is_in_order(first.candidate, candidate, essentials_fit(candidates, time_left))
    }
  }

  is_short = is_time_short(candidates, time_left)
  var ranked = copy candidates
  ranked.sort_with((a, b) => outranks(a, b, is_short))

  var steps = List<Step>(), spent = 0
  for at, candidate in ranked {
    invariant steps.map(step => step.candidate) == ranked[..at]

    is_chosen = candidate.is_essential or spent + candidate.cost.micros() <= time_left.micros()
    if is_chosen { spent += candidate.cost.micros() }
    steps.push(Step { candidate, is_chosen })
  }

  steps
}

spec fn essentials_fit(candidates: [Candidate], time_left: Duration) -> Bool {
  candidates.sum(each => if each.is_essential { each.cost.micros() } else { 0 })
    <= time_left.micros()
}

spec fn is_in_order(first: Candidate, second: Candidate, do_all_fit: Bool) -> Bool {
  if first.is_essential != second.is_essential {
    first.is_essential
  } else if first.is_essential and first.last_turn != second.last_turn {
    first.last_turn < second.last_turn
  } else if not do_all_fit and first.has_optional != second.has_optional {
    second.has_optional
  } else {
    first.importance >= second.importance
  }
}
