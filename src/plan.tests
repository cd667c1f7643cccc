fn optional(group: Size, importance: u32, cost: Cost) -> Candidate {
  Candidate { group, is_essential: false, has_optional: true, last_turn: 0, importance, cost }
}

fn essential(group: Size, importance: u32, cost: Cost, has_optional: Bool = false) -> Candidate {
  Candidate { group, is_essential: true, has_optional, last_turn: 0, importance, cost }
}

fn chosen(time_left: Duration) -> List<Size> {
  candidates = [
    optional(0, 10, 5ms),
    optional(1, 50, 40ms),
    essential(2, 1, 10ms),
    optional(3, 50, 10ms),
  ]

  choose(candidates, time_left).filter(step => step.is_chosen).map(step => step.candidate.group)
}

test "essential goes first, then important, then quick" { expect chosen(forever) == [2, 3, 1, 0] }
test "a lesser group doesn't push out one that just fits" { expect chosen(60ms) == [2, 3, 1] }
test "a group that doesn't fit leaves its time to others" { expect chosen(59ms) == [2, 3, 0] }
test "an essential group is tried with no time left" { expect chosen(each(9ms, 0s, -1s)) == [2] }

test "essential groups with optional items go last just when the essential ones don't all fit" {
  candidates = [
    essential(0, 9, 10ms, has_optional: true),
    essential(1, 8, 10ms),
    essential(2, 7, 10ms, has_optional: true),
    essential(3, 6, 10ms),
    optional(4, 99, 10ms),
  ]

  (time_left, order) = each((40ms, [0, 1, 2, 3, 4]), (39999us, [1, 3, 0, 2, 4]))
  expect choose(candidates, time_left).map(step => step.candidate.group) == order
}

expect choose([], 1s).is_empty()
