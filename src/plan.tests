fn optional(group: Size, importance: u32, cost: Cost) -> Candidate {
  Candidate { group, is_essential: false, importance, cost }
}

fn chosen(time_left: Duration) -> List<Size> {
  candidates = [
    optional(0, 10, 5ms),
    optional(1, 50, 40ms),
    Candidate { group: 2, is_essential: true, importance: 1, cost: 10ms },
    optional(3, 50, 10ms),
  ]

  choose(candidates, time_left).filter(step => step.is_chosen).map(step => step.candidate.group)
}

test "essential goes first, then important, then quick" { expect chosen(forever) == [2, 3, 1, 0] }
test "a lesser group doesn't push out one that just fits" { expect chosen(60ms) == [2, 3, 1] }
test "a group that doesn't fit leaves its time to others" { expect chosen(59ms) == [2, 3, 0] }
test "an essential group is tried with no time left" { expect chosen(each(9ms, 0s, -1s)) == [2] }

expect choose([], 1s).is_empty()
