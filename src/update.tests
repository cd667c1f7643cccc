import ./fixtures { listed, stored_as }

fn restored_as(list: [Listed], values: [Text]) -> Restored {
  Restored { contents: stored_as(list, values), has_broken_write: false }
}

// What an update prints, on either stream.
fn said(restored: Restored, list: [Listed], allows_loss: Bool) -> List<Text> {
  decide(restored, list, allows_loss).lines catch refused { refused.lines() }
}

test "notes come first, then the items in the new order, and the dropped ones in the old" {
  contents = stored_as(["a", "b", "c", "d", "e"].map(name => listed(name)), ["1", "", "33", "", ""])
  list = [listed("x", 1, was: "c"), listed("e"), listed("y", related: ["x"]), listed("z", was: "b")]
  expect said(Restored { contents, has_broken_write: true, damaged: ["b"] }, list, true) == [
    "note an unfinished or damaged write was passed over",
    "note damaged b",
    "cleared x",
    "kept e",
    "added y",
    "renamed b z",
    "dropped a",
    "dropped d",
  ]
}

test "a counter may be dropped, renamed or made ordinary only while it's unset" {
  changes: List<(List<Listed>, Text)> = [
    ([], "dropped"),
    ([listed("time", counter: true, was: "hours")], "renamed"),
    ([listed("hours")], "made an ordinary item"),
  ]

  (list, outcome) = each(changes)
  old_list = [listed("hours", counter: true)]
  _ = decide(restored_as(old_list, [""]), list, allows_loss: false)
  expect said(restored_as(old_list, ["0"]), list, allows_loss: each(false, true)) == [
    "hours is a counter with a value, and would be {outcome}",
    "the update is refused, and --allow-loss wouldn't help",
  ]
}

test "a refusal names every item that stands in the way, and no other" {
  restored = restored_as([listed("a"), listed("b", counter: true), listed("c")], ["1", "22", ""])
  lines: List<Text> = [
    "a has a value, and would be dropped",
    "b is a counter with a value, and would be cleared with its group: "
      + "the value is larger than the size of b",
    "the update is refused, and --allow-loss wouldn't help",
  ]

  list = [listed("b", 1, counter: true)]
  expect said(restored, list, allows_loss: false) == lines
  expect said(restored, list, allows_loss: true) == lines[1..]
  expect said(restored, [listed("b", counter: true)], allows_loss: false)
    == [lines[0], "the update is refused, and --allow-loss would help"]
}
