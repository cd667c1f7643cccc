import ./fixtures { listed, stored_as }
import ./report

// The report after a change of list, with each time as the position that its value was stored at.
fn carried(stored: Contents, list: [Listed]) -> List<Text> {
  contents = carry_over(stored, match_items(stored, list))
  report.lines(image.Restored { contents, has_broken_write: false })
    .map(line => line.replace("1970-01-01T00:00:0", "@").replace(".000Z", ""))
}

test "an item takes over the one of its own name, and failing that the one that it was" {
  stored = stored_as([listed("a"), listed("b"), listed("c")], ["7", "8", "9"], older: ["c"])
  list = [listed("d", was: "c"), listed("a", was: "b"), listed("e", was: "x")]
  expect carried(stored, list) == ["older d @2 9", "current a @0 7", "current e unset"]
  expect successor(match_items(stored, list), 1) is none
}

test "a value that's too large clears its new group, but for the added items" {
  stored = stored_as([listed("a", related: ["c"]), listed("b"), listed("c")], ["123", "", "9"])
  (size, status) = each((3, "current"), (2, "older"))
  list = [listed("a", size, related: ["b", "d"]), listed("b"), listed("c"), listed("d")]
  expect carried(stored, list) == [
    if size == 3 { "current a @0 123" } else { "older a unset" },
    "{status} b unset",
    "current c @2 9",
    "current d unset",
  ]
}

test "a new counter keeps only what a run would take as a count" {
  counts: List<Text> = ["", "0", "18446744073709551615"]
  value = each(counts + ["-1", "1.5", "1.0", "1e3", `"1"`, "null", "18446744073709551616"])
  matches = match_items(stored_as([listed("a", 20)], [value]), [listed("a", 20, counter: true)])
  expect matches[0].is_cleared() == not counts.has(value)
}

test "joining groups clears them just if one item is older and one has a value" {
  values: List<Text> = [each("", "1"), each("", "2")]
  is_older = each(false, true)
  stored = stored_as([listed("a"), listed("b")], values, older: if is_older { ["b"] } else { [] })
  for each in match_items(stored, [listed("a", related: ["b"]), listed("b")]) {
    expect each.is_cleared() == (is_older and values != ["", ""])
  }
}

test "an older item may stay in its group, which may gain added items and lose others" {
  old_list = [listed("a", related: ["b"]), listed("b", related: ["c"]), listed("c")]
  stored = stored_as(old_list, ["7", "8", "9"], older: ["a"])
  expect carried(stored, [listed("a", related: ["c", "d"]), listed("c"), listed("d")])
    == ["older a @0 7", "current c @2 9", "current d unset"]
}
