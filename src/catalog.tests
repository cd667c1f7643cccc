import json
import ./fixtures { example_items }

expect groups(parse(example_items)) == [0, 0, 0, 3, 4, 4, 6, 7]

test "a mistake in the list of items is refused" {
  expect parse(
    `[{"name":"a","size":1,"importance":1},{"name":"a","size":1,"importance":1}]`
  ) fails Problem.repeated("a")
  expect parse(
    `[{"name":"a","size":1,"importance":1,"related":["b"]}]`
  ) fails Problem.unknown_relation("b")
  expect parse(`[{"name":"odometer","size":9,"importance":1}]`) fails Problem.odometer_may_fall
  expect parse(`[{"name":"a b","size":1,"importance":1}]`) fails json.Error { .. }
  expect parse(`[{"name":"a","size":0,"importance":1}]`) fails json.Error { .. }
  expect parse(`[{"name":"a","size":1,"importance":1,"esential":true}]`) fails json.Error { .. }
}

// A list of the items a and b, with these as the JSON of their `was`.
fn formerly(first: Str, second: Str) -> Text {
  items = [("a", first), ("b", second)].map(
    ((name, was)) => "\{\"name\":\"{name}\",\"size\":1,\"importance\":1,\"was\":{was}}"
  )
  "[{items.join(",")}]"
}

test "a former name is checked, and is no part of its item" {
  expect parse_list(formerly(`"x"`, "null")).map(listed => listed.was) == [some("x"), none]
  expect parse(formerly(`"x"`, `"y"`)) == parse(formerly("null", "null"))
  expect parse(formerly(`"x"`, `"x"`)) fails Problem.repeated_former_name("x")
  expect parse(formerly(`"b"`, "null")) fails Problem.former_name_in_use("b")
  expect parse(formerly("null", `"b"`)) fails Problem.former_name_in_use("b")
  expect parse(formerly(each(`"x y"`, `""`, "1"), "null")) fails json.Error { .. }
}

type Position = Int where 0 <= it < 6

test "two items share a group just when a chain of relations joins them" (
  relations: List<(Position, Position)>,
  start: Position,
) {
  var items = List.filled_by(6, at => Item { name: "i{at}", size: 1, importance: 1 })
  for (from, to) in relations { items[from].related.push("i{to}") }

  var reached = Set.of([start])
  for _ in items {
    for (from, to) in relations {
      if reached.has(from) or reached.has(to) { reached.extend([from, to]) }
    }
  }

  found = groups(items)
  for at in 0..6 { expect (found[at] == found[start]) == reached.has(at) }
}
