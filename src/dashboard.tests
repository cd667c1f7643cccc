import ./fixtures { new_dashboard }

test "only the changed items of a group are written" {
  var board = new_dashboard()
  board.apply_line(parse(`{"odometer": 12, "trip_fuel": 0.5, "radio": "Jazz FM"}`))
  expect board.changes_in(0)
    == [Change { position: 0, value: "12" }, Change { position: 2, value: "0.5" }]

  board.confirm(board.changes_in(0))
  expect board.changes_in(0).is_empty()
  expect board.changes_in(7) == [Change { position: 7, value: `"Jazz FM"` }]
}

test "an item that goes back to its saved value is unchanged" {
  var board = new_dashboard()
  board.apply_line(parse(`{"radio": 1}`))
  board.confirm(board.changes_in(7))
  board.apply_line(parse(`{"radio": 2}`))
  board.apply_line(parse(`{"radio": 1}`))
  expect not board.has_changes()
}

test "an item that changes during its save stays unsaved, with all of its tries" {
  var board = new_dashboard()
  board.apply_line(parse(`{"radio": 1}`))
  board.confirm(board.changes_in(7))
  board.apply_line(parse(`{"radio": 2}`))
  under_way = board.changes_in(7)

  value = each("1", "3")
  board.apply_line(parse("\{\"radio\": {value}}"))
  if each(true, false) { board.confirm(under_way) } else { board.record_failure(under_way) }
  expect board.cells[7].live() == value and board.cells[7].failed_saves == 0
  expect board.older()[7] == (value != board.cells[7].saved)
}

test "the odometer can't go down, whether or not it's saved" {
  var board = new_dashboard()
  board.apply_line(parse(`{"odometer": 10}`))
  if each(false, true) { board.confirm(board.changes_in(0)) }
  expect board.apply_line(parse(`{"odometer": 9}`)) fails :would_fall("odometer")
  board.apply_line(parse(`{"odometer": 10}`))
  board.apply_line(parse(`{"odometer": 9999999999999999}`))

  value = each("-1", "10.5", "1e20", `"11"`, "null")
  expect board.apply_line(parse("\{\"odometer\": {value}}")) fails :not_a_count("odometer")
}

test "a line with a mistake in it changes nothing" {
  var board = new_dashboard()
  expect board.apply_line(parse(each(`{"seat": 1`, "[1]", ""))) fails :not_an_object
  expect board.apply_line(parse(`{"seat": 1, "horn": 2}`)) fails :unknown("horn")
  expect board.apply_line(parse(`{"seat": 1, "seat": 2}`)) fails :not_an_object
  expect board.apply_line(parse(`{"odometer": 1, "trip": 12345678901234567}`)) fails :too_large(
    "trip"
  )
  expect board == new_dashboard()
}

// The claims begin once a line has been parsed. These names are easily taken for one another.
test "a line reaches just the items that it names" (values: [u8?; 4], is_reversed: Bool) {
  items = ["trip_fuel", "trip", "Trip", "fuel"].map(name => Item { name, size: 20, importance: 1 })
  var board = Dashboard.new(items, List.filled(4, "0"), List.filled(4, true))
  var members = List<Text>()
  for at, item in items {
    if values[at] is some(value) { members.push("\"{item.name}\": \{\"trip\": {value}}") }
  }

  if is_reversed { members.reverse() }
  board.apply_line(parse("\{{members.join(", ")}}"))
  for at, cell in board.cells {
    expect cell.live() == if values[at] is some(value) { "\{\"trip\":{value}}" } else { "0" }
    expect cell.is_lost == (values[at] is none)
  }
}
