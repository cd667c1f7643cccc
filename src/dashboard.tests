import ./fixtures { new_dashboard }

test "only the changed items of a group are written" {
  var board = new_dashboard()
  board.apply_line(`{"odometer": 12, "trip_fuel": 0.5, "radio": "Jazz FM"}`)
  expect board.changes_in(0)
    == [Change { position: 0, value: "12" }, Change { position: 2, value: "0.5" }]

  board.confirm(0)
  expect board.changes_in(0).is_empty()
  expect board.changes_in(7) == [Change { position: 7, value: `"Jazz FM"` }]
}

test "an item that goes back to its saved value is unchanged" {
  var board = new_dashboard()
  board.apply_line(`{"radio": 1}`)
  board.confirm(7)
  board.apply_line(`{"radio": 2}`)
  board.apply_line(`{"radio": 1}`)
  expect not board.changed().has(true)
}

test "the odometer can't go down, whether or not it's saved" {
  var board = new_dashboard()
  board.apply_line(`{"odometer": 10}`)
  if each(false, true) { board.confirm(0) }
  expect board.apply_line(`{"odometer": 9}`) fails :would_fall("odometer")
  board.apply_line(`{"odometer": 10}`)
  board.apply_line(`{"odometer": 9999999999999999}`)

  value = each("-1", "10.5", "1e20", `"11"`, "null")
  expect board.apply_line("\{\"odometer\": {value}}") fails :not_a_count("odometer")
}

test "a line with a mistake in it changes nothing" {
  var board = new_dashboard()
  expect board.apply_line(each(`{"seat": 1`, "[1]", "")) fails :not_an_object
  expect board.apply_line(`{"seat": 1, "horn": 2}`) fails :unknown("horn")
  expect board.apply_line(`{"seat": 1, "seat": 2}`) fails :not_an_object
  expect board.apply_line(`{"odometer": 1, "trip": 12345678901234567}`) fails :too_large("trip")
  expect board == new_dashboard()
}
