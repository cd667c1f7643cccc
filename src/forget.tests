import ./catalog { Name }
import ./fixtures { listed, stored_as }

fn car(values: [Text], older: [Name] = []) -> Restored {
  list = [
    listed("odometer", counter: true),
    listed("trip", related: ["odometer"]),
    listed("hours", counter: true),
    listed("radio"),
  ]

  Restored { contents: stored_as(list, values, older), has_broken_write: false }
}

test "notes come first, and then each named item once, in the list's order" {
  restored = Restored { ..car(["", "1", "9", ""]), has_broken_write: true, damaged: ["radio"] }
  expect decide(restored, ["radio", "trip", "radio"]).lines == [
    "note an unfinished or damaged write was passed over",
    "note damaged radio",
    "forgot trip",
    "forgot radio",
  ]
}

test "items are left as in a new car, whether they were set, older or unset counters" {
  names: List<Text> = ["odometer", "trip", "hours", "radio"]
  restored = car(["", "1", "", "2"], older: ["odometer", "radio"])
  expect decide(restored, names).contents == Contents.unset(restored.contents.items)
}

test "other items, and relatives that are unset, keep their values, times and marks" {
  older: List<Name> = each([], ["odometer", "hours"])
  expect decide(car(["", "1", "9", "2"], older), ["trip"]).contents
    == car(["", "", "9", "2"], older).contents
}

test "a relative with a value, current or older, can't be left out, even for an unset item" {
  restored = car(["9", each("1", ""), "", "2"], older: each([], ["odometer"]))
  expect decide(restored, ["radio", "trip"]) fails :left_out(["odometer"])
}

test "one unknown name, or one counter with a value, refuses the whole request" {
  restored = car(["9", "1", "0", "2"], older: each([], ["odometer", "hours"]))
  expect decide(restored, ["radio", "phone"]) fails :unknown("phone")
  expect decide(restored, ["Radio"]) fails :unknown("Radio")
  expect decide(restored, [""]) fails :unknown("")
  expect decide(restored, ["radio", "odometer"]) fails :counter("odometer")
  expect decide(restored, ["hours", "phone"]) fails :counter("hours")
}
