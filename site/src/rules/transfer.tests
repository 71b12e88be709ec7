import ./helpers { railway, running }

const at_hub = Link { feeder: "X1", alight: "Hub", onward: "Y1", board: "Hub" }

fn holds(feeder: Str, onward: Str, link: Link = at_hub) -> Bool {
  link.holds_in([running("X1", feeder), running("Y1", onward)], railway)
}

test "a connection counts with exactly the transfer time, and not with a minute less" {
  expect holds("A 07:00, Hub 07:10", "Hub 07:14, B 07:30")
  expect not holds("A 07:00, Hub 07:10", "Hub 07:13, B 07:30")
}

test "it runs from the feeder's arrival to the onward train's departure" {
  expect holds("A 07:00, Hub 07:10/07:13, C 07:20", "D 07:00, Hub 07:11/07:14, B 07:30")
}

test "a walk between stations takes its own time" {
  link = Link { ..at_hub, alight: "West", board: "East" }
  expect holds("A 07:00, West 07:10", "East 07:16, B 07:30", link: link)
  expect not holds("A 07:00, West 07:10", "East 07:15, B 07:30", link: link)
}

test "it holds across midnight, and the morning's first train is no connection" {
  expect holds("A 23:50, Hub 23:58", "Hub 24:02, B 24:20")
  expect not holds("A 23:50, Hub 24:10", "Hub 05:30, B 05:50")
}

test "both trains have to stop, at an interchange" {
  expect not holds("A 07:00, (Hub) 07:05, C 07:10", "Hub 07:20, B 07:30")
  expect not holds("A 07:00, Hub 07:05", "B 07:00, Hub 07:20")
  expect not holds("A 07:00, C 07:05", "C 07:20, B 07:30", link: Link {
    ..at_hub,
    alight: "C",
    board: "C",
  })

  expect not at_hub.holds_in([running("X1", "A 07:00, Hub 07:10")], railway)
}
