import ./helpers { running }

fn closest(one: Str, other: Str) -> Text {
  found = clash(running("X1", one), running("Y2", other), 3) else return "clear"
  "{found.from}-{found.to} {found.gap}"
}

test "exactly the minimum spacing is enough, and a minute less isn't" {
  expect closest("A 07:00, B 07:10", "A 07:03, B 07:13") == "clear"
  expect closest("A 07:00, B 07:10", "A 07:02, B 07:12") == "A-B 2"
  expect closest("A 07:02, B 07:12", "A 07:00, B 07:10") == "A-B 2"
}

test "a fast train that catches up is too close, even where it doesn't stop" {
  expect closest("A 07:00, B 07:06, C 07:12", "A 07:06, (B) 07:09, (C) 07:13, D 07:20") == "B-C 1"
}

test "a train can be passed while it waits at a station, but not between two" {
  expect closest("A 07:00, B 07:06/07:14, C 07:20", "A 07:05, (B) 07:10, C 07:15") == "clear"
  expect closest("A 07:00, B 07:20", "A 07:05, B 07:15") == "A-B -5"
}

test "trains that run opposite ways don't share a track" {
  expect closest("A 07:00, B 07:10", "B 07:00, A 07:10") == "clear"
}

test "the spacing is kept across midnight" {
  expect closest("A 23:59, B 24:09", "A 24:01, B 24:11") == "A-B 2"
}
