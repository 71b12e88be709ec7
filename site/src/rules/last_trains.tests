import ./helpers { Run, generated, plain_arrival, railway, running }

fn last(trains: [Train], from: Str, to: Str) -> Text {
  found = last_ways(trains, railway, from).get(to) else return "no way"
  "{clock.running(found.leaves)} to {clock.running(found.way.time)}"
}

test "the last train is the one after midnight" {
  trains = [running("X2", "A 24:25, B 24:35"), running("X1", "A 23:55, B 24:05")]
  expect last(trains, "A", "B") == "24:25 to 24:35"
  expect last(trains, "B", "A") == "no way"
}

test "the last train home is the last that makes its connection" {
  trains = [
    running("X1", "A 23:30, Hub 23:40"),
    running("X2", "A 24:00, Hub 24:10"),
    running("Y1", "Hub 24:13, B 24:30"),
  ]

  expect last(trains, "A", "Hub") == "24:00 to 24:10"
  expect last(trains, "A", "B") == "23:30 to 24:30"
}

test "there has to be time to walk to the last train" {
  expect last([running("X1", "East 24:02, B 24:20")], "West", "B") == "23:56 to 24:20"
}

test "a station that's only served in the morning still has a last train" {
  trains = [running("X1", "A 06:00, B 06:10, C 06:20"), running("X2", "A 23:00, B 23:10")]
  expect last(trains, "A", "C") == "06:00 to 06:20"
}

test "the last trains agree with trying every minute" (runs: List<Run>) {
  trains = generated(runs)
  found = last_ways(trains, railway, "West")
  for to in ["A", "B", "Hub"] {
    times = List.filled_by(70, at => 1415 + at)
    expect found.get(to)?.leaves
      == times.last_where(it => plain_arrival(trains, "West", to, it) is not none)
  }
}

// A train from A to B every two minutes, from 05:00 to 24:58.
fn all_day() -> List<Train> { List.filled_by(600, at => leaving_a("B", 300 + 2 * at)) }

fn leaving_a(to: Str, time: Int) -> Train {
  running("X{to}{time}", "A {clock.running(time)}, {to} {clock.running(time + 5)}")
}

// The tested claim of `last_ways` counts the searches.
test "a station that's only served in the morning doesn't cost a search for each later train" {
  expect last(all_day() + [leaving_a("C", 390)], "A", "C") == "06:30 to 06:35"
}

test "striding back passes no last train" {
  (c, d) = (each(180, 301, 777), each(778, 1483, 1600))
  found = last_ways(all_day() + [leaving_a("C", c), leaving_a("D", d)], railway, "A")
  expect ["B", "C", "D"].filter_map(to => found.get(to)?.leaves) == [1498, c, d]
}
