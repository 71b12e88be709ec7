import ./helpers { Visit, railway, running, visiting }

fn pairs_offered(trains: [Train]) -> List<Text> {
  among(trains, railway).map(link => "{link.feeder}>{link.onward}")
}

test "a train connects with the first that can be caught in each direction" {
  trains = [
    running("X1", "A 07:00, Hub 07:10"),
    running("Y1", "Hub 07:13, B 07:30"),
    running("Y3", "Hub 07:20, B 07:37"),
    running("Y2", "Hub 07:14, B 07:31"),
    running("Y4", "Hub 07:29, C 07:40", is_outbound: false),
    running("Z1", "Hub 07:30, D 07:40"),
  ]

  expect pairs_offered(trains) == ["X1>Y2", "X1>Y4"]
}

test "a walk can be made either way" {
  trains = [
    running("X1", "A 07:00, East 07:10/07:20, B 07:30"),
    running("Y1", "C 07:00, West 07:12/07:16, D 07:30"),
  ]

  expect pairs_offered(trains) == ["X1>Y1", "Y1>X1"]
}

test "on one line, a train that only follows the feeder to its stops is no connection" {
  trains = [
    running("X1", "A 07:00, Hub 07:10, (B) 07:14, C 07:18"),
    running("X2", "Hub 07:14, (B) 07:18, C 07:22"),
    running("X3", "Hub 07:17, B 07:22, C 07:27"),
    running("X4", "Hub 07:15, A 07:25", is_outbound: false),
  ]

  expect pairs_offered(trains) == ["X1>X3"]
}

test "a later train has to get somewhere sooner, but one that leaves at the same time needn't" {
  trains = [
    running("X1", "A 07:00, Hub 07:10"),
    running("Y0", "Hub 07:13, B 07:15, C 07:17"),
    running("Y1", "Hub 07:15, B 07:25, C 07:35"),
    running("Y2", "Hub 07:15, B 07:26"),
    running("Y3", "Hub 07:20, (B) 07:24, C 07:35"),
    running("Y4", "Hub 07:29, (B) 07:31, C 07:34"),
    running("Y5", "Hub 07:30, (B) 07:31, C 07:32, D 07:40"),
  ]

  expect pairs_offered(trains) == ["X1>Y1", "X1>Y2", "X1>Y4"]
}

// Whether someone on the feeder would have a reason to wait for this train, of those to be caught.
fn is_waited_for(train: Visit, feeder: Visit, caught: [Visit]) -> Bool {
  if train.line() == feeder.line() and train.way() != feeder.way() { return false }
  var rivals = caught.filter(it => it.way() == train.way() and it.departure() < train.departure())
  if train.line() == feeder.line() { rivals.push(feeder) }
  train.later_stops().any((stop, time) => {
    not rivals.any(it => it.later_stops().get(stop) is some(theirs) and theirs <= time)
  })
}

test "the trains that people would wait for are listed, and no others" (drawn: List<Visit>) {
  visits = drawn.first_items(12)
  var expected = List<Text>()
  for from, feeder in visits {
    caught = visits.filter(it => 4 <= it.departure() - feeder.arrival() <= 4 + 15)
    for to, train in visits {
      if caught.has(train) and is_waited_for(train, feeder, caught) { expected.push("{from}>{to}") }
    }
  }

  expect pairs_offered(visiting(visits)).sorted() == expected.sorted()
}

test "a train back along the same line is no connection, even to a stop that the feeder missed" {
  trains = [
    running("X1", "A 07:00, (B) 07:05, Hub 07:10"),
    running("X2", "Hub 07:15, B 07:20, A 07:25", is_outbound: false),
  ]

  expect pairs_offered(trains) == []
}
