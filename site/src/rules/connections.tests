import ./helpers { Visit, at, choosing, plan_of, railway, running, visiting }
import ./service { restored }

fn pairs_offered(trains: [Train]) -> List<Text> {
  offered(trains, railway).map(link => "{link.feeder}>{link.onward}")
}

fn fates(plan: Plan) -> List<Text> {
  compare(plan, []).map(it => "{it.link.feeder}>{it.link.onward} {it.fate.name}")
}

test "a train connects with the first that can be caught in each direction" {
  trains = [
    running("X1", "A 07:00, Hub 07:10"),
    running("Y1", "Hub 07:13, B 07:30"),
    running("Y3", "Hub 07:20, B 07:37"),
    running("Y2", "Hub 07:14, B 07:31"),
    running("Y4", "Hub 07:29, C 07:40", is_outbound: false),
    running("Z1", "Hub 07:30, D 07:40"),
  ]

  expect pairs_offered(trains) == ["X1>Y2", "X1>Y4"]
}

test "a walk can be made either way" {
  trains = [
    running("X1", "A 07:00, East 07:10/07:20, B 07:30"),
    running("Y1", "C 07:00, West 07:12/07:16, D 07:30"),
  ]

  expect pairs_offered(trains) == ["X1>Y1", "Y1>X1"]
}

test "on one line, a train that only follows the feeder to its stops is no connection" {
  trains = [
    running("X1", "A 07:00, Hub 07:10, (B) 07:14, C 07:18"),
    running("X2", "Hub 07:14, (B) 07:18, C 07:22"),
    running("X3", "Hub 07:17, B 07:22, C 07:27"),
    running("X4", "Hub 07:15, A 07:25", is_outbound: false),
  ]

  expect pairs_offered(trains) == ["X1>X3"]
}

test "a later train has to get somewhere sooner, but one that leaves at the same time needn't" {
  trains = [
    running("X1", "A 07:00, Hub 07:10"),
    running("Y0", "Hub 07:13, B 07:15, C 07:17"),
    running("Y1", "Hub 07:15, B 07:25, C 07:35"),
    running("Y2", "Hub 07:15, B 07:26"),
    running("Y3", "Hub 07:20, (B) 07:24, C 07:35"),
    running("Y4", "Hub 07:29, (B) 07:31, C 07:34"),
    running("Y5", "Hub 07:30, (B) 07:31, C 07:32, D 07:40"),
  ]

  expect pairs_offered(trains) == ["X1>Y1", "X1>Y2", "X1>Y4"]
}

// Whether someone on the feeder would have a reason to wait for this train, of those to be caught.
fn is_waited_for(train: Visit, feeder: Visit, caught: [Visit]) -> Bool {
  if train.line() == feeder.line() and train.way() != feeder.way() { return false }
  var rivals = caught.filter(it => it.way() == train.way() and it.departure() < train.departure())
  if train.line() == feeder.line() { rivals.push(feeder) }
  train.later_stops().any((stop, time) => {
    not rivals.any(it => it.later_stops().get(stop) is some(theirs) and theirs <= time)
  })
}

test "the trains that people would wait for are listed, and no others" (drawn: List<Visit>) {
  visits = drawn.first_items(12)
  var expected = List<Text>()
  for from, feeder in visits {
    caught = visits.filter(it => 4 <= it.departure() - feeder.arrival() <= 4 + 15)
    for to, train in visits {
      if caught.has(train) and is_waited_for(train, feeder, caught) { expected.push("{from}>{to}") }
    }
  }

  expect pairs_offered(visiting(visits)).sorted() == expected.sorted()
}

fn retimed(feeder: Str, onward: Str) -> Plan {
  later = running("Y2", "Hub 07:45, B 08:00")
  plan_of(
    [running("X1", "A 07:00, Hub 07:10"), running("Y1", "Hub 07:15, B 07:30"), later],
    [running("X8", feeder), running("Y8", onward), later],
  )
}

test "a connection is kept, stretched or broken" {
  expect fates(retimed("A 07:01, Hub 07:11", "Hub 07:15, B 07:30")) == ["X1>Y1 kept"]
  expect fates(retimed("A 06:55, Hub 07:05", "Hub 07:25, B 07:40")) == ["X1>Y1 stretched"]
  expect fates(retimed("A 07:02, Hub 07:12", "Hub 07:15, B 07:30")) == ["X1>Y1 broken"]
}

test "a connection is cut short if it can be made, but not to its old train's last stop" {
  feeder = running("X1", "A 07:00, Hub 07:10")
  (before, now, fate) = each(
    ("Hub 07:15, B 07:20, C 07:25", "Hub 07:15, B 07:20", "cut_short"),
    ("Hub 07:13, B 07:18, C 07:23", "Hub 07:15, B 07:20", "cut_short"),
    ("Hub 07:15, B 07:20, C 07:25", "Hub 07:30, B 07:35", "cut_short"),
    ("Hub 07:15, B 07:20, C 07:25", "Hub 07:13, B 07:18", "broken"),
    ("Hub 07:15, B 07:20, C 07:25", "Hub 07:15, (B) 07:20, C 07:25", "kept"),
    ("B 07:20, C 07:25, D 07:30", "Hub 07:15, B 07:20, C 07:25", "gained"),
  )

  plan = plan_of([feeder, running("Y1", before)], [feeder, running("Y8", now)])
  expect fates(plan) == ["X1>Y1 {fate}"]
}

test "a train that's much later loses one connection and gains the next" {
  expect fates(retimed("A 07:18, Hub 07:28", "Hub 07:15, B 07:30"))
    == ["X1>Y1 broken", "X1>Y2 gained"]
}

test "a broken connection says how short it is, and which train is next" {
  plan = retimed("A 07:03, Hub 07:13", "Hub 07:15, B 07:30")
  broken = compare(plan, [])[0]
  expect (broken.before?.spare(), broken.now?.spare(), broken.fallback)
    == (1, -2, :train(at("07:45")))
  expect fates(choosing(plan, "X1", restored)) == ["X1>Y1 kept"]
}

test "there's nothing to fall back on after the last train, or its withdrawal" {
  (feeder, morning) = (running("X1", "A 24:00, Hub 24:10"), running("Y0", "Hub 05:30, B 05:45"))
  plan = plan_of([feeder, morning, running("Y1", "Hub 24:15, B 24:30")], [feeder, morning])
  expect compare(plan, []).map(it => (it.fate, it.now, it.fallback)) == [(:broken, none, :stranded)]
}

test "another line's train is the first to leave that goes on from there to the destination" {
  same = [
    running("X1", "A 07:00, Hub 07:10"),
    running("S1", "Hub 07:13, C 07:20"),
    running("T1", "C 07:05, Hub 07:16, D 07:20"),
    running("U1", "Hub 07:17, (C) 07:20, D 07:25"),
    running("V1", "E 07:10, (Hub) 07:18, C 07:25"),
    running("W1", "E 07:00, Hub 07:40, C 07:45"),
    running("Z1", "Hub 07:35, C 07:55"),
  ]

  plan = plan_of(same + [running("Y1", "Hub 07:15, B 07:20, C 07:25")], same)
  expect compare(plan, []).first_where(it => it.fate == :broken)?.fallback
    == :other_line(Alternative { time: at("07:35"), line: "Z", stop: "C" })
}

test "on one line, a later train to the destination counts though the feeder goes there too" {
  same = [
    running("X3", "Hub 07:30, B 07:35"),
    running("X4", "Hub 07:45, (B) 07:49, C 07:53"),
    running("X2", "Hub 07:15, B 07:20, C 07:25"),
  ]

  plan = plan_of(
    same + [running("X1", "A 07:00, Hub 07:10, (B) 07:14, C 07:18")],
    same + [running("X9", "A 07:03, Hub 07:13, (B) 07:17, C 07:21")],
  )

  expect compare(plan, [])[0].fallback == :elsewhere(at("07:30"), "C", :same_line(at("07:45")))
}

// X1 runs through B, and now waits at Hub for longer than the change takes.
fn fallback_on_one_line(later: [Text]) -> Fallback {
  same = [running("X2", "Hub 07:15, B 07:20, C 07:25")].list()
    + later.map(calls => running("X {calls}", calls))
  plan = plan_of(
    same + [running("X1", "A 07:00, Hub 07:10, (B) 07:14, C 07:18")],
    same + [running("X9", "A 07:03, Hub 07:13/07:20, (B) 07:24, C 07:28")],
  )

  compare(plan, [])[0].fallback
}

test "on one line, the next train has a warning if it skips a stop that they were changing for" {
  (fast, slow) = ("Hub 07:30, (B) 07:34, C 07:38", "Hub 07:45, B 07:50, C 07:55")
  expect fallback_on_one_line([slow]) == :train(at("07:45"))
  expect fallback_on_one_line([fast, slow]) == :elsewhere(at("07:30"), "B", :same_line(at("07:45")))
}

test "nobody is told to change to the train that they came on" {
  expect fallback_on_one_line([]) == :stranded
}

// Y1, from Hub to B and C, is withdrawn, or now ends at Hub.
test "a feeder on any line is stayed on, but only if it goes on to all the missed train's stops" {
  (calls, expected): (Str, Fallback) = each(
    ("A 07:00, Hub 07:10, B 07:22, C 07:28, D 07:35", :stay("C", at("07:28"))),
    ("A 07:00, Hub 07:10, (B) 07:22, C 07:28", :stranded),
    ("B 07:00, Hub 07:10, C 07:28", :stranded),
    ("A 07:00, Hub 07:10, D 07:20", :stranded),
  )

  feeder = running("X1", calls)
  missed = running("Y1", "E 07:05, Hub 07:15, B 07:20, (F) 07:22, C 07:25")
  var after: List<Train> = [feeder]
  if each(false, true) { after.push(running("Y8", "E 07:05, Hub 07:15")) }
  expect compare(plan_of([feeder, missed], after), []).map(it => copy it.fallback) == [expected]
}

test "a train back along the same line is no connection, even to a stop that the feeder missed" {
  trains = [
    running("X1", "A 07:00, (B) 07:05, Hub 07:10"),
    running("X2", "Hub 07:15, B 07:20, A 07:25", is_outbound: false),
  ]

  expect pairs_offered(trains) == []
}

fn fate_with(old_spare: Int, spare: Int) -> Fate {
  fate_of(
    Timing { arrives: 400, walk: 4, departs: 404 + old_spare },
    Timing { arrives: 400, walk: 4, departs: 404 + spare },
    is_cut_short: false,
  )
}

test fate_with {
  0, 0   => :kept
  0, -1  => :broken
  -1, 0  => :gained
  0, 15  => :kept
  15, 0  => :kept
  15, 16 => :stretched
  16, 15 => :gained
  16, 16 => :kept
}
