import ../clock { marked }
import ../drawn { Regular, every_station, posted }
import ../helpers { at, choosing, plan_of, running }
import ../network { Line, Place }
import ../service { Choice, restored }
import ../train { Train }
import ../transfer { Link }

fn told(plan: Plan, station: Str) -> List<Text> {
  notice = for_station(plan, connections.compare(plan, []), station)
  notice.sections.flat_map(
    section => section.entries.map(it => "{section.topic.name}: {it.text()}")
  )
}

fn changed_to(calls: Str) -> Plan {
  plan_of([running("X1", "A 07:00, B 07:10, C 07:20")], [running("X9", calls)])
}

test "a new number isn't news" {
  expect told(changed_to("A 07:00, B 07:10, C 07:20"), "A") == []
}

test "each station is told its own time, as the planner has left it" {
  plan = changed_to("A 06:58, B 07:08, C 07:18")
  expect told(plan, "B") == ["earlier: The 07:10 to C now leaves at 07:08."]
  expect told(plan, "C") == [] and told(choosing(plan, "X1", restored), "B") == []
  expect told(choosing(plan, "X1", Choice { version: :after, nudge: 3 }), "A")
    == ["later: The 07:00 to C now leaves at 07:01."]
}

test "a dropped stop is told there, and before it" {
  plan = changed_to("A 07:00, (B) 07:09, C 07:18")
  expect told(plan, "A") == ["altered: The 07:00 to C no longer calls at B and gets to C at 07:18."]
  expect told(plan, "B") == ["withdrawn: The 07:10 to C no longer picks up here."]
}

test "a withdrawn train and a new one are both told" {
  expect told(changed_to("A 24:30, B 24:40, C 24:50"), "A")
    == ["withdrawn: The 07:00 to C is withdrawn.", "added: 00:30⁺¹ to C, calling at B and C."]
}

test "a lost last connection is told to those who would be stranded" {
  same = [
    running("X1", "A 23:00, Hub 23:10, D 23:20, E 23:30"),
    running("X2", "A 24:00, Hub 24:10, D 24:20, E 24:30"),
  ]

  var plan = plan_of(
    same + [running("Y1", "Hub 24:15, B 24:30, C 24:40")],
    same + [running("Y9", "Hub 24:12, B 24:27, C 24:37")],
  )

  places = ["A", "Hub", "B", "C", "D"].map(station => Place { station, distance: 0 })
  plan.network.lines = [Line { name: "X", places }]
  expect told(plan, "A") == [
    "last_trains: For B and C, leave by 23:00 instead of 00:00⁺¹.",
    "connections: The 00:00⁺¹ to E doesn't connect with the 00:12⁺¹ to C at Hub. There is no later train that way.",
  ]

  expect told(plan, "Hub")[2].starts_with("connections: The 00:10⁺¹ from A doesn't connect")
  expect for_every_station(plan, []).map(it => copy it.station) == ["A", "Hub", "B"]
}

// The stops that a drawn train makes. It runs through any that are between them.
table Pattern  | stops: Str {
  all_stations | "Hub B C D"
  to_b         | "Hub B"
  to_c         | "Hub B C"
  not_c        | "Hub B D"
  fast         | "Hub D"
  not_hub      | "B C D"
}

type Wait = Int where 0 <= it <= 60

// A train that's at Hub so many minutes after 23:16.
data Later { pattern: Pattern, wait: Wait }

fn Later.time(self) -> Int { at("23:16") + @wait }

fn Later.is_caught(self) -> Bool { @pattern.stops.contains("Hub") and @time() >= at("23:17") }

fn from_hub(number: Str, pattern: Pattern, time: Int) -> Train {
  var calls = List<Text>()
  for step, station in ["Hub", "B", "C", "D"] {
    name = if pattern.stops.contains(station) { Text(station) } else { "({station})" }
    calls.push("{name} {clock.running(time + 5 * step)}")
  }

  calls.truncate((calls.find_last_where(it => not it.starts_with("(")) else 0) + 1)
  running(number, calls.join(", "))
}

// A plain model of the advice to someone who is ready to leave Hub at 23:17.
fn plain_advice(trains: [Later], others: [Later], other_line: Str, destination: Str) -> Text {
  instead = first_calling_at(destination, others)
    .map(it => "The next train to {destination} is at {marked(it)} ({other_line}).")
  next =
    first_calling_at("Hub", trains) else return instead else "There is no later train that way."
  useful = first_calling_at(destination, trains)
  if useful == next { return "The next train that way is at {marked(next)}." }
  then = useful.map(it => "The next that does is at {marked(it)}.")
    else instead
    else "No later one does."
  "The next train that way is at {marked(next)}, but it doesn't call at {destination}. {then}"
}

fn first_calling_at(stop: Str, trains: [Later]) -> Int? {
  trains.filter(it => it.is_caught() and it.pattern.stops.contains(stop)).map(it => it.time()).min()
}

// The 23:15 may change its stops or be withdrawn, so its destination is read from the sentence.
test "the advice is true of the destination that the sentence gives" (
  was: Pattern,
  now: Pattern?,
  drawn: List<Later>,
  on_z: Later,
) {
  later = Map.of(drawn, it => (it.time(), it)).values()
  same = later.map(it => from_hub("Y{it.time()}", it.pattern, it.time())) + [
    running("Y2", "D 23:12, C 23:14, B 23:16, Hub 23:18, E 23:20", is_outbound: false),
    from_hub("Z1", on_z.pattern, on_z.time()),
  ]

  plan = plan_of(
    same + [running("X1", "A 23:00, Hub 23:10"), from_hub("Y1", was, at("23:15"))],
    same
      + [running("X1", "A 23:03, Hub 23:13")]
      + [now].filter_map(it => from_hub("Y1", try it, at("23:15"))),
  )

  // A 23:16 is lost too, if it took people from Hub to a stop that the 23:15 didn't.
  also_lost = later.count(it => {
    it.wait == 0
      and it.pattern != :not_hub
      and it.pattern.stops.split(' ').list().any(stop => not was.stops.contains(stop))
  })

  var sentences = told(plan, "A").filter(it => it.starts_with("connections"))

  // So is a 23:16 on Z, and for its passengers Y is the other line.
  if on_z.wait == 0 and on_z.pattern != :not_hub {
    to = on_z.pattern.stops[on_z.pattern.stops.size - 1..]
    ending = "23:16 to {to} at Hub. {plain_advice([], later, "Y", to)}"
    _ = sentences.remove(sentences.find_where(it => it.ends_with(ending)) else panic("it's told"))
  }

  expect sentences.size == also_lost + if was == :not_hub { 0 } else { 1 }
  for sentence in sentences {
    (first, some(advice)) = sentence.cut_text(" at Hub. ") else panic("it has two parts")
    expect advice == plain_advice(later, [on_z], "Z", first[first.size - 1..])
  }
}

test "a protected connection that never held isn't said to be lost" {
  trains = [running("X1", "A 07:00, Hub 07:10"), running("Y1", "Hub 07:12, B 07:27")]
  plan = plan_of(trains, trains)
  link = Link { feeder: "X1", alight: "Hub", onward: "Y1", board: "Hub" }
  transfers = connections.compare(plan, [Protection(link, "B")])
  expect transfers.map(it => it.fate) == [:broken]
  expect for_station(plan, transfers, each("A", "Hub")).sections == []
}

test "an exported notice's series give exactly its single sentences" (regular: Regular) {
  plan = regular.railway().plan()
  (transfers, exported) = (connections.compare(plan, []), drawn.written_out(posted(plan)))
  for station in every_station {
    single = changed_departures.items(plan, station)
      + lost_connections.items(plan, transfers, station)
      + last_ways_home.items(plan, station)
    expect exported
        .filter(it => it.station == station)
        .map(it => "{it.heading}: {it.sentence}")
        .sorted()
      == single.map(it => "{it.topic.heading}: {phrase.text(it.sentence)}").sorted()
  }
}

const to_hub = "E 06:40, F 06:50, A 07:00, Hub 07:10"
const gone = "withdrawn: The 07:15 to C no longer picks up here."

// The through train is paired with its first half, which has more of its stops.
fn split_at_hub(others: [Train], added: [Train]) -> Plan {
  through = running("X1", "{to_hub}/07:15, B 07:20, C 07:25")
  plan_of(others.list() + [through], [running("X7", to_hub)].list() + added.list())
}

test "a train takes another's place only on its line, at its minute and for its destination" {
  (second_half, expected) = each(
    (running("X8", "Hub 07:15, B 07:20, C 07:25"), ""),
    (running("X8", "Hub 07:15, C 07:25"), "altered: The 07:15 to C no longer calls at B."),
    (running("Y8", "Hub 07:15, C 07:25"), "{gone} added: 07:15 to C, calling at C."),
    (running("X8", "Hub 07:16, C 07:25"), "{gone} added: 07:16 to C, calling at C."),
    (running("X8", "Hub 07:15, B 07:20"), "{gone} added: 07:15 to B, calling at B."),
  )

  expect told(split_at_hub([], [second_half]), "Hub").join(" ") == expected
}

test "one train takes the place of one other, and sooner of one that's just like it" {
  (fast, slow) = (running("X8", "Hub 07:15, C 07:22"), running("X9", "Hub 07:15, B 07:20, C 07:25"))
  expect told(split_at_hub([], [fast, slow]), "Hub") == ["added: 07:15 to C, calling at C."]
}

test "a connection is told as lost unless a train of that line and name can be caught" {
  (number, leaves) = each(("X8", "07:15"), ("Z8", "07:15"), ("X8", "07:16"))
  feeder = running("Y1", "D 07:01, Hub 07:11")
  plan = split_at_hub([feeder], [feeder, running(number, "Hub {leaves}, B 07:20, C 07:25")])
  expect told(plan, "D").size == if (number, leaves) == ("X8", "07:15") { 0 } else { 1 }
}
