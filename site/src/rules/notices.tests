import ./helpers { choosing, plan_of, running }
import ./network { Line, Place }
import ./service { Choice, restored }

fn told(plan: Plan, station: Str) -> List<Text> {
  notice = for_station(plan, connections.compare(plan, []), station)
  notice.sections.flat_map(section => section.sentences.map(it => "{section.topic.name}: {it}"))
}

fn changed_to(calls: Str) -> Plan {
  plan_of([running("X1", "A 07:00, B 07:10, C 07:20")], [running("X9", calls)])
}

test "a new number isn't news" {
  expect told(changed_to("A 07:00, B 07:10, C 07:20"), "A") == []
}

test "each station is told its own time, as the planner has left it" {
  plan = changed_to("A 06:58, B 07:08, C 07:18")
  expect told(plan, "B") == ["earlier: The 07:10 to C now leaves at 07:08."]
  expect told(plan, "C") == [] and told(choosing(plan, "X1", restored), "B") == []
  expect told(choosing(plan, "X1", Choice { version: :after, nudge: 3 }), "A")
    == ["later: The 07:00 to C now leaves at 07:01."]
}

test "a dropped stop is told there, and before it" {
  plan = changed_to("A 07:00, (B) 07:09, C 07:18")
  expect told(plan, "A") == ["altered: The 07:00 to C no longer calls at B and gets to C at 07:18."]
  expect told(plan, "B") == ["withdrawn: The 07:10 to C no longer picks up here."]
}

test "a withdrawn train and a new one are both told" {
  expect told(changed_to("A 24:30, B 24:40, C 24:50"), "A")
    == ["withdrawn: The 07:00 to C is withdrawn.", "added: 00:30⁺¹ to C, calling at B and C."]
}

test "a lost last connection is told to those who would be stranded" {
  same = [
    running("X1", "A 23:00, Hub 23:10, D 23:20, E 23:30"),
    running("X2", "A 24:00, Hub 24:10, D 24:20, E 24:30"),
  ]

  var plan = plan_of(
    same + [running("Y1", "Hub 24:15, B 24:30, C 24:40")],
    same + [running("Y9", "Hub 24:12, B 24:27, C 24:37")],
  )

  places = ["A", "Hub", "B", "C", "D"].map(station => Place { station, distance: 0 })
  plan.network.lines = [Line { name: "X", places }]
  expect told(plan, "A") == [
    "last_trains: For B and C, leave by 23:00 instead of 00:00⁺¹.",
    "connections: The 00:00⁺¹ to E doesn't connect with the 00:12⁺¹ to C at Hub. There is no later train that way.",
  ]

  expect told(plan, "Hub")[2].starts_with("connections: The 00:10⁺¹ from A doesn't connect")
  expect for_every_station(plan).map(it => copy it.station) == ["A", "Hub", "B"]
}
