import ./helpers { choosing, plan_of, running }
import ./service { restored }

fn hourly(line: Str, hours: [Int], minute: Int) -> List<Train> {
  hours.map(hour => running("{line}{hour}", "A {hour}:{minute}, Hub {hour}:{minute + 10}"))
}

fn sizes(before: [Train], after: [Train]) -> List<Int> {
  trains(plan_of(before, after).services).map(it => it.members.size)
}

test "retimed, added and withdrawn trains each make a series" {
  (before, after) = (hourly("X", [7, 8, 9], 10), hourly("X", [7, 8, 9], 12))
  expect [sizes(before, after), sizes([], after), sizes(before, [])] == [[3], [3], [3]]
}

test "trains aren't alike unless they share a line, and one move fits both timetables" {
  (before, after) = (hourly("X", [7, 8], 10), hourly("X", [7, 8], 12))
  (was, now): (List<Train>, List<Train>) = each(
    (hourly("X", [9], 11), hourly("X", [9], 12)),
    (hourly("X", [9], 11), hourly("X", [9], 13)),
    (hourly("Y", [9], 10), hourly("Y", [9], 12)),
    (hourly("X", [9], 10), [running("X9", "A 09:12, Hub 09:23")]),
    (hourly("X", [9], 12), []),
    ([], hourly("X", [9], 12)),
  )

  expect sizes(before + was, after + now) == [1, 1, 1]
}

test "a decision doesn't take a train out of its series" {
  plan = plan_of(hourly("X", [7, 8, 9], 10), hourly("X", [7, 8, 9], 12))
  expect trains(choosing(plan, "X8", restored).services)
    == [Series { interval: 60, members: [0, 1, 2] }]
}

fn link(feeder: Str, onward: Str, board: Str = "Hub") -> Link {
  Link { feeder, alight: "Hub", onward, board }
}

test "connections are alike if they change at the same stations, and one move fits both trains" {
  both = hourly("X", [7, 8, 9], 10) + hourly("Y", [7, 8, 9, 10], 30) + hourly("Z", [9], 30)
  services = plan_of(both, both).services
  two: List<Link> = [link("X8", "Y8"), link("X7", "Y7")]
  expect connections(services, two + [link("X9", "Y9")])
    == [Series { interval: 60, members: [1, 0, 2] }]
  odd = each(
    link("X9", "Y10"),
    link("X9", "Z9"),
    link("X9", "Y9", board: "East"),
    link("X9", "Gone"),
  )
  expect connections(services, two + [odd]).size == 3
}

test "connections to trains that have gone stand alone" {
  both = hourly("X", [7, 8, 9], 10)
  expect connections(plan_of(both, both).services, both.map(it => link(it.id, "Gone"))).size == 3
}
