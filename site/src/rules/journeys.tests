import ./helpers { at, choosing, plan_of, running }
import ./network { Line, Place }
import ./service { restored }

// The late train to B now leaves before the late train from A is in, and there's a new one to C.
fn example() -> Plan {
  unchanged = [
    running("X1", "A 23:00, Hub 23:10"),
    running("X2", "A 24:00, Hub 24:10"),
    running("Y1", "Hub 23:15, B 23:30"),
  ]

  var plan = plan_of(
    unchanged + [running("Y2", "Hub 24:15, B 24:30")],
    unchanged + [running("Y9", "Hub 24:12, B 24:27"), running("Z1", "Hub 23:20, C 23:30")],
  )

  places = ["A", "Hub", "B", "C", "D"].map(station => Place { station, distance: 0 })
  plan.network.lines = [Line { name: "X", places }]
  plan
}

fn arrivals(plan: Plan, from: Str, to: Str, time: Str) -> (Int?, Int?, Verdict) {
  found = compare(plan, [Journey { from, to, time: at(time) }])[0]
  (found.before?.arrives, found.now?.arrives, found.by_arrival())
}

test "a journey's earliest arrivals are compared" {
  expect arrivals(example(), "A", "B", "22:50") == (1410, 1410, :same)
  expect arrivals(example(), "A", "B", "23:30") == (1470, none, :lost)
  expect arrivals(example(), "Hub", "B", "23:30") == (1470, 1467, :better)
  expect arrivals(example(), "A", "C", "22:50") == (none, 1410, :gained)
  expect arrivals(choosing(example(), "Y2", restored), "A", "B", "23:30") == (1470, 1470, :same)
}

test "a journey just after midnight is late in the day, and not early" {
  expect arrivals(example(), "Hub", "B", "00:13") == (1470, none, :lost)
}

test "a train that's three minutes earlier makes the last way home an hour earlier" {
  found = last_trains_from(example(), "A")
  expect found.map(it => "{it.journey.to} {it.by_departure().name}")
    == ["Hub same", "B worse", "C gained", "D impossible"]
  expect (found[1].before?.leaves, found[1].now?.leaves) == (1440, 1380)
  expect found[1].now?.legs.map(it => copy it.train).join(" ") == "X1 Y1"
}
