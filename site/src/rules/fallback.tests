import ./connections { compare }
import ./helpers { at, plan_of, running }

test "there's nothing to fall back on after the last train, or its withdrawal" {
  (feeder, morning) = (running("X1", "A 24:00, Hub 24:10"), running("Y0", "Hub 05:30, B 05:45"))
  plan = plan_of([feeder, morning, running("Y1", "Hub 24:15, B 24:30")], [feeder, morning])
  expect compare(plan, []).map(it => (it.fate, it.now, it.fallback)) == [(:broken, none, :stranded)]
}

test "another line's train is the first to leave that goes on from there to the destination" {
  same = [
    running("X1", "A 07:00, Hub 07:10"),
    running("S1", "Hub 07:13, C 07:20"),
    running("T1", "C 07:05, Hub 07:16, D 07:20"),
    running("U1", "Hub 07:17, (C) 07:20, D 07:25"),
    running("V1", "E 07:10, (Hub) 07:18, C 07:25"),
    running("W1", "E 07:00, Hub 07:40, C 07:45"),
    running("Z1", "Hub 07:35, C 07:55"),
  ]

  plan = plan_of(same + [running("Y1", "Hub 07:15, B 07:20, C 07:25")], same)
  expect compare(plan, []).first_where(it => it.fate == :broken)?.fallback
    == :other_line(Alternative { time: at("07:35"), line: "Z", stop: "C" })
}

test "on one line, a later train to the destination counts though the feeder goes there too" {
  same = [
    running("X3", "Hub 07:30, B 07:35"),
    running("X4", "Hub 07:45, (B) 07:49, C 07:53"),
    running("X2", "Hub 07:15, B 07:20, C 07:25"),
  ]

  plan = plan_of(
    same + [running("X1", "A 07:00, Hub 07:10, (B) 07:14, C 07:18")],
    same + [running("X9", "A 07:03, Hub 07:13, (B) 07:17, C 07:21")],
  )

  expect compare(plan, [])[0].fallback == :elsewhere(at("07:30"), "C", :same_line(at("07:45")))
}

// X1 runs through B, and now waits at Hub for longer than the change takes.
fn fallback_on_one_line(later: [Text]) -> Fallback {
  same = [running("X2", "Hub 07:15, B 07:20, C 07:25")].list()
    + later.map(calls => running("X {calls}", calls))
  plan = plan_of(
    same + [running("X1", "A 07:00, Hub 07:10, (B) 07:14, C 07:18")],
    same + [running("X9", "A 07:03, Hub 07:13/07:20, (B) 07:24, C 07:28")],
  )

  compare(plan, [])[0].fallback
}

test "on one line, the next train has a warning if it skips a stop that they were changing for" {
  (fast, slow) = ("Hub 07:30, (B) 07:34, C 07:38", "Hub 07:45, B 07:50, C 07:55")
  expect fallback_on_one_line([slow]) == :train(at("07:45"))
  expect fallback_on_one_line([fast, slow]) == :elsewhere(at("07:30"), "B", :same_line(at("07:45")))
}

test "nobody is told to change to the train that they came on" {
  expect fallback_on_one_line([]) == :stranded
}

// Y1, from Hub to B and C, is withdrawn, or now ends at Hub.
test "a feeder on any line is stayed on, but only if it goes on to all the missed train's stops" {
  (calls, expected): (Str, Fallback) = each(
    ("A 07:00, Hub 07:10, B 07:22, C 07:28, D 07:35", :stay("C", at("07:28"))),
    ("A 07:00, Hub 07:10, (B) 07:22, C 07:28", :stranded),
    ("B 07:00, Hub 07:10, C 07:28", :stranded),
    ("A 07:00, Hub 07:10, D 07:20", :stranded),
  )

  feeder = running("X1", calls)
  missed = running("Y1", "E 07:05, Hub 07:15, B 07:20, (F) 07:22, C 07:25")
  var after: List<Train> = [feeder]
  if each(false, true) { after.push(running("Y8", "E 07:05, Hub 07:15")) }
  expect compare(plan_of([feeder, missed], after), []).map(it => copy it.fallback) == [expected]
}
