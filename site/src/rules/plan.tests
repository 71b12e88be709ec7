import ./helpers { choosing, plan_of, running }
import ./service { accepted, restored }

fn example() -> Plan {
  plan_of(
    [
      running("X1", "A 07:00, B 07:10, C 07:20"),
      running("X2", "A 08:00, B 08:10, C 08:20"),
      running("X3", "A 09:00, B 09:10, C 09:20"),
      running("X4", "A 10:00, B 10:10, C 10:20"),
    ],
    [
      running("X4", "A 03:01, B 03:10, C 03:20"),
      running("X5", "A 07:00, B 07:10, C 07:20"),
      running("X6", "A 08:03, B 08:13, C 08:23"),
      running("X7", "A 09:00, (B) 09:10, C 09:20"),
    ],
  )
}

fn departures(plan: Plan) -> Text {
  plan.trains().map(train => "{train.number} {clock.face(train.starts())}").join(", ")
}

test "each service says how it has changed" {
  expect example().services.map(it => it.change())
    == [:added, :unchanged, :retimed, :stops_changed, :withdrawn]
  expect example().services.count(it => it.status() == :to_review) == 4
}

test "the new timetable stands until the planner decides" {
  expect departures(example()) == "X4 03:01, X5 07:00, X6 08:03, X7 09:00"
}

test "a restored train has its old times and its new number" {
  expect departures(choosing(example(), "X2", restored)) == "X4 03:01, X5 07:00, X6 08:00, X7 09:00"
}

test "a withdrawn train that's restored doesn't share a number" {
  expect departures(choosing(example(), "X4", restored)).ends_with("X7 09:00, X4R 10:00")
}

test "restoring an added train drops it" {
  expect departures(choosing(example(), "new X4", restored)) == "X5 07:00, X6 08:03, X7 09:00"
}

test "a nudge moves the train from whichever times were chosen" {
  expect departures(choosing(example(), "X2", Choice { version: :after, nudge: 2 }))
    .contains("08:05")
  expect departures(choosing(example(), "X2", Choice { version: :before, nudge: 2 }))
    .contains("08:02")
}

test "a nudge into the day before is ignored" {
  expect choosing(example(), "new X4", Choice { version: :after, nudge: -2 }) == example()
}

test "a drag stops at the start of the day, or at the longest nudge" {
  early = example().services[0]
  expect [-50, -1, 7, 50].map(it => early.furthest_nudge(accepted, it, 180).nudge)
    == [-1, -1, 7, 30]
}

fn starting_at(starts: [u8]) -> List<Train> {
  List.filled_by(starts.size, at => {
    start = 300 + Int(starts[at])
    running("X{at}", "A {clock.running(start)}, B {clock.running(start + 9)}")
  })
}

test "every train is in one service, with a number of its own" (before: List<u8>, after: List<u8>) {
  services = plan_of(starting_at(before), starting_at(after)).services
  for (starts, version) in [(before, service.Version.before), (after, service.Version.after)] {
    numbers = services.filter_map(it => it.version(version)?.number)
    expect numbers.sorted() == starting_at(starts).map(it => copy it.number).sorted()
  }

  expect Set.of(services.map(it => copy it.number)).size == services.size
  expect Set.of(services.map(it => copy it.id)).size == services.size
}
