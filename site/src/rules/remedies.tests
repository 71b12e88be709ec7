import ./helpers { Run, generated, plan_of, railway, running }
import ./protection { Protection }

const link = Link { feeder: "X1", alight: "Hub", onward: "Y1", board: "Hub" }
const to_b = Protection(link, "B")
const limits = Limits { spacing: 3, protected: [to_b] }

// Y1 now leaves two minutes too soon for X1's passengers.
fn example(also: [Train]) -> Plan {
  unchanged = also.list() + [running("X1", "A 07:00, Hub 07:10")]
  plan_of(
    unchanged + [running("Y1", "Hub 07:15, B 07:30")],
    unchanged + [running("Y9", "Hub 07:12, B 07:27")],
  )
}

test "the outlook shows the gap between a broken connection and the train behind" {
  plan = example([running("Y2", "Hub 07:20, B 07:35")])
  service = plan.service("Y1") else panic("it's in the plan")
  safe = outlook(plan, limits, [service], service).filter(it => it.flags.is_empty())
  expect safe.map(it => it.nudge) == [2, 3, 4, 5]
}

test "a remedy moves the changed train as little as it can" {
  expect remedy(example([]), limits, [:broken(to_b)])?.into_list()
    == [("Y1", Choice { version: :after, nudge: 2 })]
}

test "a remedy moves the other train if the first has no room" {
  crowded = [15, 18, 21, 24].map(it => running("Y{it}", "Hub 07:{it}, B 07:{it + 15}"))
  plan = plan_of(
    [running("X1", "A 07:00, Hub 07:10"), running("Y1", "Hub 07:12, B 07:27")] + crowded,
    [running("X1", "A 07:00, Hub 07:10"), running("Y1", "Hub 07:12, B 07:27")] + crowded,
  )
  expect remedy(plan, limits, [:broken(to_b)])?.keys() == ["X1"]
}

test "a withdrawn train is restored" {
  feeder = running("X1", "A 07:00, Hub 07:10")
  plan = plan_of([feeder, running("Y1", "Hub 07:15, B 07:30")], [feeder])
  expect remedy(plan, limits, [:broken(to_b)])?.into_list() == [("Y1", restored)]
}

fn flags_of(plan: Plan, kept: Limits) -> List<Flag> { flags.raised(plan.trains(), railway, kept) }

test "remedies and the outlook agree with making the choice" (before: List<Run>, after: List<Run>) {
  plan = plan_of(generated(before.first_items(4)), generated(after.first_items(4)))
  links = offers.among(plan.old_trains(), railway)
  kept = Limits { protected: links.map(it => Protection(it, none).with_destination(plan)) }
  raised = flags_of(plan, kept)
  for flag in raised.first_items(2) {
    found = remedy(plan, kept, [flag]) else continue
    for left in flags_of(plan.with_choices(found), kept) {
      expect not left.is_like(flag) and raised.any(it => it.is_like(left))
    }
  }

  running_ones = plan.services.filter(it => it.runs())
  lead = running_ones.first() else return
  for count in [1, 3] {
    moving = running_ones.first_items(count)
    for outcome in outlook(plan, kept, moving, lead) {
      real = flags_of(plan.with_choices(outcome.choices), kept)
      expect outcome.flags.size == real.count(flag => moving.any(it => flag.trains().has(it.id)))
      trains = plan.with_choices(outcome.choices).trains()
      own = links.filter(change => moving.any(it => change.involves(it.id)))
      expect outcome.lost == own.count(it => not it.holds_in(trains, railway))
    }
  }
}
