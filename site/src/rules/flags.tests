import ./helpers { choosing, plan_of, railway, running }
import ./plan { Plan }
import ./service { Choice, restored }

const link = Link { feeder: "X1", alight: "Hub", onward: "Y1", board: "Hub" }
const to_d = Protection(link, "D")
const limits = Limits { spacing: 3, protected: [to_d] }

// Y1 has been put back five minutes, and a new train has taken its path.
fn example() -> Plan {
  feeder = running("X1", "A 07:00, Hub 07:10")
  plan_of(
    [feeder, running("Y1", "Hub 07:15, B 07:20, C 07:25, D 07:30")],
    [
      feeder,
      running("Y8", "Hub 07:20, B 07:25, C 07:30, D 07:35"),
      running("Y9", "Hub 07:14, (B) 07:19, (C) 07:24, D 07:29"),
    ],
  )
}

fn flags_after(id: Str, choice: Choice) -> List<Flag> {
  raised(choosing(example(), id, choice).trains(), railway, limits)
}

test "a plan that keeps its limits has no flags" {
  expect raised(example().trains(), railway, limits) == []
}

test "a nudge that breaks a protected connection is flagged" {
  expect flags_after("X1", Choice { version: :after, nudge: 6 }) == []
  expect flags_after("X1", Choice { version: :after, nudge: 7 }) == [:broken(to_d)]
}

test "restoring a train into another's path is flagged" {
  [:too_close(clash)] = flags_after("Y1", restored) else panic("there's one clash")
  expect (clash.one, clash.other, clash.gap) == ("new Y9", "Y1", 1)
}

test "a protected connection is flagged if one of its trains is gone" {
  expect raised([running("X1", "A 07:00, Hub 07:10")], railway, limits) == [:broken(to_d)]
}

fn is_flagged(onward: Str) -> Bool {
  raised([running("X1", "A 07:00, Hub 07:10"), running("Y1", onward)], railway, limits) != []
}

// Only the destination is covered, and the train has to call there after the interchange.
test is_flagged {
  "Hub 07:15, (B) 07:20, D 07:30" => false
  "Hub 07:15, D 07:30, E 07:35"   => false
  "Hub 07:15, B 07:20"            => true
  "Hub 07:15, (D) 07:30, E 07:35" => true
  "D 07:00, Hub 07:15, B 07:20"   => true
}
