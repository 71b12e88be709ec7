import ./alike
import ./clock
import ./connections
import ./flags { Limits }
import ./helpers { plan_of, railway, running }
import ./protection { Protection }
import ./remedies
import ./service { Choice, Choices, Version, restored }
import ./train { Train }

type Shift = Int where -4 <= it <= 4
type Interval = Int where 4 <= it <= 12 or it == 30
type Member = Int where 0 <= it < 8
data Decision { member: Member, version: Version, nudge: Shift }

// X feeds Y four times, with a minute to spare, until each line moves. Z shares X's track.
data Pattern {
  interval: Interval,
  x_moves: Shift,
  y_moves: Shift,
  is_cut_short: Bool,
  z_leaves: Shift,
  decisions: List<Decision>,
}

fn run(number: Str, from: Str, to: Str, time: Int) -> Train {
  running(number, "{from} {clock.running(time)}, {to} {clock.running(time + 10)}")
}

fn Pattern.trains(self, x_moves: Int, y_moves: Int, is_cut_short: Bool) -> List<Train> {
  feeders = List.filled_by(4, at => run("X{at}", "A", "Hub", 420 + at * @interval + x_moves))
  onward = List.filled_by(4, at => {
    (leaves, number) = (435 + at * @interval + y_moves, "Y{at}")
    to_b = "Hub {clock.running(leaves)}, B {clock.running(leaves + 5)}"
    running(number, if is_cut_short { to_b } else { "{to_b}, C {clock.running(leaves + 9)}" })
  })

  feeders + onward + [run("Z1", "A", "Hub", 414 + @z_leaves)]
}

fn Pattern.plan(self) -> Plan {
  loaded = plan_of(@trains(0, 0, false), @trains(@x_moves, @y_moves, @is_cut_short))
  loaded.with_choices(Map.of(@decisions.first_items(2), it => {
    ("{["X", "Y"][it.member / 4]}{it.member % 4}", Choice { version: it.version, nudge: it.nudge })
  }))
}

fn limits() -> Limits {
  links =
    [3, 0, 2, 1].map(it => Link { feeder: "X{it}", alight: "Hub", onward: "Y{it}", board: "Hub" })
  Limits { protected: links.map(it => Protection(it, "C")) }
}

fn flags_of(plan: Plan) -> List<Flag> { flags.raised(plan.trains(), railway, limits()) }

fn cards_of(plan: Plan) -> List<List<Flag>> {
  links = connections.compare(plan, limits().protected).map(it => copy it.link)
  gather(flags_of(plan), plan, links, alike.connections(plan.services, links))
}

fn with_more(plan: Plan, choices: Choices) -> Plan {
  var all = Map.of(plan.services, it => (copy it.id, it.standing_choice()))
  for id, choice in choices { all[id] = choice }
  plan.with_choices(all)
}

const late = Pattern {
  interval: 30,
  x_moves: 3,
  y_moves: 0,
  is_cut_short: false,
  z_leaves: 0,
  decisions: [],
}

fn feeders_on_cards(pattern: Pattern) -> List<Text> {
  cards_of(pattern.plan()).map(card => card.map(flag => copy flag.trains()[0]).join(" "))
}

test "flags share a card, in order of time, unless one is short by more" {
  expect feeders_on_cards(late) == ["X0 X1 X2 X3"]
  nudged = Decision { member: 1, version: :after, nudge: 1 }
  expect feeders_on_cards(Pattern { ..late, decisions: [nudged] }) == ["X0 X2 X3", "X1"]

  // With both of its trains moved, it differs only in time.
  expect feeders_on_cards(Pattern { ..late, decisions: [nudged, Decision { ..nudged, member: 5 }] })
    == ["X0 X1 X2 X3"]
}

test "each flag is on one card, and a clash has its own" (pattern: Pattern) {
  (raised, cards) = (flags_of(pattern.plan()), cards_of(pattern.plan()))
  expect cards.sum(it => it.size) == raised.size and raised.all(it => cards.flatten().has(it))
  expect cards.all(card => card.size == 1 or card.all(it => it is :broken(_)))
}

// A slow model of the choices that a shared card may offer.
fn plain_candidates(plan: Plan, card: [Flag]) -> List<Choices> {
  var found = List<Choices>()
  for side in [0, 1] {
    own = plan.services.filter(it => card.any(flag => flag.trains()[side] == it.id))
    found.push(Map.of(own, it => (copy it.id, restored)))
    for minutes in -10..=10 {
      found.push(Map.of(own, it => {
        (copy it.id, Choice { ..it.standing_choice(), nudge: it.standing_choice().nudge + minutes })
      }))
    }
  }

  found
}

test "a shared card has a remedy just when one clears it and raises no new flag" (
  pattern: Pattern,
) {
  plan = pattern.plan()
  raised = flags_of(plan)
  for card in cards_of(plan).filter(it => it.size > 1) {
    safe = plain_candidates(plan, card).filter(choices => {
      flags_of(with_more(plan, choices))
        .all(left => not card.has(left) and raised.any(it => it.is_like(left)))
    })

    match remedies.remedy(plan, limits(), card) {
      some(found) => expect safe.has(found)
      none => expect safe == []
    }
  }
}
