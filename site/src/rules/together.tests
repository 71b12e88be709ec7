import ./clock
import ./helpers { plan_of, running }
import ./service { Choices, Nudge, accepted, restored }
import ./train { Train }

fn leaving(number: Str, time: Int) -> Train {
  running(number, "A {clock.running(time)}, B {clock.running(time + 10)}")
}

// X0 is near the start of the day, and X3 near the end of the next. X1 is withdrawn, and X2 added.
fn example() -> Plan {
  plan_of(
    [leaving("X0", 190), leaving("X1", 300), leaving("X3", 2850)],
    [leaving("X0", 192), leaving("X2", 400), leaving("X3", 2852)],
  )
}

type Minutes = Int where -70 <= it <= 70
type Step = accept | restore | nudge(Minutes)

// Which of the four trains a step covers.
type Cover = (Bool, Bool, Bool, Bool)

fn covered(saved: Choices, cover: Cover) -> List<Service> {
  marks = [cover.0, cover.1, cover.2, cover.3]
  services = example().with_choices(saved).services
  List.filled_by(4, at => at).filter(at => marks[at]).map(at => copy services[at])
}

// A slow model of one step for one train, which is none if the train can't go that far.
fn alone(take saved: Choices, service: Service, step: Step) -> Choices? {
  standing = saved.get(service.id) else accepted
  match step {
    :accept => saved[service.id] = accepted
    :restore => saved[service.id] = restored
    :nudge(minutes) => if service.version(standing.version) is some(train) {
      nudge = try Nudge.of(standing.nudge + minutes)
      if train.starts() + nudge < 180 or train.ends() + nudge >= 2880 { return none }
      saved[service.id] = Choice { ..standing, nudge }
    }
  }

  saved
}

fn one_by_one(saved: Choices, services: [Service], step: Step) -> Choices? {
  var next = copy saved
  for service in services { next = try alone(next, service, step) }
  next
}

test "acting on several is acting on each, or changes nothing" (steps: List<(Cover, Step)>) {
  var saved: Choices = Map()
  for (cover, step) in steps {
    services = covered(saved, cover)
    expected = one_by_one(saved, services, step) else copy saved
    made = match step {
      :accept => some(chosen(services, accepted))
      :restore => some(chosen(services, restored))
      :nudge(minutes) => nudged(services, minutes, 180)
    }

    if made is some(choices) { record(edit saved, choices, example()) }
    expect saved == expected
  }
}

test "a drag goes as far as they all can" (
  first: List<(Cover, Step)>,
  cover: Cover,
  minutes: Minutes,
) {
  var saved: Choices = Map()
  for (some_trains, step) in first {
    saved = one_by_one(saved, covered(saved, some_trains), step) else copy saved
  }

  services = covered(saved, cover)
  moved = furthest_move(services, minutes, 180)
  expect min(minutes, 0) <= moved <= max(minutes, 0)
  expect one_by_one(saved, services, :nudge(moved)) is not none
  if moved != minutes and services.any(it => it.runs()) {
    expect one_by_one(saved, services, :nudge(moved + minutes.clamp(-1, 1))) is none
  }
}

test "choices aren't saved if one of their trains has gone, or can't go that far" {
  var saved: Choices = Map(), made = chosen(example().services, accepted)
  made[each("Gone", "X0")] = Choice { version: :after, nudge: -13 }
  record(edit saved, made, example())
  expect saved.is_empty()
}
