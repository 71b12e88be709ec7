// Both timetables side by side, with the planner's choices.
import ./clock { Minute }
import ./network { Network }
import ./pairing
import ./service { Choice, Service, can_run, is_run_as }
import ./train { Train }

// The services are in order of departure.
pub data Plan { network: Network, day_starts: Minute, services: List<Service> }

pub fn Plan.new(network: Network, day_starts: Minute, before: [Train], after: [Train]) -> Plan {
  pairs = pairing.pairs(before, after)
  var numbers = Set.of(after.map(train => copy train.number))
  var services = List<Service>()
  for at, train in before {
    if pairs.first_where(pair => pair.before == at) is some(pair) {
      partner = Train { ..after[pair.after], id: train.id }
      services.push(Service { id: train.id, number: partner.number, before: train, after: partner })
    } else {
      number = take_free_number(train.number, edit numbers)
      services.push(Service { id: train.id, number, before: train, after: none })
    }
  }

  for at, train in after {
    if pairs.any(pair => pair.after == at) { continue }
    services.push(Service { id: train.id, number: train.number, before: none, after: train })
  }

  services.sort_by(service => service.latest().starts())
  Plan { network, day_starts, services }
}

// A withdrawn train may be restored, but its number may have gone to another train by then.
fn take_free_number(wanted: Str, edit taken: Set<Text>) -> Text {
  claim not (old taken).has(result) and taken.has(result)

  var number = Text(wanted)
  while taken.has(number) { number.add("R") }
  taken.add(number)
  number
}

pub fn Plan.service(self, id: Str) -> read Service? { @services.first_where(it => it.id == id) }

pub fn Plan.old_trains(self) -> List<Train> {
  claim every train: Train { result.has(train) == @services.any(it => it.before == train) }

  @services.filter_map(it => copy it.before)
}

pub fn Plan.running(self, service: Service) -> Train? {
  service.train_for(service.standing_choice(), @day_starts)
}

// The train as it runs, and then as it would have, for naming one that doesn't.
pub fn Plan.versions(self, id: Str) -> List<Train> {
  service = @service(id) else return []
  running = @running(service)
  [running, service.before, service.after].filter_map(train => copy train)
}

// When and where to a train is said to leave from a station, even if it no longer does.
pub fn Plan.billed_departure(self, id: Str, station: Str) -> (Minute, Text)? {
  for train in @versions(id) {
    time = train.departure_from(station) else continue
    return (time, train.terminus().station)
  }

  none
}

// The trains that run if the plan is exported as it stands.
pub fn Plan.trains(self) -> List<Train> {
  claim every train in result { train.starts() >= @day_starts }

  // No train that the planner has chosen is left out, and there's no other, nor any twice.
  claim every service in @services {
    if can_run(service, service.standing_choice(), @day_starts) {
      any train in result { is_run_as(train, service, service.standing_choice()) }
    }
  }

  claim every train in result {
    any service in @services { is_run_as(train, service, service.standing_choice()) }
  }

  claim result.size == @services.count(it => can_run(it, it.standing_choice(), @day_starts))

  @services.filter_map(it => @running(it))
}

// A choice that isn't allowed leaves its service undecided.
pub fn Plan.with_choices(self, choices: Map<Text, Choice>) -> Plan {
  claim result.network == @network and result.day_starts == @day_starts
  claim result.services.size == @services.size

  // Each service gets its own choice, and nothing else about it changes.
  claim every at, service in @services {
    result.services[at]
      == Service { ..service, choice: allowed_choice(service, choices, @day_starts) }
  }

  var plan = copy self
  for edit service in plan.services {
    service.choice = none
    choice = choices.get(service.id) else continue
    if service.allows(choice, @day_starts) { service.choice = choice }
  }

  plan
}

pub spec fn allowed_choice(
  service: Service,
  choices: Map<Text, Choice>,
  day_starts: Int,
) -> Choice? {
  choice = try choices.get(service.id)
  if choice.nudge == 0 or can_run(service, choice, day_starts) { choice } else { none }
}

// The choices that still mean the same in a plan made from other files. One that was made about
// different times has to be made again.
pub fn Plan.choices_for(self, next: Plan) -> Map<Text, Choice> {
  claim every id, choice in result {
    any service in @services {
      service.id == id and service.choice == choice and still_stands(service, next)
    }
  }

  claim every service in @services {
    if still_stands(service, next) { result.has(service.id) }
  }

  var kept = Map<Text, Choice>()
  for service in @services {
    choice = service.choice else continue
    other = next.service(service.id) else continue
    is_same =
      service.before?.calls == other.before?.calls and service.after?.calls == other.after?.calls
    if is_same and other.allows(choice, next.day_starts) { kept[service.id] = choice }
  }

  kept
}

// The service has a choice that the next plan allows, and both its trains have the same calls
// there.
pub spec fn still_stands(service: Service, next: Plan) -> Bool {
  choice = service.choice else return false
  other = next.service(service.id) else return false
  service.before?.calls == other.before?.calls
    and service.after?.calls == other.after?.calls
    and (choice.nudge == 0 or can_run(other, choice, next.day_starts))
}
