// Both timetables side by side, with the planner's choices.
import ./clock { Minute }
import ./network { Network }
import ./pairing { Pair }
import ./service { Choice, Choices, Service, Version, can_run, chosen_train, is_run_as }
import ./train { Train, is_timetable }

// The services are in order of departure.
pub type Plan {
  pub network: Network,
  pub readonly day_starts: Minute,
  pub readonly services: List<Service>,
}
  // A choice or a protection names one train by its id, and the exported file one by its number.
  claim @services.all_distinct(it => it.id) and @services.all_distinct(it => it.number)
  claim every service in @services { is_sound(service, @day_starts) }

// Its trains go by its id and are within the service day, and its nudge doesn't take one out of it.
pub spec fn is_sound(service: Service, day_starts: Int) -> Bool {
  (if service.before is some(train) { train.id == service.id and train.starts() >= day_starts })
    and (if service.after is some(train) {
      train.id == service.id and train.starts() >= day_starts
    })
    and (if service.choice is some(it) { it.nudge == 0 or can_run(service, it, day_starts) })
}

pub fn Plan.new(network: Network, day_starts: Minute, before: [Train], after: [Train]) -> Plan {
  proved require is_timetable(before, day_starts) and is_timetable(after, day_starts)
  proved require every one in before {
    every other in after { one.id != other.id }
  }

  spec paired = pairing.pairs(before, after)
  claim result.network == network and result.day_starts == day_starts

  // Each pair is a service, and so is each train that has no partner.
  claim every pair in paired {
    result.services.has(joined(before[pair.before], after[pair.after]))
  }

  claim every at, train in before {
    paired.any(it => it.before == at) or result.services.any(it => is_withdrawn(it, train))
  }

  claim every at, train in after {
    paired.any(it => it.after == at) or result.services.has(added(train))
  }

  // There are no other services.
  claim every service in result.services { comes_from(service, before, after, paired) }

  pairs = pairing.pairs(before, after)
  var services = old_services(before, after, pairs)
  services.append(added_services(after, pairs))
  services.sort_by(service => service.latest().starts())
  Plan { network, day_starts, services }
}

// A service for each old train, with its partner if it has one.
fn old_services(before: [Train], after: [Train], pairs: [Pair]) -> List<Service> {
  proved require after.all_distinct(it => it.number) and is_one_to_one(pairs, before, after)
  claim result.size == before.size and result.all_distinct(it => it.number)
  claim every at, service in result { is_old_service(service, at, before, after, pairs) }

  var numbers = Set.of(after.map(train => copy train.number))
  var services = List<Service>()
  for at, train in before {
    invariant services.size == at and services.all_distinct(it => it.number)
    invariant every done, service in services {
      is_old_service(service, done, before, after, pairs)
    }

    invariant every it in after { numbers.has(it.number) }
    invariant every it in services { numbers.has(it.number) }

    if pairs.first_where(pair => pair.before == at) is some(pair) {
      partner = Train { ..after[pair.after], id: train.id }
      services.push(Service { id: train.id, number: partner.number, before: train, after: partner })
    } else {
      number = take_free_number(train.number, edit numbers)
      services.push(Service { id: train.id, number, before: train, after: none })
    }
  }

  services
}

// A service for each new train that has no partner.
fn added_services(after: [Train], pairs: [Pair]) -> List<Service> {
  proved require after.all_distinct(it => it.id) and after.all_distinct(it => it.number)
  claim result.all_distinct(it => it.id) and result.all_distinct(it => it.number)
  claim every at, train in after { pairs.any(it => it.after == at) or result.has(added(train)) }
  claim every service in result { is_added_service(service, after, pairs) }

  var services = List<Service>()
  for at, train in after {
    invariant every service in services { is_added_service(service, after[..at], pairs) }

    if pairs.any(pair => pair.after == at) { continue }
    services.push(Service { id: train.id, number: train.number, before: none, after: train })
  }

  services
}

spec fn is_one_to_one(pairs: [Pair], before: [Train], after: [Train]) -> Bool {
  (every pair in pairs {
    0 <= pair.before < before.size and 0 <= pair.after < after.size
  })
    and pairs.all_distinct(it => it.before)
    and pairs.all_distinct(it => it.after)
}

spec fn is_old_service(
  service: Service,
  at: Int,
  before: [Train],
  after: [Train],
  pairs: [Pair],
) -> Bool {
  match pairs.first_where(it => it.before == at) {
    some(pair) => service == joined(before[at], after[pair.after])
    none => is_withdrawn(service, before[at]) and after.all(it => it.number != service.number)
  }
}

spec fn is_added_service(service: Service, after: [Train], pairs: [Pair]) -> Bool {
  any at, train in after {
    service == added(train) and not pairs.any(it => it.after == at)
  }
}

pub spec fn joined(before: Train, after: Train) -> Service {
  Service { id: before.id, number: after.number, before, after: Train { ..after, id: before.id } }
}

pub spec fn added(train: Train) -> Service {
  Service { id: train.id, number: train.number, before: none, after: train }
}

pub spec fn is_withdrawn(service: Service, train: Train) -> Bool {
  service.id == train.id
    and service.before == train
    and service.after is none
    and service.choice is none
}

pub spec fn comes_from(service: Service, before: [Train], after: [Train], pairs: [Pair]) -> Bool {
  (any pair in pairs { service == joined(before[pair.before], after[pair.after]) })
    or (any at, train in before {
      is_withdrawn(service, train) and not pairs.any(it => it.before == at)
    })
    or (any at, train in after {
      service == added(train) and not pairs.any(it => it.after == at)
    })
}

// A withdrawn train may be restored, but its number may have gone to another train by then.
fn take_free_number(wanted: Str, edit taken: Set<Text>) -> Text {
  claim not (old taken).has(result) and taken.has(result)
  claim every number in old taken { taken.has(number) }

  var number = Text(wanted)
  while taken.has(number) { number.add("R") }
  taken.add(number)
  number
}

pub fn Plan.service(self, id: Str) -> read Service? { @services.first_where(it => it.id == id) }

pub fn Plan.old_trains(self) -> List<Train> {
  claim every train: Train { result.has(train) == @services.any(it => it.before == train) }
  claim result.all_distinct(it => it.id)

  @timetable(:before)
}

// One of the two timetables, as it was loaded.
pub fn Plan.timetable(self, version: Version) -> List<Train> {
  claim every train: Train {
    result.has(train) == @services.any(it => chosen_train(it, Choice { version }) == train)
  }

  claim result.all_distinct(it => it.id)

  @services.filter_map(it => copy it.version(version))
}

pub fn Plan.running(self, service: Service) -> Train? {
  service.train_for(service.standing_choice(), @day_starts)
}

// The train as it runs, and then as it would have, for naming one that doesn't.
pub fn Plan.versions(self, id: Str) -> List<Train> {
  service = @service(id) else return []
  running = @running(service)
  [running, service.before, service.after].filter_map(train => copy train)
}

// A train as passengers at a station know it, even if it no longer leaves from there.
pub fn Plan.billed_train(self, id: Str, station: Str) -> Train? {
  @versions(id).first_where(train => train.departure_from(station) is not none)
}

// When and where to it's said to leave.
pub fn Plan.billed_departure(self, id: Str, station: Str) -> (Minute, Text)? {
  train = try @billed_train(id, station)
  (try train.departure_from(station), train.terminus().station)
}

// The trains that run if the plan is exported as it stands.
pub fn Plan.trains(self) -> List<Train> {
  claim every train in result { train.starts() >= @day_starts }

  // No train that the planner has chosen is left out, and there's no other, nor any twice.
  claim every service in @services {
    if chosen_train(service, service.standing_choice()) is not none {
      any train in result { is_run_as(train, service, service.standing_choice()) }
    }
  }

  claim every train in result {
    any service in @services { is_run_as(train, service, service.standing_choice()) }
  }

  claim result.all_distinct(it => it.id) and result.all_distinct(it => it.number)

  @services.filter_map(it => @running(it))
}

// A choice that isn't allowed leaves its service undecided.
pub fn Plan.with_choices(self, choices: Choices) -> Plan {
  claim result.network == @network and result.day_starts == @day_starts
  claim result.services.size == @services.size

  // Each service gets its own choice, and nothing else about it changes.
  claim every at, service in @services {
    result.services[at]
      == Service { ..service, choice: allowed_choice(service, choices, @day_starts) }
  }

  var plan = copy self
  for edit service in plan.services {
    service.choice = none
    choice = choices.get(service.id) else continue
    if service.allows(choice, @day_starts) { service.choice = choice }
  }

  plan
}

pub spec fn allowed_choice(service: Service, choices: Choices, day_starts: Int) -> Choice? {
  choice = try choices.get(service.id)
  if choice.nudge == 0 or can_run(service, choice, day_starts) { choice } else { none }
}
