// Deciding about several trains at once. Each still gets a choice of its own.
import ./clock { Minute }
import ./plan { Plan, allowed_choice }
import ./service { Choice, Choices, Service, can_run }
import ./train { is_moved }

// Accepting or restoring takes the place of whatever each had.
pub fn chosen(services: [Service], choice: Choice) -> Choices {
  claim every id: Text {
    result.get(id) == if services.any(it => it.id == id) { some(choice) } else { none }
  }

  Map.of(services, it => (copy it.id, choice))
}

// Moves each train that runs from where it stands. It's none if one can't go that far.
pub fn nudged(services: [Service], minutes: Int, day_starts: Minute) -> Choices? {
  claim (result is none) == services.any(it => it.runs() and not can_move(it, minutes, day_starts))
  claim if result is some(choices) {
    (every service in services { not service.runs() or choices.has(service.id) })
      and every id, choice in choices {
        any service in services {
          service.id == id and service.runs() and is_nudged(service, choice, minutes, day_starts)
        }
      }
  }

  var choices = Choices()
  for service in services {
    if not service.runs() { continue }
    choice = try service.nudged_by(minutes)
    if service.train_for(choice, day_starts) is none { return none }
    choices[service.id] = choice
  }

  choices
}

spec fn can_move(service: Service, minutes: Int, day_starts: Int) -> Bool {
  nudge = service.standing_choice().nudge + minutes
  -30 <= nudge <= 30 and can_run(service, Choice { ..service.standing_choice(), nudge }, day_starts)
}

spec fn is_nudged(service: Service, choice: Choice, minutes: Int, day_starts: Int) -> Bool {
  choice.version == service.standing_choice().version
    and choice.nudge == service.standing_choice().nudge + minutes
    and can_run(service, choice, day_starts)
}

// How much of a move they can all make, which is as much as the first that has to stop.
pub fn furthest_move(services: [Service], minutes: Int, day_starts: Minute) -> Int {
  moves = services.filter(it => it.runs()).map(it => {
    standing = it.standing_choice()
    it.furthest_nudge(standing, minutes, day_starts).nudge - standing.nudge
  })

  moves.min_by(it => it.abs()) else 0
}

// Saves every one of the choices, or none if any doesn't fit the plan.
pub fn record(edit saved: Choices, made: Choices, plan: Plan) {
  spec all_fit = every id, _ in made {
    any service in plan.services {
      service.id == id and allowed_choice(service, made, plan.day_starts) is not none
    }
  }

  claim if all_fit {
    every id: Text { saved.get(id) == (made.get(id) else (old saved).get(id)) }
  } else {
    identical(saved, old saved)
  }

  if not made.all((id, choice) => plan.service(id)?.allows(choice, plan.day_starts) else false) {
    return
  }

  for id, choice in made { saved[id] = choice }
}

// A nudge never leaves one of its trains behind, drops or brings back a train, or disturbs another.
// `next` is what `record` makes of the saved choices.
pub proof fn move_as_one(
  loaded: Plan,
  saved: Choices,
  covered: [Service],
  minutes: Int,
  made: Choices,
  next: Choices,
  at: Int,
) {
  require 0 <= at < loaded.services.size
  require covered.all(it => loaded.with_choices(saved).services.has(it))
  require nudged(covered, minutes, loaded.day_starts) == made
  require every id: Text { next.get(id) == (made.get(id) else saved.get(id)) }

  spec was = loaded.with_choices(saved).services[at]
  spec now = loaded.with_choices(next).services[at]
  claim if covered.has(was) and loaded.running(was) is some(train) {
    loaded.running(now) is some(moved) and is_moved(moved, train, minutes)
  } else {
    now == was
  }

  prove every service in covered { service.id != was.id or service == was }
  prove made.has(was.id) == (covered.has(was) and loaded.running(was) is not none)
}
