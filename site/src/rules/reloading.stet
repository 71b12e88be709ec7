// What becomes of the planner's work when she loads other files. successors.stet says which
// revised train stands for which.
import ./flags { Limits }
import ./journeys { Journey }
import ./plan { Plan }
import ./protection { Protection }
import ./service { Choices, Service, accepted, can_run }
import ./successors { Successors }
import ./successors_spec { is_successor_for_decision }
import ./transfer { Link }
import ./work { Work }

// Saved files that can't be read give a plan with no stations, and mending them isn't a change of
// railway.
pub fn is_another_railway(from: Plan, to: Plan) -> Bool {
  (earlier, loaded) = (from.network.stations(), to.network.stations())
  not earlier.is_empty() and not earlier.any(station => loaded.has(station))
}

// Moves the decisions and the protections from one plan to the next, unless that's another
// railway's. Returns how many decisions have to be made again.
pub fn carry_over(edit work: Work, from: Plan, to: Plan) -> ignorable Int {
  spec stations = from.network.stations()
  spec is_shared = any station in stations { to.network.stations().has(station) }

  // Nothing about one railway turns up on another, and no journey is lost on the same one.
  claim if is_shared or stations.is_empty() {
    work.journeys == old work.journeys
  } else {
    work.limits.protected.is_empty() and work.journeys.is_empty() and work.choices.is_empty()
  }

  // On the same railway, the protections are kept, and so are the decisions that still stand.
  spec chosen = from.with_choices(old work.choices)
  claim if is_shared or stations.is_empty() {
    are_kept_decisions(work.choices, chosen, to)
      and if from.services.is_empty() {
        work.limits.protected == (old work).limits.protected.map(it => it.with_destination(to))
      } else {
        are_kept_protections(
          old work.limits.protected,
          work.limits.protected,
          Successors(chosen, to).for_protections(),
          to,
        )
      }
  }

  claim work.limits.spacing == old work.limits.spacing
  claim work.sources == old work.sources and work.title == old work.title

  if is_another_railway(from, to) {
    lapsed = work.choices.size
    work.choices.clear()
    work.limits.protected.clear()
    work.journeys.clear()
    return lapsed
  }

  // Looking for copies takes a while, and the dialog asks at every keystroke.
  if work.choices.is_empty() and work.limits.protected.is_empty() { return 0 }
  decided = from.with_choices(work.choices)
  successors = Successors(decided, to)

  // Saved files that can't be read have no trains to go by, so mending them moves no protection.
  work.limits.protected = if from.services.is_empty() {
    work.limits.protected.map(it => it.with_destination(to))
  } else {
    carry_protections(work.limits.protected, successors)
  }

  // A saved decision that doesn't fit even the earlier plan has to be made again too.
  unused = work.choices.count((id, _) => decided.service(id)?.choice is none)
  decisions = carry_decisions(successors)
  work.choices = decisions.kept
  decisions.lapsed + unused
}

// `lapsed` counts the decisions that have to be made again.
data Decisions { kept: Choices = Map(), lapsed: Int = 0 }

fn carry_decisions(successors: Successors) -> Decisions {
  claim are_kept_decisions(result.kept, successors.from, successors.to)

  var decisions = Decisions {}
  for service in successors.from.services {
    choice = service.choice else continue
    if successors.for_decision(service) is some(it)
        and it.allows(choice, successors.to.day_starts) {
      decisions.kept[it.id] = choice
      continue
    }

    // A copy already has its train's nudge or restoring, so that needn't be made again.
    is_in_files = choice != accepted and successors.has_copy(service.id)
    if not is_in_files { decisions.lapsed += 1 }
  }

  decisions
}

// Those that still stand are kept, and no others are.
spec fn are_kept_decisions(kept: Choices, from: Plan, to: Plan) -> Bool {
  (every id, choice in kept {
    any service in from.services {
      service.choice == choice
        and to.services.any(other => other.id == id and still_stands(service, other, from, to))
    }
  })
    and every service in from.services {
      every other in to.services {
        if still_stands(service, other, from, to) { kept.has(other.id) }
      }
    }
}

// The other service stands for this one, and allows its choice.
spec fn still_stands(service: Service, other: Service, from: Plan, to: Plan) -> Bool {
  choice = service.choice else return false
  is_successor_for_decision(other, service, from, to)
    and (choice.nudge == 0 or can_run(other, choice, to.day_starts))
}

fn carry_protections(protected: [Protection], successors: Successors) -> List<Protection> {
  claim are_kept_protections(protected, result, successors.for_protections(), successors.to)

  // Matching the trains takes a while.
  if protected.is_empty() { return [] }
  ids = successors.for_protections()
  moved = protected.map(it => {
    link = Link {
      ..it.link(),
      feeder: ids.get(it.link().feeder) else gone_id(it.link().feeder, successors),
      onward: ids.get(it.link().onward) else gone_id(it.link().onward, successors),
    }

    Protection(link, it.destination).with_destination(successors.to)
  })

  prove every at, was in protected { is_kept_as(was, moved[at], ids, successors.to) }
  Set.of(moved).keys()
}

// No protection is lost or made up, and none is handed to a train that stands for another. `ids`
// says which stands for which.
spec fn are_kept_protections(
  protected: [Protection],
  kept: [Protection],
  ids: Map<Text, Text>,
  to: Plan,
) -> Bool {
  (every was in protected {
    any now in kept { is_kept_as(was, now, ids, to) }
  })
    and every now in kept {
      any was in protected { is_kept_as(was, now, ids, to) }
    }
}

spec fn is_kept_as(was: Protection, now: Protection, ids: Map<Text, Text>, to: Plan) -> Bool {
  now.link().alight == was.link().alight
    and now.link().board == was.link().board
    and (was.destination is none or now.destination == was.destination)
    and is_own_or_gone(was.link().feeder, now.link().feeder, ids, to)
    and is_own_or_gone(was.link().onward, now.link().onward, ids, to)
}

// A train is only said to have gone if nothing stands for it.
spec fn is_own_or_gone(earlier: Text, revised: Text, ids: Map<Text, Text>, to: Plan) -> Bool {
  own = ids.get(earlier) else return to.service(revised) is none
  revised == own and to.service(revised) is not none
}

// A train that has gone gets an id that no train has, so that its connection is flagged.
fn gone_id(id: Str, successors: Successors) -> Text {
  claim successors.to.service(result) is none

  service = successors.from.service(id) else return unused_id(id, successors.to)
  unused_id("formerly {service.before?.number else service.number}", successors.to)
}

fn unused_id(wanted: Str, plan: Plan) -> Text {
  claim plan.service(result) is none

  var id = Text(wanted)
  while plan.service(id) is not none { id = "formerly {id}" }
  id
}

// Whatever the planner chooses, a protected connection whose train has gone has a flag.
pub proof fn gone_is_flagged(plan: Plan, limits: Limits, gone: Protection) {
  require limits.protected.has(gone) and not link_fits(gone.link(), plan)
  claim flags.raised(plan.trains(), plan.network, limits).has(:broken(gone))
}

fn link_fits(link: Link, plan: Plan) -> Bool {
  plan.service(link.feeder) is not none and plan.service(link.onward) is not none
}

fn journey_fits(journey: Journey, plan: Plan) -> Bool {
  stations = plan.network.stations()
  stations.has(journey.from) and stations.has(journey.to)
}

// How many protected connections and journeys name trains or stations that aren't in the plan.
pub data Leftovers { protections: Int, journeys: Int }

pub fn leftovers(work: Work, plan: Plan) -> Leftovers {
  Leftovers {
    protections: work.limits.protected.count(it => not link_fits(it.link(), plan)),
    journeys: work.journeys.count(it => not journey_fits(it, plan)),
  }
}

pub fn without_leftovers(take work: Work, plan: Plan) -> Work {
  claim every protection: Protection {
    result.limits.protected.has(protection)
      == ((old work).limits.protected.has(protection)
        and plan.services.any(it => it.id == protection.link().feeder)
        and plan.services.any(it => it.id == protection.link().onward))
  }

  claim result.choices == (old work).choices and result.limits.spacing == (old work).limits.spacing

  work.limits.protected.retain(it => link_fits(it.link(), plan))
  work.journeys.retain(journey => journey_fits(journey, plan))
  work
}
