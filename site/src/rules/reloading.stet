// What becomes of the planner's work when she loads other files.
import ./flags { Limits }
import ./journeys { Journey }
import ./pairing
import ./plan { Plan }
import ./protection { Protection }
import ./service { Choice, Service, Version, accepted }
import ./train { Train }
import ./transfer { Link }
import ./work { Work }

// Saved files that can't be read give a plan with no stations, and mending them isn't a change of
// railway.
pub fn is_another_railway(from: Plan, to: Plan) -> Bool {
  (earlier, loaded) = (from.network.stations(), to.network.stations())
  not earlier.is_empty() and not earlier.any(station => loaded.has(station))
}

// Moves the choices and the protected connections from one plan to the next, unless that's another
// railway's.
pub fn carry_over(edit work: Work, from: Plan, to: Plan) {
  spec stations = from.network.stations()
  spec is_shared = any station in stations { to.network.stations().has(station) }

  // Nothing about one railway turns up on another, and no journey is lost on the same one.
  claim if is_shared or stations.is_empty() {
    work.journeys == old work.journeys
  } else {
    work.limits.protected.is_empty() and work.journeys.is_empty() and work.choices.is_empty()
  }

  // On the same railway, the protections are followed, and the decisions that still stand are kept.
  spec chosen = from.with_choices(old work.choices)
  claim if is_shared or stations.is_empty() {
    work.choices == chosen.choices_for(to)
      and if from.services.is_empty() {
        work.limits.protected == (old work).limits.protected.map(it => it.with_destination(to))
      } else {
        are_followed(old work.limits.protected, work.limits.protected, chosen, to)
      }
  }

  claim work.limits.spacing == old work.limits.spacing
  claim work.sources == old work.sources and work.title == old work.title

  if is_another_railway(from, to) {
    work.choices.clear()
    work.limits.protected.clear()
    work.journeys.clear()
    return
  }

  decided = from.with_choices(work.choices)
  work.choices = decided.choices_for(to)

  if work.limits.protected.is_empty() { return }

  // Saved files that can't be read have no trains to go by, so mending them moves no protection.
  work.limits.protected = if from.services.is_empty() {
    work.limits.protected.map(it => it.with_destination(to))
  } else {
    followed(work.limits.protected, decided, to)
  }
}

// The ids of an earlier train, and of the revised train that stands for it.
data Successor { earlier: Text, revised: Text }

// The plan's trains that the revised new timetable has just as they run.
fn written_trains(from: Plan, to: Plan) -> List<Successor> {
  claim every pair: Successor { result.has(pair) == is_written(pair, from, to) }
  claim result.all_distinct(it => it.earlier) and result.all_distinct(it => it.revised)

  from.services.filter_map(it => Successor {
    earlier: it.id,
    revised: try written_id(it, from, to),
  })
}

fn written_id(service: Service, from: Plan, to: Plan) -> Text? {
  to.services.first_where(it => from.is_written_as(service, it))?.id
}

spec fn is_written(it: Successor, from: Plan, to: Plan) -> Bool {
  any one in from.services {
    one.id == it.earlier
      and any other in to.services { other.id == it.revised and from.is_written_as(one, other) }
  }
}

// How many nudges and restorings aren't among the choices that are kept, but are in the files.
pub fn choices_in_files(from: Plan, to: Plan, kept: Map<Text, Choice>) -> Int {
  from.services.count(it => {
    it.standing_choice() != accepted and written_id(it, from, to) is some(id) and not kept.has(id)
  })
}

// Revised files may give a train's number to another. So unless a train is written there as it
// runs, their trains are paired with the earlier ones just as old and new trains are.
fn successors(from: Plan, to: Plan, version: Version) -> List<Successor> {
  // Each names a train and its copy in the new timetable, or else two that are alike.
  claim every it in result {
    (version == :after and is_written(it, from, to)) or are_alike(it, from, to, version)
  }

  claim every pair: Successor {
    if version == :after and is_written(pair, from, to) { result.has(pair) }
  }

  claim result.all_distinct(it => it.earlier) and result.all_distinct(it => it.revised)

  // Two trains that are alike aren't both left over.
  claim every pair: Successor {
    if are_alike(pair, from, to, version) {
      result.any(it => it.earlier == pair.earlier or it.revised == pair.revised)
    }
  }

  written = if version == :after { written_trains(from, to) } else { [] }
  earlier = from.timetable(version).filter(train => written.all(it => it.earlier != train.id))
  revised = to.timetable(version).filter(train => written.all(it => it.revised != train.id))
  written + paired(earlier, revised)
}

fn paired(earlier: [Train], revised: [Train]) -> List<Successor> {
  proved require earlier.all_distinct(it => it.id) and revised.all_distinct(it => it.id)
  claim result.all_distinct(it => it.earlier) and result.all_distinct(it => it.revised)
  claim every it in result { can_pair(it, earlier, revised) }
  claim every pair: Successor {
    if can_pair(pair, earlier, revised) {
      result.any(it => it.earlier == pair.earlier or it.revised == pair.revised)
    }
  }

  pairing.pairs(earlier, revised)
    .map(pair => Successor { earlier: earlier[pair.before].id, revised: revised[pair.after].id })
}

spec fn are_alike(it: Successor, from: Plan, to: Plan, version: Version) -> Bool {
  can_pair(it, from.timetable(version), to.timetable(version))
}

spec fn can_pair(it: Successor, earlier: [Train], revised: [Train]) -> Bool {
  any one in earlier {
    one.id == it.earlier
      and any other in revised { other.id == it.revised and pairing.can_pair(one, other) }
  }
}

fn followed(protected: [Protection], from: Plan, to: Plan) -> List<Protection> {
  claim are_followed(protected, result, from, to)

  new_trains = successors(from, to, :after)

  // An old train may have been paired afresh, with a new train that stands for another.
  old_trains = successors(from, to, :before)
    .filter(it => new_trains.all(new => new.revised != it.revised or new.earlier == it.earlier))
  moved = protected.map(it => {
    link = Link {
      ..it.link(),
      feeder: follow(it.link().feeder, from, to, old_trains, new_trains),
      onward: follow(it.link().onward, from, to, old_trains, new_trains),
    }

    Protection(link, it.destination).with_destination(to)
  })

  prove every at, was in protected { is_kept_as(was, moved[at], from, to) }
  Set.of(moved).keys()
}

// No protection is lost or made up, and none is handed to a train that stands for another.
spec fn are_followed(protected: [Protection], kept: [Protection], from: Plan, to: Plan) -> Bool {
  (every was in protected {
    any now in kept { is_kept_as(was, now, from, to) }
  })
    and every now in kept {
      any was in protected { is_kept_as(was, now, from, to) }
    }
}

spec fn is_kept_as(was: Protection, now: Protection, from: Plan, to: Plan) -> Bool {
  now.link().alight == was.link().alight
    and now.link().board == was.link().board
    and (was.destination is none or now.destination == was.destination)
    and is_own_or_gone(was.link().feeder, now.link().feeder, from, to)
    and is_own_or_gone(was.link().onward, now.link().onward, from, to)
}

// A train is only said to have gone if nothing stands for it. If the files have it as it runs,
// it's that train. Otherwise, if its old and new trains have parted, it's the one that was running.
spec fn is_own_or_gone(earlier: Text, revised: Text, from: Plan, to: Plan) -> Bool {
  opaque

  was = from.service(earlier) else return to.service(revised) is none
  if to.services.first_where(it => from.is_written_as(was, it)) is some(own) {
    return revised == own.id
  }

  (by_old, by_new) = (by_old_train(earlier, from, to), by_new_train(earlier, from, to))
  if by_old is none and by_new is none { return to.service(revised) is none }
  is_by_old = by_new is none or (by_old is not none and was.choice?.version == :before)
  to.service(revised) is not none and revised == if is_by_old { by_old } else { by_new }
}

spec fn by_new_train(earlier: Text, from: Plan, to: Plan) -> Text? {
  successors(from, to, :after).first_where(it => it.earlier == earlier)?.revised
}

// It's none if the old train is now paired with a new train that stands for another.
spec fn by_old_train(earlier: Text, from: Plan, to: Plan) -> Text? {
  own = try successors(from, to, :before).first_where(it => it.earlier == earlier)
  is_taken = successors(from, to, :after).any(it => it.revised == own.revised and it != own)
  if is_taken { none } else { own.revised }
}

// If a service's old and new trains have parted, this follows the one that was running. If nothing
// stands for either, it gives an id that no train has, so that the connection is flagged.
fn follow(id: Str, from: Plan, to: Plan, old_trains: [Successor], new_trains: [Successor]) -> Text {
  proved require new_trains == successors(from, to, :after)
  proved require old_trains.first_where(it => it.earlier == id)?.revised
    == by_old_train(id, from, to)
  claim is_own_or_gone(id, result, from, to)

  service = from.service(id) else return unused_id(id, to)
  if written_id(service, from, to) is some(own) { return own }
  by_old = old_trains.first_where(it => it.earlier == id)
  by_new = new_trains.first_where(it => it.earlier == id)
  is_restored = service.standing_choice().version == :before
  found = if is_restored { by_old else by_new } else { by_new else by_old }
  found?.revised else unused_id("formerly {service.before?.number else service.number}", to)
}

fn unused_id(wanted: Str, plan: Plan) -> Text {
  claim plan.service(result) is none

  var id = Text(wanted)
  while plan.service(id) is not none { id = "formerly {id}" }
  id
}

// Whatever the planner chooses, a protected connection whose train has gone has a flag.
pub proof fn gone_is_flagged(plan: Plan, limits: Limits, gone: Protection) {
  require limits.protected.has(gone) and not link_fits(gone.link(), plan)
  claim flags.raised(plan.trains(), plan.network, limits).has(:broken(gone))
}

fn link_fits(link: Link, plan: Plan) -> Bool {
  plan.service(link.feeder) is not none and plan.service(link.onward) is not none
}

fn journey_fits(journey: Journey, plan: Plan) -> Bool {
  stations = plan.network.stations()
  stations.has(journey.from) and stations.has(journey.to)
}

// Removes the protected connections and the journeys whose trains or stations aren't in the plan.
pub fn without_leftovers(take work: Work, plan: Plan) -> Work {
  claim every protection: Protection {
    result.limits.protected.has(protection)
      == ((old work).limits.protected.has(protection)
        and plan.services.any(it => it.id == protection.link().feeder)
        and plan.services.any(it => it.id == protection.link().onward))
  }

  claim result.choices == (old work).choices and result.limits.spacing == (old work).limits.spacing

  work.limits.protected.retain(it => link_fits(it.link(), plan))
  work.journeys.retain(journey => journey_fits(journey, plan))
  work
}
