// What has to be pointed out before a plan is exported.
import json { Json }
import ./network { Network }
import ./plan { Plan }
import ./protection { Protection }
import ./spacing { Clash, Spacing, keep_apart }
import ./train { Train }
import ./transfer { Link }

// What the planner has asked the plan to keep.
pub data Limits { spacing: Spacing = 3, protected: List<Protection> = [] }
pub Limits is Json

pub type Flag = broken(Protection) | too_close(Clash)

// The ids of the two trains.
pub fn Flag.trains(self) -> List<Text> {
  match self {
    :broken(it) => [it.link().feeder, it.link().onward]
    :too_close(clash) => [clash.one, clash.other]
  }
}

// Whether two flags are about the same thing, though it may have got better or worse.
pub fn Flag.is_like(self, other: Flag) -> Bool {
  match (self, other) {
    (:too_close(mine), :too_close(theirs)) =>
      mine.involves(theirs.one) and mine.involves(theirs.other)
    else => self == other
  }
}

pub fn raised(trains: [Train], network: Network, limits: Limits) -> List<Flag> {
  // A connection is flagged just when it's protected, and doesn't hold or doesn't get there.
  claim every it: Protection {
    result.has(:broken(it))
      == (limits.protected.has(it)
        and not (it.link().holds_in(trains, network) and gets_there(it, trains)))
  }

  // Any two trains that are too close have a flag, and no others do.
  claim every j, other in trains {
    every one in trains[..j] {
      if spacing.clash(one, other, limits.spacing) is some(it) { result.has(:too_close(it)) }
    }
  }

  claim every flag in result {
    if flag is :too_close(it) { is_among(it, trains, limits.spacing) }
  }

  broken = limits.protected.filter(it => not it.is_kept_in(trains, network))
  broken.map(it => Flag.broken(it)) + clashes(trains, limits.spacing).map(it => Flag.too_close(it))
}

pub spec fn gets_there(it: Protection, trains: [Train]) -> Bool {
  onward = trains.first_where(train => train.id == it.link().onward) else return false
  if it.destination is some(to) { onward.reaches(it.link().board, to) is not none }
}

spec fn is_among(clash: Clash, trains: [Train], minimum: Spacing) -> Bool {
  any j, other in trains {
    any one in trains[..j] { spacing.clash(one, other, minimum) == clash }
  }
}

fn clashes(trains: [Train], minimum: Spacing) -> List<Clash> {
  claim every j, other in trains {
    every one in trains[..j] {
      if spacing.clash(one, other, minimum) is some(it) { result.has(it) }
    }
  }

  claim every it in result { is_among(it, trains, minimum) }

  var found = List<Clash>()
  for j, other in trains { found.append(clashes_with(trains[..j], other, minimum)) }

  found
}

pub fn clashes_with(trains: [Train], other: Train, minimum: Spacing) -> List<Clash> {
  claim every one in trains {
    if spacing.clash(one, other, minimum) is some(it) { result.has(it) }
  }

  claim every it in result {
    any one in trains { spacing.clash(one, other, minimum) == it }
  }

  trains.filter_map(one => spacing.clash(one, other, minimum))
}

// The harm that the flags are there to prevent can't happen without one.
pub proof fn no_flags_means_safe(trains: [Train], network: Network, limits: Limits) {
  require raised(trains, network, limits).is_empty()
  claim every it in limits.protected {
    it.link().holds_in(trains, network) and gets_there(it, trains)
  }

  claim every j, other in trains {
    every one in trains[..j] { keep_apart(one, other, limits.spacing) }
  }
}

// Nor can the passengers of a protected connection be left short of where their old train went.
pub proof fn no_flags_means_they_arrive(plan: Plan, limits: Limits, link: Link, was: Train) {
  require limits.protected.has(Protection(link, none).with_destination(plan))
  require raised(plan.trains(), plan.network, limits).is_empty()
  require plan.service(link.onward)?.before == was and was.departure_from(link.board) is not none
  claim any train in plan.trains() {
    train.id == link.onward and train.arrival_at(was.terminus().station) is not none
  }
}
