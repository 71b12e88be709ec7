// What successors.stet is proved against. Telling a copy or a twin is shared with it, and is
// tested.
import ./pairing
import ./plan { Plan }
import ./service { Service }
import ./successors { Match, Successors, has_twins, is_copy }
import ./train { Train }

pub spec fn is_copy_in(pair: Match, from: Plan, to: Plan) -> Bool {
  any one in from.services {
    one.id == pair.earlier
      and any other in to.services { other.id == pair.revised and is_copy(other, one, from) }
  }
}

// It has the same stops and times, and the same id if either has a twin. It's no other train's
// copy, and the earlier train has no other for its own.
pub spec fn is_successor_for_decision(
  revised: Service,
  earlier: Service,
  from: Plan,
  to: Plan,
) -> Bool {
  revised.has_same_times(earlier)
    and (revised.id == earlier.id or not (has_twins(from, earlier) or has_twins(to, earlier)))
    and (every it in from.services {
      if is_copy(revised, it, from) { it.id == earlier.id }
    })
    and every it in to.services {
      if is_copy(it, earlier, from) { it.id == revised.id }
    }
}

// The train that takes over a protection. It's the copy if there is one. Otherwise, if the old and
// new trains have parted, it's the one that was running. It's none only if nothing stands for
// either.
pub spec fn successor_id(earlier: Service, successors: Successors) -> Text? {
  (from, to) = (successors.from, successors.to)
  if to.services.first_where(it => is_copy(it, earlier, from)) is some(own) { return own.id }
  (by_old, by_new) = (by_old_train(earlier.id, successors), by_new_train(earlier.id, successors))
  is_by_old = by_new is none or (by_old is not none and earlier.choice?.version == :before)
  if is_by_old { by_old } else { by_new }
}

spec fn by_new_train(earlier: Text, successors: Successors) -> Text? {
  successors.new_trains().first_where(it => it.earlier == earlier)?.revised
}

// It's none if the old train is now paired with a new train that stands for another.
spec fn by_old_train(earlier: Text, successors: Successors) -> Text? {
  own = try successors.old_trains().first_where(it => it.earlier == earlier)
  is_taken = successors.new_trains().any(it => it.revised == own.revised and it != own)
  if is_taken { none } else { own.revised }
}

pub spec fn are_close_matches(matches: [Match], earlier: [Train], revised: [Train]) -> Bool {
  is_one_to_one(matches)
    and (every it in matches { are_close(it, earlier, revised) })
    and leaves_none_close(matches, earlier, revised)
}

pub spec fn is_one_to_one(matches: [Match]) -> Bool {
  matches.all_distinct(it => it.earlier) and matches.all_distinct(it => it.revised)
}

// Two trains that are close aren't both left over.
pub spec fn leaves_none_close(matches: [Match], earlier: [Train], revised: [Train]) -> Bool {
  every pair: Match {
    if are_close(pair, earlier, revised) {
      matches.any(it => it.earlier == pair.earlier or it.revised == pair.revised)
    }
  }
}

// They could be partners, if one were an old train and the other a new one.
pub spec fn are_close(pair: Match, earlier: [Train], revised: [Train]) -> Bool {
  any one in earlier {
    one.id == pair.earlier
      and any other in revised { other.id == pair.revised and pairing.can_pair(one, other) }
  }
}
