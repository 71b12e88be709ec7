// Which train of the revised files stands for which train of the earlier plan.
//
// If the revised new timetable has a train just as it runs, as an export does, that's its *copy*.
// A copy stands for its own train, and for no other. The rest go by their stops and times, since
// the files may have given their numbers to others. A decision needs the same stops and times, and
// a protection takes the closest.
import ./pairing
import ./plan { Plan }
import ./service { Service }
import ./successors_spec {
  are_close, are_close_matches, is_copy_in, is_one_to_one, is_successor_for_decision,
  leaves_none_close, successor_id,
}
import ./train { Train }

// The ids of an earlier train, and of the revised train that stands for it.
pub data Match { earlier: Text, revised: Text }

// `from` has the planner's choices.
pub type Successors {
  pub readonly from: read Plan,
  pub readonly to: read Plan,
  copies: List<Match>,
}
  claim every pair: Match { @copies.has(pair) == is_copy_in(pair, @from, @to) }
  claim @copies.all_distinct(it => it.earlier) and @copies.all_distinct(it => it.revised)

pub fn Successors.new(from: Plan, to: Plan) -> Successors {
  claim result.from == from and result.to == to

  copies = from.services.filter_map(service => Match {
    earlier: service.id,
    revised: try to.services.first_where(it => is_copy(it, service, from))?.id,
  })

  Successors { from, to, copies }
}

// Its new train has the number, line, stops and times of the train that runs for the earlier one.
pub fn is_copy(revised: Service, earlier: Service, from: Plan) -> Bool {
  if revised.number != earlier.number { return false }
  (some(running), some(train)) = (from.running(earlier), revised.after) else return false
  train.line == running.line and train.stops() == running.stops()
}

pub fn Successors.has_copy(self, id: Str) -> Bool { @copies.any(it => it.earlier == id) }

// No match may part a train from its copy.
fn Successors.allows(self, pair: Match) -> Bool {
  @copies.all(it => (it.earlier == pair.earlier) == (it.revised == pair.revised))
}

// The train that a decision still means the same for.
pub fn Successors.for_decision(self, service: Service) -> read Service? {
  proved require @from.services.has(service)
  claim if result is some(it) { @to.services.has(it) }
  claim every it in @to.services {
    is_successor_for_decision(it, service, @from, @to) == (result == it)
  }

  prove every one in @from.services {
    every other in @to.services {
      is_copy(other, one, @from) == @copies.has(Match { earlier: one.id, revised: other.id })
    }
  }

  goes_by_id = has_twins(@from, service) or has_twins(@to, service)
  @to.services.first_where(it => {
    it.has_same_times(service)
      and (it.id == service.id or not goes_by_id)
      and @allows(Match { earlier: service.id, revised: it.id })
  })
}

// Whether several services have this one's stops and times, so that only their ids tell them apart.
pub fn has_twins(plan: Plan, service: Service) -> Bool {
  plan.services.count(it => it.has_same_times(service)) > 1
}

// The id of the train that takes over each one's protections. One that has gone is left out.
pub fn Successors.for_protections(self) -> Map<Text, Text> {
  claim every service in @from.services { result.get(service.id) == successor_id(service, self) }
  claim every id, revised in result {
    @from.service(id) is not none and @to.service(revised) is not none
  }

  (old_trains, new_trains) = (@old_trains(), @new_trains())
  var found = Map<Text, Text>()
  for at, service in @from.services {
    invariant every done in @from.services[..at] { found.get(done.id) == successor_id(done, self) }
    invariant every id, revised in found {
      @from.services[..at].any(it => it.id == id) and @to.service(revised) is not none
    }

    found[service.id] = @by_either_train(service, old_trains, new_trains) else continue
  }

  found
}

// If a service's old and new trains have parted, it goes with the one that was running.
fn Successors.by_either_train(
  self,
  service: Service,
  old_trains: [Match],
  new_trains: [Match],
) -> Text? {
  proved require @from.services.has(service)
  proved require old_trains == @old_trains() and new_trains == @new_trains()
  proved require is_one_to_one(new_trains) and every it in @copies { new_trains.has(it) }
  proved require every it in old_trains { @to.service(it.revised) is not none }
  proved require every it in new_trains { @to.service(it.revised) is not none }
  claim result == successor_id(service, self)
  claim if result is some(id) { @to.service(id) is not none }

  by_new = new_trains.first_where(it => it.earlier == service.id)
  prove if @to.services.first_where(it => is_copy(it, service, @from)) is some(own) {
    @copies.has(Match { earlier: service.id, revised: own.id }) and by_new?.revised == own.id
  } else {
    not @has_copy(service.id)
  }

  if by_new is some(it) and service.standing_choice().version == :after { return it.revised }
  by_old = old_trains.first_where(it => it.earlier == service.id) else return by_new?.revised

  // The old train may have been paired afresh, with a new train that stands for another.
  is_taken = new_trains.any(it => it.revised == by_old.revised and it != by_old)
  prove @allows(by_old) or is_taken or @has_copy(service.id)
  if @allows(by_old) and not is_taken { by_old.revised } else { by_new?.revised }
}

// The old timetable's trains, matched with those of its revised version.
pub fn Successors.old_trains(self) -> List<Match> {
  claim are_close_matches(result, @from.timetable(:before), @to.timetable(:before))
  claim every it in result { @to.service(it.revised) is not none }

  closest(@from.timetable(:before), @to.timetable(:before))
}

// The same for the new timetable, once the copies have been set aside.
pub fn Successors.new_trains(self) -> List<Match> {
  spec all_earlier = @from.timetable(:after)
  spec all_revised = @to.timetable(:after)

  // Each names a train and its copy, or else two that are close, and no copy is left out.
  claim every it in result {
    is_copy_in(it, @from, @to) or are_close(it, all_earlier, all_revised)
  }

  claim every pair: Match {
    if is_copy_in(pair, @from, @to) { result.has(pair) }
  }

  claim every it in result { @to.service(it.revised) is not none }
  claim is_one_to_one(result) and leaves_none_close(result, all_earlier, all_revised)

  earlier = @from.timetable(:after).filter(train => not @has_copy(train.id))
  revised = @to.timetable(:after).filter(train => @copies.all(it => it.revised != train.id))
  @copies + closest(earlier, revised)
}

// They're matched just as old and new trains are paired.
fn closest(earlier: [Train], revised: [Train]) -> List<Match> {
  proved require earlier.all_distinct(it => it.id) and revised.all_distinct(it => it.id)
  claim are_close_matches(result, earlier, revised)

  pairing.pairs(earlier, revised)
    .map(pair => Match { earlier: earlier[pair.before].id, revised: revised[pair.after].id })
}
