// Which trains and connections are alike, and so can make a series.
import ./series { Series }
import ./service { Service }
import ./train { Train, is_moved }
import ./transfer { Link }

// The members are positions among the services. Their numbers and choices play no part.
pub fn trains(services: [Service]) -> List<Series> {
  claim is_permutation(result.flat_map(it => it.members), range_list(0, services.size))
  claim every it in result {
    every step, at in it.members {
      is_repeat(services[at], services[it.members[0]], step * it.interval)
    }
  }

  series.find(services.map(pattern), services.map(start))
}

// The members are positions among the links. One whose train is in neither timetable stands alone.
pub fn connections(services: [Service], links: [Link]) -> List<Series> {
  claim is_permutation(result.flat_map(it => it.members), range_list(0, links.size))
  claim every it in result {
    every step, at in it.members {
      step == 0 or is_repeated_link(links[at], links[it.members[0]], step * it.interval, services)
    }
  }

  kinds = kinds_of(services)
  changes = links.map(link => change(link, kinds))
  prove every id, kind in kinds {
    every other_id, other in kinds {
      if kind.pattern == other.pattern {
        is_repeated_id(id, other_id, kind.start - other.start, services)
      }
    }
  } by {
    same_kind(id, kind, other_id, other, services)
  }

  series.find(changes.map(it => it?.1), changes.map(it => it?.0 else 0))
}

// It changes at the same stations, and one move fits both trains.
spec fn is_repeated_link(link: Link, first: Link, minutes: Int, services: [Service]) -> Bool {
  link.alight == first.alight
    and link.board == first.board
    and is_repeated_id(link.feeder, first.feeder, minutes, services)
    and is_repeated_id(link.onward, first.onward, minutes, services)
}

spec fn is_repeated_id(id: Text, first: Text, minutes: Int, services: [Service]) -> Bool {
  opaque

  any service in services {
    service.id == id and services.any(it => it.id == first and is_repeat(service, it, minutes))
  }
}

// One move fits both timetables.
spec fn is_repeat(service: Service, first: Service, minutes: Int) -> Bool {
  is_moved_or_absent(service.before, first.before, minutes)
    and is_moved_or_absent(service.after, first.after, minutes)
}

spec fn is_moved_or_absent(train: Train?, first: Train?, minutes: Int) -> Bool {
  match (train, first) {
    (some(moved), some(from)) => is_moved(moved, from, minutes)
    else => train is none and first is none
  }
}

fn start(service: Service) -> Int { service.latest().starts() }

// A service's old and new runs, whose times both count from its start.
data Pattern { before: Run?, after: Run? }
data Run { line: Text, is_outbound: Bool, calls: List<Offset> }
data Offset { station: Text, stops: Bool, arrives: Int, departs: Int }

fn pattern(service: Service) -> Pattern {
  Pattern {
    before: service.before.map(it => run(it, start(service))),
    after: service.after.map(it => run(it, start(service))),
  }
}

fn run(train: Train, from: Int) -> Run {
  calls = train.calls.map(it => Offset {
    station: it.station,
    stops: it.stops,
    arrives: it.arrives - from,
    departs: it.departs - from,
  })

  Run { line: train.line, is_outbound: train.is_outbound, calls }
}

// There are far more connections than trains, so each train's pattern is known by the position of
// the first that has it, which is quicker to compare.
data Kind { pattern: Int, start: Int }

fn kinds_of(services: [Service]) -> Map<Text, Kind> {
  claim every id, kind in result { is_kind_of(kind, id, services) }

  patterns = services.map(pattern)
  var numbers = Map<Pattern, Int>(), kinds = Map<Text, Kind>()
  for at, service in services {
    invariant every known, first in numbers { 0 <= first < at and patterns[first] == known }

    first = copy numbers.get_or_insert(patterns[at], at)
    prove patterns[first] == patterns[at]
    prove is_repeat(service, services[first], start(service) - start(services[first]))
    kinds[service.id] = Kind { pattern: first, start: start(service) }
  }

  kinds
}

spec fn is_kind_of(kind: Kind, id: Text, services: [Service]) -> Bool {
  opaque

  first = services.get(kind.pattern) else return false
  services.any(it => it.id == id and is_repeat(it, first, kind.start - start(first)))
}

proof fn same_kind(id: Text, kind: Kind, other_id: Text, other: Kind, services: [Service]) {
  require is_kind_of(kind, id, services) and is_kind_of(other, other_id, services)
  require kind.pattern == other.pattern
  claim is_repeated_id(id, other_id, kind.start - other.start, services)
}

// A connection's pattern. `gap` is from the feeder's start to the onward train's.
data Change { alight: Text, board: Text, feeder: Int, onward: Int, gap: Int }

// It comes after the time at which the feeder starts.
fn change(link: Link, kinds: Map<Text, Kind>) -> (Int, Change)? {
  (feeder, onward) = (try kinds.get(link.feeder), try kinds.get(link.onward))
  found = Change {
    alight: link.alight,
    board: link.board,
    feeder: feeder.pattern,
    onward: onward.pattern,
    gap: onward.start - feeder.start,
  }

  (feeder.start, found)
}
