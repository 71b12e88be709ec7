// Which trains are alike, and so can make a series.
import ./series { Series }
import ./service { Service }
import ./train { Train, is_moved }

// The members are positions among the services. Their numbers and choices play no part.
pub fn trains(services: [Service]) -> List<Series> {
  claim is_permutation(result.flat_map(it => it.members), range_list(0, services.size))
  claim every it in result {
    every step, at in it.members {
      is_repeat(services[at], services[it.members[0]], step * it.interval)
    }
  }

  series.find(services.map(pattern), services.map(start))
}

// One move fits both timetables.
spec fn is_repeat(service: Service, first: Service, minutes: Int) -> Bool {
  is_moved_or_absent(service.before, first.before, minutes)
    and is_moved_or_absent(service.after, first.after, minutes)
}

spec fn is_moved_or_absent(train: Train?, first: Train?, minutes: Int) -> Bool {
  match (train, first) {
    (some(moved), some(from)) => is_moved(moved, from, minutes)
    else => train is none and first is none
  }
}

fn start(service: Service) -> Int { service.latest().starts() }

// A service's old and new runs, whose times both count from its start.
data Pattern { before: Run?, after: Run? }
data Run { line: Text, is_outbound: Bool, calls: List<Offset> }
data Offset { station: Text, stops: Bool, arrives: Int, departs: Int }

fn pattern(service: Service) -> Pattern {
  Pattern {
    before: service.before.map(it => run(it, start(service))),
    after: service.after.map(it => run(it, start(service))),
  }
}

fn run(train: Train, from: Int) -> Run {
  calls = train.calls.map(it => Offset {
    station: it.station,
    stops: it.stops,
    arrives: it.arrives - from,
    departs: it.departs - from,
  })

  Run { line: train.line, is_outbound: train.is_outbound, calls }
}
