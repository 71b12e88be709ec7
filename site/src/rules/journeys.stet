// Compares what passengers can do under the old timetable and under the plan.
import json { Json }
import ./clock { Minute }
import ./last_trains { LastWay, last_ways }
import ./network { Network }
import ./plan { Plan }
import ./search { Way, earliest_arrivals }
import ./train { Train }
import ./trip { Ride, Start, gets_to }

// `time` is as the planner wrote it, so one in the small hours is at the end of the service day.
pub data Journey { from: Text, to: Text, time: Minute }
pub Journey is Json

// `train` is the train's id.
pub data Leg { train: Text, line: Text, from: Text, departs: Minute, to: Text, arrives: Minute }

// `leaves` and `arrives` include any walk at either end.
pub data Itinerary { leaves: Int, arrives: Int, legs: List<Leg> }

// Each side is none if there's no way to make the journey.
pub data Comparison { journey: Journey, before: Itinerary?, now: Itinerary? }

pub table Verdict | tone: Literal {
  lost            | "danger"
  worse           | "danger"
  better          | "success"
  gained          | "success"
  same            | "muted"
  impossible      | "muted"
}

pub fn Verdict.is_worse(self) -> Bool { self is :lost | :worse }

// For a listed journey, it's better to arrive sooner.
pub fn Comparison.by_arrival(self) -> Verdict {
  verdict(@before.map(it => -it.arrives), @now.map(it => -it.arrives))
}

// For a last train, it's better to leave later.
pub fn Comparison.by_departure(self) -> Verdict { verdict(@before?.leaves, @now?.leaves) }

fn verdict(before: Int?, now: Int?) -> Verdict {
  was = before else return if now is none { :impossible } else { :gained }
  is_now = now else return :lost
  if is_now < was { :worse } else if is_now > was { :better } else { :same }
}

pub fn compare(plan: Plan, journeys: [Journey]) -> List<Comparison> {
  claim result.size == journeys.size
  claim every at, it in result {
    it.journey == Journey {
      ..journeys[at],
      time: clock.on_service_day(journeys[at].time, plan.day_starts),
    }
      and is_earliest(it.before?.arrives, plan.old_trains(), plan.network, it.journey)
      and is_earliest(it.now?.arrives, plan.trains(), plan.network, it.journey)
  }

  (old_trains, trains) = (plan.old_trains(), plan.trains())
  journeys.map(journey => {
    time = clock.on_service_day(journey.time, plan.day_starts)
    placed = Journey { ..journey, time }
    Comparison {
      journey: placed,
      before: quickest(old_trains, plan, placed),
      now: quickest(trains, plan, placed),
    }
  })
}

// Some trip arrives then, and none sooner. It's none just when no trip gets there.
pub spec fn is_earliest(
  arrives: Int?,
  trains: [Train],
  network: Network,
  journey: Journey,
) -> Bool {
  start = Start { station: journey.from, time: journey.time }
  (if arrives is some(time) {
    any rides: List<Ride> { gets_to(trains, network, start, rides, journey.to, time) }
  })
    and every rides: List<Ride>, time: Int {
      if gets_to(trains, network, start, rides, journey.to, time) {
        arrives is some(it) and it <= time
      }
    }
}

fn quickest(trains: [Train], plan: Plan, journey: Journey) -> Itinerary? {
  claim is_earliest(result?.arrives, trains, plan.network, journey)

  ways =
    earliest_arrivals(trains, plan.network, Start { station: journey.from, time: journey.time })
  itinerary(trains, journey.time, try ways.get(journey.to))
}

// The last trains from one station to each of the others, apart from those that are a walk away.
pub fn last_trains_from(plan: Plan, from: Str) -> List<Comparison> {
  claim every it in result {
    it.journey.from == from
      and is_last(it.before, plan.old_trains(), plan.network, from, it.journey.to)
      and is_last(it.now, plan.trains(), plan.network, from, it.journey.to)
  }

  claim every to in plan.network.stations() {
    to == from
      or plan.network.transfer_time(from, to) is not none
      or result.any(it => it.journey.to == to)
  }

  (old_trains, trains) = (plan.old_trains(), plan.trains())
  before = last_ways(old_trains, plan.network, from)
  now = last_ways(trains, plan.network, from)
  plan.network.stations()
    .filter(to => to != from and plan.network.transfer_time(from, to) is none)
    .map(to => Comparison {
      journey: Journey { from, to, time: plan.day_starts },
      before: last_itinerary(old_trains, before, to),
      now: last_itinerary(trains, now, to),
    })
}

// Some trip leaves and arrives then, and none by train leaves later. If it's none, there's no such
// trip.
pub spec fn is_last(
  found: Itinerary?,
  trains: [Train],
  network: Network,
  from: Str,
  to: Str,
) -> Bool {
  (if found is some(it) {
    any rides: List<Ride> {
      gets_to(trains, network, Start { station: from, time: it.leaves }, rides, to, it.arrives)
    }
  })
    and every start: Start, rides: List<Ride>, time: Int {
      if start.station == from
          and start.time >= 0
          and rides.size > 0
          and gets_to(trains, network, start, rides, to, time) {
        found is some(it) and it.leaves >= start.time
      }
    }
}

fn last_itinerary(trains: [Train], ways: Map<Text, LastWay>, to: Str) -> Itinerary? {
  last = try ways.get(to)
  itinerary(trains, last.leaves, last.way)
}

fn itinerary(trains: [Train], leaves: Int, way: Way) -> Itinerary {
  Itinerary {
    leaves,
    arrives: way.time,
    legs: way.rides.map(ride => leg(trains[ride.train], ride)),
  }
}

fn leg(train: Train, ride: Ride) -> Leg {
  Leg {
    train: train.id,
    line: train.line,
    from: ride.from.station,
    departs: ride.from.departs,
    to: ride.to.station,
    arrives: ride.to.arrives,
  }
}
