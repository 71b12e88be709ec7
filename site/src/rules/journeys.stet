// Compares what passengers can do under the old timetable and under the plan.
import json { Json }
import ./clock { Minute }
import ./last_trains { LastWay, last_ways }
import ./plan { Plan }
import ./search { Way, earliest_arrivals }
import ./train { Train }
import ./trip { Ride, Start }

// `time` is as the planner wrote it, so one in the small hours is at the end of the service day.
pub data Journey { from: Text, to: Text, time: Minute }
pub Journey is Json

// `train` is the train's id.
pub data Leg { train: Text, line: Text, from: Text, departs: Minute, to: Text, arrives: Minute }

// `leaves` and `arrives` include any walk at either end.
pub data Itinerary { leaves: Int, arrives: Int, legs: List<Leg> }

// Each side is none if there's no way to make the journey.
pub data Comparison { journey: Journey, before: Itinerary?, now: Itinerary? }

pub table Verdict | tone: Literal {
  lost            | "danger"
  worse           | "danger"
  better          | "success"
  gained          | "success"
  same            | "muted"
  impossible      | "muted"
}

pub fn Verdict.is_worse(self) -> Bool { self is :lost | :worse }

// For a listed journey, it's better to arrive sooner.
pub fn Comparison.by_arrival(self) -> Verdict {
  verdict(@before.map(it => -it.arrives), @now.map(it => -it.arrives))
}

// For a last train, it's better to leave later.
pub fn Comparison.by_departure(self) -> Verdict { verdict(@before?.leaves, @now?.leaves) }

fn verdict(before: Int?, now: Int?) -> Verdict {
  was = before else return if now is none { :impossible } else { :gained }
  is_now = now else return :lost
  if is_now < was { :worse } else if is_now > was { :better } else { :same }
}

pub fn compare(plan: Plan, journeys: [Journey]) -> List<Comparison> {
  (old_trains, trains) = (plan.old_trains(), plan.trains())
  journeys.map(journey => {
    time = clock.on_service_day(journey.time, plan.day_starts)
    placed = Journey { ..journey, time }
    Comparison {
      journey: placed,
      before: quickest(old_trains, plan, placed),
      now: quickest(trains, plan, placed),
    }
  })
}

fn quickest(trains: [Train], plan: Plan, journey: Journey) -> Itinerary? {
  ways =
    earliest_arrivals(trains, plan.network, Start { station: journey.from, time: journey.time })
  itinerary(trains, journey.time, try ways.get(journey.to))
}

// The last trains from one station to each of the others, apart from those that are a walk away.
pub fn last_trains_from(plan: Plan, from: Str) -> List<Comparison> {
  (old_trains, trains) = (plan.old_trains(), plan.trains())
  before = last_ways(old_trains, plan.network, from)
  now = last_ways(trains, plan.network, from)
  plan.network.stations()
    .filter(to => to != from and plan.network.transfer_time(from, to) is none)
    .map(to => Comparison {
      journey: Journey { from, to, time: plan.day_starts },
      before: last_itinerary(old_trains, before, to),
      now: last_itinerary(trains, now, to),
    })
}

fn last_itinerary(trains: [Train], ways: Map<Text, LastWay>, to: Str) -> Itinerary? {
  last = try ways.get(to)
  itinerary(trains, last.leaves, last.way)
}

fn itinerary(trains: [Train], leaves: Int, way: Way) -> Itinerary {
  Itinerary {
    leaves,
    arrives: way.time,
    legs: way.rides.map(ride => leg(trains[ride.train], ride)),
  }
}

fn leg(train: Train, ride: Ride) -> Leg {
  Leg {
    train: train.id,
    line: train.line,
    from: ride.from.station,
    departs: ride.from.departs,
    to: ride.to.station,
    arrives: ride.to.arrives,
  }
}
