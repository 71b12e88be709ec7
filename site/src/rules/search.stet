// Finds the earliest arrival at every station. Each round allows one more ride, so a trip with more
// changes only takes the place of another if it's quicker.
import ./network { Interchange, Network, WalkingTime }
import ./train { Call, Train }
import ./trip { Ride, Start, can_board, can_walk, gets_to, is_at, is_trip }

// The rides that get a passenger to some station, and when.
pub data Way { time: Int, rides: List<Ride> }

pub type Ways = Map<Text, Way>

pub fn has_by(ways: Ways, station: Str, time: Int) -> Bool {
  ways.get(station) is some(way) and way.time <= time
}

pub fn earliest_arrivals(trains: [Train], network: Network, start: Start) -> Ways {
  // Each way can really be traveled.
  claim every station, way in result {
    gets_to(trains, network, start, way.rides, station, way.time)
  }

  // No trip gets anywhere sooner, or gets to a station that's left out.
  claim every rides: List<Ride>, station: Text, time: Int {
    if gets_to(trains, network, start, rides, station, time) { has_by(result, station, time) }
  }

  // These are when a passenger can step off a train at each station, and when they can board one.
  var arrived = Ways()
  arrived[start.station] = Way { time: start.time, rides: [] }
  var ready = copy arrived
  _ = walk_on(trains, network, start, arrived, edit ready)
  loop {
    // Whatever has been recorded can be traveled, though it may not yet be the quickest.
    invariant are_arrivals(trains, network, start, arrived)
      and are_ready(trains, network, start, ready)
    invariant has_by(arrived, start.station, start.time)
      and has_by(ready, start.station, start.time)

    ride_on(trains, network, start, ready, edit arrived)
    if not walk_on(trains, network, start, arrived, edit ready) { break }
  }

  var finished = copy arrived
  _ = walk_on(trains, network, start, arrived, edit finished)
  prove every rides: List<Ride>, station: Text, time: Int {
    if gets_to(trains, network, start, rides, station, time) { has_by(finished, station, time) }
  } by {
    nothing_is_quicker(trains, network, start, ready, arrived, rides)
  }

  finished
}

// Records a way if it's the quickest so far, and says whether it was.
fn offer(edit ways: Ways, station: Str, take way: Way) -> Bool {
  claim has_by(ways, station, way.time) and is_no_worse(ways, old ways)
  claim every name, it in ways {
    (old ways).get(name) == it or (name == station and it == way)
  }

  claim result or identical(ways, old ways)

  if ways.get(station) is some(known) and known.time <= way.time { return false }
  ways[station] = way
  true
}

fn ride_on(trains: [Train], network: Network, start: Start, ready: Ways, edit arrived: Ways) {
  proved require are_ready(trains, network, start, ready)
  proved require are_arrivals(trains, network, start, arrived)
  claim are_arrivals(trains, network, start, arrived) and is_no_worse(arrived, old arrived)
  claim every train in trains { covers_rides(train, train.calls.size, ready, arrived) }

  for at in 0..trains.size { ride_train(trains, at, network, start, ready, edit arrived) }
}

// Boards a train at the first stop where that's possible, and tries getting off at each later one.
fn ride_train(
  trains: [Train],
  train: Int,
  network: Network,
  start: Start,
  ready: Ways,
  edit arrived: Ways,
) {
  proved require 0 <= train < trains.size and are_ready(trains, network, start, ready)
  proved require are_arrivals(trains, network, start, arrived)
  claim are_arrivals(trains, network, start, arrived) and is_no_worse(arrived, old arrived)
  claim covers_rides(trains[train], trains[train].calls.size, ready, arrived)

  calls = trains[train].calls
  on = calls.find_where(call => can_catch(ready, call)) else return
  so_far = ready.get(calls[on].station) else panic("the train can be caught there")
  for off in on + 1..calls.size {
    invariant are_arrivals(trains, network, start, arrived) and is_no_worse(arrived, old arrived)
    invariant covers_rides(trains[train], off, ready, arrived)

    to = calls[off]
    if not to.stops or has_by(arrived, to.station, to.arrives) { continue }
    rides = so_far.rides + [Ride { train, on, off, from: calls[on], to }]
    prove rides[..rides.size - 1] == so_far.rides
    prove is_trip(trains, network, start, rides)
    _ = offer(edit arrived, to.station, Way { time: to.arrives, rides })
  }
}

fn can_catch(ready: Ways, call: Call) -> Bool {
  call.stops and has_by(ready, call.station, call.departs)
}

// Takes every walk from every arrival, and says whether any was quicker than what `onto` had.
fn walk_on(
  trains: [Train],
  network: Network,
  start: Start,
  arrived: Ways,
  edit onto: Ways,
) -> Bool {
  proved require are_arrivals(trains, network, start, arrived)
  claim adds_walks(trains, network, start, old onto, onto) and is_no_worse(onto, old onto)
  claim every it in network.interchanges { covers_walks(it, arrived, onto) }
  claim result or identical(onto, old onto)

  var is_quicker = false
  for at, it in network.interchanges {
    invariant adds_walks(trains, network, start, old onto, onto) and is_no_worse(onto, old onto)
    invariant every done in network.interchanges[..at] { covers_walks(done, arrived, onto) }

    if walk(arrived, it.from, it.to, it.minutes, edit onto) { is_quicker = true }
    if walk(arrived, it.to, it.from, it.minutes, edit onto) { is_quicker = true }
  }

  is_quicker
}

fn walk(arrived: Ways, from: Str, to: Str, minutes: WalkingTime, edit onto: Ways) -> Bool {
  way = arrived.get(from) else return false
  offer(edit onto, to, Way { time: way.time + minutes, rides: way.rides })
}

spec fn is_no_worse(ways: Ways, earlier: Ways) -> Bool {
  every station, way in earlier { has_by(ways, station, way.time) }
}

spec fn are_arrivals(trains: [Train], network: Network, start: Start, ways: Ways) -> Bool {
  every station, way in ways {
    is_trip(trains, network, start, way.rides) and is_at(start, way.rides, station, way.time)
  }
}

spec fn are_ready(trains: [Train], network: Network, start: Start, ways: Ways) -> Bool {
  every station, way in ways {
    is_trip(trains, network, start, way.rides)
      and can_board(network, start, way.rides, station, way.time)
  }
}

spec fn adds_walks(
  trains: [Train],
  network: Network,
  start: Start,
  earlier: Ways,
  ways: Ways,
) -> Bool {
  every station, way in ways {
    earlier.get(station) == way
      or (is_trip(trains, network, start, way.rides)
        and can_walk(network, start, way.rides, station, way.time))
  }
}

// No ride on this train, to one of its first `count` calls, would be quicker than what's known.
spec fn covers_rides(train: Train, count: Int, ready: Ways, arrived: Ways) -> Bool {
  every off, to in train.calls {
    every on in 0..off {
      if off < count and to.stops and can_catch(ready, train.calls[on]) {
        has_by(arrived, to.station, to.arrives)
      }
    }
  }
}

spec fn covers_walks(it: Interchange, arrived: Ways, onto: Ways) -> Bool {
  covers_walk(arrived, it.from, it.to, it.minutes, onto)
    and covers_walk(arrived, it.to, it.from, it.minutes, onto)
}

spec fn covers_walk(arrived: Ways, from: Str, to: Str, minutes: Int, onto: Ways) -> Bool {
  way = arrived.get(from) else return true
  onto.get(to) is some(known) and known.time <= way.time + minutes
}

// Once no single ride or walk is quicker, no whole trip is, by induction on its rides.
proof fn nothing_is_quicker(
  trains: [Train],
  network: Network,
  start: Start,
  ready: Ways,
  arrived: Ways,
  rides: [Ride],
) {
  require has_by(arrived, start.station, start.time) and has_by(ready, start.station, start.time)
  require every train in trains { covers_rides(train, train.calls.size, ready, arrived) }
  require every it in network.interchanges { covers_walks(it, arrived, ready) }
  claim if is_trip(trains, network, start, rides) and rides.last() is some(last) {
    has_by(arrived, last.to.station, last.to.arrives)
  }

  if rides.size > 0 {
    nothing_is_quicker(trains, network, start, ready, arrived, rides[..rides.size - 1])
  }
}
