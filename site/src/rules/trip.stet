// What it means for a passenger to get somewhere by a time. The searches are proved against this.
import ./network { Network }
import ./train { Call, Train }

// `train` is a position among the trains, and `on` and `off` are positions among its calls.
pub data Ride { train: Int, on: Int, off: Int, from: Call, to: Call }

// Where a passenger is, and from when.
pub data Start { station: Text, time: Int }

// Each ride is on a train that stops at both ends, and the passenger is in time for it.
pub spec fn is_trip(trains: [Train], network: Network, start: Start, rides: [Ride]) -> Bool {
  last = rides.last() else return true
  earlier = rides[..rides.size - 1]
  is_trip(trains, network, start, earlier)
    and is_ride(trains, last)
    and can_board(network, start, earlier, last.from.station, last.from.departs)
}

pub spec fn is_ride(trains: [Train], ride: Ride) -> Bool {
  0 <= ride.train < trains.size
    and 0 <= ride.on < ride.off < trains[ride.train].calls.size
    and ride.from == trains[ride.train].calls[ride.on]
    and ride.from.stops
    and ride.to == trains[ride.train].calls[ride.off]
    and ride.to.stops
}

// After a ride, the next one needs an interchange's whole walking time, even in the same station.
pub spec fn can_board(
  network: Network,
  start: Start,
  rides: [Ride],
  station: Str,
  time: Int,
) -> Bool {
  (rides.is_empty() and is_at(start, rides, station, time))
    or can_walk(network, start, rides, station, time)
}

// A trip ends where its last train stops, or one walk away.
pub spec fn can_finish(
  network: Network,
  start: Start,
  rides: [Ride],
  station: Str,
  time: Int,
) -> Bool {
  is_at(start, rides, station, time) or can_walk(network, start, rides, station, time)
}

pub spec fn is_at(start: Start, rides: [Ride], station: Str, time: Int) -> Bool {
  match rides.last() {
    some(last) => last.to.station == station and last.to.arrives <= time
    none => start.station == station and start.time <= time
  }
}

pub spec fn can_walk(
  network: Network,
  start: Start,
  rides: [Ride],
  station: Str,
  time: Int,
) -> Bool {
  any it in network.interchanges {
    (it.to == station and is_at(start, rides, it.from, time - it.minutes))
      or (it.from == station and is_at(start, rides, it.to, time - it.minutes))
  }
}

pub spec fn gets_to(
  trains: [Train],
  network: Network,
  start: Start,
  rides: [Ride],
  station: Str,
  time: Int,
) -> Bool {
  is_trip(trains, network, start, rides) and can_finish(network, start, rides, station, time)
}

// Only a trip's first ride depends on when the passenger sets off.
pub proof fn can_set_off_otherwise(
  trains: [Train],
  network: Network,
  start: Start,
  other: Start,
  rides: [Ride],
) {
  claim if rides.size > 0 and is_trip(trains, network, start, rides) {
    is_ride(trains, rides[0])
      and can_board(network, start, [], rides[0].from.station, rides[0].from.departs)
      and is_trip(trains, network, other, rides)
        == can_board(network, other, [], rides[0].from.station, rides[0].from.departs)
  }

  if rides.size > 1 {
    can_set_off_otherwise(trains, network, start, other, rides[..rides.size - 1])
  }
}
