// Finds how late a passenger can leave a station and still get to each of the others.
import ./clock { Minute, day }
import ./network { Network }
import ./search { Way, earliest_arrivals }
import ./train { Call, Train }
import ./trip { Ride, Start, gets_to, is_trip }

// In minutes. A shorter stride would seldom pass enough trains to repay its own search.
const first_stride = 15

// A way with no rides is a walk, which can be made at any time.
pub data LastWay { leaves: Minute, way: Way }

pub fn last_ways(trains: [Train], network: Network, from: Str) -> Map<Text, LastWay> {
  // Each way can really be traveled.
  claim are_real(trains, network, from, 0, result)

  // No trip by train leaves later, or gets to a station that's left out.
  claim finds_all_from(trains, network, from, 0, result)

  // The searches grow with the stations that are reached, and not with the trains in the day.
  tested claim earliest_arrivals.calls.size <= 80 * (result.size + 1)

  reachable = earliest_arrivals(trains, network, Start { station: from, time: 0 })
  times = leaving_times(trains, network, from)
  var found = Map<Text, LastWay>()
  var leaves = 2 * day
  proof nothing_leaves_after_the_day(trains, network, from, found)
  while leaves > 0 {
    // Going back from the end of the day, the first way that's found to a station is its last.
    invariant 0 <= leaves <= 2 * day and are_real(trains, network, from, leaves, found)

    // No later time has been missed.
    invariant finds_all_from(trains, network, from, leaves, found)

    leaves -= 1
    if not times.has(leaves) {
      proof can_wait_a_minute(trains, network, from, leaves, times, found)
      continue
    }

    known = found.size
    add_ways(trains, network, from, leaves, edit found)
    if reachable.all((station, _) => found.has(station)) {
      proof has_found_all(trains, network, from, 0, leaves, found)
      break
    }

    if found.size == known { leaves = skip_back(trains, network, from, leaves, found) }
  }

  found
}

// Goes back in ever longer strides, for as long as leaving earlier gets nowhere new. Otherwise a
// station that's only served in the morning would cost a search for every later train.
fn skip_back(
  trains: [Train],
  network: Network,
  from: Str,
  leaves: Minute,
  found: Map<Text, LastWay>,
) -> Minute {
  proved require are_real(trains, network, from, leaves, found)
  proved require finds_all_from(trains, network, from, leaves, found)
  claim result <= leaves and finds_all_from(trains, network, from, result, found)

  var skipped = leaves, stride = first_stride
  while skipped >= stride {
    invariant stride > 0 and skipped <= leaves
    invariant finds_all_from(trains, network, from, skipped, found)

    ways = earliest_arrivals(trains, network, Start { station: from, time: skipped - stride })
    if not ways.all((station, _) => found.has(station)) { break }
    skipped -= stride
    stride *= 2
    proof has_found_all(trains, network, from, skipped, leaves, found)
  }

  skipped
}

// Adds the stations that can be reached by leaving at this time, but at no later one.
fn add_ways(
  trains: [Train],
  network: Network,
  from: Str,
  leaves: Minute,
  edit found: Map<Text, LastWay>,
) {
  proved require are_real(trains, network, from, leaves, found)
  proved require finds_all_from(trains, network, from, leaves + 1, found)
  claim are_real(trains, network, from, leaves, found)
  claim finds_all_from(trains, network, from, leaves, found)

  ways = earliest_arrivals(trains, network, Start { station: from, time: leaves })
  for station, way in ways {
    invariant are_real(trains, network, from, leaves, found)
    invariant every name, last in old found { found.get(name) == last }
    invariant every name, _ in ways { _rest.has(name) or found.has(name) }

    if not found.has(station) { found[station] = LastWay { leaves, way } }
  }
}

// The times at which a passenger has to set off to just catch some train.
fn leaving_times(trains: [Train], network: Network, from: Str) -> Set<Int> {
  claim every train in trains { has_times_for(train.calls, network, from, result) }

  var times = Set<Int>()
  for train in trains {
    spec earlier = times
    for count, call in train.calls {
      invariant every time in earlier { times.has(time) }
      invariant has_times_for(train.calls[..count], network, from, times)

      add_times(call, network, from, edit times)
    }
  }

  times
}

fn add_times(call: Call, network: Network, from: Str, edit times: Set<Int>) {
  claim has_times_for([call], network, from, times) and every time in old times { times.has(time) }

  if call.station == from { times.add(call.departs) }
  for it in network.interchanges {
    if it.joins(from, call.station) { times.add(call.departs - it.minutes) }
  }
}

spec fn has_times_for(calls: [Call], network: Network, from: Str, times: Set<Int>) -> Bool {
  every call in calls {
    (call.station != from or times.has(call.departs)) and every it in network.interchanges {
      if it.joins(from, call.station) { times.has(call.departs - it.minutes) }
    }
  }
}

spec fn are_real(
  trains: [Train],
  network: Network,
  from: Str,
  earliest: Int,
  found: Map<Text, LastWay>,
) -> Bool {
  every to, last in found {
    last.leaves >= earliest
      and gets_to(
        trains,
        network,
        Start { station: from, time: last.leaves },
        last.way.rides,
        to,
        last.way.time,
      )
  }
}

// Wherever a trip goes that sets off at `earliest` or later, `found` has one that's as late.
spec fn finds_all_from(
  trains: [Train],
  network: Network,
  from: Str,
  earliest: Int,
  found: Map<Text, LastWay>,
) -> Bool {
  every start: Start, rides: List<Ride>, to: Text, time: Int {
    if start.station == from
        and start.time >= earliest
        and rides.size > 0
        and gets_to(trains, network, start, rides, to, time) {
      found.get(to) is some(last) and last.leaves >= start.time
    }
  }
}

proof fn nothing_leaves_after_the_day(
  trains: [Train],
  network: Network,
  from: Str,
  found: Map<Text, LastWay>,
) {
  claim finds_all_from(trains, network, from, 2 * day, found)

  prove every start: Start, rides: List<Ride> {
    if rides.size > 0 and is_trip(trains, network, start, rides) { start.time < 2 * day }
  }
}

// If no train is only just caught by leaving at this time, leaving a minute later is as good.
proof fn can_wait_a_minute(
  trains: [Train],
  network: Network,
  from: Str,
  leaves: Minute,
  times: Set<Int>,
  found: Map<Text, LastWay>,
) {
  require every train in trains { has_times_for(train.calls, network, from, times) }
  require not times.has(leaves) and finds_all_from(trains, network, from, leaves + 1, found)
  claim finds_all_from(trains, network, from, leaves, found)

  spec start = Start { station: from, time: leaves }
  spec later = Start { station: from, time: leaves + 1 }
  prove every rides: List<Ride>, to: Text, time: Int {
    if rides.size > 0 and gets_to(trains, network, start, rides, to, time) {
      gets_to(trains, network, later, rides, to, time)
    }
  } by {
    trip.can_set_off_otherwise(trains, network, start, later, rides)
  }
}

// A station that can be reached by leaving after `earliest` can be reached by leaving then.
proof fn has_found_all(
  trains: [Train],
  network: Network,
  from: Str,
  earliest: Minute,
  leaves: Minute,
  found: Map<Text, LastWay>,
) {
  require every rides: List<Ride>, to: Text, time: Int {
    if gets_to(trains, network, Start { station: from, time: earliest }, rides, to, time) {
      found.has(to)
    }
  }

  require are_real(trains, network, from, leaves, found)
    and finds_all_from(trains, network, from, leaves, found)
  claim finds_all_from(trains, network, from, earliest, found)

  spec first = Start { station: from, time: earliest }
  prove every start: Start, rides: List<Ride>, to: Text, time: Int {
    if start.station == from
        and start.time >= earliest
        and rides.size > 0
        and gets_to(trains, network, start, rides, to, time) {
      gets_to(trains, network, first, rides, to, time)
    }
  } by {
    trip.can_set_off_otherwise(trains, network, start, first, rides)
  }
}
