// Which connections a timetable offers. The search in offers.stet is proved against this.
import ./clock { Minute }
import ./network { Network }
import ./train { Call, Train }
import ./transfer { Link }

// Each link is wanted, and none is left out at any interchange, in either direction of its walk.
pub spec fn are_offers(links: [Link], trains: [Train], network: Network) -> Bool {
  (every link in links {
    any it in network.interchanges {
      it.joins(link.alight, link.board) and is_offer(link, trains, it.minutes)
    }
  })
    and every it in network.interchanges {
      covers(links, trains, it.from, it.to, it.minutes)
        and covers(links, trains, it.to, it.from, it.minutes)
    }
}

pub spec fn is_offer(link: Link, trains: [Train], walk: Int) -> Bool {
  any feeder in trains {
    feeder.id == link.feeder and any onward in trains {
      onward.id == link.onward and is_wanted(feeder, onward, trains, link.alight, link.board, walk)
    }
  }
}

// When the onward train leaves, if that's after the whole walk and within 15 minutes of its end.
pub spec fn meets(feeder: Train, onward: Train, alight: Str, board: Str, walk: Int) -> Minute? {
  arrives = try feeder.arrival_at(alight)
  departs = try onward.departure_from(board)
  if 0 <= departs - arrives - walk <= 15 { departs } else { none }
}

// It meets the feeder, and gets to some stop sooner than any that does so before it and goes its
// way. On the feeder's own line it has to go on the same way, and beat the feeder there too.
pub spec fn is_wanted(
  feeder: Train,
  onward: Train,
  trains: [Train],
  alight: Str,
  board: Str,
  walk: Int,
) -> Bool {
  opaque

  meets(feeder, onward, alight, board, walk) is not none and any stop in onward.calls_after(board) {
    stop.stops
      and beats_staying_on(stop, feeder, onward)
      and beats_earlier_trains(stop, feeder, onward, trains, alight, board, walk)
  }
}

pub spec fn beats_staying_on(stop: Call, feeder: Train, onward: Train) -> Bool {
  if feeder.line == onward.line {
    feeder.is_outbound == onward.is_outbound
      and if feeder.stop_at(stop.station) is some(own) { stop.arrives < own.arrives }
  }
}

pub spec fn beats_earlier_trains(
  stop: Call,
  feeder: Train,
  onward: Train,
  trains: [Train],
  alight: Str,
  board: Str,
  walk: Int,
) -> Bool {
  opaque

  departs = onward.departure_from(board) else return false
  every other in trains {
    if other.runs_like(onward)
        and meets(feeder, other, alight, board, walk) is some(time)
        and time < departs {
      beats(stop, other.reaches(board, stop.station))
    }
  }
}

// A train never reaches a stop that it doesn't make.
pub spec fn beats(stop: Call, other_arrival: Minute?) -> Bool {
  not (other_arrival is some(time) and time <= stop.arrives)
}

pub spec fn covers(links: [Link], trains: [Train], alight: Str, board: Str, walk: Int) -> Bool {
  every feeder in trains { covers_feeder(links, feeder, trains, alight, board, walk) }
}

spec fn covers_feeder(
  links: [Link],
  feeder: Train,
  trains: [Train],
  alight: Str,
  board: Str,
  walk: Int,
) -> Bool {
  every onward in trains {
    if is_wanted(feeder, onward, trains, alight, board, walk) {
      links.has(Link { feeder: feeder.id, alight, onward: onward.id, board })
    }
  }
}
