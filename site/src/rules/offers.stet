// Which connections a timetable offers. The search for them is proved against this.
import ./clock { Minute }
import ./fallback { leads_elsewhere }
import ./network { Network }
import ./train { Train }
import ./transfer { Link }

// Each link can be made, and none is left out at any interchange, in either direction of its walk.
pub spec fn are_offers(links: [Link], trains: [Train], network: Network) -> Bool {
  (every link in links {
    any it in network.interchanges {
      it.joins(link.alight, link.board) and is_offer(link, trains, it.minutes)
    }
  })
    and every it in network.interchanges {
      covers(links, trains, it.from, it.to, it.minutes)
        and covers(links, trains, it.to, it.from, it.minutes)
    }
}

pub spec fn is_offer(link: Link, trains: [Train], walk: Int) -> Bool {
  any feeder in trains {
    feeder.id == link.feeder and any onward in trains {
      onward.id == link.onward and meets(feeder, onward, link.alight, link.board, walk) is not none
    }
  }
}

// When the onward train leaves, if that's after the whole walk and within 15 minutes of its end.
pub spec fn meets(feeder: Train, onward: Train, alight: Str, board: Str, walk: Int) -> Minute? {
  arrives = try feeder.arrival_at(alight)
  departs = try onward.departure_from(board)
  if 0 <= departs - arrives - walk <= 15 and leads_elsewhere(feeder, onward, board) {
    departs
  } else {
    none
  }
}

pub spec fn covers(links: [Link], trains: [Train], alight: Str, board: Str, walk: Int) -> Bool {
  every feeder in trains { covers_feeder(links, feeder, trains, alight, board, walk) }
}

// Any train that meets the feeder is listed, or else one that goes the same way and no later is.
spec fn covers_feeder(
  links: [Link],
  feeder: Train,
  trains: [Train],
  alight: Str,
  board: Str,
  walk: Int,
) -> Bool {
  every onward in trains {
    if meets(feeder, onward, alight, board, walk) is some(departs) {
      any first in trains {
        first.runs_like(onward)
          and meets(feeder, first, alight, board, walk) is some(time)
          and time <= departs
          and links.has(Link { feeder: feeder.id, alight, onward: first.id, board })
      }
    }
  }
}
