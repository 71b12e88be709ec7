// Finds the connections that a timetable offers.
import ./clock { Minute }
import ./index { Index, Leaving }
import ./network { Network }
import ./offers_spec { are_offers, beats_earlier_trains, covers, is_offer, is_wanted, meets }
import ./train { Call, Train }
import ./transfer { Link }

// A train that leaves longer than this after the walk isn't thought of as a connection.
pub const longest_wait = 15

// The trains that people would change to, from each train at each interchange.
pub fn among(trains: [Train], network: Network) -> List<Link> {
  proved require trains.all_distinct(it => it.id)
  claim are_offers(result, trains, network)

  find(Index(trains, network))
}

pub fn find(index: Index) -> List<Link> {
  claim are_offers(result, index.trains, index.network)

  index.network.interchanges.flat_map(it => {
    back = if it.from == it.to { [] } else { offered_at(index, it.to, it.from, it.minutes) }
    offered_at(index, it.from, it.to, it.minutes) + back
  })
}

fn offered_at(index: Index, alight: Str, board: Str, walk: Int) -> List<Link> {
  claim covers(result, index.trains, alight, board, walk)
  claim every link in result {
    link.alight == alight and link.board == board and is_offer(link, index.trains, walk)
  }

  index.trains.flat_map(feeder => onward_trains(index, feeder, alight, board, walk)
    .map(it => Link { feeder: feeder.id, alight, onward: index.trains[it.train].id, board }))
}

fn onward_trains(index: Index, feeder: Train, alight: Str, board: Str, walk: Int) -> List<Leaving> {
  claim every it in result {
    index.trains.get(it.train) is some(onward)
      and is_wanted(feeder, onward, index.trains, alight, board, walk)
  }

  claim every at, onward in index.trains {
    if is_wanted(feeder, onward, index.trains, alight, board, walk) {
      onward.departure_from(board) is some(time) and result.has(Leaving { time, train: at })
    }
  }

  caught = in_time(index, feeder, alight, board, walk)
  var wanted = List<Leaving>()
  for at, it in caught {
    invariant every done in caught[..at] {
      if is_wanted(feeder, index.trains[done.train], index.trains, alight, board, walk) {
        wanted.has(done)
      }
    }

    onward = index.trains[it.train]
    prove every stop: Call {
      is_first_at(index, stop, it, caught, board)
        == beats_earlier_trains(stop, feeder, onward, index.trains, alight, board, walk)
    }

    is_of_use = onward.calls_after(board).any(stop => {
      stop.stops
        and beats_staying_on(stop, feeder, onward)
        and is_first_at(index, stop, it, caught, board)
    })

    prove is_of_use == is_wanted(feeder, onward, index.trains, alight, board, walk)
    if is_of_use { wanted.push(it) }
  }

  wanted
}

fn in_time(index: Index, feeder: Train, alight: Str, board: Str, walk: Int) -> [Leaving] {
  claim every it in result {
    index.trains.get(it.train) is some(train)
      and meets(feeder, train, alight, board, walk) == it.time
  }

  claim every at, train in index.trains {
    if meets(feeder, train, alight, board, walk) is some(time) {
      result.has(Leaving { time, train: at })
    }
  }

  ready = (feeder.arrival_at(alight) else return []) + walk
  leaving = index.leaving(board, ready)
  leaving[..leaving.partition_point(it => it.time <= ready + longest_wait)]
}

// Whether a train gets to one of its stops ahead of the others that leave before it and go its way.
fn is_first_at(index: Index, stop: Call, own: Leaving, others: [Leaving], board: Str) -> Bool {
  proved require 0 <= own.train < index.trains.size
    and others.all(it => 0 <= it.train < index.trains.size)
  claim never panics

  others.all(it => {
    it.time >= own.time
      or not index.trains[it.train].runs_like(index.trains[own.train])
      or beats(stop, index.trains[it.train].reaches(board, stop.station))
  })
}

fn beats_staying_on(stop: Call, feeder: Train, onward: Train) -> Bool {
  claim result == offers_spec.beats_staying_on(stop, feeder, onward)

  if feeder.line != onward.line { return true }
  feeder.runs_like(onward) and beats(stop, feeder.stop_at(stop.station)?.arrives)
}

fn beats(stop: Call, other_arrival: Minute?) -> Bool {
  claim result == offers_spec.beats(stop, other_arrival)

  stop.arrives < (other_arrival else return true)
}
