// A timetable, arranged for finding a train by its id, and the next trains from an interchange.
import ./clock { Minute }
import ./network { Network }
import ./roster { Roster }
import ./train { Train }
import ./transfer { Link, Timing }

// `train` is a position among the trains.
pub data Leaving { time: Minute, train: Int }

pub type Index {
  pub readonly trains: [Train],
  pub readonly network: read Network,
  roster: Roster,
  boards: Map<Text, List<Leaving>>,
}
  claim @roster.trains == @trains
  claim every station, board in @boards { is_board(board, @trains, station) }

// It has every train that leaves the station, in order of time.
spec fn is_board(board: [Leaving], trains: [Train], station: Str) -> Bool {
  (every it in board { trains.get(it.train)?.departure_from(station) == it.time })
    and (every at, train in trains {
      if train.departure_from(station) is some(time) { board.has(Leaving { time, train: at }) }
    })
    and every later in 0..board.size {
      every earlier in 0..later { board[earlier].time <= board[later].time }
    }
}

pub fn Index.new(trains: [Train], network: Network) -> Index {
  proved require trains.all_distinct(it => it.id)
  claim result.trains == trains and result.network == network

  stations = network.interchanges.flat_map(it => [copy it.from, copy it.to])
  boards = Map.of(stations, station => (copy station, departures(trains, station)))
  Index { trains, network, roster: Roster(trains), boards }
}

fn departures(trains: [Train], station: Str) -> List<Leaving> {
  claim is_board(result, trains, station)

  var found = List<Leaving>()
  for at, train in trains {
    invariant every done in 0..at {
      if trains[done].departure_from(station) is some(time) {
        found.has(Leaving { time, train: done })
      }
    }

    if train.departure_from(station) is some(time) { found.push(Leaving { time, train: at }) }
  }

  found.sorted_by(it => it.time)
}

pub fn Index.train(self, id: Str) -> read Train? { @roster.train(id) }

pub fn Index.timing(self, link: Link) -> Timing? {
  claim result == link.timing_in(@trains, @network)

  link.timing(try @train(link.feeder), try @train(link.onward), @network)
}

pub fn Index.leaving(self, station: Str, ready: Int) -> [Leaving] {
  claim every it in result {
    it.time >= ready and @trains.get(it.train)?.departure_from(station) == it.time
  }

  claim every at, train in @trains {
    if train.departure_from(station) is some(time) and time >= ready {
      result.has(Leaving { time, train: at })
    }
  }

  claim every later in 0..result.size {
    every earlier in 0..later { result[earlier].time <= result[later].time }
  }

  board = @boards.get(station) else panic("every interchange has a board")
  board[board.partition_point(it => it.time < ready)..]
}

pub fn Index.first_leaving(self, station: Str, ready: Int, suits: fn(Train) -> Bool) -> Leaving? {
  claim if result is some(it) {
    it.time >= ready
      and @trains.get(it.train) is some(train)
      and train.departure_from(station) == it.time
      and suits(train)
  }

  claim every train in @trains {
    if train.departure_from(station) is some(time) and time >= ready and suits(train) {
      result is some(it) and it.time <= time
    }
  }

  @leaving(station, ready).first_where(it => suits(@trains[it.train]))
}
