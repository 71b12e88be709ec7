// Finds the connections that either timetable offers, and what the plan does to each.
import ./clock { Minute }
import ./fallback {
  Alternative, Fallback, Later, denied_stop, is_alternative, is_fallback, missed_train, named_times,
  skipped_stop, staying_on,
}
import ./network { Network }
import ./offers {
  are_offers, beats, beats_earlier_trains, beats_staying_on, covers, is_offer, is_wanted, meets,
}
import ./plan { Plan }
import ./protection { Protection }
import ./train { Call, Train }
import ./transfer { Link, Timing }

// A train that leaves longer than this after the walk isn't thought of as a connection.
pub const longest_wait = 15

pub table Fate | label: Str {
  broken       | "Broken"
  cut_short    | "Cut short"
  stretched    | "Longer wait"
  gained       | "New"
  kept         | "Kept"
}

pub data Connection { link: Link, before: Timing?, now: Timing?, fate: Fate, fallback: Fallback }

// They're in order of time. A protected one is listed even if neither timetable offers it.
pub fn compare(plan: Plan, protected: [Protection]) -> List<Connection> {
  claim every it in result { is_true_of(it, plan, protected) }

  // It lists what either timetable offers and what's protected, and nothing else.
  claim every link: Link {
    result.any(it => it.link == link)
      == (protected.map(it => copy it.link()).has(link)
        or offered(plan.old_trains(), plan.network).has(link)
        or offered(plan.trains(), plan.network).has(link))
  }

  (old_trains, trains) = (plan.old_trains(), plan.trains())
  (was, is_now) = (Index(old_trains, plan.network), Index(trains, plan.network))
  var found = List<Connection>()
  for link in Set.of(was.offered() + is_now.offered() + protected.map(it => copy it.link())) {
    found.push(compared(link, was, is_now, plan, protected))
  }

  found.sorted_by(it => it.time())
}

fn compared(
  link: Link,
  was: Index,
  is_now: Index,
  plan: Plan,
  protected: [Protection],
) -> Connection {
  proved require was.trains == plan.old_trains() and was.network == plan.network
  proved require is_now.trains == plan.trains() and is_now.network == plan.network
  claim result.link == link and is_true_of(result, plan, protected)

  (before, now) = (was.timing(link), is_now.timing(link))
  onward = is_now.train(link.onward)
  destination = protected.first_where(it => it.link() == link)?.destination
    else link.destination(was.train(link.onward), onward)
  fate = fate_of(before, now, is_cut_short: link.is_cut_short(onward, destination))
  fallback: Fallback = if fate == :broken { is_now.fallback(link, plan) } else { :unneeded }
  Connection { link, before, now, fate, fallback }
}

// Its times are those of the old timetable and the plan, so the tables and the flags agree.
pub spec fn is_true_of(it: Connection, plan: Plan, protected: [Protection]) -> Bool {
  opaque

  it.before == it.link.timing_in(plan.old_trains(), plan.network)
    and it.now == it.link.timing_in(plan.trains(), plan.network)
    and (it.fate == :broken) == (not it.link.holds_in(plan.trains(), plan.network))
    and if it.fate == :broken {
      is_fallback(it.fallback, it.link, plan.trains(), plan)
    } else {
      it.fallback == :unneeded
        and (it.fate == :cut_short) == misses_destination(it.link, plan, protected)
    }
}

spec fn misses_destination(link: Link, plan: Plan, protected: [Protection]) -> Bool {
  before = plan.old_trains().first_where(it => it.id == link.onward)
  onward = plan.trains().first_where(it => it.id == link.onward)
  promised = protected.first_where(it => it.link() == link)?.destination
  (promised else link.destination(before, onward)) is some(to)
    and onward?.reaches(link.board, to) is none
}

// The trains that people would change to, from each train at each interchange.
pub fn offered(trains: [Train], network: Network) -> List<Link> {
  proved require trains.all_distinct(it => it.id)
  claim are_offers(result, trains, network)

  Index(trains, network).offered()
}

pub fn Connection.time(self) -> Int { @now?.arrives else @before?.arrives else 0 }

fn fate_of(before: Timing?, now: Timing?, is_cut_short: Bool) -> Fate {
  // Whatever else is said of it, a connection that's short of time is called broken.
  claim (result != :broken) == (now is some(it) and it.arrives + it.walk <= it.departs)

  spare = now?.spare() else -1
  old_spare = before?.spare() else -1
  if spare < 0 { return :broken }
  if is_cut_short { return :cut_short }
  if old_spare < 0 or spare <= longest_wait < old_spare { return :gained }
  if old_spare <= longest_wait < spare { :stretched } else { :kept }
}

// `train` is a position among the trains.
data Departure { time: Minute, train: Int }

// A timetable, arranged for finding a train by its id, and the next trains from an interchange.
type Index {
  trains: [Train],
  network: read Network,
  positions: Map<Text, Int>,
  boards: Map<Text, List<Departure>>,
}
  claim every station, board in @boards { is_board(board, @trains, station) }
  claim every id, at in @positions { 0 <= at < @trains.size and @trains[at].id == id }
  claim @trains.all_distinct(it => it.id) and @trains.all(it => @positions.has(it.id))

// It has every train that leaves the station, in order of time.
spec fn is_board(board: [Departure], trains: [Train], station: Str) -> Bool {
  (every it in board { trains.get(it.train)?.departure_from(station) == it.time })
    and (every at, train in trains {
      if train.departure_from(station) is some(time) { board.has(Departure { time, train: at }) }
    })
    and every later in 0..board.size {
      every earlier in 0..later { board[earlier].time <= board[later].time }
    }
}

fn Index.new(trains: [Train], network: Network) -> Index {
  proved require trains.all_distinct(it => it.id)
  claim result.trains == trains and result.network == network

  var positions = Map<Text, Int>()
  for at, train in trains { positions[train.id] = at }
  stations = network.interchanges.flat_map(it => [copy it.from, copy it.to])
  boards = Map.of(stations, station => (copy station, departures(trains, station)))
  Index { trains, network, positions, boards }
}

fn departures(trains: [Train], station: Str) -> List<Departure> {
  claim is_board(result, trains, station)

  var found = List<Departure>()
  for at, train in trains {
    invariant every done in 0..at {
      if trains[done].departure_from(station) is some(time) {
        found.has(Departure { time, train: done })
      }
    }

    if train.departure_from(station) is some(time) { found.push(Departure { time, train: at }) }
  }

  found.sorted_by(it => it.time)
}

fn Index.train(self, id: Str) -> read Train? {
  claim result == @trains.first_where(it => it.id == id)

  @trains.get(try @positions.get(id))
}

fn Index.timing(self, link: Link) -> Timing? {
  claim result == link.timing_in(@trains, @network)

  link.timing(try @train(link.feeder), try @train(link.onward), @network)
}

fn Index.leaving(self, station: Str, ready: Int) -> [Departure] {
  claim every it in result {
    it.time >= ready and @trains.get(it.train)?.departure_from(station) == it.time
  }

  claim every at, train in @trains {
    if train.departure_from(station) is some(time) and time >= ready {
      result.has(Departure { time, train: at })
    }
  }

  claim every later in 0..result.size {
    every earlier in 0..later { result[earlier].time <= result[later].time }
  }

  board = @boards.get(station) else panic("every interchange has a board")
  board[board.partition_point(it => it.time < ready)..]
}

fn Index.offered(self) -> List<Link> {
  claim are_offers(result, @trains, @network)

  @network.interchanges.flat_map(it => {
    back = if it.from == it.to { [] } else { @offered_at(it.to, it.from, it.minutes) }
    @offered_at(it.from, it.to, it.minutes) + back
  })
}

fn Index.offered_at(self, alight: Str, board: Str, walk: Int) -> List<Link> {
  claim covers(result, @trains, alight, board, walk)
  claim every link in result {
    link.alight == alight and link.board == board and is_offer(link, @trains, walk)
  }

  @trains.flat_map(feeder => @onward_trains(feeder, alight, board, walk)
    .map(it => Link { feeder: feeder.id, alight, onward: @trains[it.train].id, board }))
}

fn Index.onward_trains(self, feeder: Train, alight: Str, board: Str, walk: Int) -> List<Departure> {
  claim every it in result {
    @trains.get(it.train) is some(onward)
      and is_wanted(feeder, onward, @trains, alight, board, walk)
  }

  claim every at, onward in @trains {
    if is_wanted(feeder, onward, @trains, alight, board, walk) {
      onward.departure_from(board) is some(time) and result.has(Departure { time, train: at })
    }
  }

  caught = @caught(feeder, alight, board, walk)
  var wanted = List<Departure>()
  for at, it in caught {
    invariant every done in caught[..at] {
      if is_wanted(feeder, @trains[done.train], @trains, alight, board, walk) { wanted.has(done) }
    }

    onward = @trains[it.train]
    prove every stop: Call {
      @is_first_at(stop, it, caught, board)
        == beats_earlier_trains(stop, feeder, onward, @trains, alight, board, walk)
    }

    is_of_use = onward.calls_after(board).any(stop => {
      stop.stops
        and beats_staying_on(stop, feeder, onward)
        and @is_first_at(stop, it, caught, board)
    })

    prove is_of_use == is_wanted(feeder, onward, @trains, alight, board, walk)
    if is_of_use { wanted.push(it) }
  }

  wanted
}

fn Index.caught(self, feeder: Train, alight: Str, board: Str, walk: Int) -> [Departure] {
  claim every it in result {
    @trains.get(it.train) is some(train) and meets(feeder, train, alight, board, walk) == it.time
  }

  claim every at, train in @trains {
    if meets(feeder, train, alight, board, walk) is some(time) {
      result.has(Departure { time, train: at })
    }
  }

  ready = (feeder.arrival_at(alight) else return []) + walk
  leaving = @leaving(board, ready)
  leaving[..leaving.partition_point(it => it.time <= ready + longest_wait)]
}

// Whether a train gets to one of its stops ahead of the others that leave before it and go its way.
fn Index.is_first_at(self, stop: Call, own: Departure, others: [Departure], board: Str) -> Bool {
  proved require 0 <= own.train < @trains.size and others.all(it => 0 <= it.train < @trains.size)
  claim never panics

  others.all(it => {
    it.time >= own.time
      or not @trains[it.train].runs_like(@trains[own.train])
      or beats(stop, @trains[it.train].reaches(board, stop.station))
  })
}

fn Index.fallback(self, link: Link, plan: Plan) -> Fallback {
  proved require @network == plan.network
  claim is_fallback(result, link, @trains, plan)

  // Nobody is sent for a train that has gone before they could have walked to it.
  claim every time in named_times(result) {
    any train in @trains {
      train.departure_from(link.board) == time
        and Link { ..link, onward: train.id }.holds_in(@trains, @network)
    }
  }

  // Nobody is told to wait, or that there's no later train, while one that they could catch leaves.
  claim every train in @trains {
    if missed_train(link, @trains, plan) is some(missed)
        and train.runs_like(missed)
        and train.id != link.feeder
        and Link { ..link, onward: train.id }.holds_in(@trains, @network)
        and train.departure_from(link.board) is some(leaves) {
      result is :stay(_, _) or named_times(result).any(time => time <= leaves)
    }
  }

  // Nobody is told that there's no later train to a stop while any line has one to change to.
  claim every train in @trains {
    if denied_stop(result, link, plan) is some(to)
        and train.id != link.feeder
        and Link { ..link, onward: train.id }.holds_in(@trains, @network) {
      train.reaches(link.board, to) is none
    }
  }

  // A train is only offered with no warning if it calls at the missed train's destination.
  claim if result is :train(time)
      and plan.billed_departure(link.onward, link.board) is some((_, to)) {
    any train in @trains {
      train.departure_from(link.board) == time and train.arrival_at(to) is not none
    }
  }

  feeder = @train(link.feeder) else return :unneeded
  arrives = feeder.arrival_at(link.alight) else return :unneeded
  walk = @network.transfer_time(link.alight, link.board) else return :unneeded
  missed = @train(link.onward) else (plan.service(link.onward) else return :unneeded).latest()
  billed = plan.billed_train(link.onward, link.board)
  if staying_on(feeder, billed, link) is some((to, time)) { return :stay(to, time) }
  destination = billed?.terminus().station
  next = @first_leaving(link.board, arrives + walk, train => {
    train.runs_like(missed) and train.id != feeder.id
  }) else {
    found = @alternative(destination else return :stranded, feeder, link.board, arrives + walk)
    return :other_line(found else return :stranded)
  }

  skipped = skipped_stop(@trains[next.train], missed, destination, feeder, link.board)
    else return :train(next.time)
  later = @first_leaving(link.board, next.time, train => {
    train.runs_like(missed) and train.arrival_at(skipped) is not none
  })

  if later is some(it) { return :elsewhere(next.time, skipped, :same_line(it.time)) }
  found = @alternative(skipped, feeder, link.board, arrives + walk)
  :elsewhere(next.time, skipped, found.map(it => Later.other_line(it)))
}

// This is only asked once the missed train's line has no train left, so it finds another line's.
fn Index.alternative(self, stop: Str, feeder: Train, board: Str, ready: Int) -> Alternative? {
  claim is_alternative(result, stop, @trains, feeder, board, ready)

  first = try @first_leaving(
    board,
    ready,
    train => train.id != feeder.id and train.reaches(board, stop) is not none,
  )
  Alternative { time: first.time, line: @trains[first.train].line, stop }
}

fn Index.first_leaving(self, station: Str, ready: Int, suits: fn(Train) -> Bool) -> Departure? {
  claim if result is some(it) {
    it.time >= ready
      and @trains.get(it.train) is some(train)
      and train.departure_from(station) == it.time
      and suits(train)
  }

  claim every train in @trains {
    if train.departure_from(station) is some(time) and time >= ready and suits(train) {
      result is some(it) and it.time <= time
    }
  }

  @leaving(station, ready).first_where(it => suits(@trains[it.train]))
}
