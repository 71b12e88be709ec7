// Finds the connections that either timetable offers, and what the plan does to each.
import ./clock { Minute }
import ./network { Network }
import ./plan { Plan }
import ./train { Train }
import ./transfer { Link, Timing }

// A train that leaves longer than this after the walk isn't thought of as a connection.
pub const longest_wait = 15

pub table Fate | label: Str {
  broken       | "Broken"
  stretched    | "Longer wait"
  gained       | "New"
  kept         | "Kept"
}

// What's left for passengers who miss a connection. None is needed if the feeder doesn't come.
pub type Fallback = unneeded | train(Minute) | stranded

pub data Connection { link: Link, before: Timing?, now: Timing?, fate: Fate, fallback: Fallback }

// They're in order of time. `also` has links to report on even if neither timetable offers them.
pub fn compare(plan: Plan, also: [Link]) -> List<Connection> {
  (old_trains, trains) = (plan.old_trains(), plan.trains())
  links = Set.of(offered(old_trains, plan.network) + offered(trains, plan.network) + also.list())
  (old_by_id, by_id) = (indexed(old_trains), indexed(trains))
  var found = List<Connection>()
  for link in links {
    before = timing(link, old_by_id, plan.network)
    now = timing(link, by_id, plan.network)
    fate = fate_of(before, now)
    fallback = if fate == :broken { fallback_for(link, plan, trains) } else { :unneeded }
    found.push(Connection { link, before, now, fate, fallback })
  }

  found.sorted_by(it => it.time())
}

pub fn Connection.time(self) -> Int { @now?.arrives else @before?.arrives else 0 }

fn fate_of(before: Timing?, now: Timing?) -> Fate {
  // Whatever else is said of it, a connection that's short of time is called broken.
  claim (result != :broken) == (now is some(it) and it.arrives + it.walk <= it.departs)

  spare = now?.spare() else -1
  old_spare = before?.spare() else -1
  if spare < 0 { return :broken }
  if old_spare < 0 or spare <= longest_wait < old_spare { return :gained }
  if old_spare <= longest_wait < spare { :stretched } else { :kept }
}

fn indexed(trains: [Train]) -> Map<Text, Train> { Map.of(trains, it => (copy it.id, copy it)) }

fn timing(link: Link, trains: Map<Text, Train>, network: Network) -> Timing? {
  link.timing(try trains.get(link.feeder), try trains.get(link.onward), network)
}

// The first train that can be caught in each direction, from each train at each interchange.
pub fn offered(trains: [Train], network: Network) -> List<Link> {
  network.interchanges.flat_map(it => {
    back = if it.from == it.to { [] } else { offered_at(trains, it.to, it.from, it.minutes) }
    offered_at(trains, it.from, it.to, it.minutes) + back
  })
}

fn offered_at(trains: [Train], alight: Str, board: Str, walk: Int) -> List<Link> {
  leaving = departures(trains, board)
  var links = List<Link>()
  for feeder in trains {
    ready = (feeder.arrival_at(alight) else continue) + walk
    var ways = List<(Text, Bool)>()
    for (departs, at) in leaving[leaving.partition_point(it => it.0 < ready)..] {
      if departs > ready + longest_wait { break }
      onward = trains[at]
      way = (copy onward.line, onward.is_outbound)
      if ways.has(way) or not leads_elsewhere(feeder, onward, board) { continue }
      ways.push(way)
      links.push(Link { feeder: feeder.id, alight, onward: onward.id, board })
    }
  }

  links
}

// The times at which trains leave a station, in order, each with its train's position.
fn departures(trains: [Train], station: Str) -> List<(Int, Int)> {
  var found = List<(Int, Int)>()
  for at, train in trains {
    if train.departure_from(station) is some(departs) { found.push((departs, at)) }
  }

  found.sorted()
}

// On one line, a change is only of use if it goes on to a stop that the feeder doesn't make.
fn leads_elsewhere(feeder: Train, onward: Train, board: Str) -> Bool {
  if feeder.line != onward.line { return true }
  here = onward.calls.find_where(call => call.station == board) else return false
  feeder.runs_like(onward)
    and onward.calls[here + 1..].any(call => call.stops and feeder.stop_at(call.station) is none)
}

fn fallback_for(link: Link, plan: Plan, trains: [Train]) -> Fallback {
  feeder = trains.first_where(train => train.id == link.feeder) else return :unneeded
  arrives = feeder.arrival_at(link.alight) else return :unneeded
  walk = plan.network.transfer_time(link.alight, link.board) else return :unneeded
  missed = plan.service(link.onward) else return :unneeded
  times = trains.filter_map(train => {
    is_of_use = train.runs_like(missed.latest()) and leads_elsewhere(feeder, train, link.board)
    if is_of_use { train.departure_from(link.board) } else { none }
  })

  :train(times.filter(departs => departs >= arrives + walk).min() else return :stranded)
}
