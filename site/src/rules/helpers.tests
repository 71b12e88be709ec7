// Short ways to write a railway in a test.
import ./clock { Minute }
import ./network { Interchange, Network }
import ./plan { Plan }
import ./service { Choice }
import ./train { Call, Train }

pub fn at(text: Str) -> Minute { clock.read_time(text) else panic("that isn't a time") }

// Takes calls such as "A 07:00, B 07:05/07:06, (C) 07:09", where the train runs through C. The
// number's first letter is the line's name.
pub fn running(number: Str, calls: Str, is_outbound: Bool = true) -> Train {
  line = number.first_bytes(1)
  Train { id: number, number, line, is_outbound, calls: calls.split(',').list().map(written_call) }
}

fn written_call(text: Str) -> Call {
  (name, some(times)) = text.trim().cut(' ') else panic("a call has a station and a time")
  (arrives, departs) = times.cut('/')
  Call {
    station: name.replace("(", "").replace(")", ""),
    arrives: at(arrives),
    departs: at(departs else arrives),
    stops: not name.starts_with("("),
  }
}

// Changing trains takes four minutes at Hub, and the walk between East and West takes six.
pub const railway = Network {
  lines: [],
  interchanges: [
    Interchange { from: "Hub", to: "Hub", minutes: 4 },
    Interchange { from: "East", to: "West", minutes: 6 },
  ],
}

pub fn plan_of(before: [Train], after: [Train]) -> Plan {
  Plan(railway, 180, before, after.map(train => Train { ..train, id: "new {train.number}" }))
}

pub fn choosing(plan: Plan, id: Str, choice: Choice) -> Plan {
  plan.with_choices(Map.of([id], it => (Text(it), choice)))
}

pub const stations: List<Text> = ["A", "B", "Hub", "East", "West"]

// A train for a generated test. The times are close together, and on both sides of midnight.
pub data Run { from: u8, via: u8, to: u8, start: u8, pace: u8, stops_between: Bool }

pub fn generated(runs: [Run]) -> List<Train> {
  List.filled_by(min(runs.size, 8), number => {
    run = runs[number]
    var calls = List<Call>()
    for at, place in [run.from, run.via, run.to] {
      time = 1425 + Int(run.start) % 40 + at * (2 + Int(run.pace) % 5)
      stops = at != 1 or run.stops_between
      calls.push(Call { station: stations[place % 5], arrives: time, departs: time + 1, stops })
    }

    Train { id: "T{number}", number: "T{number}", line: "T", is_outbound: true, calls }
  })
}

pub type Lateness = Int where 0 <= it <= 20
pub type Span = Int where 1 <= it <= 9

// A train that gets to Hub so many minutes after 23:50, waits, and goes on to any of the next three
// stations. Lines X and Y both run through F, E, A, Hub, B, C and D.
pub data Visit {
  is_on_y: Bool,
  is_inbound: Bool,
  arrives: Lateness,
  wait: Span,
  pace: Span,
  skips: (Bool, Bool, Bool),
}

pub fn Visit.line(self) -> Str {
  if @is_on_y { "Y" } else { "X" }
}

pub fn Visit.way(self) -> (Bool, Bool) { (@is_on_y, @is_inbound) }
pub fn Visit.arrival(self) -> Int { 1430 + @arrives }
pub fn Visit.departure(self) -> Int { @arrival() + @wait }

// When it gets to each of its stops after Hub.
pub fn Visit.later_stops(self) -> Map<Text, Int> {
  var stops = Map<Text, Int>()
  for step, is_skipped in [@skips.0, @skips.1, @skips.2] {
    station = (if @is_inbound { ["A", "E", "F"] } else { ["B", "C", "D"] })[step]
    if not is_skipped { stops[station] = @departure() + (step + 1) * @pace }
  }

  stops
}

// Each train's id is its position.
pub fn visiting(visits: [Visit]) -> List<Train> {
  List.filled_by(visits.size, number => {
    it = visits[number]
    origin = if it.is_inbound { "B" } else { "A" }
    calls = [
      Call { station: origin, arrives: it.arrival() - 5, departs: it.arrival() - 5 },
      Call { station: "Hub", arrives: it.arrival(), departs: it.departure() },
    ].list()
      + it.later_stops().map((station, time) => Call { station, arrives: time, departs: time })

    Train {
      id: "{number}",
      number: "{number}",
      line: it.line(),
      is_outbound: not it.is_inbound,
      calls,
    }
  })
}

// A slow model of the earliest arrival on `railway`, which tries every trip.
pub fn plain_arrival(
  trains: [Train],
  from: Str,
  to: Str,
  time: Int,
  has_ridden: Bool = false,
) -> Int? {
  var arrivals = List<Int>()
  if from == to { arrivals.push(time) }
  if plain_walk(from, to) is some(minutes) { arrivals.push(time + minutes) }
  for train in trains {
    for on, call in train.calls {
      is_here = call.station == from and not has_ridden
      minutes = if is_here { 0 } else { plain_walk(from, call.station) else continue }
      if not call.stops or time + minutes > call.departs { continue }
      for off in train.calls[on + 1..].filter(it => it.stops) {
        arrivals.push(
          plain_arrival(trains, off.station, to, off.arrives, has_ridden: true) else continue
        )
      }
    }
  }

  arrivals.min()
}

pub table plain_walk(from: Str, to: Str) -> Int? {
  "Hub"  | "Hub"  => 4
  "East" | "West" => 6
  "West" | "East" => 6
  _      | _      => none
}
