// Draws a railway's files and a planner's choices, and reads what's exported as its users would.
import csv
import ./clock
import ./export { Kind }
import ./flags { Limits }
import ./plan { Plan }
import ./service { Choice, Choices, Version }
import ./sources { Sources }

// The interchanges are those of `helpers.railway`.
pub table Route | stations: Str {
  x_out         | "A East Hub B"
  x_back        | "B Hub East A"
  y_out         | "C Hub West D"
  y_back        | "D West Hub C"
}

pub const every_station: List<Text> = ["A", "East", "Hub", "B", "C", "West", "D"]

const lines = "line,station,km\nX,A,0\nX,East,2\nX,Hub,5\nX,B,9\nY,C,0\nY,Hub,3\nY,West,4\nY,D,8"

// Which of its route's four stations a train stops at.
pub table Stopping | marks: Str {
  everywhere       | "oooo"
  not_second       | "o-oo"
  not_third        | "oo-o"
  ends_only        | "o--o"
  cut_short        | "ooo-"
  starts_late      | "-ooo"
  middle           | "-oo-"
}

pub type Start = Int where 0 <= it <= 24
pub type Shift = Int where -6 <= it <= 6

pub type Wait = Int where 0 <= it <= 4

// A train waits at its second or third stop, where one of the timetables makes two trains of it.
pub data Cut { is_at_third: Bool, wait: Wait, is_second_half_slower: Bool }

pub type Revision =
  | renumbered
  | moved(Shift)
  | slowed(Shift)
  | restopped(Stopping, Shift)
  | split(Cut)
  | joined(Cut)
  | withdrawn
  | added

// A train that sets off so many minutes after 23:45, and what the new timetable does with it.
pub data Drawn { route: Route, stopping: Stopping, start: Start, revision: Revision }

pub data Decision { version: Version, nudge: Shift }

// The decisions are about the plan's services, in order.
pub data Railway { trains: List<Drawn>, decisions: List<Decision?> }

pub type Interval = Int where 1 <= it <= 6

// Two trains that each run four times, so that there are series until a decision breaks them up.
pub data Regular { one: Drawn, other: Drawn, interval: Interval, decisions: List<Decision?> }

pub fn Regular.railway(self) -> Railway {
  trains = [@one, @other].flat_map(it => {
    List.filled_by(4, step => Drawn { ..it, start: it.start % 7 + step * @interval })
  })

  Railway { trains, decisions: @decisions.first_items(2).list() }
}

// A row of a timetable file.
pub data Stop { train: Text, line: Text, station: Text, arrives: Int, departs: Int }

fn Drawn.stops(self, number: Str, stopping: Stopping, shift: Int, pace: Int) -> List<Stop> {
  var stops = List<Stop>()
  for at, station in @route.stations.split(' ').list() {
    if stopping.marks[at] == '-' { continue }
    arrives = 1425 + @start + shift + at * pace
    line = @route.name.first_bytes(1).upper_ascii()
    stops.push(Stop { train: number, line, station, arrives, departs: arrives + 1 })
  }

  stops[0].arrives += 1
  stops[stops.size - 1].departs -= 1
  stops
}

fn Cut.of(self, take stops: List<Stop>, is_in_two: Bool) -> List<Stop> {
  if stops.size < 3 { return stops }
  at = if @is_at_third { stops.size - 2 } else { 1 }
  var second =
    stops[at..].map(it => Stop { ..it, arrives: it.arrives + @wait, departs: it.departs + @wait })

  if not is_in_two {
    second[0].arrives -= @wait
    return stops[..at].list() + second
  }

  stops[at].departs = stops[at].arrives
  second[0].arrives = second[0].departs
  if @is_second_half_slower {
    edit last = second[second.size - 1]
    last.arrives += 1
    last.departs += 1
  }

  stops[..at + 1].list() + second.map(it => Stop { ..it, train: "{it.train}b" })
}

// Both timetables use the same numbers, for different trains.
pub fn Railway.stops(self, version: Version) -> List<Stop> {
  var stops = List<Stop>()
  for at, it in @trains.first_items(8) {
    number = "{if version == :before { at } else { 7 - at }}"
    stops.append(match (version, it.revision) {
      (:before, :added) | (:after, :withdrawn) => []
      (:after, :moved(shift)) => it.stops(number, it.stopping, shift, 4)
      (:after, :slowed(shift)) => it.stops(number, it.stopping, shift, 5)
      (:after, :restopped(stopping, shift)) => it.stops(number, stopping, shift, 4)
      (_, :split(cut)) => cut.of(it.stops(number, it.stopping, 0, 4), version == :after)
      (_, :joined(cut)) => cut.of(it.stops(number, it.stopping, 0, 4), version == :before)
      else => it.stops(number, it.stopping, 0, 4)
    })
  }

  // A file has to have a train.
  stops + [
    Stop { train: "early", line: "X", station: "A", arrives: 360, departs: 360 },
    Stop { train: "early", line: "X", station: "East", arrives: 365, departs: 365 },
  ]
}

// The times are as a clock shows them, so it's for the reader to place those after midnight.
fn file(stops: [Stop]) -> Text {
  rows = stops.map(it => {
    "{it.train},{it.line},{it.station},{clock.face(it.arrives)},{clock.face(it.departs)}\n"
  })

  "train,line,station,arrives,departs\n{rows.join("")}"
}

pub fn Railway.sources(self) -> Sources {
  Sources {
    before: file(@stops(:before)),
    after: file(@stops(:after)),
    lines,
    interchanges: "from,to,minutes\nHub,Hub,4\nEast,West,6",
  }
}

pub fn Railway.plan(self) -> Plan {
  loaded = @sources().plan() catch _ { panic("the drawn files can be read") }
  var choices = Choices()
  for at, decision in @decisions.first_items(loaded.services.size) {
    Decision { version, nudge } = decision else continue
    choices[loaded.services[at].id] = Choice { version, nudge }
  }

  loaded.with_choices(choices)
}

pub fn exported(kind: Kind, plan: Plan, only: Str? = none) -> Text {
  seen = flags.raised(plan.trains(), plan.network, Limits {})
  export.document(kind, plan, Limits {}, "Weekdays", seen, only: only)?.contents
    else panic("they've been seen")
}

// Takes "23:50", "24:05" or "00:05⁺¹".
pub fn minutes(time: Str) -> Int? {
  (hours, some(rest)) = time.cut(':') else return none
  (try hours.to_int()) * 60
    + (try rest.first_bytes(2).to_int())
    + if rest.ends_with("⁺¹") { 1440 } else { 0 }
}

pub fn exported_stops(plan: Plan) -> List<Stop> {
  csv.rows(exported(:timetable, plan), ',')[1..].map(row => Stop {
    train: row[0],
    line: row[1],
    station: row[2],
    arrives: minutes(row[3]) else panic("it's a time"),
    departs: minutes(row[4]) else panic("it's a time"),
  })
}

// A sentence of the exported notices, with the station and the heading that it's under.
pub data Posted { station: Text, heading: Text, sentence: Text }

pub fn posted(plan: Plan, only: Str? = none) -> List<Posted> {
  var found = List<Posted>(), station = "", heading = ""
  for line in exported(:text, plan, only: only).lines() {
    if line.strip_prefix("- ") is some(sentence) {
      found.push(Posted { station, heading, sentence })
    } else if line.starts_with("=") {
      station = heading
    } else {
      heading = line
    }
  }

  found
}

// Each series as the sentences that a passenger would take it to stand for.
pub fn written_out(entries: [Posted]) -> List<Posted> {
  entries.flat_map(entry => {
    (first, some(rest)) =
      entry.sentence.cut_text(" The same applies every ") else return [copy entry]
    interval = rest.cut(' ').0.to_int() else panic("it's a number")
    length = times_in(rest)[0] - times_in(first)[0]
    expect length >= 2 * interval and length % interval == 0
    List.filled_by(length / interval + 1, step => Posted {
      ..entry,
      sentence: later(first, step * interval),
    })
  })
}

fn times_in(sentence: Str) -> List<Int> {
  sentence.replace(",", "").replace(".", "").split(' ').list().filter_map(minutes)
}

fn later(sentence: Str, by_minutes: Int) -> Text {
  words = sentence.split(' ').list().map(word => {
    time = times_in(word).first() else return Text(word)
    word.replace(clock.marked(time), clock.marked(time + by_minutes))
  })

  words.join(" ")
}
