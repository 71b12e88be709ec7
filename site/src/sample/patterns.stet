// The example railway's timetables. The old one runs every half hour, and the new one is the old
// with some changes, and with every train renumbered.
import ../rules/clock

// The minutes that it takes to get here from the stop before, and that a train then waits.
data Stop { station: Text, run: Int = 0, wait: Int = 0 }

table Route  | line: Str     | first: Str | last: Str {
  valley_in  | "Valley line" | "05:51"    | "23:51"
  valley_out | "Valley line" | "05:56"    | "24:26"
  coast_out  | "Coast line"  | "05:35"    | "24:05"
  coast_in   | "Coast line"  | "05:32"    | "24:02"
  forest_out | "Forest line" | "06:07"    | "24:37"
  forest_in  | "Forest line" | "05:41"    | "23:41"
}

data Run { route: Route, starts: Int, skips: List<Text> = [] }

const stopping_time = 2

fn Route.stops(self) -> List<Stop> {
  (stations, runs): (List<Text>, List<Int>) = match self {
    :valley_in | :valley_out =>
      (["Highmoor", "Bracken Hill", "Millbrook", "Orchard Lane", "Kingsport"], [7, 6, 5, 6])
    :coast_out | :coast_in =>
      (["Saltby", "Marram", "Kingsport", "Eastgate", "Harbour Road", "Westhaven"], [6, 7, 4, 5, 8])
    :forest_out | :forest_in => (["Ferry Quay", "Oakley", "Deerleap", "Thornwood"], [6, 7, 8])
  }

  is_reversed = self is :valley_out | :coast_in | :forest_in
  names = if is_reversed { stations.reversed() } else { stations }
  times = if is_reversed { runs.reversed() } else { runs }
  List.filled_by(names.size, at => Stop {
    station: names[at],
    run: if at == 0 { 0 } else { times[at - 1] },
    wait: if at == 0 { 0 } else { waiting_time(names[at]) },
  })
}

table waiting_time(station: Str) -> Int {
  "Kingsport"    => 2
  "Harbour Road" => 1
  else           => 0
}

fn at(time: Str) -> Int {
  clock.read_time(time) else panic("the example's times are valid")
}

fn old_runs() -> List<Run> {
  var runs = List<Run>()
  for route in Route.all {
    for starts in at(route.first)..=at(route.last) by 30 { runs.push(Run { route, starts }) }
  }

  for time in ["07:18", "08:18"] {
    runs.push(Run { route: :coast_in, starts: at(time), skips: ["Eastgate", "Marram"] })
  }

  runs.push(Run { route: :valley_in, starts: at("07:06") })
  runs
}

fn new_runs() -> List<Run> {
  var runs = old_runs()
  retime(edit runs, :valley_in, "07:21", "07:51", 3)
  retime(edit runs, :coast_in, "07:18", "07:18", 5)
  retime(edit runs, :forest_out, "08:07", "08:37", -4)
  retime(edit runs, :forest_in, "11:11", "13:11", 2)
  retime(edit runs, :valley_out, "17:26", "18:26", -3)
  retime(edit runs, :coast_out, "19:35", "20:05", 2)
  retime(edit runs, :valley_out, "23:56", "23:56", 5)
  retime(edit runs, :valley_out, "24:26", "24:26", -5)
  runs.retain(run => run != Run { route: :valley_in, starts: at("07:06") })
  runs.retain(run => run != Run { route: :forest_out, starts: at("24:37") })
  for edit run in runs {
    if run.route == :coast_in and run.starts == at("09:02") { run.skips = ["Eastgate"] }
  }

  runs.push(Run { route: :coast_out, starts: at("08:09"), skips: ["Marram", "Eastgate"] })
  runs.push(Run { route: :valley_out, starts: at("17:39") })
  runs
}

fn retime(edit runs: List<Run>, route: Route, first: Str, last: Str, minutes: Int) {
  for edit run in runs {
    if run.route == route and at(first) <= run.starts <= at(last) { run.starts += minutes }
  }
}

fn rows(run: Run, number: Str) -> Text {
  stops = run.route.stops()
  var text = "", time = run.starts
  for at, stop in stops {
    time += stop.run
    if run.skips.has(stop.station) {
      time -= stopping_time
      continue
    }

    arrives = if at == 0 { "" } else { clock.face(time) }
    time += stop.wait
    departs = if at == stops.size - 1 { "" } else { clock.face(time) }
    text.add("{number},{run.route.line},{stop.station},{arrives},{departs}\n")
  }

  text
}

fn timetable(runs: [Run], number: fn(Route, Int) -> Text) -> Text {
  var text = "train,line,station,arrives,departs\n"
  for route in Route.all {
    for count, run in runs.filter(it => it.route == route).sorted_by(it => it.starts) {
      text.add(rows(run, number(route, count + 1)))
    }
  }

  text
}

pub fn old_timetable() -> Text {
  timetable(old_runs(), (route, count) => {
    "{1 + Int(route) % 2}{route.line.first_bytes(1)}{count.zero_pad(2)}"
  })
}

pub fn new_timetable() -> Text {
  timetable(
    new_runs(),
    (route, count) => "{(Int(route) / 2 + 4) * 1000 + count * 2 + Int(route) % 2}",
  )
}
