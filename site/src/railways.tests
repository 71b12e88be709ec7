// The railways that the page tests open, and short ways to write their files.
import ./rules/clock
import ./rules/flags { Limits }
import ./rules/helpers { at }
import ./rules/journeys { Journey }
import ./rules/protection { Protection }
import ./rules/sources { Sources }
import ./rules/transfer { Link }
import ./rules/work { Work }

// A timetable's first line.
pub const column_names = "train,line,station,arrives,departs\n"

// A timetable's rows for one train, from stops such as "Hub 07:15, Mill 07:20/07:21, Bay 07:26".
pub fn train(number: Str, line: Str, stops: Str) -> Text {
  all = stops.split(',').list()
  var rows = ""
  for position, stop in all {
    (station, some(times)) = stop.trim().cut_last(' ') else panic("a stop has a station and a time")

    // One time by itself is the departure, except at the last stop.
    cells = if times.has('/') {
      times.replace("/", ",")
    } else if position == all.size - 1 {
      "{times},"
    } else {
      ",{times}"
    }

    rows.add("{number},{line},{station},{cells}\n")
  }

  rows
}

// A railway that's small enough to work out by hand. Changing at Hub takes four minutes.
//
//   R1 is now 101, and three minutes later, which loses the connection to B1.
//   R2 is now 102, and is unchanged, as are R3 (103) and B1 (201).
//   B2 is withdrawn, and 204 is a new fast train.
//   B3, after midnight, is now 203, and two minutes earlier. That loses the protected connection.
pub const small = Work {
  title: "Weekdays",
  sources: Sources {
    lines: "line,station,km\nRed,Ash,0\nRed,Hub,10\nBlue,Hub,0\nBlue,Mill,5\nBlue,Bay,10",
    interchanges: "from,to,minutes\nHub,Hub,4",
    before: column_names
      + train("R1", "Red", "Ash 07:00, Hub 07:10")
      + train("R2", "Red", "Ash 07:30, Hub 07:40")
      + train("R3", "Red", "Ash 23:55, Hub 00:05")
      + train("B1", "Blue", "Hub 07:15, Mill 07:20/07:21, Bay 07:26")
      + train("B2", "Blue", "Hub 08:30, Mill 08:35/08:36, Bay 08:41")
      + train("B3", "Blue", "Hub 00:10, Mill 00:15/00:16, Bay 00:21"),
    after: column_names
      + train("101", "Red", "Ash 07:03, Hub 07:13")
      + train("102", "Red", "Ash 07:30, Hub 07:40")
      + train("103", "Red", "Ash 23:55, Hub 00:05")
      + train("201", "Blue", "Hub 07:15, Mill 07:20/07:21, Bay 07:26")
      + train("204", "Blue", "Hub 07:45, Bay 07:53")
      + train("203", "Blue", "Hub 00:08, Mill 00:13/00:14, Bay 00:19"),
  },
  limits: Limits { protected: [to_bay("old R3", "old B3")] },
  journeys: [
    Journey { from: "Ash", to: "Bay", time: 415 },
    Journey { from: "Hub", to: "Mill", time: 9 },
  ],
}

pub fn to_bay(feeder: Str, onward: Str) -> Protection {
  Protection(Link { feeder, alight: "Hub", onward, board: "Hub" }, "Bay")
}

// A timetable for the small railway, from departures such as "R1 07:00, 201 07:15, 205 07:27 Mill".
// A number that begins with R or 1 is on Red. A train on Blue runs to Bay, unless it says Mill.
pub fn timetable(departures: Str) -> Text {
  var text = Text(column_names)
  for departure in departures.split(',') {
    words = departure.words().list().map(it => it.utf8_lossy())
    number = words[0]
    times = [0, 5, 10].map(minutes => clock.face(at(words[1]) + minutes))
    text.add(
      if number[0] is 'R' | '1' {
        train(number, "Red", "Ash {times[0]}, Hub {times[2]}")
      } else if words.has("Mill") {
        train(number, "Blue", "Hub {times[0]}, Mill {times[1]}")
      } else {
        train(number, "Blue", "Hub {times[0]}, Mill {times[1]}, Bay {times[2]}")
      }
    )
  }

  text
}

// The small railway with these departures, and with nothing protected.
pub fn small_railway(before: Str, after: Str) -> Work {
  Work {
    title: small.title,
    sources: Sources { ..small.sources, before: timetable(before), after: timetable(after) },
  }
}

// Departures at one interval, for `timetable`. They're numbered from the prefix and 00.
pub fn repeating(prefix: Str, first: Str, last: Str, interval: Int = 30) -> Text {
  count = (at(last) - at(first)) / interval + 1
  List
    .filled_by(
      count,
      step => "{prefix}{step.zero_pad(2)} {clock.face(at(first) + step * interval)}",
    )
    .join(", ")
}

// Red and Blue each run 35 times. Red is now two minutes later, which breaks every connection.
pub fn half_hourly() -> Work {
  small_railway(
    "{repeating("R", "06:00", "23:00")}, {repeating("B", "06:15", "23:15")}",
    "{repeating("1", "06:02", "23:02")}, {repeating("2", "06:15", "23:15")}",
  )
}

// The half-hourly trains, with all 35 connections protected.
pub fn half_hourly_protected() -> Work {
  protected = List.filled_by(35, it => to_bay("old R{it.zero_pad(2)}", "old B{it.zero_pad(2)}"))
  Work { ..half_hourly(), limits: Limits { protected } }
}

// Red runs every hour from 23:00 to 05:00, across the start of the day, and is two minutes later.
pub fn through_the_night() -> Work {
  small_railway(
    repeating("R", "23:00", "29:00", interval: 60),
    repeating("1", "23:02", "29:02", interval: 60),
  )
}

// Three Blue trains are withdrawn.
pub fn without_blue() -> Work {
  small_railway("R1 06:00, B1 07:15, B2 07:45, B3 08:15", "101 06:00")
}
