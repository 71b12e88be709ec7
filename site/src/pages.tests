// What the page tests share.
import json
import test_tabs { BrowserTab, css, open_blank_tab }
import ./rules/clock
import ./rules/flags { Limits }
import ./rules/helpers { at }
import ./rules/journeys { Journey }
import ./rules/protection { Protection }
import ./rules/sources { Sources }
import ./rules/transfer { Link }
import ./rules/work { Work, read_saved }

// A railway that's small enough to work out by hand. Changing at Hub takes four minutes.
//
//   R1 is now 101, and three minutes later, which loses the connection to B1.
//   R2 is now 102, and is unchanged, as are R3 (103) and B1 (201).
//   B2 is withdrawn, and 204 is a new fast train.
//   B3, after midnight, is now 203, and two minutes earlier. That loses the protected connection.
pub const small = Work {
  title: "Weekdays",
  sources: Sources {
    lines: "line,station,km\nRed,Ash,0\nRed,Hub,10\nBlue,Hub,0\nBlue,Mill,5\nBlue,Bay,10",
    interchanges: "from,to,minutes\nHub,Hub,4",
    before: """
      train,line,station,arrives,departs
      R1,Red,Ash,,07:00
      R1,Red,Hub,07:10,
      R2,Red,Ash,,07:30
      R2,Red,Hub,07:40,
      R3,Red,Ash,,23:55
      R3,Red,Hub,00:05,
      B1,Blue,Hub,,07:15
      B1,Blue,Mill,07:20,07:21
      B1,Blue,Bay,07:26,
      B2,Blue,Hub,,08:30
      B2,Blue,Mill,08:35,08:36
      B2,Blue,Bay,08:41,
      B3,Blue,Hub,,00:10
      B3,Blue,Mill,00:15,00:16
      B3,Blue,Bay,00:21,
      """,
    after: """
      train,line,station,arrives,departs
      101,Red,Ash,,07:03
      101,Red,Hub,07:13,
      102,Red,Ash,,07:30
      102,Red,Hub,07:40,
      103,Red,Ash,,23:55
      103,Red,Hub,00:05,
      201,Blue,Hub,,07:15
      201,Blue,Mill,07:20,07:21
      201,Blue,Bay,07:26,
      204,Blue,Hub,,07:45
      204,Blue,Bay,07:53,
      203,Blue,Hub,,00:08
      203,Blue,Mill,00:13,00:14
      203,Blue,Bay,00:19,
      """,
  },
  limits: Limits { protected: [to_bay("old R3", "old B3")] },
  journeys: [
    Journey { from: "Ash", to: "Bay", time: 415 },
    Journey { from: "Hub", to: "Mill", time: 9 },
  ],
}

pub fn to_bay(feeder: Str, onward: Str) -> Protection {
  Protection(Link { feeder, alight: "Hub", onward, board: "Hub" }, "Bay")
}

pub fn open_with(work: Work) -> BrowserTab {
  tab = open_blank_tab()
  load(tab, work)
  tab
}

pub fn load(tab: BrowserTab, work: Work) {
  tab.store(:local, "work", json.encode(work))
  tab.visit("/")
}

// The rows of a table, with a bar between their cells.
pub fn rows(tab: BrowserTab, label: Str) -> List<Text> {
  table = "table[aria-label='{label}']"
  columns = tab.count(css("{table} thead th"))
  tab.texts(css("{table} tbody td")).chunks(columns).map(cells => cells.join(" | "))
}

// A timetable for the small railway, from departures such as "R1 07:00, 201 07:15, 205 07:27 Mill".
// A number that begins with R or 1 is on Red. A train on Blue runs to Bay, unless it says Mill.
pub fn timetable(departures: Str) -> Text {
  var text = "train,line,station,arrives,departs\n"
  for departure in departures.split(',') {
    words = departure.words().list().map(it => it.utf8_lossy())
    (number, start) = (words[0], at(words[1]))
    stops: List<(Text, Int)> = if number[0] is 'R' | '1' {
      [("Red,Ash", 0), ("Red,Hub", 10)]
    } else {
      [("Blue,Hub", 0), ("Blue,Mill", 5), ("Blue,Bay", 10)]
    }

    for (place, minutes) in stops.first_items(if words.has("Mill") { 2 } else { 3 }) {
      text.add("{number},{place},,{clock.face(start + minutes)}\n")
    }
  }

  text
}

// The small railway with these departures, and with nothing protected.
pub fn running_only(before: Str, after: Str) -> Work {
  Work {
    title: small.title,
    sources: Sources { ..small.sources, before: timetable(before), after: timetable(after) },
  }
}

// Departures at one interval, for `timetable`. They're numbered from the prefix and 00.
pub fn repeating(prefix: Str, first: Str, last: Str, interval: Int = 30) -> Text {
  count = (at(last) - at(first)) / interval + 1
  List
    .filled_by(
      count,
      step => "{prefix}{step.zero_pad(2)} {clock.face(at(first) + step * interval)}",
    )
    .join(", ")
}

// Red and Blue each run 35 times. Red is now two minutes later, which breaks every connection.
pub fn half_hourly() -> Work {
  running_only(
    "{repeating("R", "06:00", "23:00")}, {repeating("B", "06:15", "23:15")}",
    "{repeating("1", "06:02", "23:02")}, {repeating("2", "06:15", "23:15")}",
  )
}

// Red runs every hour from 23:00 to 05:00, across the start of the day, and is two minutes later.
pub fn through_the_night() -> Work {
  running_only(
    repeating("R", "23:00", "29:00", interval: 60),
    repeating("1", "23:02", "29:02", interval: 60),
  )
}

// Three Blue trains are withdrawn.
pub fn without_blue() -> Work {
  running_only("R1 06:00, B1 07:15, B2 07:45, B3 08:15", "101 06:00")
}

// A station's notice, apart from its last trains.
pub fn notice(tab: BrowserTab, station: Str) -> List<Text> {
  tab.click("Notices")
  tab.type("Notice for", station)
  tab.texts(css(".poster section:not(.topic-last_trains) li"))
}

// The first cell of each row of Trains.
pub fn train_names(tab: BrowserTab) -> List<Text> {
  tab.texts(css("table[aria-label='Trains'] tbody td:first-child"))
}

// The half-hourly trains, with all 35 connections protected.
pub fn half_hourly_protected() -> Work {
  protected = List.filled_by(35, it => to_bay("old R{it.zero_pad(2)}", "old B{it.zero_pad(2)}"))
  Work { ..half_hourly(), limits: Limits { protected } }
}

pub fn saved_work(tab: BrowserTab) -> Work {
  read_saved(tab.stored(:local, "work") else "") else panic("the work is saved")
}

// The saved nudge of each train that has a decision, by its id.
pub fn nudges(tab: BrowserTab) -> Map<Text, Int> {
  Map.of_pairs(saved_work(tab).choices.map((id, choice) => (copy id, Int(choice.nudge))))
}
