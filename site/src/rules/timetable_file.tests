import ./helpers { running }
import ./network_file

fn read_text(text: Str) -> List<Train> {
  lines = network_file.read_lines("line,station,km\nX,A,0\nX,B,3\nX,C,10\nY,C,0\nY,D,5")
  read(text, "old", Network { lines, interchanges: [] }, 180)
}

fn read_rows(rows: Str) -> List<Train> { read_text("train,line,station,arrives,departs\n{rows}") }

fn mistake(rows: Str) -> Text {
  _ = read_rows(rows) catch e { return "{e.line}: {e.message}" }
  "none"
}

test "a train's stops are read, with either time left blank" {
  trains = read_rows("X1,X,A,,07:00\nX1,X,B,07:05,07:06\nX1,X,C,07:15,")
  expect trains == [Train { ..running("X1", "A 07:00, B 07:05/07:06, C 07:15"), id: "old X1" }]
}

test "a fast train passes a station at a time that goes by distance" {
  trains = read_rows("X1,X,C,,07:00\nX1,X,A,07:20,")
  expect trains[0].calls == running("X1", "C 07:00, (B) 07:14, A 07:20").calls
  expect not trains[0].is_outbound
}

test "trains after midnight stay with their day, however they're written" {
  trains =
    read_rows("1,X,A,,23:58\n1,X,B,00:03,\n2,X,A,,00:25\n2,X,B,0:30,\n3,X,A,,24:55\n3,X,B,01:00,")
  expect trains.map(it => (it.starts(), it.ends())) == [(1438, 1443), (1465, 1470), (1495, 1500)]
}

test "a mistake in a timetable is explained, with its line number" {
  expect mistake("") == "1: There are no trains in this timetable."
  expect mistake("1,X,A,,07:00") == "2: Train 1 needs at least two stops."
  expect mistake("1,Z,A,,07:00\n1,Z,B,07:05,") == "2: There's no line called “Z”."
  expect mistake("1,X,A,,07:00\n1,X,D,07:05,") == "3: “D” isn't on X."
  expect mistake("1,X,C,,07:00\n1,Y,D,07:05,") == "3: Train 1 began on X, and has to stay on it."
  expect mistake("1,X,A,,07:00\n1,X,B,06:58,") == "3: 06:58 can't follow 07:00 on the same train."
  expect mistake("1,X,A,,07:00\n1,X,B,,") == "3: This stop needs a time."
  expect mistake("1,X,A,,7h\n1,X,B,07:05,") == "2: “7h” isn't a time, such as 07:05 or 24:25."
  expect mistake("1,X,A,,07:00\n1,X,C,07:05,\n1,X,B,07:09,")
    == "4: Train 1 doubles back at B. Give each run its own number."
}

test "a timetable that's written reads back the same" {
  trains = read_rows("=1,X,C,,02:55\n=1,X,A,03:15,\n\"a,b\",Y,C,,03:00\n\"a,b\",Y,D,03:05,")
  expect write(trains).lines()[1] == `"'=1","X","C","26:55","26:55"`
  expect write(trains).lines()[2] == `"'=1","X","A","27:15","27:15"`
  expect read_text(write(trains)) == trains
}

type Station = a | b | c | d

test "any rows are either read or explained" (rows: List<(Bool, Station, Minute, Minute)>) {
  lines = rows.map(((is_first, station, arrives, departs)) => {
    "{is_first},X,{station.name.upper_ascii()},{clock.running(arrives)},{clock.running(departs)}"
  })

  trains = read_rows(lines.join("\n")) catch e {
    expect 1 <= e.line <= rows.size + 1
    return
  }

  expect trains.all(train => train.starts() >= 180)
  expect read_text(write(trains)) == trains
}

test "a passing time is rounded to the nearest minute" {
  passes =
    ["07:04", "07:06"].map(time => read_rows("1,X,A,,07:00\n1,X,C,{time},")[0].calls[1].departs)
  expect passes == [421, 422]
}

test "standing at either end doesn't count, so it can't move a train to the day before" {
  trains = read_rows("1,X,A,02:55,03:05\n1,X,B,03:10,03:30")
  expect trains[0].calls == running("X1", "A 03:05, B 03:10").calls
}
