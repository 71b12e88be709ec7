import ./sheet { Mistake }

fn lines_mistake(rows: Str) -> Text {
  _ = read_lines("line,station,km\n{rows}") catch e { return "{e.line}: {e.message}" }
  "none"
}

fn interchanges_mistake(rows: Str) -> Text {
  _ = read_interchanges("from,to,minutes\n{rows}", ["A", "B"]) catch e {
    return "{e.line}: {e.message}"
  }

  "none"
}

test "lines are read as a spreadsheet in any country saves them" {
  lines = read_lines("\u{feff}Station; KM ;Line\r\nA;0;X\r\n B ;4,5;X\r\n;;\r\n")
  places: List<Place> = [
    Place { station: "A", distance: 0 },
    Place { station: "B", distance: 4500 },
  ]
  expect lines == [Line { name: "X", places }]
}

test "a mistake in the lines is explained, with its line number" {
  expect lines_mistake("") == "1: List the stations of at least one line."
  expect lines_mistake("X,A,0") == "2: X needs at least two stations."
  expect lines_mistake("X,A,0\nX,A,1") == "3: A is on X twice."
  expect lines_mistake("X,A,0\n\nX,B,far") == "4: “far” isn't a distance, such as 12.5."
  expect lines_mistake("X,A,2\nX,B,2") == "3: B has to be further along X than A."
  expect lines_mistake("X,A,0\nX,B").starts_with("3: This isn't valid CSV")
  expect read_lines("line,km\n") fails Mistake { line: 1, .. }
  expect read_lines("") fails Mistake { line: 1, .. }
}

test "an interchange is within a station, or between two" {
  interchanges = read_interchanges("from,to,minutes\nA,,4\nA,B,6", ["A", "B", "C"])
  network = Network { lines: [], interchanges }
  expect network.transfer_time("A", "A") == 4
  expect network.transfer_time("B", "A") == 6
  expect network.transfer_time("B", "B") is none
}

test "a mistake in the interchanges is explained" {
  expect interchanges_mistake("A,Z,4") == "2: “Z” isn't on any line."
  expect interchanges_mistake("A,B,4\nB,A,5") == "3: This interchange already has a walking time."
  expect interchanges_mistake("A,B,-1") == "2: “-1” isn't a whole number of minutes, up to 120."
  expect interchanges_mistake("A,B,2.5") == "2: “2.5” isn't a whole number of minutes, up to 120."
}
