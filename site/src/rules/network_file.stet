// Reads the files that describe the railway.
import ./network { Interchange, Line, Meters, Network, Place, WalkingTime }
import ./sheet { Mistake, Row }

pub fn read_lines(text: Str) -> List<Line> fails Mistake {
  rows = sheet.rows(text, ["line", "station", "km"])
  if rows.is_empty() {
    fail Mistake { line: 1, message: "List the stations of at least one line." }
  }

  var lines = List<Line>()
  for name, line_rows in rows.group_by(row => copy row.cells[0]) {
    lines.push(read_line(name, line_rows))
  }

  lines
}

fn read_line(name: Str, rows: [Row]) -> Line fails Mistake {
  if name.is_empty() { fail rows[0].mistake("This station's line has no name.") }
  if rows.size < 2 { fail rows[0].mistake("{name} needs at least two stations.") }

  var line = Line { name, places: [] }
  for row in rows {
    station = row.cells[1]
    if station.is_empty() { fail row.mistake("This station has no name.") }
    if line.position(station) is not none { fail row.mistake("{station} is on {name} twice.") }
    distance = read_kilometers(row.cells[2])
      else fail row.mistake("“{row.cells[2]}” isn't a distance, such as 12.5.")
    if line.places.last() is some(before) and before.distance >= distance {
      fail row.mistake("{station} has to be further along {name} than {before.station}.")
    }

    line.places.push(Place { station, distance })
  }

  line
}

fn read_kilometers(text: Str) -> Meters? {
  kilometers = try text.replace(",", ".").to_float()
  Meters.of(try (kilometers * 1000.0).round().to_int())
}

pub fn read_interchanges(text: Str, stations: [Text]) -> List<Interchange> fails Mistake {
  // A walk has one time, so the flags and the searches can't go by different ones.
  claim if succeeds {
    every later, it in result {
      every other in result[..later] { not other.joins(it.from, it.to) }
    }
  }

  var found = List<Interchange>()
  for row in sheet.rows(text, ["from", "to", "minutes"]) {
    interchange = read_interchange(row, stations)
    if found.any(other => other.joins(interchange.from, interchange.to)) {
      fail row.mistake("This interchange already has a walking time.")
    }

    found.push(interchange)
  }

  found
}

fn read_interchange(row: Row, stations: [Text]) -> Interchange fails Mistake {
  from = row.cells[0]
  to = if row.cells[1].is_empty() { from } else { row.cells[1] }
  for station in [from, to] {
    if not stations.has(station) { fail row.mistake("“{station}” isn't on any line.") }
  }

  minutes = read_walking_time(row.cells[2])
    else fail row.mistake("“{row.cells[2]}” isn't a whole number of minutes, up to 120.")
  Interchange { from, to, minutes }
}

fn read_walking_time(text: Str) -> WalkingTime? { WalkingTime.of(try text.to_int()) }
