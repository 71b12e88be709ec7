// Reads and writes a timetable, which has a row for each stop of each train.
import ./clock { Minute, day }
import ./network { Line, Network }
import ./sheet { Mistake, Row }
import ./train { Call, Train, is_timetable }

pub const columns: [Str] = ["train", "line", "station", "arrives", "departs"]

// A call, with its station's position on the line.
data Stop { position: Int, call: Call }

// Each train's id is its number after `version`, since both timetables may use the same numbers.
pub fn read(text: Str, version: Str, network: Network, day_starts: Minute) -> List<Train>
    fails Mistake {
  require day_starts <= day
  claim if succeeds { is_timetable(result, day_starts) }
  claim if succeeds {
    every train in result { train.id == "{version} {train.number}" }
  }

  rows = sheet.rows(text, columns)
  if rows.is_empty() {
    fail Mistake { line: 1, message: "There are no trains in this timetable." }
  }

  var trains = List<Train>()
  for number, train_rows in rows.group_by(row => copy row.cells[0]) {
    first = train_rows[0]
    if number.is_empty() { fail first.mistake("This stop's train has no number.") }
    if train_rows.size < 2 {
      fail first.mistake("Train {number} needs at least two stops.")
    }

    line = network.line(first.cells[1])
      else fail first.mistake("There's no line called “{first.cells[1]}”.")
    stops = read_stops(train_rows, line, day_starts)
    trains.push(Train {
      id: "{version} {number}",
      number,
      line: line.name,
      is_outbound: stops[0].position < stops[1].position,
      calls: with_passes(stops, line),
    })
  }

  trains
}

fn read_stops(rows: [Row], line: Line, day_starts: Minute) -> List<Stop> fails Mistake {
  require day_starts <= day
  claim if succeeds { result.size == rows.size }
  claim if succeeds {
    every stop in result { stop.call.arrives >= day_starts }
  }

  var stops = List<Stop>()
  for at, row in rows {
    position = read_position(row, line, stops)
    var (arrives, departs) = read_times(row)

    // Standing at the platform before or after its run is no part of a train's timetable.
    if at == 0 { arrives = departs }
    if at == rows.size - 1 { departs = arrives }

    arrives = match stops.last() {
      some(before) => after(before.call.departs, arrives, row)
      none => clock.on_service_day(arrives, day_starts)
    }

    departs = after(arrives, departs, row)
    stops.push(Stop { position, call: Call { station: row.cells[2], arrives, departs } })
  }

  stops
}

fn read_position(row: Row, line: Line, earlier: [Stop]) -> Int fails Mistake {
  (number, station) = (row.cells[0], row.cells[2])
  if row.cells[1] != line.name {
    fail row.mistake("Train {number} began on {line.name}, and has to stay on it.")
  }

  position = line.position(station) else fail row.mistake("“{station}” isn't on {line.name}.")
  before = earlier.last() else return position
  is_outbound = earlier[0].position < (earlier.get(1)?.position else position)
  if position == before.position or (before.position < position) != is_outbound {
    fail row.mistake("Train {number} doubles back at {station}. Give each run its own number.")
  }

  position
}

// Either time may be left blank, and is then the same as the other.
fn read_times(row: Row) -> (Minute, Minute) fails Mistake {
  (arrives, departs) = (row.cells[3], row.cells[4])
  (
    read_time(if arrives.is_empty() { departs } else { arrives }, row),
    read_time(if departs.is_empty() { arrives } else { departs }, row),
  )
}

fn read_time(text: Str, row: Row) -> Minute fails Mistake {
  if text.is_empty() { fail row.mistake("This stop needs a time.") }
  clock.read_time(text) else fail row.mistake("“{text}” isn't a time, such as 07:05 or 24:25.")
}

fn after(previous: Minute, written: Minute, row: Row) -> Minute fails Mistake {
  clock.following(previous, written) else fail row.mistake(
    "{clock.face(written)} can't follow {clock.face(previous)} on the same train."
  )
}

// Adds the stations that a train runs through, timed as if it kept a steady speed between stops.
fn with_passes(stops: [Stop], line: Line) -> List<Call> {
  claim result.first() == stops[0].call

  var calls: List<Call> = [stops[0].call]
  for at in 1..stops.size {
    (from, to) = (stops[at - 1], stops[at])
    step = if from.position < to.position { 1 } else { -1 }
    start = line.places[from.position].distance
    length = (line.places[to.position].distance - start).abs()
    for count in 1..(to.position - from.position).abs() {
      place = line.places[from.position + count * step]
      share = (place.distance - start).abs() * (to.call.arrives - from.call.departs)
      time = from.call.departs + (share + length / 2) / length
      calls.push(Call { station: place.station, arrives: time, departs: time, stops: false })
    }

    calls.push(to.call)
  }

  calls
}

// Times after midnight are written as 24:25, which no program can put on the wrong day.
pub fn write(trains: [Train]) -> Text { sheet.text(columns, rows_for(trains)) }

pub fn rows_for(trains: [Train]) -> List<List<Text>> {
  // Each stop of each train has a row, and there are no others.
  claim result.size == trains.sum(train => train.calls.count(it => it.stops))
  claim every train in trains {
    every call in train.calls {
      if call.stops { result.any(row => is_row_for(row, train, call)) }
    }
  }

  claim every row in result {
    any train in trains {
      any call in train.calls { call.stops and is_row_for(row, train, call) }
    }
  }

  trains.flat_map(train => train.stops().map(stop => row_for(train, stop)))
}

fn row_for(train: Train, stop: Call) -> List<Text> {
  claim is_row_for(result, train, stop)

  [train.number, train.line, stop.station, clock.running(stop.arrives), clock.running(stop.departs)]
}

spec fn is_row_for(row: [Text], train: Train, stop: Call) -> Bool {
  row.size == 5
    and row[0] == train.number
    and row[1] == train.line
    and row[2] == stop.station
    and row[3] == clock.running(stop.arrives)
    and row[4] == clock.running(stop.departs)
}
