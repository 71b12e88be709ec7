// The railway that both timetables run on.

pub type Meters = Int where 0 <= it <= 10_000_000
pub type WalkingTime = Int where 0 <= it <= 120

pub data Place { station: Text, distance: Meters }

// A line's places are in order of distance. A train that runs that way is outbound.
pub data Line { key name: Text, places: List<Place> }

// Passengers can change trains between these two stations, either way. They're the same station
// if the walk is only between its platforms.
pub data Interchange { from: Text, to: Text, minutes: WalkingTime }

pub data Network { lines: List<Line>, interchanges: List<Interchange> }

pub fn Line.position(self, station: Str) -> Int? {
  @places.find_where(place => place.station == station)
}

pub fn Interchange.joins(self, one: Str, other: Str) -> Bool {
  claim result == ([@from, @to] == [one, other] or [@to, @from] == [one, other])

  (@from == one and @to == other) or (@from == other and @to == one)
}

pub fn Network.line(self, name: Str) -> read Line? { @lines.first_where(line => line.name == name) }

// Every station once, in the order of the lines.
pub fn Network.stations(self) -> List<Text> {
  claim every name: Text {
    result.has(name) == @lines.any(line => line.places.any(it => it.station == name))
  }

  var names = List<Text>()
  for line in @lines {
    for place in line.places { names.push_unique(place.station) }
  }

  names
}

// The first interchange stands in for a station that hasn't been chosen, or that has gone.
pub fn Network.station_or_hub(self, station: Str) -> Text {
  if @stations().has(station) { return station }
  @interchanges.first()?.from else @stations().first() else ""
}

// The time that it takes to change from a train at one station to a train at another, or at the
// same one. It's none where there's no interchange.
pub fn Network.transfer_time(self, from: Str, to: Str) -> WalkingTime? {
  claim (result is none) == not @interchanges.any(it => it.joins(from, to))
  claim if result is some(minutes) {
    any it in @interchanges { it.joins(from, to) and it.minutes == minutes }
  }

  @interchanges.first_where(it => it.joins(from, to))?.minutes
}
