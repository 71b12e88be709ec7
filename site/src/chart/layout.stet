// Where things go on the chart. Across is minutes of the service day, and down is pixels. Each line
// has a band of its own, in which stations are spaced by distance.
import ../rules/network { Line, Network }
import ../rules/service { Service, Version }
import ../rules/train { Train }

pub const axis_height = 22
const heading_height = 34
const margin = 12
const label_height = 13
const screen_height = 700

// A station's name is left out if it would run into the one above.
pub data Level { key station: Text, y: Int, is_named: Bool, is_interchange: Bool }

pub data Band { key line: Text, top: Int, bottom: Int, levels: List<Level> }

pub data Layout { bands: List<Band>, height: Int }

pub fn Layout.new(network: Network) -> Layout {
  var bands = List<Band>(), height = axis_height
  for line in network.lines {
    next = band(line, network, height + heading_height)
    height = next.bottom
    bands.push(next)
  }

  Layout { bands, height: height + margin }
}

fn band(line: Line, network: Network, top: Int) -> Band {
  start = line.places[0].distance
  length = line.places[line.places.size - 1].distance - start
  height = band_height(line, length, room_per_station(network))
  var levels = List<Level>()
  for place in line.places {
    y = top + (place.distance - start) * height / length
    levels.push(Level {
      station: place.station,
      y,
      is_named: levels.all(above => not above.is_named or above.y + label_height <= y),
      is_interchange: network.interchanges.any(
        it => place.station == it.from or place.station == it.to
      ),
    })
  }

  Band { line: line.name, top, bottom: top + height, levels }
}

// A large network is drawn more tightly, so that more of it is on the screen.
fn room_per_station(network: Network) -> Int {
  (520 / network.lines.sum(line => line.places.size)).clamp(label_height + 1, 26)
}

// A band grows, up to a point, to make room for the names of stations that are close together.
fn band_height(line: Line, length: Int, room: Int) -> Int {
  usual = max(room * (line.places.size - 1), 60)
  var height = usual
  for at in 1..line.places.size {
    gap = line.places[at].distance - line.places[at - 1].distance
    height = max(height, (label_height * length).ceil_div(gap))
  }

  min(min(height, 2 * usual), 520)
}

// Where the times are written. A chart that's too tall for a screen has them over every line.
pub fn Layout.axes(self) -> List<Int> {
  repeats = if @height > screen_height { @bands[1..].map(band => band.top - 12) } else { [] }
  [axis_height - 8] + repeats
}

pub fn Layout.y(self, line: Str, station: Str) -> Int {
  band = @bands.first_where(it => it.line == line) else panic("a train's line is in the network")
  level = band.levels.first_where(it => it.station == station)
    else panic("a train's stations are on its line")
  level.y
}

// A train's path, in minutes across and pixels down.
pub type Corners = List<(Int, Int)>

// It's flat while the train waits at a station.
pub fn Layout.corners(self, train: Train) -> Corners {
  var corners = Corners()
  for stop in train.stops() {
    y = @y(train.line, stop.station)
    corners.push((stop.arrives, y))
    if stop.departs != stop.arrives { corners.push((stop.departs, y)) }
  }

  corners
}

// What's drawn for a service. That's a solid line for the train that runs, and a dashed one for
// each version that doesn't.
pub data Lines { solid: Corners?, dashed: List<Corners> }

pub fn Layout.lines(self, service: Service, running: Train?) -> Lines {
  var dashed = List<Corners>()
  for version in Version.all {
    train = service.version(version) else continue
    if train.stops() != running?.stops() { dashed.push_unique(@corners(train)) }
  }

  Lines { solid: running.map(it => @corners(it)), dashed }
}

// A path as an SVG polyline has it.
pub fn points(corners: [(Int, Int)]) -> Text { corners.map(((time, y)) => "{time},{y}").join(" ") }
