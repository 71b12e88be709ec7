// A train as passengers see it from one platform.
import ../clock { Minute, marked }
import ../phrase { Phrase, spelled, words }
import ../train { Train }

pub type Departure {
  pub readonly train: Train,
  pub readonly station: Text,
  pub readonly time: Minute,
}
  claim @train.departure_from(@station) == @time

// It's none if the train doesn't leave from there.
pub fn Departure.of(train: Train, station: Str) -> Departure? {
  claim (result is none) == (train.departure_from(station) is none)
  claim if result is some(it) { it.train == train and it.station == station }

  time = try train.departure_from(station)
  Departure { train, station, time }
}

pub fn Departure.to(self) -> Str { @train.terminus().station }
pub fn Departure.arrives(self) -> Minute { @train.terminus().arrives }

pub fn Departure.later_stops(self) -> List<Text> {
  @train.calls_after(@station).filter_map(it => if it.stops { copy it.station } else { none })
}

// As in "07:15 to Bay".
pub fn Departure.name(self) -> Phrase {
  claim spelled(result) == "{marked(@time)} to {@to()}".bytes

  phrase.time(@time) + words(" to {@to()}")
}

pub fn Departure.is_namesake_of(self, other: Departure) -> Bool {
  are_namesakes(@train, other.train, @station)
}

// It's a namesake that makes the same later stops, and arrives at the same time.
pub fn Departure.is_just_like(self, other: Departure) -> Bool {
  @is_namesake_of(other) and @arrives() == other.arrives() and @later_stops() == other.later_stops()
}

// They leave the station in the same minute, on one line and for one destination, so passengers
// there would take one for the other.
pub fn are_namesakes(one: Train, other: Train, station: Str) -> Bool {
  one.line == other.line
    and one.terminus().station == other.terminus().station
    and one.departure_from(station) is some(time)
    and other.departure_from(station) == time
}
