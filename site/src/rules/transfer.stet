// Whether a change of trains can be made.
import json { Json }
import ./clock { Minute }
import ./network { Network, WalkingTime }
import ./train { Train }

// Passengers leave the feeder at `alight`, and join the onward train at `board`. The trains are
// named by id, so a link means the same in the old timetable and in the plan.
pub data Link { feeder: Text, alight: Text, onward: Text, board: Text }
pub Link is Json

pub data Timing { arrives: Minute, walk: WalkingTime, departs: Minute }

// The minutes that are left after the walk, which are negative if the train has gone.
pub fn Timing.spare(self) -> Int {
  claim @arrives + @walk + result == @departs

  @departs - @arrives - @walk
}

pub fn Timing.holds(self) -> Bool { @spare() >= 0 }

// It's none if either train doesn't stop there, or there's no way between the platforms.
pub fn Link.timing(self, feeder: Train, onward: Train, network: Network) -> Timing? {
  claim (result is none)
    == (feeder.arrival_at(@alight) is none
      or network.transfer_time(@alight, @board) is none
      or onward.departure_from(@board) is none)
  claim if result is some(it) {
    it.arrives == feeder.arrival_at(@alight)
      and it.walk == network.transfer_time(@alight, @board)
      and it.departs == onward.departure_from(@board)
  }

  Timing {
    arrives: try feeder.arrival_at(@alight),
    walk: try network.transfer_time(@alight, @board),
    departs: try onward.departure_from(@board),
  }
}

pub fn Link.timing_in(self, trains: [Train], network: Network) -> Timing? {
  feeder = try trains.first_where(train => train.id == @feeder)
  onward = try trains.first_where(train => train.id == @onward)
  @timing(feeder, onward, network)
}

pub fn Link.holds_in(self, trains: [Train], network: Network) -> Bool {
  claim result == (@timing_in(trains, network) is some(it) and it.arrives + it.walk <= it.departs)

  // Nobody is promised a train that has gone before they could have walked to it.
  claim if result {
    any feeder in trains {
      feeder.id == @feeder and any onward in trains {
        onward.id == @onward and can_walk_between(feeder, onward, self, network)
      }
    }
  }

  // A connection that can be made isn't said to fail.
  claim if surely_connects(self, trains, network) { result }

  feeder: read Train? = trains.first_where(train => train.id == @feeder)
  onward: read Train? = trains.first_where(train => train.id == @onward)
  @holds_between(feeder, onward, network)
}

// The same, once its trains have been looked up. One that doesn't run is none.
pub fn Link.holds_between(
  self,
  feeder: read Train?,
  onward: read Train?,
  network: Network,
) -> Bool {
  @timing(feeder else return false, onward else return false, network)?.holds() else false
}

// Both trains run, and there's time to change between them.
spec fn surely_connects(link: Link, trains: [Train], network: Network) -> Bool {
  trains.any(it => it.id == link.feeder)
    and trains.any(it => it.id == link.onward)
    and every feeder in trains {
      every onward in trains {
        if feeder.id == link.feeder and onward.id == link.onward {
          can_walk_between(feeder, onward, link, network)
            and not can_miss(feeder, onward, link, network)
        }
      }
    }
}

// The files give a train one stop at a station, and an interchange one time. With those, this is
// never true of a change that can be made.
spec fn can_miss(feeder: Train, onward: Train, link: Link, network: Network) -> Bool {
  any arrival in feeder.calls[1..] {
    arrival.stops
      and arrival.station == link.alight
      and any departure in onward.calls[..onward.calls.size - 1] {
        departure.stops
          and departure.station == link.board
          and any interchange in network.interchanges {
            interchange.joins(link.alight, link.board)
              and arrival.arrives + interchange.minutes > departure.departs
          }
      }
  }
}

spec fn can_walk_between(feeder: Train, onward: Train, link: Link, network: Network) -> Bool {
  any arrival in feeder.calls[1..] {
    arrival.stops
      and arrival.station == link.alight
      and any departure in onward.calls[..onward.calls.size - 1] {
        departure.stops
          and departure.station == link.board
          and any interchange in network.interchanges {
            interchange.joins(link.alight, link.board)
              and arrival.arrives + interchange.minutes <= departure.departs
          }
      }
  }
}

// The last stop of the old onward train if that leaves from the interchange, and otherwise of the
// present one. There's none if that doesn't even pass the interchange.
pub fn Link.destination(self, before: read Train?, now: read Train?) -> Text? {
  if before is some(train) and train.departure_from(@board) is not none {
    return train.terminus().station
  }

  (try now).calls_after(@board).last()?.station
}

// The onward train leaves from the interchange, but doesn't go on to call at the destination.
pub fn Link.is_cut_short(self, onward: read Train?, destination: Text?) -> Bool {
  train = onward else return false
  to = destination else return false
  train.departure_from(@board) is not none and train.reaches(@board, to) is none
}

pub fn Link.involves(self, id: Str) -> Bool { @feeder == id or @onward == id }

// Where the change is made, as in "Kingsport" or "Harbour Road to Ferry Quay".
pub fn Link.place(self) -> Text {
  if @alight == @board { @alight } else { "{@alight} to {@board}" }
}
