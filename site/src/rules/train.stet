import ./clock { Minute, day }

// A train's times at a station. It has these too where it runs through without stopping, since it
// still takes up the track there.
pub data Call { station: Text, arrives: Minute, departs: Minute, stops: Bool = true }
  where arrives <= departs

// An old train and the new one that it's paired with have the same id, whatever their numbers.
pub data Train { key id: Text, number: Text, line: Text, is_outbound: Bool, calls: List<Call> }
  where calls.size >= 2 and are_in_order(calls)

pub fn are_in_order(calls: [Call]) -> Bool {
  claim result == every later in 0..calls.size {
    every earlier in 0..later { calls[earlier].departs <= calls[later].arrives }
  }

  for at in 1..calls.size {
    if calls[at - 1].departs > calls[at].arrives { return false }
  }

  true
}

pub fn Train.origin(self) -> read Call { @calls[0] }
pub fn Train.terminus(self) -> read Call { @calls[@calls.size - 1] }
pub fn Train.starts(self) -> Minute { @origin().arrives }
pub fn Train.ends(self) -> Minute { @terminus().departs }

pub fn Train.stops(self) -> List<Call> { @calls.filter(call => call.stops) }

pub fn Train.stop_names(self) -> List<Text> { @stops().map(call => copy call.station) }

// The stations that a train no longer calls at, and those that it newly does.
pub data StopChanges { dropped: List<Text>, added: List<Text> }

pub fn StopChanges.new(before: [Text], now: [Text]) -> StopChanges {
  StopChanges {
    dropped: before.filter(it => not now.has(it)),
    added: now.filter(it => not before.has(it)),
  }
}

pub fn Train.stop_at(self, station: Str) -> read Call? {
  @calls.first_where(call => call.stops and call.station == station)
}

// When passengers can get off at a station. Nobody does where the train starts.
pub fn Train.arrival_at(self, station: Str) -> Minute? {
  claim (result is none) == not any call in @calls[1..] { call.stops and call.station == station }
  claim if result is some(time) {
    any call in @calls[1..] {
      call.stops and call.station == station and call.arrives == time
    }
  }

  @calls[1..].first_where(call => call.stops and call.station == station)?.arrives
}

// When passengers can leave a station. Nobody does where the train ends.
pub fn Train.departure_from(self, station: Str) -> Minute? {
  claim (result is none)
    == not any call in @calls[..@calls.size - 1] { call.stops and call.station == station }
  claim if result is some(time) {
    any call in @calls[..@calls.size - 1] {
      call.stops and call.station == station and call.departs == time
    }
  }

  @calls[..@calls.size - 1].first_where(call => call.stops and call.station == station)?.departs
}

// The rest of its run, which is empty if it doesn't pass that station.
pub fn Train.calls_after(self, station: Str) -> [Call] {
  here = @calls.find_where(call => call.station == station) else return []
  @calls[here + 1..]
}

// When it gets to a stop, if it goes on to there from the other station.
pub fn Train.reaches(self, from: Str, to: Str) -> Minute? {
  claim (result is not none) == any off, call in @calls {
    call.stops and call.station == to and @calls[..off].any(it => it.station == from)
  }

  claim if result is some(time) {
    any call in @calls[1..] { call.stops and call.station == to and call.arrives == time }
  }

  @calls_after(from).first_where(call => call.stops and call.station == to)?.arrives
}

pub fn Train.runs_like(self, other: Train) -> Bool {
  claim result == ((@line, @is_outbound) == (other.line, other.is_outbound))

  @line == other.line and @is_outbound == other.is_outbound
}

// The same train, so many minutes later. It's none if that would take it off its service day.
pub fn Train.shifted(self, minutes: Int, day_starts: Minute) -> Train? {
  claim (result is none) == (@starts() + minutes < day_starts or @ends() + minutes >= 2 * day)
  claim if result is some(moved) {
    moved.id == @id and moved.number == @number and is_moved(moved, self, minutes)
  }

  if minutes < day_starts - @starts() or minutes >= 2 * day - @ends() { return none }
  calls = @calls.map(call => Call {
    ..call,
    arrives: call.arrives + minutes,
    departs: call.departs + minutes,
  })

  Train { ..self, calls }
}

// It has the same line, direction and stops, and each of its times is so many minutes later.
pub spec fn is_moved(moved: Train, from: Train, minutes: Int) -> Bool {
  moved.line == from.line
    and moved.is_outbound == from.is_outbound
    and moved.calls.size == from.calls.size
    and every at, call in moved.calls {
      call.station == from.calls[at].station
        and call.stops == from.calls[at].stops
        and call.arrives == from.calls[at].arrives + minutes
        and call.departs == from.calls[at].departs + minutes
    }
}

// How people speak of a train, as in "07:12 Saltby to Westhaven".
pub fn Train.title(self) -> Text {
  "{clock.marked(@origin().departs)} {@origin().station} to {@terminus().station}"
}

// No two trains share an id or a number, and none starts before the service day does.
pub spec fn is_timetable(trains: [Train], day_starts: Int) -> Bool {
  trains.all_distinct(it => it.id)
    and trains.all_distinct(it => it.number)
    and trains.all(it => it.starts() >= day_starts)
}
