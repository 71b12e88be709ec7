// What passengers who miss a connection should be told. The search for it is proved against this.
import ./clock { Minute }
import ./plan { Plan }
import ./train { Train }
import ./transfer { Link }

// What's left for passengers who miss a connection. None is needed if the feeder doesn't come.
// The next train goes `elsewhere` if it doesn't call at a stop that they want, and then `later` is
// the first that does.
pub type Fallback =
  | unneeded
  | stay(stop: Text, arrives: Minute)
  | train(Minute)
  | elsewhere(time: Minute, stop: Text, later: Later?)
  | other_line(Alternative)
  | stranded

pub type Later = same_line(Minute) | other_line(Alternative)

// Another line's train, to a stop that the missed train's line has no more trains to.
pub data Alternative { time: Minute, line: Text, stop: Text }

// The missed train's destination and when the feeder gets there, if the feeder goes on to every
// stop that the missed train has still to make.
pub fn staying_on(feeder: Train, missed: read Train?, link: Link) -> (Text, Minute)? {
  claim (result is not none)
    == (missed is some(train)
      and feeder.reaches(link.alight, train.terminus().station) is not none
      and every call in train.calls_after(link.board) {
        if call.stops { feeder.reaches(link.alight, call.station) is not none }
      })

  claim if result is some((to, arrives)) {
    to == missed?.terminus().station and arrives == feeder.reaches(link.alight, to)
  }

  train = try missed
  is_bypassed = train.calls_after(link.board)
    .any(call => call.stops and feeder.reaches(link.alight, call.station) is none)
  if is_bypassed { return none }
  to = train.terminus().station
  (to, try feeder.reaches(link.alight, to))
}

// The stop to warn that the next train doesn't make. It's the missed train's destination, or else,
// on the feeder's own line, one that passengers had to change for.
pub fn skipped_stop(
  next: Train,
  missed: Train,
  destination: Text?,
  feeder: Train,
  board: Str,
) -> Text? {
  claim if result is some(stop) { next.arrival_at(stop) is none }
  claim if destination is some(to) and next.arrival_at(to) is none { result == to }

  if destination is some(to) and next.arrival_at(to) is none { return to }
  if not feeder.runs_like(missed) { return none }
  missed.calls_after(board)
    .first_where(call => {
      call.stops and feeder.stop_at(call.station) is none and next.arrival_at(call.station) is none
    })?.station
}

pub spec fn named_times(fallback: Fallback) -> [Minute] {
  match fallback {
    :train(time) | :elsewhere(time, _, none) => [time]
    :elsewhere(time, _, some(:same_line(later))) => [time, later]
    :elsewhere(time, _, some(:other_line(it))) => [time, it.time]
    :other_line(it) => [it.time]
    :unneeded | :stay(_, _) | :stranded => []
  }
}

// The stop that there's said to be no later train to.
pub spec fn denied_stop(fallback: Fallback, link: Link, plan: Plan) -> Text? {
  match fallback {
    :stranded => plan.billed_departure(link.onward, link.board)?.1
    :elsewhere(_, stop, none) => stop
    else => none
  }
}

// What passengers who miss a link should be told, among these trains.
pub spec fn is_fallback(fallback: Fallback, link: Link, trains: [Train], plan: Plan) -> Bool {
  feeder = trains.first_where(it => it.id == link.feeder) else return fallback == :unneeded
  arrives = feeder.arrival_at(link.alight) else return fallback == :unneeded
  walk = plan.network.transfer_time(link.alight, link.board) else return fallback == :unneeded
  missed = missed_train(link, trains, plan) else return fallback == :unneeded
  billed = plan.billed_train(link.onward, link.board)
  if staying_on(feeder, billed, link) is some((to, time)) { return fallback == :stay(to, time) }
  destination = billed?.terminus().station
  match fallback {
    :unneeded | :stay(_, _) => false
    :stranded => is_last(missed, trains, feeder, link.board, arrives + walk)
      and if destination is some(to) {
        is_alternative(none, to, trains, feeder, link.board, arrives + walk)
      }
    :other_line(it) => is_last(missed, trains, feeder, link.board, arrives + walk)
      and destination is some(to)
      and is_alternative(it, to, trains, feeder, link.board, arrives + walk)
    :train(time) => any train in trains {
      is_next(train, time, trains, feeder, missed, link.board, arrives + walk)
        and skipped_stop(train, missed, destination, feeder, link.board) is none
    }
    :elsewhere(time, to, later) => (any train in trains {
      is_next(train, time, trains, feeder, missed, link.board, arrives + walk)
        and skipped_stop(train, missed, destination, feeder, link.board) == to
    })
      and match later {
        some(:same_line(first)) => is_first_to(to, first, trains, missed, link.board, time)
        some(:other_line(it)) => is_first_to(to, none, trains, missed, link.board, time)
          and is_alternative(it, to, trains, feeder, link.board, arrives + walk)
        none => is_first_to(to, none, trains, missed, link.board, time)
          and is_alternative(none, to, trains, feeder, link.board, arrives + walk)
      }
  }
}

// One that doesn't run still says which way its passengers were going.
pub spec fn missed_train(link: Link, trains: [Train], plan: Plan) -> Train? {
  if trains.first_where(it => it.id == link.onward) is some(train) { return train }
  service = try plan.service(link.onward)
  service.latest()
}

// When another train leaves the missed train's way, if the feeder's passengers are in time for it.
spec fn next_time(train: Train, feeder: Train, missed: Train, board: Str, ready: Int) -> Minute? {
  time = try train.departure_from(board)
  if time >= ready and train.runs_like(missed) and train.id != feeder.id { time } else { none }
}

spec fn is_last(missed: Train, trains: [Train], feeder: Train, board: Str, ready: Int) -> Bool {
  every train in trains { next_time(train, feeder, missed, board, ready) is none }
}

spec fn is_next(
  train: Train,
  time: Minute,
  trains: [Train],
  feeder: Train,
  missed: Train,
  board: Str,
  ready: Int,
) -> Bool {
  next_time(train, feeder, missed, board, ready) == time and every other in trains {
    (next_time(other, feeder, missed, board, ready) else time) >= time
  }
}

// When a train leaves, if that's no sooner than `from` and it goes the missed train's way to `to`.
spec fn time_to(to: Str, train: Train, missed: Train, board: Str, from: Minute) -> Minute? {
  time = try train.departure_from(board)
  if time >= from and train.runs_like(missed) and train.arrival_at(to) is not none {
    time
  } else {
    none
  }
}

spec fn is_first_to(
  to: Str,
  first: Minute?,
  trains: [Train],
  missed: Train,
  board: Str,
  from: Minute,
) -> Bool {
  (first is none or any train in trains { time_to(to, train, missed, board, from) == first })
    and every train in trains {
      if time_to(to, train, missed, board, from) is some(time) { first is some(it) and it <= time }
    }
}

// When a train of any line leaves for `to`, if the feeder's passengers can change to it.
spec fn time_by_any_line(to: Str, train: Train, feeder: Train, board: Str, ready: Int) -> Minute? {
  time = try train.departure_from(board)
  if time >= ready and train.id != feeder.id and train.reaches(board, to) is not none {
    time
  } else {
    none
  }
}

// It's the first such train, and is none only if there's none.
pub spec fn is_alternative(
  found: Alternative?,
  to: Str,
  trains: [Train],
  feeder: Train,
  board: Str,
  ready: Int,
) -> Bool {
  (if found is some(it) {
    it.stop == to and any train in trains {
      train.line == it.line and time_by_any_line(to, train, feeder, board, ready) == it.time
    }
  })
    and every train in trains {
      if time_by_any_line(to, train, feeder, board, ready) is some(time) {
        found is some(it) and it.time <= time
      }
    }
}
