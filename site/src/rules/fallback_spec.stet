// What passengers who miss a connection should be told. The search in fallback.stet is proved
// against this. It shares `staying_on` and `skipped_stop`, which have claims of their own.
import ./clock { Minute }
import ./fallback { Alternative, Fallback, skipped_stop, staying_on }
import ./plan { Plan }
import ./train { Train }
import ./transfer { Link }

pub spec fn named_times(fallback: Fallback) -> [Minute] {
  match fallback {
    :train(time) | :elsewhere(time, _, none) => [time]
    :elsewhere(time, _, some(:same_line(later))) => [time, later]
    :elsewhere(time, _, some(:other_line(it))) => [time, it.time]
    :other_line(it) => [it.time]
    :unneeded | :stay(_, _) | :stranded => []
  }
}

// The stop that there's said to be no later train to.
pub spec fn denied_stop(fallback: Fallback, link: Link, plan: Plan) -> Text? {
  match fallback {
    :stranded => plan.billed_departure(link.onward, link.board)?.1
    :elsewhere(_, stop, none) => stop
    else => none
  }
}

// What passengers who miss a link should be told, among these trains.
pub spec fn is_fallback(fallback: Fallback, link: Link, trains: [Train], plan: Plan) -> Bool {
  feeder = trains.first_where(it => it.id == link.feeder) else return fallback == :unneeded
  arrives = feeder.arrival_at(link.alight) else return fallback == :unneeded
  walk = plan.network.transfer_time(link.alight, link.board) else return fallback == :unneeded
  missed = missed_train(link, trains, plan) else return fallback == :unneeded
  billed = plan.billed_train(link.onward, link.board)
  if staying_on(feeder, billed, link) is some((to, time)) { return fallback == :stay(to, time) }
  destination = billed?.terminus().station
  match fallback {
    :unneeded | :stay(_, _) => false
    :stranded => is_last(missed, trains, feeder, link.board, arrives + walk)
      and if destination is some(to) {
        is_alternative(none, to, trains, feeder, link.board, arrives + walk)
      }
    :other_line(it) => is_last(missed, trains, feeder, link.board, arrives + walk)
      and destination is some(to)
      and is_alternative(it, to, trains, feeder, link.board, arrives + walk)
    :train(time) => any train in trains {
      is_next(train, time, trains, feeder, missed, link.board, arrives + walk)
        and skipped_stop(train, missed, destination, feeder, link.board) is none
    }
    :elsewhere(time, to, later) => (any train in trains {
      is_next(train, time, trains, feeder, missed, link.board, arrives + walk)
        and skipped_stop(train, missed, destination, feeder, link.board) == to
    })
      and match later {
        some(:same_line(first)) => is_first_to(to, first, trains, missed, link.board, time)
        some(:other_line(it)) => is_first_to(to, none, trains, missed, link.board, time)
          and is_alternative(it, to, trains, feeder, link.board, arrives + walk)
        none => is_first_to(to, none, trains, missed, link.board, time)
          and is_alternative(none, to, trains, feeder, link.board, arrives + walk)
      }
  }
}

// One that doesn't run still says which way its passengers were going.
pub spec fn missed_train(link: Link, trains: [Train], plan: Plan) -> Train? {
  if trains.first_where(it => it.id == link.onward) is some(train) { return train }
  service = try plan.service(link.onward)
  service.latest()
}

// When another train leaves the missed train's way, if the feeder's passengers are in time for it.
spec fn next_time(train: Train, feeder: Train, missed: Train, board: Str, ready: Int) -> Minute? {
  time = try train.departure_from(board)
  if time >= ready and train.runs_like(missed) and train.id != feeder.id { time } else { none }
}

spec fn is_last(missed: Train, trains: [Train], feeder: Train, board: Str, ready: Int) -> Bool {
  every train in trains { next_time(train, feeder, missed, board, ready) is none }
}

spec fn is_next(
  train: Train,
  time: Minute,
  trains: [Train],
  feeder: Train,
  missed: Train,
  board: Str,
  ready: Int,
) -> Bool {
  next_time(train, feeder, missed, board, ready) == time and every other in trains {
    (next_time(other, feeder, missed, board, ready) else time) >= time
  }
}

// When a train leaves, if that's no sooner than `from` and it goes the missed train's way to `to`.
spec fn time_to(to: Str, train: Train, missed: Train, board: Str, from: Minute) -> Minute? {
  time = try train.departure_from(board)
  if time >= from and train.runs_like(missed) and train.arrival_at(to) is not none {
    time
  } else {
    none
  }
}

spec fn is_first_to(
  to: Str,
  first: Minute?,
  trains: [Train],
  missed: Train,
  board: Str,
  from: Minute,
) -> Bool {
  (first is none or any train in trains { time_to(to, train, missed, board, from) == first })
    and every train in trains {
      if time_to(to, train, missed, board, from) is some(time) { first is some(it) and it <= time }
    }
}

// When a train of any line leaves for `to`, if the feeder's passengers can change to it.
spec fn time_by_any_line(to: Str, train: Train, feeder: Train, board: Str, ready: Int) -> Minute? {
  time = try train.departure_from(board)
  if time >= ready and train.id != feeder.id and train.reaches(board, to) is not none {
    time
  } else {
    none
  }
}

// It's the first such train, and is none only if there's none.
pub spec fn is_alternative(
  found: Alternative?,
  to: Str,
  trains: [Train],
  feeder: Train,
  board: Str,
  ready: Int,
) -> Bool {
  (if found is some(it) {
    it.stop == to and any train in trains {
      train.line == it.line and time_by_any_line(to, train, feeder, board, ready) == it.time
    }
  })
    and every train in trains {
      if time_by_any_line(to, train, feeder, board, ready) is some(time) {
        found is some(it) and it.time <= time
      }
    }
}
