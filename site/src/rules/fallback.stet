// Finds what's left for passengers who miss a connection.
import ./clock { Minute }
import ./fallback_spec { denied_stop, is_alternative, is_fallback, missed_train, named_times }
import ./index { Index }
import ./plan { Plan }
import ./train { Train }
import ./transfer { Link }

// None is needed if the feeder doesn't come.
// The next train goes `elsewhere` if it doesn't call at a stop that they want, and then `later` is
// the first that does.
pub type Fallback =
  | unneeded
  | stay(stop: Text, arrives: Minute)
  | train(Minute)
  | elsewhere(time: Minute, stop: Text, later: Later?)
  | other_line(Alternative)
  | stranded

pub type Later = same_line(Minute) | other_line(Alternative)

// Another line's train, to a stop that the missed train's line has no more trains to.
pub data Alternative { time: Minute, line: Text, stop: Text }

pub fn find(index: Index, link: Link, plan: Plan) -> Fallback {
  proved require index.network == plan.network
  claim is_fallback(result, link, index.trains, plan)

  // Nobody is sent for a train that has gone before they could have walked to it.
  claim every time in named_times(result) {
    any train in index.trains {
      train.departure_from(link.board) == time
        and Link { ..link, onward: train.id }.holds_in(index.trains, index.network)
    }
  }

  // Nobody is told to wait, or that there's no later train, while one that they could catch leaves.
  claim every train in index.trains {
    if missed_train(link, index.trains, plan) is some(missed)
        and train.runs_like(missed)
        and train.id != link.feeder
        and Link { ..link, onward: train.id }.holds_in(index.trains, index.network)
        and train.departure_from(link.board) is some(leaves) {
      result is :stay(_, _) or named_times(result).any(time => time <= leaves)
    }
  }

  // Nobody is told that there's no later train to a stop while any line has one to change to.
  claim every train in index.trains {
    if denied_stop(result, link, plan) is some(to)
        and train.id != link.feeder
        and Link { ..link, onward: train.id }.holds_in(index.trains, index.network) {
      train.reaches(link.board, to) is none
    }
  }

  // A train is only offered with no warning if it calls at the missed train's destination.
  claim if result is :train(time)
      and plan.billed_departure(link.onward, link.board) is some((_, to)) {
    any train in index.trains {
      train.departure_from(link.board) == time and train.arrival_at(to) is not none
    }
  }

  feeder = index.train(link.feeder) else return :unneeded
  arrives = feeder.arrival_at(link.alight) else return :unneeded
  walk = index.network.transfer_time(link.alight, link.board) else return :unneeded
  missed = index.train(link.onward) else (plan.service(link.onward) else return :unneeded).latest()
  billed = plan.billed_train(link.onward, link.board)
  if staying_on(feeder, billed, link) is some((to, time)) { return :stay(to, time) }
  destination = billed?.terminus().station
  next = index.first_leaving(link.board, arrives + walk, train => {
    train.runs_like(missed) and train.id != feeder.id
  }) else {
    found =
      alternative(index, destination else return :stranded, feeder, link.board, arrives + walk)
    return :other_line(found else return :stranded)
  }

  skipped = skipped_stop(index.trains[next.train], missed, destination, feeder, link.board)
    else return :train(next.time)
  later = index.first_leaving(link.board, next.time, train => {
    train.runs_like(missed) and train.arrival_at(skipped) is not none
  })

  if later is some(it) { return :elsewhere(next.time, skipped, :same_line(it.time)) }
  found = alternative(index, skipped, feeder, link.board, arrives + walk)
  :elsewhere(next.time, skipped, found.map(it => Later.other_line(it)))
}

// This is only asked once the missed train's line has no train left, so it finds another line's.
fn alternative(index: Index, stop: Str, feeder: Train, board: Str, ready: Int) -> Alternative? {
  claim is_alternative(result, stop, index.trains, feeder, board, ready)

  first = try index.first_leaving(
    board,
    ready,
    train => train.id != feeder.id and train.reaches(board, stop) is not none,
  )
  Alternative { time: first.time, line: index.trains[first.train].line, stop }
}

// The missed train's destination and when the feeder gets there, if the feeder goes on to every
// stop that the missed train has still to make.
pub fn staying_on(feeder: Train, missed: read Train?, link: Link) -> (Text, Minute)? {
  claim (result is not none)
    == (missed is some(train)
      and feeder.reaches(link.alight, train.terminus().station) is not none
      and every call in train.calls_after(link.board) {
        if call.stops { feeder.reaches(link.alight, call.station) is not none }
      })

  claim if result is some((to, arrives)) {
    to == missed?.terminus().station and arrives == feeder.reaches(link.alight, to)
  }

  train = try missed
  is_bypassed = train.calls_after(link.board)
    .any(call => call.stops and feeder.reaches(link.alight, call.station) is none)
  if is_bypassed { return none }
  to = train.terminus().station
  (to, try feeder.reaches(link.alight, to))
}

// The stop to warn that the next train doesn't make. It's the missed train's destination, or else,
// on the feeder's own line, one that passengers had to change for.
pub fn skipped_stop(
  next: Train,
  missed: Train,
  destination: Text?,
  feeder: Train,
  board: Str,
) -> Text? {
  claim if result is some(stop) { next.arrival_at(stop) is none }
  claim if destination is some(to) and next.arrival_at(to) is none { result == to }

  if destination is some(to) and next.arrival_at(to) is none { return to }
  if not feeder.runs_like(missed) { return none }
  missed.calls_after(board)
    .first_where(call => {
      call.stops and feeder.stop_at(call.station) is none and next.arrival_at(call.station) is none
    })?.station
}
