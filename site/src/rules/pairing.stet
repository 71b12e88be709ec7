// Works out which new train takes the place of which old one, without looking at their numbers.
import ./train { Call, Train }

// Trains that are further apart than this on average, in minutes, are different trains.
pub const pairing_window = 20

// A stop that only one of the two trains makes weighs as much as this many minutes.
const minutes_per_stop = 3

// `before` and `after` are positions in the old and the new timetable, and `starts` says when those
// two trains set off.
pub data Pair { before: Int, after: Int, difference: Int, starts: (Int, Int) }

// Of equally close pairs, the one whose old train sets off first is taken first, and then the new.
fn Pair.rank(self) -> (Int, Int, Int) { (@difference, @starts.0, @starts.1) }

pub spec fn Pair.is_as_good_as(self, other: Pair) -> Bool {
  if @difference != other.difference { return @difference < other.difference }
  if @starts.0 != other.starts.0 { return @starts.0 < other.starts.0 }
  @starts.1 <= other.starts.1
}

pub spec fn Pair.overlaps(self, other: Pair) -> Bool {
  @before == other.before or @after == other.after
}

// How unlike two trains are, in seconds. It's none if one can't stand for the other.
pub fn difference(before: Train, after: Train) -> Int? {
  claim (result is not none) == can_pair(before, after)

  // A train never stands for one that goes the other way, whichever Lines file each was read with.
  claim if result is not none { share_a_ride(before, after) }

  // It's how far apart they are on average, and three minutes for each stop that only one makes.
  spec both = shared_stops(before, after)
  claim if result is some(seconds) {
    seconds
      == 30 * minutes_apart(before, after) / both
        + 180 * (before.calls.count(it => it.stops) + after.calls.count(it => it.stops) - 2 * both)
  }

  if before.line != after.line { return none }
  var shared = 0, drift = 0
  for at, stop in before.calls {
    invariant shared == before.calls[..at].count(it => is_shared(it, after))
    invariant drift == 30 * before.calls[..at].sum(it => apart_at(it, after))

    if not stop.stops { continue }
    other = after.stop_at(stop.station) else continue
    shared += 1
    drift += 30 * ((other.arrives - stop.arrives).abs() + (other.departs - stop.departs).abs())
  }

  if shared < 2 or drift > 60 * pairing_window * shared { return none }
  if not go_the_same_way(before, after) { return none }
  unshared = before.stops().size + after.stops().size - 2 * shared
  drift / shared + 60 * minutes_per_stop * unshared
}

// `is_outbound` won't do, since revised files may list a line from its other end.
fn go_the_same_way(one: Train, other: Train) -> Bool {
  claim result == share_a_ride(one, other)

  // The first of the other train's calls that's one of this train's stops so far.
  var on = other.calls.size
  for at, stop in one.calls {
    invariant every done in one.calls[..at] {
      every position, it in other.calls {
        if done.stops and it.stops and it.station == done.station { on <= position }
      }
    }

    if not stop.stops { continue }
    off = other.calls.find_last_where(it => it.stops and it.station == stop.station) else continue
    if on < off { return true }
    on = min(on, other.calls.find_where(it => it.stops and it.station == stop.station) else off)
  }

  false
}

// The rule itself, with its own numbers. Each shared stop has two times, an arrival and a
// departure.
pub spec fn can_pair(one: Train, other: Train) -> Bool {
  one.line == other.line
    and share_a_ride(one, other)
    and shared_stops(one, other) >= 2
    and minutes_apart(one, other) <= 20 * 2 * shared_stops(one, other)
}

// A passenger could take either train from some station to another.
pub spec fn share_a_ride(one: Train, other: Train) -> Bool {
  any off in 0..one.calls.size { ends_a_ride(one, off, other) }
}

spec fn ends_a_ride(one: Train, off: Int, other: Train) -> Bool {
  to = one.calls.get(off) else return false
  to.stops and one.calls[..off].any(it => it.stops and has_ride(other, it.station, to.station))
}

spec fn has_ride(train: Train, from: Str, to: Str) -> Bool {
  any off, call in train.calls {
    call.stops
      and call.station == to
      and train.calls[..off].any(it => it.stops and it.station == from)
  }
}

pub spec fn shared_stops(one: Train, other: Train) -> Int {
  one.calls.count(it => is_shared(it, other))
}

pub spec fn minutes_apart(one: Train, other: Train) -> Int {
  one.calls.sum(it => apart_at(it, other))
}

spec fn is_shared(call: Call, other: Train) -> Bool {
  call.stops and other.calls.any(it => it.stops and it.station == call.station)
}

spec fn apart_at(call: Call, other: Train) -> Int {
  theirs = other.calls.first_where(it => it.stops and it.station == call.station) else return 0
  if call.stops {
    (theirs.arrives - call.arrives).abs() + (theirs.departs - call.departs).abs()
  } else {
    0
  }
}

// Renumbering either train, or both, makes them no more and no less alike.
pub proof fn numbers_play_no_part(
  before: Train,
  after: Train,
  numbers: (Text, Text),
  ids: (Text, Text),
) {
  claim difference(before, after) == difference(
    Train { ..before, id: ids.0, number: numbers.0 },
    Train { ..after, id: ids.1, number: numbers.1 },
  )
}

// Pairs the closest trains first, so that one that hasn't changed keeps its own partner.
pub fn pairs(before: [Train], after: [Train]) -> List<Pair> {
  claim every pair in result { is_possible(before, after, pair) }
  claim every pair in result { can_pair(before[pair.before], after[pair.after]) }

  // No train has two partners.
  claim every i, one in result {
    every j, other in result { i == j or not one.overlaps(other) }
  }

  // Two trains that could be a pair are only kept apart if one of them is in as good a pair.
  claim every pair: Pair {
    if is_possible(before, after, pair) {
      any chosen in result { chosen.overlaps(pair) and chosen.is_as_good_as(pair) }
    }
  }

  claim every i, one in before {
    every j, other in after {
      if can_pair(one, other) { result.any(it => it.before == i or it.after == j) }
    }
  }

  closest_first(possible_pairs(before, after))
}

spec fn is_possible(before: [Train], after: [Train], pair: Pair) -> Bool {
  0 <= pair.before < before.size
    and 0 <= pair.after < after.size
    and difference(before[pair.before], after[pair.after]) == pair.difference
    and pair.starts == (before[pair.before].starts(), after[pair.after].starts())
}

fn possible_pairs(before: [Train], after: [Train]) -> List<Pair> {
  claim every pair: Pair { result.has(pair) == is_possible(before, after, pair) }
  claim every i, one in before {
    every j, other in after {
      if can_pair(one, other) { result.any(it => it.before == i and it.after == j) }
    }
  }

  var found = List<Pair>()
  for i, one in before {
    for j, other in after {
      invariant every pair: Pair {
        found.has(pair)
          == (is_possible(before, after, pair)
            and (pair.before < i or (pair.before == i and pair.after < j)))
      }

      if difference(one, other) is some(seconds) {
        found.push(Pair {
          before: i,
          after: j,
          difference: seconds,
          starts: (one.starts(), other.starts()),
        })
      }
    }
  }

  found
}

fn closest_first(possible: [Pair]) -> List<Pair> {
  claim every pair in result { possible.has(pair) }
  claim every i, one in result {
    every j, other in result { i == j or not one.overlaps(other) }
  }

  claim every pair in possible {
    any chosen in result { chosen.overlaps(pair) and chosen.is_as_good_as(pair) }
  }

  var chosen = List<Pair>(), befores = Set<Int>(), afters = Set<Int>()
  sorted = possible.sorted_by(it => it.rank())
  for at, pair in sorted {
    invariant every other in chosen { sorted[..at].has(other) }
    invariant every position: Int {
      befores.has(position) == chosen.any(it => it.before == position)
        and afters.has(position) == chosen.any(it => it.after == position)
    }

    invariant every done in sorted[..at] {
      any other in chosen { other.overlaps(done) and other.is_as_good_as(done) }
    }

    if befores.has(pair.before) or afters.has(pair.after) { continue }
    befores.add(pair.before)
    afters.add(pair.after)
    chosen.push(pair)
  }

  chosen
}
