// The minimum spacing between trains. Two trains share a track where they run from one station to
// the same next one, even if they're on different lines.
import ./clock { Minute }
import ./train { Train }

pub type Spacing = Int where 1 <= it <= 30, "The spacing is from 1 to 30 minutes."

// Where two trains come closest. The gap is negative if one would pass the other between stations.
// The time is the earlier train's where they're closer, or if they pass, when `one` sets off.
pub data Clash { one: Text, other: Text, from: Text, to: Text, time: Minute, gap: Int }

// The rule itself. Whichever train is ahead on a stretch of track, the other sets off at least
// `spacing` after it, and arrives at least `spacing` after it.
pub spec fn keep_apart(one: Train, other: Train, spacing: Int) -> Bool {
  every i in 1..one.calls.size {
    every j in 1..other.calls.size { keep_apart_on(one, i, other, j, spacing) }
  }
}

spec fn keep_apart_on(one: Train, i: Int, other: Train, j: Int, spacing: Int) -> Bool {
  require 1 <= i < one.calls.size and 1 <= j < other.calls.size

  (a_from, a_to) = (one.calls[i - 1], one.calls[i])
  (b_from, b_to) = (other.calls[j - 1], other.calls[j])
  a_from.station != b_from.station
    or a_to.station != b_to.station
    or (a_from.departs + spacing <= b_from.departs and a_to.arrives + spacing <= b_to.arrives)
    or (b_from.departs + spacing <= a_from.departs and b_to.arrives + spacing <= a_to.arrives)
}

// Unless they pass, one train is at an end of the stretch at that time, and the other is there the
// gap later. They're no closer at its other end, and if they're as close, it's the start.
spec fn is_true_on(it: Clash, one: Train, i: Int, other: Train, j: Int) -> Bool {
  require 1 <= i < one.calls.size and 1 <= j < other.calls.size

  (a_from, a_to) = (one.calls[i - 1], one.calls[i])
  (b_from, b_to) = (other.calls[j - 1], other.calls[j])
  do_pass = (a_from.departs < b_from.departs and b_to.arrives < a_to.arrives)
    or (b_from.departs < a_from.departs and a_to.arrives < b_to.arrives)
  (a_from.station, a_to.station) == (it.from, it.to)
    and (b_from.station, b_to.station) == (it.from, it.to)
    and if do_pass {
      it.gap < 0 and it.time == a_from.departs
    } else if (a_to.arrives - b_to.arrives).abs() < (a_from.departs - b_from.departs).abs() {
      are_then(it, a_to.arrives, b_to.arrives)
    } else {
      are_then(it, a_from.departs, b_from.departs)
    }
}

spec fn are_then(it: Clash, one: Int, other: Int) -> Bool {
  it.time == min(one, other) and it.time + it.gap == max(one, other)
}

pub fn clash(one: Train, other: Train, spacing: Spacing) -> Clash? {
  claim (result is none) == keep_apart(one, other, spacing)
  claim if result is some(it) {
    it.one == one.id and it.other == other.id and it.gap < spacing
  }

  // A flag's time and gap are true of a stretch that it names.
  claim if result is some(it) {
    any i in 1..one.calls.size {
      any j in 1..other.calls.size { is_true_on(it, one, i, other, j) }
    }
  }

  if one.ends() + spacing <= other.starts() or other.ends() + spacing <= one.starts() {
    return none
  }

  var closest: Clash? = none
  for i in 1..one.calls.size {
    (from, to) = (one.calls[i - 1].departs - spacing, one.calls[i].arrives + spacing)
    for j in 1..other.calls.size {
      // Comparing times is much quicker than comparing names, and rules out nearly every stretch.
      if other.calls[j].arrives <= from { continue }
      if other.calls[j - 1].departs >= to { break }
      here = gap_on(one, i, other, j) else continue
      if here.gap < (closest?.gap else spacing) { closest = here }
    }
  }

  closest
}

// It's none unless the stretches that end at these two calls are the same.
fn gap_on(one: Train, i: Int, other: Train, j: Int) -> Clash? {
  require 1 <= i < one.calls.size and 1 <= j < other.calls.size

  (from, to) = (one.calls[i - 1], one.calls[i])
  if from.station != other.calls[j - 1].station or to.station != other.calls[j].station {
    return none
  }

  at_start = other.calls[j - 1].departs - from.departs
  at_end = other.calls[j].arrives - to.arrives
  gap = max(min(at_start, at_end), min(-at_start, -at_end))
  time = if gap < 0 {
    from.departs
  } else if at_end.abs() < at_start.abs() {
    min(to.arrives, other.calls[j].arrives)
  } else {
    min(from.departs, other.calls[j - 1].departs)
  }

  Clash { one: one.id, other: other.id, from: from.station, to: to.station, time, gap }
}

pub fn Clash.involves(self, id: Str) -> Bool { @one == id or @other == id }
