// Finds the things that repeat at one interval, whether they're trains, connections or sentences.

const longest_interval = 120

// `members` are positions in a list, in order of time. A thing that stands alone is the only member
// of its own, with an interval of 0.
pub data Series { interval: Int, members: List<Int> }

pub fn Series.among<T: Copy>(self, things: [T]) -> List<T> { @members.map(at => copy things[at]) }

// The minutes from the first member to the last.
pub fn Series.length(self) -> Int { (@members.size - 1) * @interval }

// Each thing has a time, and a pattern that's the same for those that are alike. The series are in
// the order that their first members are listed in.
pub fn find<K: Key + Copy>(patterns: [K], times: [Int]) -> List<Series> {
  require patterns.size == times.size

  // Every thing is in one series, once.
  claim is_permutation(result.flat_map(it => it.members), range_list(0, times.size))
  claim every series in result { is_regular(series, times) }
  claim every series in result {
    every at in series.members { patterns[at] == patterns[series.members[0]] }
  }

  positions = List.filled_by(times.size, at => at)
  prove positions == range_list(0, times.size)
  var found = List<Series>()
  groups = positions.group_by(at => copy patterns[at])
  for pattern, alike in groups {
    invariant every at: Int {
      found.flat_map(it => it.members).count_of(at)
        == if 0 <= at < times.size and not _rest.has(patterns[at]) {
          positions.count_of(at)
        } else {
          0
        }
    }

    invariant every series in found { is_regular(series, times) }
    invariant every series in found {
      every at in series.members { patterns[at] == patterns[series.members[0]] }
    }

    prove every at: Int {
      alike.count_of(at)
        == if 0 <= at < times.size and patterns[at] == pattern { positions.count_of(at) } else { 0 }
    }

    found.append(among_alike(alike, times))
  }

  prove is_permutation(found.flat_map(it => it.members), positions)
  spec unsorted = found
  found.sort_by(it => it.members[0])
  proof same_members(found, unsorted)
  found
}

// If each position is in one series, then so is each thing.
pub proof fn each_thing_once<T: Exact + Copy>(found: [Series], things: [T]) {
  require is_permutation(found.flat_map(it => it.members), range_list(0, things.size))
  require found.all(it => it.members.all(at => 0 <= at < things.size))
  claim is_permutation(found.flat_map(it => it.members.map(at => things[at])), things)

  things_in_turn(found, things)
  prove identical(range_list(0, things.size).map(at => things[at]), things)
}

proof fn things_in_turn<T: Exact + Copy>(found: [Series], things: [T]) {
  require found.all(it => it.members.all(at => 0 <= at < things.size))
  claim identical(
    found.flat_map(it => it.members.map(at => things[at])),
    found.flat_map(it => it.members).map(at => things[at]),
  )

  if found.last() is some(last) {
    rest = found[..found.size - 1]
    things_in_turn(rest, things)
  }
}

proof fn same_members(one: [Series], other: [Series]) {
  require is_permutation(one, other)
  claim is_permutation(one.flat_map(it => it.members), other.flat_map(it => it.members))

  prove every at: Int {
    one.flat_map(it => it.members).count_of(at) == other.flat_map(it => it.members).count_of(at)
  } by {
    count_by_series(one, at)
  }
}

proof fn count_by_series(found: [Series], at: Int) {
  claim found.flat_map(it => it.members).count_of(at) == found.sum(it => it.members.count_of(at))

  if found.size > 0 { count_by_series(found[..found.size - 1], at) }
}

fn among_alike(alike: [Int], times: [Int]) -> List<Series> {
  proved require alike.all(at => 0 <= at < times.size)
  claim is_permutation(result.flat_map(it => it.members), alike)
  claim every series in result {
    is_regular(series, times) and series.members.all(at => alike.has(at))
  }

  var found = List<Series>(), left = alike.sorted_by(at => times[at])
  while not left.is_empty() {
    invariant is_permutation(found.flat_map(it => it.members) + left, alike)
    invariant left.all(at => alike.has(at))

    found.push(take_earliest(edit left, times))
  }

  found
}

// It's one thing alone, or at least three that follow each other at its interval.
pub spec fn is_regular(series: Series, times: [Int]) -> Bool {
  (series.members.size == 1 or (series.members.size >= 3 and 1 <= series.interval <= 120))
    and series.members.all(at => 0 <= at < times.size)
    and every step, at in series.members {
      times[at] == times[series.members[0]] + step * series.interval
    }
}

// Takes the earliest thing's series out of those that are left, which are in order of time.
fn take_earliest(edit left: List<Int>, times: [Int]) -> Series {
  proved require left.size > 0 and left.all(at => 0 <= at < times.size)
  claim is_permutation(result.members + left, old left) and is_regular(result, times)

  first = left.remove(0)
  gaps = left.map(at => times[at] - times[first])
  interval = gaps.first_where(gap => 1 <= gap <= longest_interval and gaps.has(2 * gap))
    else return Series { interval: 0, members: [first] }

  var members: List<Int> = [first]
  while left.find_where(at => times[at] == times[first] + members.size * interval) is some(next) {
    invariant is_permutation(members + left, old left) and members.size >= 1
    invariant (members + left).all(at => 0 <= at < times.size)

    members.push(left.remove(next))
  }

  Series { interval, members }
}

// Each thing by itself, for a table that isn't grouped.
pub fn singles(count: Size) -> List<Series> {
  List.filled_by(count, at => Series { interval: 0, members: [at] })
}
