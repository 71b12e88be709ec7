// Finds the things that repeat at one interval, whether they're trains, connections or sentences.

const longest_interval = 120

// `members` are positions in a list, in order of time. A thing that stands alone is the only member
// of its own, with an interval of 0.
pub data Series { interval: Int, members: List<Int> }

pub fn Series.among<T: Copy>(self, things: [T]) -> List<T> { @members.map(at => copy things[at]) }

// The minutes from the first member to the last.
pub fn Series.length(self) -> Int { (@members.size - 1) * @interval }

// Each thing has a time, and a pattern that's the same for those that are alike. The series are in
// the order that their first members are listed in.
pub fn find<K: Key + Copy>(patterns: [K], times: [Int]) -> List<Series> {
  require patterns.size == times.size

  // Every thing is in one series, once.
  claim is_permutation(result.flat_map(it => it.members), range_list(0, times.size))
  claim every series in result { is_regular(series, times) }
  claim every series in result {
    every at in series.members { patterns[at] == patterns[series.members[0]] }
  }

  var found = List<Series>()
  for _, alike in List.filled_by(times.size, at => at).group_by(at => copy patterns[at]) {
    var left = alike.sorted_by(at => times[at])
    while not left.is_empty() { found.push(take_earliest(edit left, times)) }
  }

  found.sorted_by(it => it.members[0])
}

// It's one thing alone, or at least three that follow each other at its interval.
pub spec fn is_regular(series: Series, times: [Int]) -> Bool {
  (series.members.size == 1 or (series.members.size >= 3 and 1 <= series.interval <= 120))
    and series.members.all(at => 0 <= at < times.size)
    and every step, at in series.members {
      times[at] == times[series.members[0]] + step * series.interval
    }
}

// Takes the earliest thing's series out of those that are left, which are in order of time.
fn take_earliest(edit left: List<Int>, times: [Int]) -> Series {
  first = left.remove(0)
  gaps = left.map(at => times[at] - times[first])
  interval = gaps.first_where(gap => 1 <= gap <= longest_interval and gaps.has(2 * gap))
    else return Series { interval: 0, members: [first] }

  var members: List<Int> = [first]
  while left.find_where(at => times[at] == times[first] + members.size * interval) is some(next) {
    members.push(left.remove(next))
  }

  Series { interval, members }
}

// Each thing by itself, for a table that isn't grouped.
pub fn singles(count: Size) -> List<Series> {
  List.filled_by(count, at => Series { interval: 0, members: [at] })
}
