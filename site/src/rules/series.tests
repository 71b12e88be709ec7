// The times of each series, among things that are all alike.
fn found_in(times: [Int]) -> List<List<Int>> {
  find(times.map(_ => true), times).map(it => it.among(times))
}

test "a series has three things or more, and goes on until one is missing" {
  expect found_in([]) == []
  expect found_in([0, 30]) == [[0], [30]]
  expect found_in([0, 30, 60, 90, 150, 180, 210]) == [[0, 30, 60, 90], [150, 180, 210]]
}

test "the shortest interval is taken, even if a longer one would go further" {
  expect found_in([0, 10, 20, 40, 60, 80]) == [[0, 10, 20], [40, 60, 80]]
  expect found_in([0, 20, 60, 80, 120, 140, 180, 300]) == [[0, 60, 120, 180], [20, 80, 140], [300]]
}

test "an interval is from 1 to 120 minutes" {
  expect found_in([0, 1, 2]).size == 1 and found_in([0, 120, 240]).size == 1
  expect found_in([0, 121, 242]).size == 3 and found_in([5, 5, 5]).size == 3
}

test "twins go into different series" {
  expect found_in([0, 0, 30, 30, 60, 60, 90]) == [[0, 30, 60, 90], [0, 30, 60]]
}

// A slow model of the rule, which tries every interval.
fn plain_series(times: [Int]) -> List<List<Int>> {
  var left = times.list(), found = List<List<Int>>()
  while left.min() is some(start) {
    var members: List<Int> = [start]
    for interval in 1..=120 {
      if not left.has(start + interval) or not left.has(start + 2 * interval) { continue }
      for time in start + interval..=3000 by interval {
        if not left.has(time) { break }
        members.push(time)
      }

      break
    }

    for time in members { left.remove(left.find(time) else panic("it's left")) }
    found.push(members)
  }

  found
}

type Slot = Int where 0 <= it <= 12
type Step = Int where 1 <= it <= 61

test "series are those of a plain model, in any order" (things: List<(Bool, Slot)>, step: Step) {
  (patterns, times) = (things.map(it => it.0), things.map(it => it.1 * step))
  found = find(patterns, times)
  for pattern in [false, true] {
    own = found.filter(it => it.among(patterns).has(pattern)).map(it => it.among(times))
    expect own.sorted()
      == plain_series(things.filter(it => it.0 == pattern).map(it => it.1 * step)).sorted()
  }

  expect found.is_sorted_by(it => it.members[0])
}
