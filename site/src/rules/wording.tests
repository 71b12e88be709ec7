import ./helpers { running }
import ./train { Call }

fn from_usual(calls: Str) -> Text {
  difference(running("X1", "A 07:00, B 07:10, (C) 07:15, D 07:20"), running("X2", calls))
}

test "a change is put into words" {
  expect from_usual("A 07:00, B 07:10, (C) 07:15, D 07:20") == "Same stops and times"
  expect from_usual("A 07:03, B 07:13, (C) 07:18, D 07:23") == "3 min later"
  expect from_usual("A 07:00, B 07:09, (C) 07:14, D 07:18") == "Up to 2 min earlier"
  expect from_usual("A 06:59, B 07:10, (C) 07:15, D 07:24") == "From 1 min earlier to 4 min later"
  expect from_usual("A 07:00, (B) 07:10, C 07:15, D 07:21")
    == "No longer calls at B. Also calls at C. Up to 1 min later"
}

test "names are listed as in a sentence" {
  expect [listed([]), listed(["A"]), listed(["A", "B", "C"])] == ["", "A", "A, B and C"]
}

type Few = Int where 0 <= it <= 2
type Wait = Int where 0 <= it <= 9
type Shift = Int where -5 <= it <= 5

// A run with six stops, without so many at each end, as a file would give it.
fn part_of(waits: (Wait, Wait, Wait, Wait), left_out: (Few, Few), shift: Int) -> Train {
  var calls = List<Call>()
  for at, wait in [0, waits.0, waits.1, waits.2, waits.3, 0] {
    arrives = 420 + shift + 15 * at
    calls.push(Call { station: "S{at}", arrives, departs: arrives + wait })
  }

  calls = calls[left_out.0..6 - left_out.1].list()
  calls[0].arrives = calls[0].departs
  calls[calls.size - 1].departs = calls[calls.size - 1].arrives
  Train { id: "X1", number: "X1", line: "X", is_outbound: true, calls }
}

test "wherever a train starts and ends, it's said to have moved by just as much as it has" (
  waits: (Wait, Wait, Wait, Wait),
  before: (Few, Few),
  now: (Few, Few),
  shift: Shift,
) {
  said = difference(part_of(waits, before, 0), part_of(waits, now, shift))
  expect said.split_text(". ").filter(it => it.contains(" min "))
    == if shift == 0 { [] } else { [moved(shift)] }
}

test "a longer wait is a change where both trains go on, and a later arrival where one ends" {
  expect from_usual("A 07:00, B 07:10/07:12, (C) 07:16, D 07:20") == "Up to 2 min later"
  expect from_usual("A 07:00, B 07:08/07:10, (C) 07:15, D 07:20") == "Up to 2 min earlier"
  expect from_usual("A 07:00, B 07:12") == "No longer calls at D. Up to 2 min later"
  expect from_usual("B 07:08, (C) 07:14, D 07:20") == "No longer calls at A. Up to 2 min earlier"
}
