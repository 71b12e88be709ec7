import ./clock
import ./helpers { Run, generated, running }

fn paired_numbers(before: [Train], after: [Train]) -> List<Text> {
  pairs(before, after).map(it => "{before[it.before].number}={after[it.after].number}").sorted()
}

test "numbers play no part, even when they're used again for other trains" {
  before = [running("X1", "A 07:00, B 07:10"), running("X2", "A 07:15, B 07:25")]
  after = [running("X1", "A 07:17, B 07:27"), running("X2", "A 07:01, B 07:11")]
  expect paired_numbers(before, after) == ["X1=X2", "X2=X1"]
}

test "a fast train pairs with the fast train, though a slow one is nearer in time" {
  before = [running("X1", "A 07:00, (B) 07:04, (C) 07:08, D 07:12")]
  after = [
    running("X7", "A 06:58, B 07:03, C 07:08, D 07:13"),
    running("X8", "A 07:04, (B) 07:08, (C) 07:12, D 07:16"),
  ]

  expect paired_numbers(before, after) == ["X1=X8"]
}

test "an unchanged train keeps its partner when its neighbor is withdrawn" {
  before = [running("X1", "A 07:00, B 07:10"), running("X2", "A 07:10, B 07:20")]
  expect paired_numbers(before, [running("X9", "A 07:10, B 07:20")]) == ["X2=X9"]
}

test "a train pairs across midnight, but not with the next morning" {
  before = [running("X1", "A 23:58, B 24:08"), running("X2", "A 26:55, B 27:05")]
  after = [running("X8", "A 03:00, B 03:10"), running("X9", "A 24:03, B 24:13")]
  expect paired_numbers(before, after) == ["X1=X9"]
}

test "trains pair up to twenty minutes apart, on the same line and the same way" {
  train = running("X1", "A 07:00, B 07:10")
  expect difference(train, running("X9", "A 07:20, B 07:30")) == 1200
  expect difference(train, running("X9", "A 07:21, B 07:31")) is none
  expect difference(train, running("Y9", "A 07:00, B 07:10")) is none
  expect difference(train, running("X9", "B 07:00, A 07:10", is_outbound: false)) is none
}

test "a train that's cut short still pairs, but one that only meets it doesn't" {
  train = running("X1", "A 07:00, B 07:10, C 07:20")
  expect difference(train, running("X9", "A 07:00, B 07:10")) == 180
  expect difference(train, running("X9", "C 07:20, D 07:30")) is none
}

// Ties are common here, and are where a number could tip the balance.
test "renumbering both timetables changes no pair" (
  before: List<Run>,
  after: List<Run>,
  shift: u8,
) {
  expect pairs(renumbered(generated(before), shift), renumbered(generated(after), shift / 8))
    == pairs(generated(before), generated(after))
}

fn renumbered(trains: [Train], shift: Int) -> List<Train> {
  List.filled_by(trains.size, at => {
    number = "T{(shift + 8 - at) % 8}"
    Train { ..trains[at], id: number, number }
  })
}

test "of two that are as close, the first to set off is the partner, whatever its number" {
  (first, second) = each(("X1", "X2"), ("X2", "X1"))
  both = [running(second, "A 07:05, B 07:15"), running(first, "A 06:55, B 07:05")]
  between = [running("X1", "A 07:00, B 07:10")]
  expect paired_numbers(between, both) == ["X1={first}"]
  expect paired_numbers(both, between) == ["{first}=X1"]
}

test "if they set off together too, the first in the file is the partner, whatever its number" {
  (first, second) = each(("X1", "X2"), ("X2", "X1"))
  both = [running(first, "A 07:00, B 07:12"), running(second, "A 07:00, B 07:08")]
  between = [running("X1", "A 07:00, B 07:10")]
  expect paired_numbers(between, both) == ["X1={first}"]
  expect paired_numbers(both, between) == ["{first}=X1"]
}

type Slot = Int where 0 <= it <= 12

// A train in each slot, in the order given. The slots are five minutes apart, so ties are common.
fn in_slots(slots: [Slot]) -> List<Train> {
  Set.of(slots).keys().map(slot => {
    running("X{slot}", "A {clock.running(1410 + 5 * slot)}, B {clock.running(1420 + 5 * slot)}")
  })
}

test "trains pair as they would if both files were in order of time" (
  before: List<Slot>,
  after: List<Slot>,
) {
  expect paired_numbers(in_slots(before), in_slots(after))
    == paired_numbers(in_slots(before.sorted()), in_slots(after.sorted()))
}

// A crowded line has this many possible pairs. Checking each against every pair that's been chosen
// would run past the limit on a test's steps.
test "choosing among many possible pairs takes about a step for each" {
  possible = List.filled_by(400_000, at => Pair {
    before: at / 2,
    after: at,
    difference: at % 2,
    starts: (0, 0),
  })

  expect closest_first(possible) == possible.filter(it => it.difference == 0)
}
