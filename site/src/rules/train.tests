import ./helpers { at, running }

test "passengers get on and off only where they can" {
  train = running("X1", "A 07:00, B 07:05/07:06, (C) 07:09, D 07:12")
  expect ["A", "B", "C", "D"].map(it => train.arrival_at(it)) == [none, 425, none, 432]
  expect ["A", "B", "C", "D"].map(it => train.departure_from(it)) == [420, 426, none, none]
}

test "a train that's moved past midnight stays at the end of its day" {
  moved = running("X1", "A 23:58, B 24:06").shifted(5, at("03:00"))
  expect moved == running("X1", "A 24:03, B 24:11")
  expect moved?.title() == "00:03⁺¹ A to B"
}

test "a train can't be moved into the day before" {
  train = running("X1", "A 03:02, B 03:10")
  expect train.shifted(-2, at("03:00")) is not none
  expect train.shifted(-3, at("03:00")) is none
}
