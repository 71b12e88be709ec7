import ./clock
import ./helpers { Run, at, generated, plain_arrival, railway, running, stations }

fn quickest(trains: [Train], from: Str, to: Str, time: Str) -> Text {
  ways = earliest_arrivals(trains, railway, Start { station: from, time: at(time) })
  way = ways.get(to) else return "no way"
  numbers = way.rides.map(ride => copy trains[ride.train].number).join(" ")
  "{clock.running(way.time)} by {numbers}"
}

test "a change is only made with the full transfer time" {
  trains = [
    running("Y1", "Hub 07:13, B 07:30"),
    running("Y2", "Hub 07:14, B 07:40"),
    running("X1", "A 07:00, Hub 07:10"),
  ]

  expect quickest(trains, "A", "B", "07:00") == "07:40 by X1 Y2"
  expect quickest(trains, "A", "B", "07:01") == "no way"
  expect quickest(trains, "Hub", "B", "07:13") == "07:30 by Y1"
}

test "a later train is taken if it gets there first" {
  trains = [
    running("X1", "A 07:00, B 07:10, C 07:30"),
    running("X2", "A 07:08, (B) 07:14, C 07:20"),
  ]
  expect quickest(trains, "A", "C", "07:00") == "07:20 by X2"
  expect quickest(trains, "A", "B", "07:01") == "no way"
}

test "a through train is preferred to a change that's no quicker" {
  trains = [
    running("X1", "A 07:00, Hub 07:10"),
    running("Y1", "Hub 07:15, B 07:30"),
    running("Z1", "A 07:05, B 07:30"),
  ]

  expect quickest(trains, "A", "B", "07:00") == "07:30 by Z1"
}

test "a journey may begin or end with a walk" {
  trains = [running("X1", "A 07:00, East 07:10, B 07:20")]
  expect quickest(trains, "A", "West", "07:00") == "07:16 by X1"
  expect quickest(trains, "West", "B", "07:04") == "07:20 by X1"
  expect quickest(trains, "West", "B", "07:05") == "no way"
}

test "a late journey takes tonight's trains, and not tomorrow's" {
  trains = [running("X0", "A 05:30, B 05:40"), running("X1", "A 24:20, B 24:30")]
  expect quickest(trains, "A", "B", "23:50") == "24:30 by X1"
  expect quickest(trains, "A", "B", "24:21") == "no way"
}

test "the search agrees with trying every trip" (runs: List<Run>) {
  trains = generated(runs)
  for from in stations {
    ways = earliest_arrivals(trains, railway, Start { station: from, time: 1435 })
    for to in stations {
      expect ways.get(to)?.time == plain_arrival(trains, from, to, 1435)
    }
  }
}
