import ./helpers { at, choosing, plan_of, running }
import ./service { restored }

fn fates(plan: Plan) -> List<Text> {
  compare(plan, []).map(it => "{it.link.feeder}>{it.link.onward} {it.fate.name}")
}

fn retimed(feeder: Str, onward: Str) -> Plan {
  later = running("Y2", "Hub 07:45, B 08:00")
  plan_of(
    [running("X1", "A 07:00, Hub 07:10"), running("Y1", "Hub 07:15, B 07:30"), later],
    [running("X8", feeder), running("Y8", onward), later],
  )
}

test "a connection is kept, stretched or broken" {
  expect fates(retimed("A 07:01, Hub 07:11", "Hub 07:15, B 07:30")) == ["X1>Y1 kept"]
  expect fates(retimed("A 06:55, Hub 07:05", "Hub 07:25, B 07:40")) == ["X1>Y1 stretched"]
  expect fates(retimed("A 07:02, Hub 07:12", "Hub 07:15, B 07:30")) == ["X1>Y1 broken"]
}

test "a connection is cut short if it can be made, but not to its old train's last stop" {
  feeder = running("X1", "A 07:00, Hub 07:10")
  (before, now, fate) = each(
    ("Hub 07:15, B 07:20, C 07:25", "Hub 07:15, B 07:20", "cut_short"),
    ("Hub 07:13, B 07:18, C 07:23", "Hub 07:15, B 07:20", "cut_short"),
    ("Hub 07:15, B 07:20, C 07:25", "Hub 07:30, B 07:35", "cut_short"),
    ("Hub 07:15, B 07:20, C 07:25", "Hub 07:13, B 07:18", "broken"),
    ("Hub 07:15, B 07:20, C 07:25", "Hub 07:15, (B) 07:20, C 07:25", "kept"),
    ("B 07:20, C 07:25, D 07:30", "Hub 07:15, B 07:20, C 07:25", "gained"),
  )

  plan = plan_of([feeder, running("Y1", before)], [feeder, running("Y8", now)])
  expect fates(plan) == ["X1>Y1 {fate}"]
}

test "a train that's much later loses one connection and gains the next" {
  expect fates(retimed("A 07:18, Hub 07:28", "Hub 07:15, B 07:30"))
    == ["X1>Y1 broken", "X1>Y2 gained"]
}

test "a broken connection says how short it is, and which train is next" {
  plan = retimed("A 07:03, Hub 07:13", "Hub 07:15, B 07:30")
  broken = compare(plan, [])[0]
  expect (broken.before?.spare(), broken.now?.spare(), broken.fallback)
    == (1, -2, :train(at("07:45")))
  expect fates(choosing(plan, "X1", restored)) == ["X1>Y1 kept"]
}

fn fate_with(old_spare: Int, spare: Int) -> Fate {
  fate_of(
    Timing { arrives: 400, walk: 4, departs: 404 + old_spare },
    Timing { arrives: 400, walk: 4, departs: 404 + spare },
    is_cut_short: false,
  )
}

test fate_with {
  0, 0   => :kept
  0, -1  => :broken
  -1, 0  => :gained
  0, 15  => :kept
  15, 0  => :kept
  15, 16 => :stretched
  16, 15 => :gained
  16, 16 => :kept
}
