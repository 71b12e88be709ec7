import ../rules/flags
import ../rules/offers
import ../rules/service { Change }

test "the example's trains pair up as they were changed" {
  services = example().sources.plan().services
  counts = Change.all.map(change => "{services.count(it => it.change() == change)} {change.name}")
  expect counts == ["209 unchanged", "17 retimed", "1 stops_changed", "2 added", "2 withdrawn"]
  expect services.all(it => it.before?.number != it.after?.number)
}

test "the example's old timetable keeps its limits, and the new one doesn't" {
  work = example()
  plan = work.sources.plan()
  expect flags.raised(plan.old_trains(), plan.network, work.limits) == []
  expect flags.raised(plan.trains(), plan.network, work.limits).size == 3
  offered = offers.among(plan.old_trains(), plan.network)
  expect work.limits.protected.all(it => offered.has(it.link()))
}
