// What passengers are told when a through train is split in two, or two trains are joined.
import test_tabs { BrowserTab }
import ./pages { notice, open_with, rows }
import ./pointing { pick }
import ./railways { small_railway, train }

with test_tabs

const through = train("B1", "Blue", "Oak 07:00, Hub 07:10/07:15, Bay 07:25")

const halves =
  train("201", "Blue", "Oak 07:00, Hub 07:10") + train("202", "Blue", "Hub 07:15, Bay 07:25")

// Red reaches Hub at 07:10 in both timetables.
fn with_blue(before: Str, after: Str) -> BrowserTab {
  var work = small_railway("R1 07:00", "101 07:00")
  work.sources.lines =
    "line,station,km\nRed,Ash,0\nRed,Hub,10\nBlue,Oak,0\nBlue,Hub,10\nBlue,Bay,20"
  work.sources.before.add(before)
  work.sources.after.add(after)
  open_with(work)
}

fn every_notice(tab: BrowserTab) -> List<Text> {
  ["Ash", "Hub", "Oak", "Bay"].flat_map(
    station => notice(tab, station).map(it => "{station}: {it}")
  )
}

test "a split is only told before it, and Transfers still goes by the train" {
  tab = with_blue(through, halves)
  expect every_notice(tab) == ["Oak: The 07:00 to Bay no longer calls at Bay."]
  tab.click("Transfers 1 broken")
  expect rows(tab, "Transfers").count(it => it.contains("07:10 from Ash | 07:15 to Bay")) == 2
}

test "passengers of joined trains aren't told that they miss their own" {
  expect every_notice(with_blue(halves, through)) == ["Oak: The 07:00 to Hub also calls at Bay."]
}

test "a second half that's slower is told as the same train, and can still be missed" {
  tab = with_blue(through, halves.replace("07:25", "07:27"))
  expect every_notice(tab).filter(it => not it.starts_with("Oak"))
    == ["Hub: The 07:15 to Bay gets to Bay at 07:27."]
  pick(tab, "101")
  for _ in 0..3 { tab.click("A minute later") }
  expect every_notice(tab).has(
    "Ash: The 07:03 to Hub doesn't connect with the 07:15 to Bay at Hub. There is no later train that way."
  )
}
