// Flags that share a card.
import test_tabs { BrowserTab, css }
import ./pages { open_with, saved_work }
import ./pointing { pick }
import ./railways { half_hourly, repeating, small_railway, to_bay }
import ./rules/flags { Limits }
import ./rules/work { Work }

with test_tabs

fn counts(tab: BrowserTab) -> List<Text> { tab.texts(css(".flags .count")) }

test "a series' flags share a card, are each listed, and are cleared in one step" {
  set_time_limit(120s)
  tab = open_with(half_hourly())
  tab.click("Transfers 35 broken")
  tab.click(css("td .protect"))
  expect tab.is_visible("35 flags to look at") and counts(tab) == ["35 flags"]
  expect tab.texts(css(".flags p")) == [
    "06:12 from Ash → 06:15 to Bay is 1 min short of the 4 min transfer. The same goes for 34 more, up to the 23:12 from Ash.",
  ]

  tab.click("Export")
  expect tab.count(css("dialog li")) == 35
  tab.click("Back to the plan")
  tab.click("Move 35 Red trains by −1 min")
  expect tab.count(css(".export .count")) == 0
  tab.click("Undo")
  expect tab.texts(css(".export .count")) == ["35 flags"] and counts(tab) == ["35 flags"]
  tab.click("Undo")
  expect saved_work(tab) == half_hourly() and tab.is_disabled("Undo")
}

const red = "R1 07:00, R2 07:30, R3 08:00"

// Both timetables have the trains in `also`.
fn protecting_three(after: Str, also: Str = "B9 12:00") -> BrowserTab {
  protected = [1, 2, 3].map(it => to_bay("old R{it}", "old B{it}"))
  work = small_railway("{red}, B1 07:15, B2 07:45, B3 08:15, {also}", "{after}, {also}")
  open_with(Work { ..work, limits: Limits { protected } })
}

test "a selected train's card has the flags of the trains that are covered" {
  set_time_limit(120s)
  tab = protecting_three(red)
  pick(tab, "B2")
  expect counts(tab) == [] and tab.is_visible("Restore B2")
  tab.click("This and later")
  expect counts(tab) == ["2 flags"]
  tab.click("Restore 2 Blue trains")
  expect saved_work(tab).choices.keys() == ["old B2", "old B3"]
}

test "a card's trains are all restored, or all protected as far as they go" {
  set_time_limit(120s)
  tab = protecting_three("{red}, B1 07:15 Mill, B2 07:45 Mill, B3 08:15 Mill")
  expect counts(tab) == ["3 flags"]
  tab.click(each("Protect as far as Mill", "Restore 3 Blue trains"))
  expect tab.count(css(".export .count")) == 0
  tab.click("Undo")
  expect counts(tab) == ["3 flags"] and tab.is_disabled("Undo")
}

test "a card has no remedy if each would put one of its trains too close to another" {
  set_time_limit(120s)

  // These leave no room for one of the Red trains to go earlier, or one of the Blue to go later.
  in_the_way = "18 07:29, 19 07:25, 191 07:21, 28 07:48 Mill, 29 07:53 Mill, 291 07:57 Mill"
  tab = protecting_three(
    "11 07:02, 12 07:32, 13 08:02, B1 07:15, B2 07:45, B3 08:15",
    also: in_the_way,
  )
  expect counts(tab) == ["3 flags"] and tab.count(css(".remedy")) == 0
}

test "the flags on cards that aren't shown are counted" {
  set_time_limit(120s)
  crowded = repeating("B", "09:00", "09:18", interval: 2)
  tab = open_with(small_railway(crowded, crowded))
  expect tab.count(css(".flags li")) == 8
  expect tab.is_visible("The other 1 move up as these are cleared. Export lists them all.")
}
