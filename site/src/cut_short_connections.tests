// A connection whose train no longer gets to its destination.
import test_tabs { BrowserTab, css }
import ./pages { download, open_with, rows }
import ./pointing { pick }
import ./railways { small, small_railway }

with test_tabs

const to_mill = "Hub | 23:10 from Ash | 23:15 to Mill | 4 min | 1 min to spare | 1 min to spare"

// The last train to Bay now ends at Mill.
fn protecting_the_last_train() -> BrowserTab {
  tab = open_with(small_railway("R1 23:00, B1 23:15", "101 23:00, 201 23:15 Mill"))
  tab.click("Transfers")
  expect rows(tab, "Transfers") == ["{to_mill} | Cut short | "]
  expect tab.is_visible("Nothing is flagged")
  tab.click("Protect 23:10 from Ash → 23:15 to Mill")
  tab
}

test "a protected train that's cut short is flagged until it's restored" {
  set_time_limit(120s)
  tab = protecting_the_last_train()
  expect rows(tab, "Transfers") == ["{to_mill} | Cut short | "]
  expect tab.texts(css(".flags p")) == ["23:10 from Ash → 23:15 to Mill no longer calls at Bay."]
  expect tab.count(css(".marks .alarm")) == 1 and tab.count(css(".marks .shield")) == 0
  expect download(tab, :timetable, agrees_to_flags: true).name == "draft-timetable.csv"
  tab.click("Restore 201")
  tab.click("Close")
  expect tab.is_visible("Nothing is flagged")
}

test "a connection can be protected as far as its train now goes" {
  set_time_limit(120s)
  tab = protecting_the_last_train()
  tab.click("Protect as far as Mill")
  expect rows(tab, "Transfers") == ["{to_mill} | Kept | "]
  expect tab.count(css("td .protect[aria-pressed=true]")) == 1
  expect tab.is_visible("Nothing is flagged")
  tab.click("Undo")
  expect tab.is_visible("1 flag to look at")
}

test "one flag says that a connection is both cut short and short of time" {
  set_time_limit(120s)
  tab = protecting_the_last_train()
  pick(tab, "101")
  expect tab.texts(css(".connections small")) == ["Hub · 1 min to spare · Cut short"]
  for _ in 0..2 { tab.click("A minute later") }
  tab.click("Close")
  expect tab.texts(css(".flags p")) == [
    "23:12 from Ash → 23:15 to Mill is 1 min short of the 4 min transfer and no longer calls at Bay.",
  ]

  tab.click("Protect as far as Mill")
  expect tab.texts(css(".flags p"))
    == ["23:12 from Ash → 23:15 to Mill is 1 min short of the 4 min transfer."]
  expect not tab.is_visible("Protect as far as Mill")
}

test "every colored minute is flagged until the connection is protected as far as it goes" {
  set_time_limit(120s)
  tab = open_with(small_railway("R1 07:00, B1 07:15", "101 07:00, 201 07:15 Mill"))
  pick(tab, "201")
  tab.click("Protect 07:10 from Ash → 07:15 to Mill")
  expect tab.count(css(".minutes button")) == 21 and tab.count(css(".minutes .flagged")) == 21
  tab.click("Protect as far as Mill")
  expect tab.count(css(".minutes .flagged")) == 9 and tab.is_visible("−1 min: clear")
  for minutes in 2..=10 { expect tab.is_visible("−{minutes} min: 1 flag") }
}
