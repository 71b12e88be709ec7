import test_tabs { css, open_tab }
import ./pages { open_with, rows }
import ./pointing { path, pick }
import ./railways { small }
import ./rules/service { Choice }

with test_tabs

test "a train that's clicked shows its partner, and how it has changed" {
  tab = open_with(small)
  pick(tab, "101")
  expect tab.texts(css(".inspector h2")) == ["07:03 Ash to Hub"]
  expect tab.is_visible("R1 → 101") and tab.has_text(css(".proposal"), "3 min later")
  expect rows(tab, "Times") == ["Ash | 07:00 | 07:03", "Hub | 07:10 | 07:13"]
  tab.click("Close")
  expect tab.count(css(".inspector")) == 0
}

test "a train is restored, nudged and accepted" {
  tab = open_with(small)
  pick(tab, "101")
  expect tab.texts(css(".inspector .badge")) == ["To review"]
  tab.click("Restore old")
  expect path(tab, "101") == "420,56 430,116"
    and path(tab, "101", kind: "former") == "423,56 433,116"
  expect tab.texts(css(".inspector .badge")) == ["Restored"]
  tab.click("A minute earlier")
  tab.click("A minute earlier")
  expect rows(tab, "Times") == ["Ash | 07:00 | 06:58", "Hub | 07:10 | 07:08"]
  expect tab.is_visible("2 min earlier than its old times")
  tab.click("Accept new")
  expect path(tab, "101") == "423,56 433,116"
    and tab.texts(css(".inspector .badge")) == ["Accepted"]
}

test "a withdrawn train can be brought back, and an added one left out" {
  tab = open_with(small)
  pick(tab, "204")
  tab.click("Leave it out")
  expect tab.texts(css(".inspector .badge")) == ["Left out"]
  expect tab.count(css("[data-train='204'] .running")) == 0
    and tab.is_visible("This train doesn't run.")
  tab.click("Next to review")
  expect rows(tab, "Times") == ["Hub | 08:30 | —", "Mill | 08:35–08:36 | —", "Bay | 08:41 | —"]
  tab.click("Restore old")
  expect path(tab, "B2") == "510,150 515,180 516,180 521,210"
}

test "the next train to review is brought onto the chart, and the first follows the last" {
  tab = open_with(small)
  pick(tab, "B2")
  tab.click("Next to review")
  expect tab.texts(css(".inspector h2")) == ["00:08⁺¹ Hub to Bay"]
  expect path(tab, "203") == "1448,150 1453,180 1454,180 1459,210"
  tab.click("Next to review")
  expect tab.texts(css(".inspector h2")) == ["07:03 Ash to Hub"]
}

test "a train can be nudged by half an hour at most" {
  var work = small
  work.choices["old R2"] = Choice { version: :after, nudge: 29 }
  tab = open_with(work)
  pick(tab, "102")
  tab.click("A minute later")
  expect tab.is_disabled("A minute later") and path(tab, "102") == "480,56 490,116"
}

test "choices are undone, redone and kept after a reload" {
  tab = open_with(small)
  expect tab.is_disabled("Undo")
  pick(tab, "101")
  tab.click("Restore old")
  tab.click("Restore old")
  tab.click("Undo")
  expect path(tab, "101") == "423,56 433,116" and tab.is_disabled("Undo")
  tab.click("Redo")
  tab.reload()
  expect path(tab, "101") == "420,56 430,116"
}

test "two tabs build on each other's choices, and neither can undo the other's" {
  set_time_limit(120s)
  first = open_with(small)
  second = open_tab("/")
  pick(first, "101")
  pick(second, "102")
  first.click("Restore old")
  second.click("A minute later")
  for tab in [first, second] {
    expect path(tab, "101") == "420,56 430,116" and path(tab, "102") == "451,56 461,116"
  }

  expect first.is_disabled("Undo")
}
