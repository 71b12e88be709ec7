// Decisions that cover several trains of a series.
import test_tabs { BrowserTab, css }
import ./pages {
  download, load_new_timetable, not_last_trains, notice, nudges, open_with, rows, saved_work,
  show_notice, train_names,
}
import ./pointing { drag, middle, path, pick }
import ./railways {
  half_hourly, half_hourly_protected, repeating, small, small_railway, through_the_night, timetable,
  without_blue,
}
import ./rules/service { Choice, accepted, restored }

with test_tabs

const all_red = "06:02 Ash to Hub, every 30 min until 23:02"

// Selects a train that may be off the chart, by its own row.
fn select(tab: BrowserTab, name: Str) {
  tab.click("Group series")
  tab.click(css("td .link", text: name))
  tab.click("Group series")
}

fn scope(tab: BrowserTab) -> List<Text> { tab.texts(css(".scopes [aria-pressed=true]")) }

test "a train is selected alone, and a series' row selects all, which the chart highlights" {
  set_time_limit(120s)
  tab = open_with(half_hourly())
  pick(tab, "103")
  expect tab.texts(css(".scopes button")) == ["This train", "This and later", "All 35"]
  expect scope(tab) == ["This train"] and tab.count(css(".service.selected")) == 1
  tab.click("This and later")
  expect ["102", "103", "104", "203"].map(it => tab.count(css(".selected[data-train='{it}']")))
    == [0, 1, 1, 0]
  pick(tab, "104")
  expect scope(tab) == ["This train"]
  tab.click(all_red)
  expect scope(tab) == ["All 35"] and tab.texts(css(".inspector h2")) == ["06:02 Ash to Hub"]
  expect tab.count(css(".selected[data-train^='1']")) == tab.count(css("[data-train^='1']"))
}

test "a train that stands alone has no others to cover" {
  tab = open_with(small)
  pick(tab, "101")
  expect tab.count(css(".scopes")) == 0
}

test "keys and buttons decide for them all, nudges included, as one step for Undo" {
  set_time_limit(120s)
  var work = half_hourly()
  work.choices["old R07"] = Choice { version: :after, nudge: 5 }
  tab = open_with(work)
  tab.click(all_red)
  tab.press("r")
  expect saved_work(tab).choices.values() == List.filled(35, restored)
  tab.press("]")
  expect nudges(tab).values() == List.filled(35, 1)
    and tab.is_visible("1 min later than their old times")
  tab.click("Accept new")
  expect saved_work(tab).choices.values() == List.filled(35, accepted)
  for _ in 0..3 { tab.click("Undo") }
  expect saved_work(tab) == work and tab.is_disabled("Undo")
}

test "the later trains are nudged, and then all of them from where they stand" {
  set_time_limit(120s)
  tab = open_with(half_hourly_protected())
  select(tab, "12:02 Ash to Hub")
  tab.click("This and later")
  tab.click("A minute earlier")
  expect nudges(tab).values() == List.filled(23, -1)
    and tab.texts(css(".export .count")) == ["12 flags"]
  expect rows(tab, "Trains") == ["{all_red} 35 trains | Red | Mixed | Mixed | Mixed | Mixed"]
  tab.click("Transfers 12 broken")
  expect tab.texts(css("td .badge")) == ["Broken (12 of 35)"]
  show_notice(tab, "Ash")
  every_half_hour = "The same applies every 30 minutes, up to and including the"
  expect tab.texts(css(".topic-later li")) == [
    "The 06:00 to Hub now leaves at 06:02. {every_half_hour} 11:30.",
    "The 12:00 to Hub now leaves at 12:01. {every_half_hour} 23:00.",
  ]

  tab.click("All 35")
  expect tab.is_visible("Each from where it stands")
  tab.click("A minute earlier")
  expect tab.count(css(".export .count")) == 0
  expect tab.texts(css(".topic-later li"))
    == ["The 06:00 to Hub now leaves at 06:01. {every_half_hour} 11:30."]
}

test "a load that drops one train leaves the others their nudges, in two series" {
  set_time_limit(120s)
  tab = open_with(half_hourly_protected())
  tab.click(all_red)
  tab.click("A minute earlier")
  red = "{repeating("17", "06:02", "11:32")}, {repeating("18", "12:32", "23:02")}"
  load_new_timetable(tab, timetable("{red}, {repeating("29", "06:15", "23:15")}"))
  expect nudges(tab).values() == List.filled(34, -1) and tab.is_visible("1 flag to look at")
  expect train_names(tab) == [
    "06:02 Ash to Hub, every 30 min until 11:32 12 trains",
    "12:00 Ash to Hub",
    "12:32 Ash to Hub, every 30 min until 23:02 22 trains",
  ]
}

test "none moves if the first would leave before the day starts" {
  set_time_limit(120s)
  tab = open_with(through_the_night())
  select(tab, "04:02 Ash to Hub")
  tab.click("All 3")
  for _ in 0..3 { tab.press("[") }
  expect nudges(tab).values() == [-2, -2, -2] and tab.is_disabled("A minute earlier")
  expect tab.is_visible("−2 min: clear") and not tab.is_visible("−3 min: clear")
}

test "a nudge passes over trains that don't run, even the selected one" {
  set_time_limit(120s)
  tab = open_with(without_blue())
  pick(tab, "B2")
  tab.click("Restore old")
  pick(tab, each("B2", "B1"))
  tab.click("All 3")
  tab.click("A minute later")
  expect saved_work(tab).choices.keys() == ["old B2"]
  expect notice(tab, "Hub", topics: not_last_trains) == [
    "The 07:15 to Bay is withdrawn.",
    "The 08:15 to Bay is withdrawn.",
    "The 07:45 to Bay now leaves at 07:46.",
  ]

  tab.click("Restore old")
  expect saved_work(tab).choices.values() == List.filled(3, restored)
  expect download(tab, :text).text().ends_with("\nNo departures change at any station.\n")
}

const close_together = "B1 07:00, B2 07:05, B3 07:10, B4 07:15 Mill"

test "the colored minutes and a drag move them together" {
  set_time_limit(120s)
  tab = open_with(small_railway(close_together, close_together))
  pick(tab, "B2")
  expect tab.is_visible("−3 min: 1 flag")
  tab.click("All 3")
  expect ["−3 min: clear", "+2 min: clear", "+3 min: 1 flag"].all(it => tab.is_visible(it))
  drag(tab, middle(tab, "B2"), 3)
  expect nudges(tab).values() == [3, 3, 3] and scope(tab) == ["All 3"]
  expect tab.texts(css(".flags p"))
    == ["Trains B3 and B4 are 2 min apart at 07:13. They need 3 min."]
  tab.click("−3 min: clear")
  expect nudges(tab).values() == [-3, -3, -3] and path(tab, "B4") == "435,150 440,180"
  for _ in 0..2 { tab.click("Undo") }
  expect nudges(tab).values() == [] and tab.is_disabled("Undo")
}

test "any highlighted train drags them all as far as the first can go, and another goes alone" {
  set_time_limit(120s)
  var work = small_railway(close_together, close_together)
  work.choices["old B3"] = Choice { version: :after, nudge: 28 }
  tab = open_with(work)
  pick(tab, "B2")
  tab.click("All 3")
  drag(tab, middle(tab, "B1"), 4)
  expect nudges(tab).values() == [30, 2, 2]
    and tab.texts(css(".inspector h2")) == ["07:07 Hub to Bay"]
  drag(tab, middle(tab, "B4"), 5)
  expect nudges(tab).values() == [30, 2, 2, 5]
    and tab.texts(css(".inspector h2")) == ["07:20 Hub to Mill"]
}

test "two tabs build on each other's nudges of a series" {
  set_time_limit(120s)
  first = open_with(through_the_night())
  second = test_tabs.open_tab("/")
  first.click("03:02 Ash to Hub, every 60 min until 05:02")
  select(second, "04:02 Ash to Hub")
  second.click("This and later")
  first.click("A minute later")
  second.click("A minute later")
  first.click("A minute later")
  expect nudges(second).values() == [2, 3, 3]
}

test "a series' row is selected from any cell, and its buttons fit a phone" {
  set_time_limit(120s)
  tab = open_with(half_hourly_protected())
  tab.resize(1400, 900)
  cell = tab.bounding_box(css("table[aria-label='Trains'] td:nth-child(5)"))
  tab.point_at(css("html"), cell.x + 20.0, cell.y + cell.height / 2.0)
  tab.pointer_down()
  tab.pointer_up()
  expect scope(tab) == ["All 35"]
  tab.resize(390, 800)
  expect not tab.overflows_horizontally(css("html"))
    and not tab.overflows_horizontally(css("aside"))
}
