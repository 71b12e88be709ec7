import test_tabs { css }
import ./pages { notice, open_with, rows, show_notice }
import ./railways { small, small_railway }
import ./rules/helpers { at }
import ./rules/journeys { Journey }
import ./rules/sources { Sources }
import ./rules/work { Work }

with test_tabs

test "the trains that have changed are listed with their partners" {
  tab = open_with(small)
  expect rows(tab, "Trains") == [
    "07:03 Ash to Hub | Red | R1 | 101 | 3 min later | To review",
    "07:45 Hub to Bay | Blue | — | 204 | Added | To review",
    "08:30 Hub to Bay | Blue | B2 | — | Withdrawn | To review",
    "00:08⁺¹ Hub to Bay | Blue | B3 | 203 | 2 min earlier | To review",
  ]

  tab.click("Show unchanged trains")
  expect rows(tab, "Trains")[1]
    == "07:15 Hub to Bay | Blue | B1 | 201 | Same stops and times | No change"
}

test "half-hourly trains that all move 15 minutes later are later, in any order of the files" {
  set_time_limit(120s)
  before = each("B1 07:00, B2 07:30, B3 08:00", "B1 08:00, B2 07:30, B3 07:00")
  after = each("201 07:15, 202 07:45, 203 08:15", "201 07:45, 202 08:15, 203 07:15")
  tab = open_with(small_railway(before, after))
  tab.click("Group series")
  expect rows(tab, "Trains").map(it => it.contains("| 15 min later |")) == [true, true, true]
}

test "accepting the rest leaves earlier decisions, and flags, as they are" {
  tab = open_with(small)
  tab.click("07:03 Ash to Hub")
  tab.click("Restore old")
  tab.click("Accept the rest")
  expect tab.texts(css("td .badge")) == ["Restored", "Accepted", "Accepted", "Accepted"]
  expect tab.is_disabled("Accept the rest")
  tab.click("Close")
  expect tab.is_visible("1 flag to look at")
}

test "transfers that break or are gained are listed" {
  tab = open_with(small)
  tab.click("Transfers 2 broken")
  expect rows(tab, "Transfers") == [
    "Hub | 07:13 from Ash | 07:15 to Bay | 4 min | 1 min to spare | 2 min short. Next train 07:45 | Broken | ",
    "Hub | 07:40 from Ash | 07:45 to Bay | 4 min | — | 1 min to spare | New | ",
    "Hub | 00:05⁺¹ from Ash | 00:08⁺¹ to Bay | 4 min | 1 min to spare | 1 min short. No later train | Broken | ",
  ]

  tab.click("07:13 from Ash")
  tab.click("Restore old")
  expect tab.is_visible("Transfers 1 broken") and rows(tab, "Transfers").size == 2
  tab.click("Show all that are kept")
  expect rows(tab, "Transfers")[0].ends_with("1 min to spare | 1 min to spare | Kept | ")
}

test "a longer wait is listed, but isn't on the feeder's notices" {
  tab = open_with(small_railway("R1 07:00, B1 07:15", "101 07:00, 201 07:30"))
  tab.click("Transfers")
  expect rows(tab, "Transfers") == [
    "Hub | 07:10 from Ash | 07:30 to Bay | 4 min | 1 min to spare | 16 min to spare | Longer wait | ",
  ]

  show_notice(tab, "Ash")
  expect tab.is_visible("No departures change at this station.")
}

test "a timetable that only renumbers its trains has nothing to review" {
  renumbered = small.sources.before.replace("\nR", "\n1").replace("\nB", "\n2")
  tab = open_with(Work { ..small, sources: Sources { ..small.sources, after: renumbered } })
  expect tab.is_visible("No train has changed, apart from its number.")
  expect tab.is_visible("Nothing is flagged")
}

test "earliest arrivals are compared, and follow the planner's choices" {
  tab = open_with(small)
  tab.click("Journeys 2 worse")
  expect rows(tab, "Journeys") == [
    "Ash to Bay | 06:55 | 07:26 | 07:53 | 27 min later | 07:03 Ash 07:45 Hub | ",
    "Hub to Mill | 00:09⁺¹ | 00:15⁺¹ | None | No longer possible | — | ",
  ]

  tab.click("07:03 Ash")
  tab.click("Restore old")
  expect rows(tab, "Journeys")[0]
    == "Ash to Bay | 06:55 | 07:26 | 07:26 | Same | 07:00 Ash 07:15 Hub | "
}

test "a journey may be a whole hour later, or newly possible" {
  journeys = ["Hub", "Ash"].map(from => Journey { from, to: "Bay", time: at("07:00") })
  tab = open_with(Work { ..small_railway("B1 07:15", "101 07:00, 201 08:15"), journeys })
  tab.click("Journeys 1 worse")
  expect rows(tab, "Journeys") == [
    "Hub to Bay | 07:00 | 07:25 | 08:25 | 1 h later | 08:15 Hub | ",
    "Ash to Bay | 07:00 | None | 08:25 | Now possible | 07:00 Ash 08:15 Hub | ",
  ]
}

test "a journey is added once it makes sense, and only once" {
  tab = open_with(Work { ..small, journeys: [] })
  tab.click("Journeys")
  tab.type("From", "Ash")
  tab.click("Add journey")
  expect tab.is_visible("Choose two different stations.")
  tab.type("To", "Bay")
  tab.type("Ready at", "7.20")
  tab.click("Add journey")
  expect tab.is_visible("Write the time as 07:30.")
  tab.type("Ready at", "7:20")
  tab.double_click("Add journey")
  expect rows(tab, "Journeys")
    == ["Ash to Bay | 07:20 | 08:41 | 07:53 | 48 min earlier | 07:30 Ash 07:45 Hub | "]
  tab.click("Remove Ash to Bay at 07:20")
  expect tab.is_visible("Add a journey to compare its earliest arrivals.")
}

test "the last trains home are compared from any station" {
  tab = open_with(small)
  tab.click("Last trains 2 worse")
  expect rows(tab, "Last trains") == [
    "Ash | None | None | No way in either | — | None",
    "Mill | 00:10⁺¹ | 00:08⁺¹ | 2 min earlier | 00:08⁺¹ Hub | 00:13⁺¹",
    "Bay | 00:10⁺¹ | 00:08⁺¹ | 2 min earlier | 00:08⁺¹ Hub | 00:19⁺¹",
  ]

  tab.type("Last trains home from", "Ash")
  expect rows(tab, "Last trains")[..2] == [
    "Hub | 23:55 | 23:55 | Same | 23:55 Ash | 00:05⁺¹",
    "Mill | 23:55 | 07:30 | 16 h 25 min earlier | 07:30 Ash 00:08⁺¹ Hub | 00:13⁺¹",
  ]
}

test "a station's notice follows the plan, and is a draft while there's a flag" {
  tab = open_with(small)
  expect notice(tab, "Mill") == [
    "The 00:16⁺¹ to Bay now leaves at 00:14⁺¹.",
    "For Bay, leave by 00:14⁺¹ instead of 00:16⁺¹.",
    "The 08:36 to Bay is withdrawn.",
  ]

  expect tab.is_visible("Draft")
  tab.click("Show 203")
  tab.click("Restore old")
  expect tab.texts(css(".poster li")) == ["The 08:36 to Bay is withdrawn."]
    and not tab.is_visible("Draft")
  tab.type("Notice for", "Bay")
  expect tab.is_visible("No departures change at this station.")
}
