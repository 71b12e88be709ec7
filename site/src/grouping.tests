// The tables, with a row for each series.
import test_tabs { BrowserTab, css }
import ./pages { open_with, rows, saved_work, train_names }
import ./pointing { pick }
import ./railways { half_hourly, small_railway, through_the_night, to_bay }
import ./rules/protection { Protection }

with test_tabs

const all_red = "06:02 Ash to Hub, every 30 min until 23:02 35 trains"

test "a series of trains is one row, until the box is unticked" {
  set_time_limit(120s)
  tab = open_with(half_hourly())
  expect tab.is_checked("Group series") and tab.is_visible("Trains 35 to review")
  expect rows(tab, "Trains") == ["{all_red} | Red | Mixed | Mixed | 2 min later | To review"]
  tab.click("Show unchanged trains")
  expect train_names(tab) == [all_red, "06:15 Hub to Bay, every 30 min until 23:15 35 trains"]
  tab.click("Show unchanged trains")
  tab.click("Group series")
  expect tab.is_visible("1–25 of 35")
  expect rows(tab, "Trains")[1] == "06:32 Ash to Hub | Red | R01 | 101 | 2 min later | To review"
}

test "a series is named by its new times, or else its old, and is shown if one train would be" {
  set_time_limit(120s)
  red = "R1 07:00, R2 07:30, R3 08:00"
  tab = open_with(small_railway("{red}, B1 07:15, B2 07:45, B3 08:15", red))
  withdrawn =
    "07:15 Hub to Bay, every 30 min until 08:15 3 trains | Blue | Mixed | — | Withdrawn | To review"
  expect rows(tab, "Trains") == [withdrawn]
  pick(tab, "R1")
  tab.click("A minute later")
  expect rows(tab, "Trains") == [
    "07:00 Ash to Hub, every 30 min until 08:00 3 trains | Red | Mixed | Mixed | Mixed | Mixed",
    withdrawn,
  ]
}

test "a search finds a series if it would find one of its trains" {
  set_time_limit(120s)
  tab = open_with(half_hourly())
  for (words, is_found) in [
    ("12:02", true), ("12:03", false), ("R12 112", true), ("R12 113", false),
  ] {
    tab.type("Search", words)
    test_tabs.wait(1s)
    expect train_names(tab).has(all_red) == is_found
  }
}

test "series that interleave are found in any order of the files" {
  set_time_limit(120s)
  tab = open_with(
    small_railway(
      each(
        "R1 06:00, R2 06:20, R3 07:00, R4 07:20, R5 08:00, R6 08:20, R7 09:00, R8 11:00",
        "R1 11:00, R2 08:20, R3 09:00, R4 07:20, R5 08:00, R6 06:20, R7 07:00, R8 06:00",
      ),
      each(
        "11 06:01, 12 06:21, 13 07:01, 14 07:21, 15 08:01, 16 08:21, 17 09:01, 18 11:01",
        "11 08:21, 12 07:01, 13 11:01, 14 06:21, 15 09:01, 16 06:01, 17 08:01, 18 07:21",
      ),
    )
  )

  expect train_names(tab) == [
    "06:01 Ash to Hub, every 60 min until 09:01 4 trains",
    "06:21 Ash to Hub, every 60 min until 08:21 3 trains",
    "11:01 Ash to Hub",
  ]
}

test "a series of trains passes midnight, but stays in its day" {
  expect train_names(open_with(through_the_night())) == [
    "03:02 Ash to Hub, every 60 min until 05:02 3 trains",
    "23:02 Ash to Hub, every 60 min until 02:02⁺¹ 4 trains",
  ]
}

const all_feeders = "06:12 from Ash, every 30 min until 23:12"

test "a series of connections is one row, until the box is unticked" {
  set_time_limit(120s)
  tab = open_with(half_hourly())
  tab.click("Transfers 35 broken")

  // The last has no later train.
  expect rows(tab, "Transfers") == [
    "Hub | {all_feeders} 35 connections | 06:15 to Bay | 4 min | 1 min to spare | Mixed | Broken | ",
  ]

  tab.click("Group series")
  expect tab.is_visible("1–25 of 35")
}

const blue = "B1 07:15, B2 07:45, B3 08:15"
const three = "07:12 from Ash, every 30 min until 08:12"

test "cells that differ only in time are the first's, and Result gives the worst" {
  set_time_limit(120s)
  tab = open_with(
    small_railway(
      "R1 07:00, R2 07:30, R3 08:00, {blue}, B4 08:45",
      "11 07:02, 12 07:32, 13 08:02, {blue}, B4 08:45",
    )
  )

  tab.click("Transfers 3 broken")
  row = "Hub | {three} 3 connections | 07:15 to Bay | 4 min | 1 min to spare"
  expect rows(tab, "Transfers") == ["{row} | 1 min short. Next train 07:45 | Broken | "]
  pick(tab, "11")
  tab.click("Restore old")
  expect rows(tab, "Transfers") == ["{row} | Mixed | Broken (2 of 3) | "]
  expect tab.is_visible("Transfers 2 broken")
  tab.click("Show all that are kept")
  for (words, is_found) in [("07:42", true), ("07:10 kept", true), ("07:42 kept", false)] {
    tab.type("Search", words)
    test_tabs.wait(1s)
    expect tab.is_visible(three) == is_found
  }
}

fn protections(tab: BrowserTab) -> List<Protection> { saved_work(tab).limits.protected }

test "a series' shield protects those that aren't, and unprotects them once all are" {
  set_time_limit(120s)
  var work =
    small_railway("R1 07:00, R2 07:30, R3 08:00, {blue}", "11 07:02, 12 07:32, 13 08:02, {blue}")

  to_mill = Protection(to_bay("old R2", "old B2").link(), "Mill")
  work.limits.protected = [to_mill]
  tab = open_with(work)
  tab.click("Transfers 3 broken")
  shield = "Protect {three} → 07:15 to Bay"
  expect tab.attribute(shield, "aria-pressed") == "mixed"
  tab.click(shield)
  all: List<Protection> = [to_mill, to_bay("old R1", "old B1"), to_bay("old R3", "old B3")]
  expect protections(tab) == all and tab.attribute(shield, "aria-pressed") == "true"
  tab.click(shield)
  expect protections(tab) == [] and tab.attribute(shield, "aria-pressed") == "false"
  tab.click("Undo")
  expect protections(tab) == all
  tab.click("Undo")
  expect protections(tab) == [to_mill] and tab.is_disabled("Undo")
}
