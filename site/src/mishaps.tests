import test_tabs { css }
import ./pages { open_with }
import ./pointing { path, pick }
import ./railways { half_hourly_protected, small }
import ./rules/sources { Sources }
import ./rules/work { Work }

with test_tabs

test "saved files that can't be read are pointed out, and kept for mending" {
  tab = open_with(Work { ..small, sources: Sources { ..small.sources, lines: "line,km" } })
  expect tab.is_visible("The saved timetables can't be read. Choose Load timetables to see why.")
  tab.click("Load timetables")
  tab.click("Lines")
  tab.type("Lines as CSV", small.sources.lines)
  tab.click("Load")
  expect tab.is_visible("1 flag to look at")
}

test "a choice still shows when the browser has no room to save it" {
  tab = open_with(small)
  tab.set_storage_full(true)
  pick(tab, "101")
  tab.click("Restore old")
  tab.click("A minute later")
  expect path(tab, "101") == "421,56 431,116"
  expect tab.has_text(css("body"), "saved")
}

test "typing in a field doesn't decide anything" {
  tab = open_with(small)
  pick(tab, "101")
  tab.click("Notices")
  tab.press_in("Notice for", "a")
  tab.click("Journeys 2 worse")
  tab.press_in("Ready at", "r")
  expect tab.is_disabled("Undo")
}

test "clicking and typing at random breaks nothing" {
  set_time_limit(5m)
  tab = open_with(small)
  tab.run_random_steps(120)
}

test "clicking and typing at random among series breaks nothing" {
  set_time_limit(5m)
  tab = open_with(half_hourly_protected())
  tab.run_random_steps(120)
}
