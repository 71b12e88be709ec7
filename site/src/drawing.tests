// Reads the chart's labels and signs back, and compares them with places worked out by hand.
import test_tabs { css }
import ./pages { open_with }
import ./pointing { path, pick }
import ./railways { small }

with test_tabs

test "the hours are labeled where they fall" {
  tab = open_with(small)
  expect tab.texts(css(".time.hour")) == ["07:00", "08:00", "09:00"]
  expect tab.attribute(css(".time", text: "08:00"), "x") == "{50.0}%"
}

test "stations are spaced by distance, with room for their names" {
  var work = small
  work.sources.lines = small.sources.lines.replace("Mill,5", "Mill,2")
  tab = open_with(work)
  expect path(tab, "201") == "435,150 440,163 441,163 446,215"
  expect tab.attribute(css(".stations text", text: "Mill"), "y") == "167"
}

test "the selected train is labeled with its departures" {
  tab = open_with(small)
  tab.click("Show unchanged trains")
  tab.click("07:15 Hub to Bay")
  expect tab.texts(css(".stop-times text")) == ["07:15", "07:21", "07:26"]
  pick(tab, "204")
  expect tab.texts(css(".stop-times text")) == ["07:45", "07:53"]
}

test "trains that are too close are marked in the middle of that stretch" {
  var work = small
  work.limits.spacing = 28
  tab = open_with(work)

  // Train 101 is halfway from Ash to Hub at 07:08, which is 18 of the chart's 140 minutes in.
  expect tab.attribute(css(".marks .alarm[y='86']"), "x") == "{1800.0 / 140.0}%"
}

test "the whole day shows each change, and the flag after midnight at its far end" {
  tab = open_with(small)
  expect tab.count(css(".day line")) == 4

  // The strip has the 1,101 minutes from 06:30, and the flag is at five past midnight.
  expect tab.attribute(css(".day circle"), "cx") == "{105_500.0 / 1101.0}%"
}

test "a long name isn't cut off at the chart's edge" {
  var work = small
  work.sources.lines = "{small.sources.lines}\nBlue,Bay International Ferry Terminal,20"
  tab = open_with(work)
  name = css(".stations text", text: "Bay International Ferry T…")
  expect tab.bounding_box(name).x >= tab.bounding_box(css(".stations")).x
}
