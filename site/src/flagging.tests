import test_tabs { css }
import ./pages { open_with, rows }
import ./pointing { pick }
import ./railways { small, small_railway, to_bay, train }
import ./rules/flags { Limits }
import ./rules/helpers { at }
import ./rules/journeys { Journey }
import ./rules/work { Work }

with test_tabs

test "a broken protected connection is flagged until it's mended" {
  tab = open_with(small)
  expect tab.texts(css(".flags strong")) == ["Protected connection broken: Hub"]
  expect tab.texts(css(".flags p"))
    == ["00:05⁺¹ from Ash → 00:08⁺¹ to Bay is 1 min short of the 4 min transfer."]
  expect not tab.is_visible("Stop protecting")
  tab.click("Show 203")
  expect tab.texts(css(".connections b")) == ["1 min short. No later train"]
  expect tab.count(css(".marks .alarm")) == 1
  tab.click("A minute later")
  expect tab.texts(css(".connections b")) == ["0 min to spare"]
  expect tab.count(css(".marks .alarm")) == 0 and tab.count(css(".marks .shield")) == 1
  tab.click("Close")
  expect tab.is_visible("Every protected connection holds, and no two trains are too close.")
}

test "a connection that isn't protected is shown as broken, and is flagged once it's protected" {
  tab = open_with(small)
  pick(tab, "101")
  expect tab.texts(css(".connections b")) == ["2 min short. Next train 07:45"]
  expect tab.count(css(".flags li")) == 0
  tab.click("Protect 07:13 from Ash → 07:15 to Bay")
  expect tab.count(css(".flags li")) == 1
  tab.click("Protect 07:13 from Ash → 07:15 to Bay")
  expect tab.count(css(".flags li")) == 0
}

test "a transfer is drawn from the arrival to the departure" {
  tab = open_with(small)
  tab.click("Zoom in")
  tab.click("Earlier")
  expect tab.texts(css(".hours")) == ["06:50 to 08:00"]
  ends = ["x1", "y1", "x2", "y2"].map(name => tab.attribute(css(".broken line"), name) else "")
  expect ends == ["{2300.0 / 70.0}%", "116", "{2500.0 / 70.0}%", "150"]
}

test "a choice that breaks a protected connection is flagged as it's made" {
  tab = open_with(small)
  pick(tab, "102")
  tab.click("Protect 07:40 from Ash → 07:45 to Bay")
  tab.click("A minute later")
  expect tab.count(css(".toast")) == 0
  tab.click("A minute later")
  expect tab.has_text(css(".toast"), "Flagged. Protected connection broken: Hub")
  tab.click("A minute later")
  expect tab.count(css(".toast")) == 1
}

test "a nudge into the train ahead is flagged, by the spacing that's set" {
  tab = open_with(small)
  tab.type("Minimum spacing between trains", "27 min")
  expect tab.texts(css(".flags strong")) == ["Protected connection broken: Hub"]
  pick(tab, "102")
  tab.click("A minute earlier")
  expect tab.texts(css(".flags strong")) == ["Too close: Ash to Hub"]
  expect tab.texts(css(".flags p"))
    == ["Trains 101 and 102 are 26 min apart at 07:03. They need 27 min."]
}

test "a protected connection whose train is in neither timetable is flagged until it's let go" {
  tab = open_with(Work { ..small, limits: Limits { protected: [to_bay("old R1", "old B9")] } })
  expect tab.texts(css(".flags p"))
    == ["07:13 from Ash → Unknown train (old B9) can no longer be made."]
  tab.click("Stop protecting")
  expect tab.is_visible("No connection is protected yet, and no two trains are too close.")
}

test "a flag's remedy clears it" {
  tab = open_with(small)
  tab.click("Move 203 by +1 min")
  expect tab.texts(css(".inspector h2")) == ["00:09⁺¹ Hub to Bay"]
    and tab.count(css(".flags li")) == 0
}

test "the row of minutes says what each nudge would do, and makes it" {
  tab = open_with(small)
  pick(tab, "101")
  expect tab.count(css(".minutes .lossy")) == 12 and tab.count(css(".minutes .flagged")) == 0
  expect tab.is_visible("−1 min: loses 1 connection")
  tab.click("Protect 07:13 from Ash → 07:15 to Bay")
  expect tab.count(css(".minutes .flagged")) == 12
  tab.click("−2 min: clear")
  expect tab.texts(css(".inspector h2")) == ["07:01 Ash to Hub"]
    and tab.count(css(".flags li")) == 0
}

test "a spacing flag gives the time at which the trains are closer, and its sign stays midway" {
  (leaves, arrives, said) = each(
    ("07:10", "07:21", "are 1 min apart at 07:20"),
    ("07:01", "07:30", "are 1 min apart at 07:00"),
    ("07:02", "07:22", "are 2 min apart at 07:00"),
    ("07:10", "07:15", "pass each other on one track at 07:00"),
  )

  var work = small_railway("R1 06:00, R2 10:00", "101 06:00, 102 10:00")
  work.sources.after.add(train("201", "Blue", "Hub 07:00, Mill 07:20"))
  work.sources.after.add(train("202", "Blue", "Hub {leaves}, Mill {arrives}"))
  tab = open_with(work)
  expect tab.texts(css(".flags p")) == ["Trains 201 and 202 {said}. They need 3 min."]

  // Train 201 is halfway to Mill at 07:10, which is 20 of the chart's 140 minutes in.
  expect tab.attribute(css(".marks .alarm"), "x") == "{2000.0 / 140.0}%"
}

test "a remedy may accept a train, and is undone and redone from the keyboard" {
  set_time_limit(120s)
  tab = open_with(small_railway("R1 07:00, B1 07:12", "101 07:00, 201 07:15"))
  pick(tab, "201")
  tab.click("Protect 07:10 from Ash → 07:15 to Bay")
  tab.click("Restore old")
  flag = "07:10 from Ash → 07:12 to Bay is 2 min short of the 4 min transfer."
  expect tab.texts(css(".flags p")) == [flag] and tab.texts(css(".remedy")) == ["Accept 201"]
  tab.click("Accept 201")
  expect tab.texts(css(".flags p")) == []
  tab.press("ctrl+z")
  expect tab.texts(css(".flags p")) == [flag]
  tab.press("ctrl+shift+z")
  expect tab.texts(css(".flags p")) == []
}

test "a walk between two stations is flagged by both names, and is a journey by itself" {
  set_time_limit(120s)
  var work = small_railway("R1 07:00", "101 07:00")
  work.sources.lines = "line,station,km\nRed,Ash,0\nRed,Hub,10\nBlue,Quay,0\nBlue,Bay,10"
  work.sources.interchanges = "from,to,minutes\nHub,Quay,6"
  work.sources.before.add(train("B1", "Blue", "Quay 07:16, Bay 07:26"))
  work.sources.after.add(train("201", "Blue", "Quay 07:15, Bay 07:25"))
  work.journeys = [Journey { from: "Hub", to: "Quay", time: at("07:00") }]
  tab = open_with(work)
  tab.click("Transfers 1 broken")
  tab.click("Protect 07:10 from Ash → 07:15 to Bay")
  expect tab.texts(css(".flags strong")) == ["Protected connection broken: Hub to Quay"]
  expect tab.texts(css(".flags p"))
    == ["07:10 from Ash → 07:15 to Bay is 1 min short of the 6 min transfer."]
  expect tab.texts(css(".remedy")) == ["Restore 201"]
  tab.click("Journeys")
  expect rows(tab, "Journeys") == ["Hub to Quay | 07:00 | 07:06 | 07:06 | Same | On foot | "]
}
