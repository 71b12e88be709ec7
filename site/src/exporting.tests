import json
import test_tabs { css, open_tab }
import ./pages { agreement, download, notice, open_with, rows }
import ./railways { small, small_railway, to_bay }
import ./rules/export { Kind }
import ./rules/flags { Limits }
import ./rules/work { Work }

with test_tabs

test "a flagged plan is only exported as a draft, once its flags have been seen" {
  tab = open_with(small)
  tab.click("Export")
  expect tab.has_text(
    css("dialog li"),
    "Protected connection broken: Hub. 00:05⁺¹ from Ash → 00:08⁺¹ to Bay",
  )
  expect Kind.all.all(kind => tab.is_disabled(kind.label))
  tab.click(agreement)
  tab.click("Notices as text")
  expect tab.downloads().map(it => copy it.name) == ["draft-notices.txt"]
  expect tab.downloads()[0].text().starts_with("Draft timetable change\nWeekdays\n\nAsh\n")
  tab.click("Back to the plan")
  tab.click("Export")
  expect tab.is_disabled("Timetable")
}

test "a flag that another tab raises has to be seen too" {
  tab = open_with(small)
  tab.click("Export")
  tab.click(agreement)
  tab.store(:local, "work", json.encode(Work {
    ..small,
    limits: Limits { ..small.limits, spacing: 28 },
  }))

  expect tab.is_visible("This plan has 3 flags") and not tab.is_checked(agreement)
  expect tab.is_disabled("Timetable")
}

test "the exported timetable has the planner's choices, with the night's trains at the end" {
  tab = open_with(small)
  tab.click("Move 203 by +1 min")
  for key in ["n", "r", "n", "r", "n", "r"] { tab.press(key) }
  file = download(tab, :timetable)
  expect file.name == "timetable.csv"
  departures = file.text()
    .replace("\"", "")
    .lines()
    .filter(it => it.contains("Ash") or it.contains("Blue,Hub"))
  expect departures == [
    "101,Red,Ash,07:00,07:00",
    "201,Blue,Hub,07:15,07:15",
    "102,Red,Ash,07:30,07:30",
    "B2,Blue,Hub,08:30,08:30",
    "103,Red,Ash,23:55,23:55",
    "203,Blue,Hub,24:09,24:09",
  ]
}

test "the example's remedies clear all its flags" {
  set_time_limit(120s)
  tab = open_tab("/")
  for _ in 0..3 {
    tab.click(css(".flags li:first-child .remedy"))
    tab.click("Close")
  }

  file = download(tab, :posters)
  expect file.name == "notices.html" and file.text().contains("<h1>Kingsport</h1>")
}

// The old wait was too long for a connection, so only its protection gets this one listed.
test "an exported notice says all that the one on the page does" {
  work = small_railway("R1 07:00, B1 07:30", "101 07:00, 201 07:13")
  tab = open_with(Work { ..work, limits: Limits { protected: [to_bay("old R1", "old B1")] } })
  shown = notice(tab, "Hub")
  expect shown.has(
    "The 07:10 from Ash doesn't connect with the 07:13 to Bay at Hub. There is no later train that way."
  )

  exported = download(tab, :text, agrees_to_flags: true).text()
  expect shown.filter(it => not exported.contains("- {it}\n")) == []
}

test "the list of pairs has the cells that Trains shows" {
  set_time_limit(120s)
  tab = open_with(small_railway("R1 07:00, B1 08:00, 201 09:00", "101 07:02, 201 10:00"))
  for (name, button) in [
    ("07:02 Ash to Hub", "A minute later"),
    ("09:00 Hub to Bay", "Restore old"),
    ("10:00 Hub to Bay", "Leave it out"),
  ] {
    tab.click(name)
    tab.click(button)
  }

  expect rows(tab, "Trains") == [
    "07:03 Ash to Hub | Red | R1 | 101 | 3 min later | Nudged",
    "08:00 Hub to Bay | Blue | B1 | — | Withdrawn | To review",
    "09:00 Hub to Bay | Blue | 201 | 201R | Same stops and times | Restored",
    "10:00 Hub to Bay | Blue | — | 201 | Doesn't run | Left out",
  ]

  expect download(tab, :pairs).text().lines() == [
    "old number,new number,line,train,change,decision",
    "R1,101,Red,07:03 Ash to Hub,3 min later,Nudged",
    "B1,,Blue,08:00 Hub to Bay,Withdrawn,To review",
    "201,201R,Blue,09:00 Hub to Bay,Same stops and times,Restored",
    ",201,Blue,10:00 Hub to Bay,Doesn't run,Left out",
  ]
}
