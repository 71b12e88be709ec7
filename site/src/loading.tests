import test_tabs { css, open_tab }
import ./pages { drop_file, open_with, rows }
import ./pointing { path }
import ./railways { small, small_railway, timetable }
import ./rules/export { Kind }
import ./rules/sources { Source }
import ./rules/work { Work }
import ./sample/sample

with test_tabs

const another_railway = "These lines share no station with those on the page, so this is another railway. No protected connection, journey or decision carries over."

// Only Hub keeps its name.
fn renamed(file: Str) -> Text {
  file.replace("Ash", "Elm").replace("Mill", "Forge").replace("Bay", "Cove")
}

test "a planner loads her own railway in place of the example" {
  set_time_limit(120s)
  tab = open_tab("/")
  tab.click("Load timetables")
  drop_file(tab, :lines, small.sources.lines)
  expect tab.is_visible("Interchanges, line 2: “Kingsport” isn't on any line.")
    and tab.is_disabled("Load")
  drop_file(tab, :interchanges, small.sources.interchanges)
  drop_file(tab, :before, small.sources.before)
  drop_file(tab, :after, small.sources.after)
  summary = "6 old and 6 new trains, making 5 pairs. {another_railway}"
  expect tab.is_visible("{summary} The example's heading will be cleared.")
  expect tab.count(css("dialog [type=checkbox]")) == 0
  tab.type("Heading for notices", "Saturdays")
  expect tab.is_visible(summary)
  tab.click("Load")
  expect tab.is_visible("Saturdays") and tab.is_visible("Nothing is flagged")
  expect path(tab, "101") == "423,56 433,116"
  tab.click("Undo")
  expect tab.is_visible("3 flags to look at")
}

test "another railway starts with nothing of the example's" {
  set_time_limit(120s)
  tab = open_tab("/")
  tab.click("Load timetables")
  drop_file(tab, :lines, small.sources.lines)
  drop_file(tab, :interchanges, small.sources.interchanges)
  drop_file(tab, :before, timetable("R1 07:00, B1 06:57, B2 07:27"))
  drop_file(tab, :after, timetable("101 07:00, 201 06:57, 205 07:27"))
  tab.click("Load")
  expect tab.is_visible("No connection is protected yet, and no two trains are too close.")
  tab.click("Journeys")
  expect tab.is_visible("Add a journey to compare its earliest arrivals.")
  tab.click("Notices")
  expect not tab.screen().contains("Example railway")
  tab.click("Export")
  for kind in Kind.all { tab.click(kind.label) }
  expect tab.downloads().map(it => copy it.name) == Kind.all.map(it => Text(it.file_name))
  expect not tab.downloads().any(it => it.text().contains("Example railway"))
  tab.click("Back to the plan")
  tab.click("Undo")
  expect tab.is_visible("3 flags to look at") and tab.screen().contains("Example railway")
  expect tab.is_disabled("Undo")
}

test "with one station shared, what doesn't fit stays unless she removes it" {
  set_time_limit(120s)
  tab = open_with(Work { ..small, title: sample.title })
  tab.click("Load timetables")
  drop_file(tab, :lines, renamed(small.sources.lines))
  drop_file(tab, :before, renamed(small.sources.before))
  drop_file(tab, :after, renamed(small.sources.after))
  expect tab.is_visible("6 old and 6 new trains, making 5 pairs.")
  removes = each(false, true)
  if removes {
    tab.click("Remove what doesn't fit these files: 1 protected connection and 2 journeys")
  }

  tab.click("Load")
  expect tab.is_visible(sample.title)
  expect tab.is_visible(if removes { "Nothing is flagged" } else { "1 flag to look at" })
  tab.click(css("[role=tab]", text: "Journeys"))
  expect tab.is_visible("Add a journey to compare its earliest arrivals.") == removes
}

test "a revised timetable keeps the decisions about trains that it leaves alone" {
  set_time_limit(120s)
  tab = open_with(small)
  tab.click("Accept the rest")
  tab.click("Load timetables")
  tab.type("New timetable as CSV", small.sources.after.replace("07:03", "07:02"))
  expect tab.has_text(css("dialog"), "1 decision will have to be made again.")
  tab.click("Load")
  expect tab.texts(css("td .badge")) == ["To review", "Accepted", "Accepted", "Accepted"]
  expect tab.is_visible("1 flag to look at")
}

test "a decision outlasts a draft that only renumbers its train, and a corrected distance" {
  set_time_limit(120s)
  tab = open_with(small)
  tab.click("07:45 Hub to Bay")
  tab.click("Leave it out")
  tab.click("Load timetables")
  match each(Source.after, Source.lines) {
    :after => drop_file(tab, :after, small.sources.after.replace("204,", "206,"))
    else => drop_file(tab, :lines, small.sources.lines.replace("Mill,5", "Mill,3"))
  }

  tab.click("Load")
  expect tab.texts(css("td .badge")) == ["To review", "Left out", "To review", "To review"]
}

test "a shorter walk mends the connection" {
  tab = open_with(small)
  tab.click("Load timetables")
  drop_file(tab, :interchanges, "from,to,minutes\nHub,Hub,3")
  tab.click("Load")
  expect tab.is_visible("Nothing is flagged") and tab.is_visible("Transfers 1 broken")
}

test "files that can't be used are explained, and aren't discarded without asking" {
  set_time_limit(120s)
  tab = open_with(small)
  tab.click("Load timetables")
  drop_file(tab, :after, [0x41, 0xe9, 0x42])
  expect tab.has_text(css("dialog"), "That file isn't UTF-8 text.")
  tab.type("New timetable as CSV", small.sources.after.replace("07:13", "7.13"))
  expect tab.is_visible("New timetable, line 3: “7.13” isn't a time, such as 07:05 or 24:25.")
  tab.click("Cancel")
  tab.click("Discard them")
  expect tab.count(css("dialog")) == 0 and tab.is_disabled("Undo") and rows(tab, "Trains").size == 4
}

test "a file of over 1 MB is refused, and the text that was there stays" {
  set_time_limit(120s)
  tab = open_with(small)
  tab.click("Load timetables")
  drop_file(tab, :after, "x".repeat(1_000_001))
  expect tab.is_visible("That file is over 1 MB. Try fewer lines.")
  expect tab.value("New timetable as CSV") == small.sources.after
}

test "a row that leaves out a name is pointed out" {
  set_time_limit(120s)
  (after, lines) = (small.sources.after, small.sources.lines)
  (source, text, mistake) = each(
    (Source.after, after.replace("101,Red,Ash", ",Red,Ash"), "This stop's train has no number."),
    (Source.lines, lines.replace("Red,Ash", "Red,"), "This station has no name."),
    (Source.lines, lines.replace("Red,Ash", ",Ash"), "This station's line has no name."),
  )

  tab = open_with(small)
  tab.click("Load timetables")
  drop_file(tab, source, text)
  expect tab.is_visible("{source.label}, line 2: {mistake}")
}

test "an earlier start of the day brings a night train to its beginning" {
  set_time_limit(120s)
  tab = open_with(small_railway("B1 02:30, B2 07:00", "201 02:32, 202 07:02"))
  expect rows(tab, "Trains") == [
    "07:02 Hub to Bay | Blue | B2 | 202 | 2 min later | To review",
    "02:32⁺¹ Hub to Bay | Blue | B1 | 201 | 2 min later | To review",
  ]

  tab.click("Load timetables")
  tab.type("The service day starts at", "02:00")
  tab.click("Load")
  expect rows(tab, "Trains") == [
    "02:32 Hub to Bay | Blue | B1 | 201 | 2 min later | To review",
    "07:02 Hub to Bay | Blue | B2 | 202 | 2 min later | To review",
  ]
}

test "the example can be brought back" {
  tab = open_with(small)
  tab.click("Load timetables")
  tab.click("Back to the example")
  tab.click("Replace it")
  expect tab.is_visible("3 flags to look at")
}
