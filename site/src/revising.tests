// What a revised timetable does to a protected connection.
import json
import test_tabs { BrowserTab, css, open_blank_tab, role }
import ./pages { download, load_new_timetable, open_with, rows, saved_work }
import ./pointing { pick }
import ./railways { small_railway, timetable, to_bay, train }

with test_tabs

const old_trains = "R1 07:00, B1 06:57, B2 07:27"
const new_trains = "101 07:00, 201 06:57, 205 07:27"

fn protecting(connection: Str, before: Str, after: Str) -> BrowserTab {
  tab = open_with(small_railway(before, after))
  tab.click(css("[role=tab]", text: "Transfers"))
  tab.click("Show all that are kept")
  tab.click("Protect {connection}")
  tab
}

fn revise(tab: BrowserTab, after: Str, before: Str = "") {
  tab.click("Load timetables")
  tab.type("New timetable as CSV", timetable(after))
  if not before.is_empty() {
    tab.click(role(:tab, "Old timetable"))
    tab.type("Old timetable as CSV", timetable(before))
  }

  tab.click("Load")
}

// The trains of each connection that has a shield in the table of transfers.
fn shielded(tab: BrowserTab) -> List<Text> {
  tab.texts(css("tr:has(.protect[aria-pressed=true]) .link")).chunks(2).map(it => it.join(" → "))
}

test "a protected train that's dropped is flagged, even if another is given its number" {
  set_time_limit(120s)
  tab = protecting("07:10 from Ash → 07:15 to Bay", old_trains, "{new_trains}, 203 07:15")
  revise(tab, each(new_trains, "101 07:00, 201 06:57, 203 07:27"))
  expect shielded(tab) == ["07:10 from Ash → Unknown train (formerly 203)"]
  expect tab.is_visible("1 flag to look at")
  expect download(tab, :timetable, agrees_to_flags: true).name == "draft-timetable.csv"
  tab.click("Stop protecting")
  expect tab.is_visible("Nothing is flagged") and shielded(tab) == []
}

test "a protected train that's moved and renumbered keeps its protection" {
  set_time_limit(120s)
  tab = protecting("07:10 from Ash → 07:15 to Bay", old_trains, "{new_trains}, 203 07:15")
  revise(tab, "{new_trains}, 207 07:17")
  expect shielded(tab) == ["07:10 from Ash → 07:17 to Bay"]
  expect rows(tab, "Transfers").any(it => it.contains("07:17 to Bay | 4 min | — | 3 min to spare"))
  expect tab.is_visible("Nothing is flagged")
}

test "a protected feeder that's dropped is flagged" {
  set_time_limit(120s)
  tab = protecting("07:18 from Ash → 07:27 to Bay", old_trains, "{new_trains}, 103 07:08")
  revise(tab, new_trains)
  expect shielded(tab) == ["Unknown train (formerly 103) → 07:27 to Bay"]
  expect tab.is_visible("1 flag to look at")
}

test "a protected train that goes from both timetables is flagged" {
  set_time_limit(120s)
  tab = protecting(
    "07:10 from Ash → 07:15 to Bay",
    "{old_trains}, B3 07:15",
    "{new_trains}, 203 07:15",
  )
  revise(tab, new_trains, before: old_trains)
  expect shielded(tab) == ["07:10 from Ash → Unknown train (formerly B3)"]
  expect tab.is_visible("1 flag to look at")
}

test "a protection doesn't pass to a train the other way when its line is listed backward" {
  set_time_limit(120s)
  red = "line,station,km\nRed,Ash,0\nRed,Hub,10"
  to_elm = train("B2", "Blue", "Bay 07:12, Hub 07:22, Elm 07:27")
  var work = small_railway("R1 07:00, B1 07:15", "101 07:00, 201 07:15")
  work.sources.lines = "{red}\nBlue,Elm,0\nBlue,Hub,5\nBlue,Mill,10\nBlue,Bay,15"
  work.sources.before.add(to_elm)
  work.sources.after.add(to_elm)
  work.limits.protected = [to_bay("old R1", "old B1")]
  tab = open_with(work)
  tab.click("Load timetables")
  tab.type("New timetable as CSV", timetable("101 07:03, 201 07:15") + to_elm)
  tab.click(role(:tab, "Lines"))
  tab.type("Lines as CSV", "{red}\nBlue,Bay,0\nBlue,Mill,5\nBlue,Hub,10\nBlue,Elm,15")
  tab.click("Load")
  tab.click("Transfers 1 broken")
  expect shielded(tab) == ["07:13 from Ash → 07:15 to Bay"]
  expect tab.is_visible("1 flag to look at")
}

const cut_short = "23:10 from Ash → 23:15 to Mill no longer calls at Bay."
const first_draft = "101 23:00, 201 06:00, 203 23:15"
const shorter_draft = "101 23:00, 201 06:00, 207 23:15 Mill"

test "a protection keeps its destination through every load" {
  set_time_limit(120s)
  tab = protecting("23:10 from Ash → 23:15 to Bay", "R1 23:00, B1 06:00", first_draft)
  revise(tab, shorter_draft)
  expect tab.texts(css(".flags p")) == [cut_short]
  tab.reload()
  expect tab.texts(css(".flags p")) == [cut_short]
  revise(tab, shorter_draft.replace("207", "209"))
  expect tab.texts(css(".flags p")) == [cut_short]
  revise(tab, first_draft)
  expect tab.is_visible("Every protected connection holds, and no two trains are too close.")
}

// Opens work that was saved before protections had destinations.
fn saved_with_no_destination(onward: Str, before: Str, after: Str) -> BrowserTab {
  link = json.fill(`{"feeder":"old R1","alight":"Hub","onward":?,"board":"Hub"}`, onward)
  work = json.encode(small_railway(before, after))
  tab = open_blank_tab()
  tab.store(:local, "work", work.replace(`"protected":[]`, "\"protected\":[{link}]"))
  tab.visit("/")
  tab
}

test "a protection that's already saved gets its old train's destination" {
  tab = saved_with_no_destination("old B1", "R1 23:00, B1 23:15", "101 23:00, 201 23:15 Mill")
  expect tab.texts(css(".flags p")) == [cut_short] and tab.is_disabled("Undo")
}

test "a saved protection of an added train gets its destination before the next load" {
  set_time_limit(120s)
  tab = saved_with_no_destination("new 203", "R1 23:00, B1 06:00", first_draft)
  expect tab.is_visible("Every protected connection holds, and no two trains are too close.")
  revise(tab, shorter_draft)
  tab.reload()
  expect tab.texts(css(".flags p")) == [cut_short]
}

const three_blue = "101 07:00, 201 07:10, 202 07:20, 203 07:30"

// Nudges all three Blue trains, and protects the connection to the one that then leaves at `time`.
fn nudged_earlier(minutes: Int, time: Str) -> BrowserTab {
  tab = open_with(small_railway("R1 07:00, B1 07:10, B2 07:20, B3 07:30", three_blue))
  pick(tab, "201")
  tab.click("All 3")
  for _ in 0..minutes { tab.press("[") }
  tab.click("Close")
  tab.click(css("[role=tab]", showing: "Transfers"))
  tab.click("Show all that are kept")
  tab.click("Protect 07:10 from Ash → {time} to Bay")
  tab
}

fn load_own_export(tab: BrowserTab) { load_new_timetable(tab, download(tab, :timetable).text()) }

// The number and time of each Blue train that runs.
fn leaving_hub(tab: BrowserTab) -> List<Text> {
  rows = download(tab, :timetable).text().lines().filter(it => it.contains(",Blue,Hub,"))
  rows.map(it => "{it.cut(',').0} {it[it.size - 5..]}")
}

test "loading her own export leaves a protection on its train" {
  set_time_limit(120s)
  tab = nudged_earlier(6, "07:14")
  load_own_export(tab)
  expect shielded(tab) == ["07:10 from Ash → 07:14 to Bay"] and tab.is_visible("Nothing is flagged")
  pick(tab, "202")
  tab.click("A minute earlier")
  tab.click("Close")
  expect tab.texts(css(".flags p"))
    == ["07:10 from Ash → 07:13 to Bay is 1 min short of the 4 min transfer."]
}

test "trains that were nudged into each other's places aren't nudged again, or put back" {
  set_time_limit(120s)
  tab = nudged_earlier(10, "07:20")
  is_export = each(true, false)
  if is_export { load_own_export(tab) } else { revise(tab, three_blue) }
  expect leaving_hub(tab) == ["201 07:00", "202 07:10", "203 07:20"]
  expect shielded(tab) == ["07:10 from Ash → 07:20 to Bay"] and tab.is_visible("Nothing is flagged")
  expect saved_work(tab).choices.values().map(it => it.nudge)
    == if is_export { [] } else { [-10, -10, -10] }
}

test "a train that was restored and nudged runs once after her own export is loaded" {
  set_time_limit(120s)
  tab = open_with(small_railway("R1 07:00, B1 07:20", "101 07:00"))
  pick(tab, "B1")
  tab.click("Restore old")
  for _ in 0..25 { tab.press("]") }
  load_own_export(tab)
  expect tab.is_visible("Nothing is flagged") and leaving_hub(tab) == ["B1 07:45"]
}

test "a decision that's in the file isn't said to need making again" {
  set_time_limit(120s)
  tab = nudged_earlier(6, "07:14")
  tab.click("Load timetables")
  tab.type("New timetable as CSV", timetable("101 07:00, 201 07:04, 202 07:14, 203 07:24"))

  // The 07:04 is left with no partner, since the 07:14 is closer to the old 07:10.
  expect tab.is_visible("4 old and 4 new trains, making 3 pairs.")
  tab.type("New timetable as CSV", timetable("101 07:00, 201 07:04, 202 07:20, 203 07:25"))
  expect tab.has_text(css("dialog"), " 1 decision will have to be made again.")
}
