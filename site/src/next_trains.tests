// What passengers are told to do when a connection breaks.
import test_tabs { BrowserTab, css }
import ./pages { download, notice, open_with, rows }
import ./railways { column_names, small_railway, train }
import ./rules/clock
import ./rules/export { Kind }
import ./rules/helpers { at }
import ./rules/sources { Sources }
import ./rules/work { Work }

with test_tabs

const missed = "The 23:03 to Hub doesn't connect with the 23:15 to Bay at Hub."

// The 23:00 from Ash now leaves at 23:03, and misses the 23:15 to Bay.
fn followed_by(later: Str) -> BrowserTab {
  open_with(small_railway("R1 23:00, B1 23:15, {later}", "101 23:03, 201 23:15, {later}"))
}

fn told_at_ash(tab: BrowserTab) -> List<Text> { notice(tab, "Ash", topics: [:connections]) }

test "a next train that ends short is said to, wherever it's offered" {
  set_time_limit(120s)
  tab = followed_by("B2 23:45 Mill")
  advice = "The next train that way is at 23:45, but it doesn't call at Bay. No later one does."
  expect told_at_ash(tab) == ["{missed} {advice}"]
  tab.click("Transfers 1 broken")
  expect rows(tab, "Transfers") == [
    "Hub | 23:13 from Ash | 23:15 to Bay | 4 min | 1 min to spare | 2 min short. Next train 23:45, not to Bay | Broken | ",
  ]

  files = [Kind.posters, Kind.text].map(it => download(tab, it).text().replace("&#39;", "'"))
  expect files.map(it => it.contains("{missed} {advice}")) == [true, true]
}

test "the next train that does get there is named" {
  expect told_at_ash(followed_by("B2 23:45 Mill, B3 00:15")) == [
    "{missed} The next train that way is at 23:45, but it doesn't call at Bay. The next that does is at 00:15⁺¹.",
  ]
}

test "a next train that gets there needs no warning" {
  expect told_at_ash(followed_by("B2 23:45")) == ["{missed} The next train that way is at 23:45."]
}

// On Blue, a train from Elm is two minutes later, and misses the 07:15 from Hub to Mill and Bay.
fn told_on_one_line(was: Str, now: Str, later: Str) -> List<Text> {
  var work = small_railway("B1 07:15", "201 07:15")
  work.sources.lines = "line,station,km\nBlue,Elm,0\nBlue,Hub,5\nBlue,Mill,10\nBlue,Bay,15"
  work.sources.before.add(
    train("F", "Blue", "Elm 07:00, Hub 07:10{was}") + train("L", "Blue", later)
  )
  work.sources.after.add(
    train("F", "Blue", "Elm 07:02, Hub 07:12{now}") + train("L", "Blue", later)
  )
  notice(open_with(work), "Hub", topics: [:connections])
}

const missed_on_blue = "The 07:12 from Elm doesn't connect with the 07:15 to Bay at Hub."

test "nobody is sent for a later train if the feeder now runs through to the same stops" {
  expect told_on_one_line("", ", Mill 07:17, Bay 07:22", "Hub 07:45, Mill 07:50, Bay 07:55")
    == ["{missed_on_blue} Stay on your train, which reaches Bay at 07:22."]
}

test "a later fast train is named, with the stop that a fast feeder's passengers change for" {
  expect told_on_one_line(", Bay 07:18", ", Bay 07:20", "Hub 07:45, Bay 07:53") == [
    "{missed_on_blue} The next train that way is at 07:45, but it doesn't call at Mill. No later one does.",
  ]
}

fn listed_departures(tab: BrowserTab) -> List<Text> {
  tab.texts(css("table[aria-label='Transfers'] td:nth-child(3)")).sorted()
}

test "a second train that goes further is listed, and can be protected" {
  set_time_limit(120s)
  trains = "R1 23:00, B1 23:15 Mill, B2 23:20, B3 23:25"
  tab = open_with(small_railway(trains, trains))
  tab.click("Transfers")
  tab.click("Show all that are kept")
  expect listed_departures(tab) == ["23:15 to Mill", "23:20 to Bay"]
  tab.click("Protect 23:10 from Ash → 23:20 to Bay")
  tab.click("23:20 to Bay")
  tab.click("−8 min: 1 flag")
  tab.click("Close")
  expect tab.texts(css(".flags p"))
    == ["23:10 from Ash → 23:12 to Bay is 2 min short of the 4 min transfer."]
  expect listed_departures(tab) == ["23:12 to Bay", "23:15 to Mill", "23:25 to Bay"]
  expect told_at_ash(tab) == [
    "The 23:00 to Hub doesn't connect with the 23:12 to Bay at Hub. The next train that way is at 23:15, but it doesn't call at Bay. The next that does is at 23:25.",
  ]
}

test "those who miss the fast train that passes theirs are told to stay on board" {
  set_time_limit(120s)
  slow = column_names + train("S", "Blue", "Ash 07:00, Hub 07:05/07:13, Mill 07:19, Bay 07:25")
  tab = open_with(Work {
    title: "Weekdays",
    sources: Sources {
      lines: "line,station,km\nBlue,Ash,0\nBlue,Hub,5\nBlue,Mill,10\nBlue,Bay,15",
      interchanges: "from,to,minutes\nHub,Hub,2",
      before: slow + train("F", "Blue", "Hub 07:08, Bay 07:16"),
      after: slow + train("F", "Blue", "Hub 07:06, Bay 07:14"),
    },
  })

  tab.click("Transfers 1 broken")
  expect rows(tab, "Transfers") == [
    "Hub | 07:05 from Ash | 07:06 to Bay | 2 min | 1 min to spare | 1 min short. Stay on board | Broken | ",
  ]

  expect tab.is_visible("Nothing is flagged")
  expect told_at_ash(tab) == [
    "The 07:00 to Bay doesn't connect with the 07:06 to Bay at Hub. Stay on your train, which reaches Bay at 07:25.",
  ]
}

// As `followed_by`, with a Green train from Hub to Bay too.
fn with_green(leaves: Str, more_on_blue: Str = "") -> BrowserTab {
  var work = small_railway("R1 23:00, B1 23:15{more_on_blue}", "101 23:03, 201 23:15{more_on_blue}")
  times = [0, 6, 12].map(minutes => clock.face(at(leaves) + minutes))
  green = train("G1", "Green", "Hub {times[0]}, Oak {times[1]}, Bay {times[2]}")
  work.sources.lines.add("\nGreen,Hub,0\nGreen,Oak,6\nGreen,Bay,12")
  work.sources.before.add(green)
  work.sources.after.add(green)
  open_with(work)
}

fn broken_outcomes(tab: BrowserTab) -> List<Text> {
  tab.click(css("[role=tab]", showing: "Transfers"))
  tab.texts(css("tr:has(.badge.danger) td:nth-child(6)"))
}

test "another line's train to the same place is offered when there's no later one that way" {
  tab = with_green("23:25")
  expect told_at_ash(tab) == ["{missed} The next train to Bay is at 23:25 (Green)."]
  expect broken_outcomes(tab) == ["2 min short. Next train 23:25 (Green)"]
}

test "another line's train isn't offered without the full transfer time" {
  (leaves, advice) = each(
    ("23:16", "There is no later train that way."),
    ("23:17", "The next train to Bay is at 23:17 (Green)."),
  )

  expect told_at_ash(with_green(leaves))[0] == "{missed} {advice}"
}

test "another line's train is named when the next that way ends short" {
  tab = with_green("23:25", more_on_blue: ", B2 23:45 Mill")
  expect told_at_ash(tab) == [
    "{missed} The next train that way is at 23:45, but it doesn't call at Bay. The next train to Bay is at 23:25 (Green).",
  ]

  expect broken_outcomes(tab) == ["2 min short. Next train 23:45, not to Bay"]
}
