// A railway far larger than the example, in which every train has changed.
import test_tabs { css }
import ./pages { download, load_new_timetable, open_with, saved_work }
import ./railways { column_names, train }
import ./rules/clock
import ./rules/flags { Limits }
import ./rules/journeys { Journey }
import ./rules/protection { Protection }
import ./rules/service { Choice }
import ./rules/sources { Sources }
import ./rules/transfer { Link }
import ./rules/work { Work }

const line_count = 5
const stop_count = 15

// Every line crosses the others at its middle station.
fn station(line: Int, at: Int) -> Text {
  if at == stop_count / 2 { "Central" } else { "Stop {line}.{at}" }
}

fn lines() -> Text {
  var text = "line,station,km\n"
  for line in 0..line_count {
    for at in 0..stop_count { text.add("Line {line},{station(line, at)},{at * 3}\n") }
  }

  text
}

// A hundred trains each way on each line, twelve minutes apart.
fn timetable(prefix: Str, delay: fn(Int) -> Int) -> Text {
  var text = Text(column_names)
  for number in 0..line_count * 200 {
    (line, is_outbound) = (number / 200, number % 2 == 0)
    starts = 300 + number % 200 / 2 * 12 + line * 2 + delay(line)
    stops = List.filled_by(stop_count, step => {
      name = station(line, if is_outbound { step } else { stop_count - 1 - step })
      "{name} {clock.face(starts + step * 3)}"
    })

    text.add(train("{prefix}{number}", "Line {line}", stops.join(", ")))
  }

  text
}

fn large() -> Work {
  Work {
    title: "Large",
    sources: Sources {
      lines: lines(),
      interchanges: "from,to,minutes\nCentral,Central,4",
      before: timetable("A", _ => 0),
      after: timetable("B", line => 1 + line % 3),
    },
    journeys: [Journey { from: "Stop 0.0", to: "Stop 1.14", time: 420 }],
  }
}

test "a thousand changed trains can be reviewed and exported" with test_tabs {
  set_time_limit(5m)
  tab = open_with(large())
  expect tab.count(css(".time", text: "08:00")) == line_count
  tab.click("Review 1,000 changed trains")
  for _ in 0..10 { tab.click("A minute later") }
  expect tab.texts(css(".inspector .flags strong")) == ["Too close: Stop 0.0 to Stop 0.1"]
  notices = download(tab, :text, agrees_to_flags: true).text()
  expect notices.contains("The 05:00 to Stop 0.14 now leaves at 05:11.")
}

test "a protection is followed among a thousand revised trains" with test_tabs {
  set_time_limit(5m)
  link = Link { feeder: "old A0", alight: "Central", onward: "old A402", board: "Central" }
  tab = open_with(Work { ..large(), limits: Limits { protected: [Protection(link, "Stop 2.14")] } })
  load_new_timetable(tab, timetable("C", _ => 2))
  expect tab.is_visible("Every protected connection holds, and no two trains are too close.")
}

test "a hundred connections among a thousand trains are protected, and mended, at once"
    with test_tabs {
  set_time_limit(5m)
  tab = open_with(large())
  tab.click(css("[role=tab]", showing: "Transfers"))
  tab.click("Protect 05:25 from Stop 1.0, every 12 min until 01:13⁺¹ → 05:28 to Stop 3.14")
  expect tab.texts(css(".flags .count")) == ["100 flags"]
  tab.click(css(".remedy"))
  expect tab.count(css(".export .count")) == 0 and tab.is_visible("Trains 900 to review")
}

test "the busiest station's notice is sent by itself from among a thousand trains" with test_tabs {
  set_time_limit(5m)
  tab = open_with(large())
  tab.click("Notices")
  tab.click("Copy as text")
  expect tab.is_visible("Copied the notice for Central.")
  entries = (tab.copied() else "").lines().filter(it => it.starts_with("- "))
  expect entries.map(it => Text(it[2..])) == tab.texts(css(".poster li"))
  tab.click("Download poster")
  expect tab.downloads()[0].text().split_text("<li>").size == entries.size + 1
}

test "a hundred nudged trains among a thousand run as they did once the export is loaded"
    with test_tabs {
  set_time_limit(5m)
  link = Link { feeder: "old A0", alight: "Central", onward: "old A404", board: "Central" }
  var work = Work { ..large(), limits: Limits { protected: [Protection(link, "Stop 2.14")] } }

  // Each takes the place of the one before it.
  for step in 0..100 {
    work.choices["old A{400 + 2 * step}"] = Choice { version: :after, nudge: -12 }
  }

  tab = open_with(work)
  exported = download(tab, :timetable).text()
  load_new_timetable(tab, exported)
  expect download(tab, :timetable).text().lines().sorted() == exported.lines().sorted()

  // The protected train is now paired with the old one whose place it took.
  expect saved_work(tab).limits.protected.map(it => copy it.link().onward) == ["old A402"]
}
