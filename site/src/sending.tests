// One station's notice, sent by itself.
import json
import test_tabs { BrowserTab, css }
import ./dialogs/sending { Copier }
import ./pages { agreement, download, open_in, open_with, saved_work, show_notice }
import ./pointing { pick }
import ./railways { half_hourly, small, small_railway }
import ./rules/flags { Limits }
import ./rules/notices/notices { footnote }
import ./rules/sources { Sources }
import ./rules/work { Work }

with test_tabs

const hub_entries: List<Text> = [
  "For Mill and Bay, leave by 00:01⁺¹ instead of 23:58.",
  "The 23:58 to Bay now leaves at 00:01⁺¹.",
]

// Ash's notice needs no footnote, Hub's and Mill's do, and nothing changes at Bay.
fn two_trains() -> Work { small_railway("R1 07:00, B1 23:58", "101 07:02, 201 00:01") }

fn with_ash_as(name: Str) -> Work {
  sources = two_trains().sources
  Work {
    ..two_trains(),
    sources: Sources {
      ..sources,
      lines: sources.lines.replace("Ash", name),
      before: sources.before.replace("Ash", name),
      after: sources.after.replace("Ash", name),
    },
  }
}

fn open_at(work: Work, station: Str) -> BrowserTab {
  tab = open_with(work)
  show_notice(tab, station)
  tab
}

// The texts of the latest download's elements that have this tag, as a browser shows them.
fn downloaded(tab: BrowserTab, tag: Str) -> List<Text> {
  page = tab.downloads().last()?.text() else panic("there's a download")
  page.split_text("<{tag}>")[1..]
    .map(it => it.cut('<').0.replace("&#39;", "'").replace("&amp;", "&"))
}

// Presses Copy as text, and gives the entries that are then on the clipboard.
fn copy_entries(tab: BrowserTab) -> List<Text> {
  tab.click("Copy as text")
  (tab.copied() else "").lines().filter_map(it => it.strip_prefix("- ").map(entry => Text(entry)))
}

test "a station's notice is copied alone, without the footnote that others need" {
  tab = open_at(two_trains(), "Ash")
  tab.click("Copy as text")
  expect tab.is_visible("Copied the notice for Ash.")
  expect tab.copied() == """
    Timetable change
    Weekdays

    Ash
    ===

    Last trains home
    - For Hub, Mill and Bay, leave by 07:02 instead of 07:00.

    Trains that leave later
    - The 07:00 to Hub now leaves at 07:02.

    """

  tab.type("Notice for", "Hub")
  expect copy_entries(tab) == hub_entries
  expect tab.copied()?.ends_with("\n\n{footnote}\n") == true
  expect tab.is_visible("Copied the notice for Hub.") and tab.downloads().is_empty()
  expect tab.is_disabled("Undo") and saved_work(tab) == two_trains()
}

test "a copy has the latest nudge, and one Undo takes back just the nudge" {
  tab = open_at(two_trains(), "Ash")
  tab.click("Copy as text")
  pick(tab, "101")
  tab.click("A minute later")
  expect copy_entries(tab) == [
    "For Hub, Mill and Bay, leave by 07:03 instead of 07:00.",
    "The 07:00 to Hub now leaves at 07:03.",
  ]

  copied = tab.copied()
  tab.click("Undo")
  expect saved_work(tab) == two_trains() and tab.is_disabled("Undo") and tab.copied() == copied
  tab.click("Copy as text")
  tab.click("Download poster")
  expect tab.is_enabled("Redo")
}

type Refusing {}

Refusing is Copier {
  fn write(self, _text: Str) -> Copier.write { :refused }
}

test "the page says so if the browser refuses to copy" with Copier = Refusing {} {
  tab = open_at(two_trains(), "Ash")
  tab.click("Copy as text")
  expect tab.is_visible("The notice couldn't be copied.")
  expect not tab.is_visible("Copied the notice for Ash.")
}

test "a station's poster is downloaded alone, and Export still has them all" {
  tab = open_at(two_trains(), "Hub")
  tab.click("Download poster")
  expect tab.downloads().map(it => copy it.name) == ["notice-Hub.html"]
  expect downloaded(tab, "h1") == ["Hub"] and downloaded(tab, "footer") == [footnote]
  expect downloaded(tab, "li") == hub_entries and tab.texts(css(".poster li")) == hub_entries
  expect tab.is_disabled("Undo") and saved_work(tab) == two_trains()
  expect download(tab, :posters).name == "notices.html"
  expect downloaded(tab, "h1") == ["Ash", "Hub", "Mill"]
}

fn enabled(tab: BrowserTab) -> List<Bool> {
  ["Copy as text", "Download poster"].map(it => tab.is_enabled(it))
}

test "nothing can be sent for a station where nothing changes" {
  tab = open_at(two_trains(), "Bay")
  expect enabled(tab) == [false, false]
  tab.type("Notice for", "Ash")
  expect enabled(tab) == [true, true]
  pick(tab, "101")
  tab.click("Restore old")
  expect enabled(tab) == [false, false]
  tab.click("Undo")
  expect enabled(tab) == [true, true]
}

test "a station's series is sent as one entry" {
  entries: List<Text> = [
    "The 06:12 from Ash doesn't connect with the 06:15 to Bay at Hub. The next train that way is at 06:45. The same applies every 30 minutes, up to and including the 22:42.",
    "The 23:12 from Ash doesn't connect with the 23:15 to Bay at Hub. There is no later train that way.",
  ]

  tab = open_at(half_hourly(), "Hub")
  expect copy_entries(tab) == entries
  tab.click("Download poster")
  expect downloaded(tab, "li") == entries
}

test "a station's name is only changed in the file's name" {
  tab = open_at(with_ash_as("St. Zoë's & Mill/Road (2)"), "St. Zoë's & Mill/Road (2)")
  tab.click("Download poster")
  expect tab.downloads()[0].name == "notice-St-Zoë-s-Mill-Road-2.html"
  expect downloaded(tab, "h1") == ["St. Zoë's & Mill/Road (2)"]
  expect tab.downloads()[0].text().contains("<meta charset='utf-8'>")
  tab.click("Copy as text")
  expect tab.copied()?.contains("\nSt. Zoë's & Mill/Road (2)\n{"=".repeat(25)}\n") == true
}

const go_ahead = css("dialog .primary")

test "a flagged plan's poster is only downloaded as a draft, once the flags have been seen" {
  tab = open_at(small, "Mill")
  tab.click("Download poster")
  expect tab.has_text(css("dialog li"), "Protected connection broken: Hub.")
  expect tab.is_disabled(go_ahead) and tab.downloads().is_empty()
  tab.click(agreement)
  tab.click(go_ahead)
  expect tab.downloads().map(it => copy it.name) == ["draft-notice-Mill.html"]
  expect downloaded(tab, "p") == ["Draft timetable change", "Weekdays"]
  expect tab.count(css("dialog")) == 0 and tab.is_disabled("Undo") and saved_work(tab) == small
  tab.click("Download poster")
  expect tab.is_disabled(go_ahead)
  tab.click("Back to the plan")
  expect tab.downloads().size == 1
}

test "a flagged plan's notice is only copied as a draft, once the flags have been seen" {
  tab = open_at(small, "Mill")
  tab.click("Copy as text")
  expect tab.is_disabled(go_ahead) and tab.copied() is none
  tab.click(agreement)
  tab.click(go_ahead)
  expect tab.copied()?.starts_with("Draft timetable change\nWeekdays\n\nMill\n") == true
  expect tab.is_visible("Copied the notice for Mill.") and tab.downloads().is_empty()
}

test "another tab can raise a flag, or take the notice away, while the flags are showing" {
  tab = open_at(small, "Mill")
  tab.click("Download poster")
  tab.click(agreement)
  tab.store(:local, "work", json.encode(Work {
    ..small,
    limits: Limits { ..small.limits, spacing: 28 },
  }))

  expect tab.is_visible("This plan has 3 flags") and tab.is_disabled(go_ahead)
  tab.click(agreement)
  expect tab.is_enabled(go_ahead)
  tab.store(:local, "work", json.encode(small_railway("B1 07:15", "201 07:15")))
  expect tab.is_disabled(go_ahead)
}

test "both buttons are reached by keyboard, and so is the way past the flags" {
  tab = open_at(small, "Mill")
  tab.focus("Notice for")
  for label in ["Copy as text", "Download poster"] {
    tab.press("tab")
    expect tab.is_focused(label)
    tab.press("enter")
    for key in ["tab", "space", "tab", "tab", "enter"] { tab.press(key) }
    expect tab.is_focused(label)
  }

  expect tab.copied()?.contains("\nMill\n") == true and downloaded(tab, "h1") == ["Mill"]
}

test "the buttons and the flags fit a phone, beside a long name" {
  name = "Ashington-under-the-Hill International Airport Parkway"
  tab = open_at(with_ash_as(name), name)
  tab.resize(320, 700)
  expect not tab.overflows_horizontally(css("html"))
  for label in ["Copy as text", "Download poster"] {
    box = tab.bounding_box(label)
    expect box.x >= 0.0 and box.x + box.width <= 320.0
  }

  open_in(tab, small)
  tab.click("Notices")
  tab.click("Download poster")
  expect not tab.overflows_horizontally(css("dialog"))
}
