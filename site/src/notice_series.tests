// Notices that tell a series of sentences as its first.
import test_tabs { css }
import ./pages { download, not_last_trains, notice, open_with }
import ./pointing { pick }
import ./railways { half_hourly, through_the_night, without_blue }
import ./rules/notices/notices { footnote }

with test_tabs

test "a half-hourly change is three entries, on the page, on a poster and as text" {
  set_time_limit(120s)
  tab = open_with(half_hourly())
  entries = notice(tab, "Ash", topics: not_last_trains)
  expect entries == [
    "The 06:00 to Hub now leaves at 06:02. The same applies every 30 minutes, up to and including the 23:00.",
    "The 06:02 to Hub doesn't connect with the 06:15 to Bay at Hub. The next train that way is at 06:45. The same applies every 30 minutes, up to and including the 22:32.",
    "The 23:02 to Hub doesn't connect with the 23:15 to Bay at Hub. There is no later train that way.",
  ]

  expect tab.texts(css(".topic-last_trains li")) == [
    "For Hub, leave by 23:02 instead of 23:00.",
    "For Mill and Bay, leave by 22:32 instead of 23:00.",
  ]

  expect not tab.is_visible(footnote)
  text = download(tab, :text).text()
  posters = download(tab, :posters).text().replace("&#39;", "'")
  expect entries.all(it => text.contains("- {it}\n") and posters.contains("<li>{it}</li>"))
  expect not text.contains("12:00") and not posters.contains("12:00")
}

test "a series of sentences passes midnight, with the footnote, but stays in its day" {
  tab = open_with(through_the_night())
  expect notice(tab, "Ash", topics: not_last_trains) == [
    "The 03:00 to Hub now leaves at 03:02. The same applies every 60 minutes, up to and including the 05:00.",
    "The 23:00 to Hub now leaves at 23:02. The same applies every 60 minutes, up to and including the 02:00⁺¹.",
  ]

  expect tab.is_visible(footnote)
}

test "a train that's restored alone breaks up its series of sentences" {
  set_time_limit(120s)
  tab = open_with(without_blue())
  expect notice(tab, "Hub", topics: not_last_trains) == [
    "The 07:15 to Bay is withdrawn. The same applies every 30 minutes, up to and including the 08:15.",
  ]

  pick(tab, "B2")
  tab.click("Restore old")
  expect notice(tab, "Hub", topics: not_last_trains)
    == ["The 07:15 to Bay is withdrawn.", "The 08:15 to Bay is withdrawn."]
}
