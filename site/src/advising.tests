// What passengers are told to do when a connection breaks.
import test_tabs { BrowserTab, css }
import ./pages { open_with, rows, running_only }

with test_tabs

const missed = "The 23:03 to Hub doesn't connect with the 23:15 to Bay at Hub."

// The 23:00 from Ash now leaves at 23:03, and misses the 23:15 to Bay.
fn followed_by(later: Str) -> BrowserTab {
  open_with(running_only("R1 23:00, B1 23:15, {later}", "101 23:03, 201 23:15, {later}"))
}

fn told_at_ash(tab: BrowserTab) -> List<Text> {
  tab.click("Notices")
  tab.type("Notice for", "Ash")
  tab.texts(css(".topic-connections li"))
}

test "a next train that ends short is said to, wherever it's offered" {
  set_time_limit(120s)
  tab = followed_by("B2 23:45 Mill")
  advice = "The next train that way is at 23:45, but it doesn't call at Bay. No later one does."
  expect told_at_ash(tab) == ["{missed} {advice}"]
  tab.click("Transfers 1 broken")
  expect rows(tab, "Transfers") == [
    "Hub | 23:13 from Ash | 23:15 to Bay | 4 min | 1 min to spare | 2 min short. Next train 23:45, not to Bay | Broken | ",
  ]

  tab.click("Export")
  tab.click("Station posters")
  tab.click("Notices as text")
  files = tab.downloads().map(it => it.text().replace("&#39;", "'"))
  expect files.map(it => it.contains("{missed} {advice}")) == [true, true]
}

test "the next train that does get there is named" {
  expect told_at_ash(followed_by("B2 23:45 Mill, B3 00:15")) == [
    "{missed} The next train that way is at 23:45, but it doesn't call at Bay. The next that does is at 00:15⁺¹.",
  ]
}

test "a next train that gets there needs no warning" {
  expect told_at_ash(followed_by("B2 23:45")) == ["{missed} The next train that way is at 23:45."]
}
