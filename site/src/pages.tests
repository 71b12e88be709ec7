// The steps that the page tests share. pointing.tests has those on the chart.
import json
import test_tabs { BrowserTab, css, open_blank_tab }
import ./rules/work { Work, read_saved }

pub fn open_with(work: Work) -> BrowserTab {
  tab = open_blank_tab()
  load(tab, work)
  tab
}

pub fn load(tab: BrowserTab, work: Work) {
  tab.store(:local, "work", json.encode(work))
  tab.visit("/")
}

// The rows of a table, with a bar between their cells.
pub fn rows(tab: BrowserTab, label: Str) -> List<Text> {
  table = "table[aria-label='{label}']"
  columns = tab.count(css("{table} thead th"))
  tab.texts(css("{table} tbody td")).chunks(columns).map(cells => cells.join(" | "))
}

// A station's notice, apart from its last trains.
pub fn notice(tab: BrowserTab, station: Str) -> List<Text> {
  tab.click("Notices")
  tab.type("Notice for", station)
  tab.texts(css(".poster section:not(.topic-last_trains) li"))
}

// The first cell of each row of Trains.
pub fn train_names(tab: BrowserTab) -> List<Text> {
  tab.texts(css("table[aria-label='Trains'] tbody td:first-child"))
}

pub fn saved_work(tab: BrowserTab) -> Work {
  read_saved(tab.stored(:local, "work") else "") else panic("the work is saved")
}

// The saved nudge of each train that has a decision, by its id.
pub fn nudges(tab: BrowserTab) -> Map<Text, Int> {
  Map.of_pairs(saved_work(tab).choices.map((id, choice) => (copy id, Int(choice.nudge))))
}
