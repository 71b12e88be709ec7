// The steps that the page tests share. pointing.tests has those on the chart.
import json
import test_tabs { BrowserTab, TestFile, css, open_blank_tab, role }
import ./rules/export { Kind }
import ./rules/notices/topic { Topic }
import ./rules/sources { Source }
import ./rules/work { Work, read_saved }

pub fn open_with(work: Work) -> BrowserTab {
  tab = open_blank_tab()
  open_in(tab, work)
  tab
}

pub fn open_in(tab: BrowserTab, work: Work) {
  tab.store(:local, "work", json.encode(work))
  tab.visit("/")
}

// The rows of a table, with a bar between their cells.
pub fn rows(tab: BrowserTab, label: Str) -> List<Text> {
  table = "table[aria-label='{label}']"
  columns = tab.count(css("{table} thead th"))
  tab.texts(css("{table} tbody td")).chunks(columns).map(cells => cells.join(" | "))
}

// The first cell of each row of Trains.
pub fn train_names(tab: BrowserTab) -> List<Text> {
  tab.texts(css("table[aria-label='Trains'] tbody td:first-child"))
}

pub fn saved_work(tab: BrowserTab) -> Work {
  read_saved(tab.stored(:local, "work") else "") else panic("the work is saved")
}

// The saved nudge of each train that has a decision, by its id.
pub fn nudges(tab: BrowserTab) -> Map<Text, Int> {
  Map.of_pairs(saved_work(tab).choices.map((id, choice) => (copy id, Int(choice.nudge))))
}

pub fn show_notice(tab: BrowserTab, station: Str) {
  tab.click("Notices")
  tab.type("Notice for", station)
}

// The entries of a station's notice, under these headings.
pub fn notice(tab: BrowserTab, station: Str, topics: [Topic] = Topic.all) -> List<Text> {
  show_notice(tab, station)
  tab.texts(css(topics.map(it => ".poster .topic-{it.name} li").join(", ")))
}

pub const not_last_trains = Topic.all.filter(it => it != :last_trains)

// The box that has to be ticked before a flagged plan leaves the page.
pub const agreement = "I've seen the flags. Export this as a draft"

// Downloads a file from the Export dialog, and closes that again.
pub fn download(tab: BrowserTab, kind: Kind, agrees_to_flags: Bool = false) -> TestFile {
  tab.click("Export")
  if agrees_to_flags { tab.click(agreement) }
  count = tab.downloads().size
  tab.click(kind.label)
  tab.click("Back to the plan")
  tab.downloads()[count]
}

// Drops a file on its tab of the Load dialog, which has to be open.
pub fn drop_file(tab: BrowserTab, source: Source, contents: [u8]) {
  tab.click(role(:tab, source.label))
  tab.add_file("{source.name}.csv", "text/csv", contents)
  tab.drop_files(css(".source"), ["{source.name}.csv"])
}

pub fn load_new_timetable(tab: BrowserTab, contents: Str) {
  tab.click("Load timetables")
  drop_file(tab, :after, contents)
  tab.click("Load")
}
