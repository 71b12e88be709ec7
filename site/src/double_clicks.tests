// A row that goes at a press leaves the next row's button under the pointer.
import json
import test_tabs { BrowserTab, css }
import ./pages { open_with, rows }
import ./railways { small, to_bay }
import ./rules/flags { Limits }
import ./rules/work { Work }

with test_tabs

// Three protected connections to trains that are in neither timetable.
fn with_gone_trains() -> Work {
  protected = [1, 2, 3].map(it => to_bay("old R{it}", "formerly {it}"))
  Work { ..small, limits: Limits { protected } }
}

test "a double click removes one journey" {
  tab = open_with(small)
  tab.click("Journeys 2 worse")
  tab.double_click("Remove Ash to Bay at 06:55")
  expect rows(tab, "Journeys").map(it => it.cut_text(" | ").0) == ["Hub to Mill"]
}

test "a double click stops protecting one connection" {
  tab = open_with(with_gone_trains())
  tab.double_click(css(".flags li:first-child .remedy"))
  expect tab.texts(css(".overview h2")) == ["2 flags to look at"]
}

// Shows one of the tables, beside a train that has several flags and connections.
fn show(tab: BrowserTab, table: Str) {
  tab.reload()
  tab.click("07:03 Ash to Hub")
  tab.click(css("[role=tab]", showing: table))
}

test "one Undo takes back a double click on any row's button" {
  set_time_limit(5m)
  var work = with_gone_trains()
  for onward in ["formerly 4", "old B1"] { work.limits.protected.push(to_bay("old R1", onward)) }

  tab = open_with(work)
  tab.resize(1400, 2400)
  (table, place) = each(("Trains", "main"), ("Transfers", ".tables"), ("Journeys", ".tables"))
  show(tab, table)
  buttons = tab.bounding_boxes(css("{place} :is(li, td) button:not(.link)"))
  expect buttons.size > 2
  for button in buttons {
    tab.point_at(css("html"), button.x + button.width / 2.0, button.y + button.height / 2.0)
    tab.double_click(css("html"))

    // A shield that stays where it is may be pressed twice, which leaves it as it was.
    if tab.stored(:local, "work") != json.encode(work) { tab.click("Undo") }

    expect tab.stored(:local, "work") == json.encode(work)
    show(tab, table)
  }
}
