// A row that goes at a press leaves the next row's button under the pointer.
import test_tabs { css }
import ./pages { open_with, rows, small }
import ./rules/flags { Limits }
import ./rules/transfer { Link }
import ./rules/work { Work }

with test_tabs

// Three protected connections to trains that are in neither timetable.
fn with_gone_trains() -> Work {
  protected = [1, 2, 3].map(it => {
    Link { feeder: "old R{it}", alight: "Hub", onward: "formerly {it}", board: "Hub" }
  })

  Work { ..small, limits: Limits { protected } }
}

test "a double click removes one journey" {
  tab = open_with(small)
  tab.click("Journeys 2 worse")
  tab.double_click("Remove Ash to Bay at 06:55")
  expect rows(tab, "Journeys").map(it => it.cut_text(" | ").0) == ["Hub to Mill"]
}

test "a double click stops protecting one connection" {
  tab = open_with(with_gone_trains())
  tab.double_click(css(".flags li:first-child .remedy"))
  expect tab.texts(css(".overview h2")) == ["2 flags to look at"]
}
