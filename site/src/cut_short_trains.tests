// What the planner is told of a train that starts or ends somewhere else.
import test_tabs { css }
import ./pages { download, open_with }
import ./pointing { pick }
import ./railways { column_names, small_railway, train }

with test_tabs

const standing_at_mill = "Hub 07:00, Mill 07:05/07:13, Bay 07:18"

test "a train that's cut short or extended is only said to be retimed if it is" {
  set_time_limit(120s)
  (before, after, change) = each(
    (standing_at_mill, "Hub 07:00, Mill 07:05", "No longer calls at Bay"),
    ("Hub 07:00, Mill 07:05", standing_at_mill, "Also calls at Bay"),
    (standing_at_mill, "Mill 07:13, Bay 07:18", "No longer calls at Hub"),
    (standing_at_mill, "Hub 07:02, Mill 07:07", "No longer calls at Bay. 2 min later"),
  )

  var work = small_railway("B1 07:00", "201 07:00")
  work.sources.before = column_names + train("B1", "Blue", before)
  work.sources.after = column_names + train("201", "Blue", after)
  tab = open_with(work)
  expect tab.texts(css("table[aria-label='Trains'] td:nth-child(5)")) == [change]
  pick(tab, "201")
  expect tab.texts(css(".proposal")) == ["New timetable: {change}"]
  expect download(tab, :pairs).text().ends_with(",{change},To review\n")
}
