import test_tabs { BrowserTab, css, open_blank_tab }
import ./pages { open_in, open_with }
import ./pointing { drag, middle, move_to, path, pick, point, press_at }
import ./railways { small }

with test_tabs

// Train 101 is halfway along its line at 07:08. It's taken by way of 07:20, and isn't let go.
fn drag_101_to(tab: BrowserTab, time: Str) {
  press_at(tab, point(tab, "07:08", 86.0))
  for stop in ["07:20", time] { move_to(tab, point(tab, stop, 90.0)) }
}

test "a drag shows its effect on the way, and is one step for Undo" {
  tab = open_with(small)
  drag_101_to(tab, "07:06")
  expect tab.texts(css(".connections b")) == ["0 min to spare"] and tab.is_disabled("Undo")
  tab.pointer_up()
  expect path(tab, "101") == "421,56 431,116"
  tab.click("Undo")
  expect path(tab, "101") == "423,56 433,116" and tab.is_disabled("Undo")
}

test "a drag that comes back, or that Escape ends, decides nothing" {
  tab = open_with(small)
  drag_101_to(tab, "07:08")
  tab.pointer_up()
  drag_101_to(tab, "07:13")
  expect path(tab, "101") == "428,56 438,116"
  tab.press("r")
  tab.press("escape")
  tab.pointer_up()
  expect path(tab, "101") == "423,56 433,116" and tab.is_disabled("Undo")
  expect tab.texts(css(".inspector .badge")) == ["To review"]
}

test "a drag that raises a flag says so when it's let go" {
  tab = open_with(small)
  drag_101_to(tab, "07:34")
  tab.pointer_up()
  expect tab.has_text(css(".toast"), "Flagged. Too close: Ash to Hub")
}

test "a finger moves the chart, unless it's on the selected train" {
  set_time_limit(120s)
  tab = open_blank_tab()
  tab.add_touch_screen()
  open_in(tab, small)
  drag(tab, middle(tab, "101"), -10, by_finger: true)
  expect tab.texts(css(".hours")) == ["07:00 to 09:20"] and tab.is_disabled("Undo")
  tab.reload()
  pick(tab, "101")
  press_at(tab, point(tab, "07:08", 86.0), by_finger: true)
  move_to(tab, point(tab, "07:13", 86.0), by_finger: true)
  expect path(tab, "101") == "428,56 438,116"
  tab.cancel_touch()
  expect path(tab, "101") == "423,56 433,116" and tab.is_disabled("Undo")
}

test "a press on the whole day goes there" {
  tab = open_with(small)
  tab.point_at(css(".day"), tab.bounding_box(css(".day")).width - 2.0, 10.0)
  tab.pointer_down()
  tab.pointer_up()
  expect tab.texts(css(".hours")) == ["22:31 to 00:51⁺¹"]
}

test "trains can be reviewed from the keyboard" {
  tab = open_with(small)
  for key in ["n", "r", "]", "]", "[", "n", "a"] { tab.press(key) }
  expect path(tab, "101") == "421,56 431,116"
    and tab.texts(css(".inspector .badge")) == ["Accepted"]
  tab.press("escape")
  expect tab.is_visible("Review 2 changed trains")
  tab.press("?")
  expect tab.is_visible("How it works")
}
