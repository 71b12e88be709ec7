import test_tabs { BrowserTab, css, open_blank_tab }
import ./pages { open_with, path, pick, small }

with test_tabs

const plot = css(".plot")

// The chart opens on the 140 minutes from 06:50.
fn across(tab: BrowserTab, time: Int) -> F64 {
  tab.bounding_box(plot).width * F64(time - 410) / 140.0
}

// Train 101 is halfway along its line at 07:08.
fn drag_101_to(tab: BrowserTab, time: Int) {
  tab.point_at(plot, across(tab, 428), 86.0)
  tab.pointer_down()
  tab.point_at(plot, across(tab, 440), 90.0)
  tab.point_at(plot, across(tab, time), 90.0)
}

test "a drag shows its effect on the way, and is one step for Undo" {
  tab = open_with(small)
  drag_101_to(tab, 426)
  expect tab.texts(css(".connections b")) == ["0 min to spare"] and tab.is_disabled("Undo")
  tab.pointer_up()
  expect path(tab, "101") == "421,56 431,116"
  tab.click("Undo")
  expect path(tab, "101") == "423,56 433,116" and tab.is_disabled("Undo")
}

test "a drag that comes back, or that Escape ends, decides nothing" {
  tab = open_with(small)
  drag_101_to(tab, 428)
  tab.pointer_up()
  drag_101_to(tab, 433)
  expect path(tab, "101") == "428,56 438,116"
  tab.press("r")
  tab.press("escape")
  tab.pointer_up()
  expect path(tab, "101") == "423,56 433,116" and tab.is_disabled("Undo")
  expect tab.texts(css(".inspector .badge")) == ["To review"]
}

test "a drag that raises a flag says so when it's let go" {
  tab = open_with(small)
  drag_101_to(tab, 454)
  tab.pointer_up()
  expect tab.has_text(css(".toast"), "Flagged. Too close: Ash to Hub")
}

test "a finger moves the chart, unless it's on the selected train" {
  set_time_limit(120s)
  tab = open_blank_tab()
  tab.add_touch_screen()
  pages.load(tab, small)
  tab.finger_down(plot, across(tab, 428), 86.0)
  tab.finger_move(plot, across(tab, 418), 86.0)
  tab.finger_up()
  expect tab.texts(css(".hours")) == ["07:00 to 09:20"] and tab.is_disabled("Undo")
  tab.reload()
  pick(tab, "101")
  tab.finger_down(plot, across(tab, 428), 86.0)
  tab.finger_move(plot, across(tab, 433), 86.0)
  expect path(tab, "101") == "428,56 438,116"
  tab.cancel_touch()
  expect path(tab, "101") == "423,56 433,116" and tab.is_disabled("Undo")
}

test "a press on the whole day goes there" {
  tab = open_with(small)
  tab.point_at(css(".day"), tab.bounding_box(css(".day")).width - 2.0, 10.0)
  tab.pointer_down()
  tab.pointer_up()
  expect tab.texts(css(".hours")) == ["22:31 to 00:51⁺¹"]
}

test "trains can be reviewed from the keyboard" {
  tab = open_with(small)
  for key in ["n", "r", "]", "]", "[", "n", "a"] { tab.press(key) }
  expect path(tab, "101") == "421,56 431,116"
    and tab.texts(css(".inspector .badge")) == ["Accepted"]
  tab.press("escape")
  expect tab.is_visible("Review 2 changed trains")
  tab.press("?")
  expect tab.is_visible("How it works")
}
