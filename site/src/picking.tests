// Which train a click or a drag takes where several lines are close together.
import test_tabs { BrowserTab, css, in_row, open_blank_tab }
import ./pages { nudges, open_in }
import ./pointing { Point, click_at, drag, middle, move_to, path }
import ./railways { small_railway }
import ./rules/service { Choice }
import ./rules/work { Work }
import ./sample/sample

with test_tabs

fn open_wide(work: Work) -> BrowserTab {
  tab = open_blank_tab()
  tab.add_touch_screen()
  tab.resize(1400, 1000)
  open_in(tab, work)
  tab
}

fn selected(tab: BrowserTab) -> List<Text> { tab.texts(css(".inspector .numbers")) }

fn a_minute_apart() -> Work { small_railway("B1 07:09, B2 07:10", "201 07:09, 202 07:10") }

test "the highlighted train is dragged, and its neighbor can still be clicked" {
  set_time_limit(120s)
  tab = open_wide(a_minute_apart())
  tab.click("Show 201")
  drag(tab, middle(tab, "201"), -3, by_finger: each(false, true))
  expect nudges(tab).into_list() == [("old B1", -3)]
    and tab.texts(css(".inspector h2")) == ["07:06 Hub to Bay"]
  tab.click("Undo")
  click_at(tab, middle(tab, "202"))
  expect selected(tab) == ["B2 → 202"] and nudges(tab).is_empty()
}

test "with nothing selected, a mouse drags the nearest train" {
  set_time_limit(120s)
  tab = open_wide(a_minute_apart())
  drag(tab, middle(tab, "201"), -3)
  expect nudges(tab).into_list() == [("old B1", -3)]
}

test "a train is picked in place of a withdrawn one whose line it's on" {
  set_time_limit(120s)
  var work = small_railway("B1 07:10, B2 07:20", "201 07:10")
  work.choices["old B1"] = Choice { version: :after, nudge: 10 }
  tab = open_wide(work)
  click_at(tab, middle(tab, "201"))
  expect selected(tab) == ["B1 → 201"]
  drag(tab, middle(tab, "201"), 3)
  expect tab.texts(css(".inspector h2")) == ["07:23 Hub to Bay"]
}

test "in the example, 5012 is dragged from beside 5014" {
  set_time_limit(120s)
  tab = open_wide(sample.example())
  tab.click("Show 5012")
  (before, neighbor) = (path(tab, "5012"), path(tab, "5014"))
  last_stretch = (before else "").split(' ').list().size - 2
  drag(tab, middle(tab, "5012", stretch: last_stretch), -3)
  expect nudges(tab).values() == [-3]
  expect path(tab, "5012") != before and path(tab, "5014") == neighbor
}

// A series a minute apart, with a short train just after it, a withdrawn one on its first train's
// line, and the old line of a moved one on its second's.
fn open_crowded(zooms_out: Int) -> BrowserTab {
  series = "B1 07:10, B2 07:11, B3 07:12, B4 07:13 Mill, B9 14:00"
  tab = open_wide(small_railway("{series}, B5 07:11, B6 07:10", "{series}, B6 07:25"))
  for _ in 0..zooms_out { tab.click("Zoom out") }
  tab.click("Show unchanged trains")
  tab.click("Group series")
  tab
}

const crowd: List<Text> = ["B1", "B2", "B3", "B4"]

test "wherever a highlighted train is taken hold of, just the highlighted trains move" {
  set_time_limit(5m)
  (zooms_out, by_finger) = each((0, false), (2, true))
  tab = open_crowded(zooms_out)
  for number in crowd {
    for is_series in if number == "B4" { [false].list() } else { [false, true].list() } {
      tab.click(in_row(number, css(".link")))
      if is_series { tab.click("All 3") }
      highlighted = if is_series { crowd[..3].list() } else { [copy number].list() }
      Point { x, y } = middle(tab, number)
      for aside in [-4.0, 0.0, 4.0] {
        drag(tab, Point { x: x + aside, y }, 20, by_finger: by_finger)
        expect nudges(tab).into_list().sorted() == highlighted.map(it => ("old {it}", 20))
        tab.click("Undo")
      }
    }
  }
}

test "a click on a running train's line selects it, whatever was selected before" {
  set_time_limit(120s)
  tab = open_crowded(each(0, 2))
  for number in crowd + crowd.reversed() {
    click_at(tab, middle(tab, number))
    expect selected(tab) == ["{number} → {number}"]
  }
}

test "the train that a click would take is the one that glows" {
  set_time_limit(120s)
  tab = open_wide(a_minute_apart())
  for number in ["201", "202"] {
    move_to(tab, middle(tab, number))
    expect tab.attribute(css(".pointed"), "data-train") == number
    expect tab.count(css(".trains > title")) == 1
  }
}

test "a train's old line still picks it, and a drag that's clear of every line moves the chart" {
  set_time_limit(120s)
  tab = open_wide(small_railway("B1 07:10, B9 14:00", "201 07:20, 209 14:00"))
  Point { x, y } = middle(tab, "201", kind: "former")

  // The line is dashed, and only a dash takes a press.
  for step in 0..7 {
    if selected(tab).is_empty() {
      click_at(tab, Point { x: x + 1.1 * F64(step), y: y + F64(step) })
    }
  }

  expect selected(tab) == ["B1 → 201"]
  drag(tab, Point { x: x + 30.0, y }, -10)
  expect nudges(tab).is_empty() and tab.texts(css(".hours")) == ["07:00 to 09:20"]
}
