// How the page tests read the chart, and press and drag on it.
import test_tabs { BrowserTab, css }
import ./rules/helpers { at }

const plot = css(".plot")

// In pixels from the chart's top left corner.
pub data Point { x: F64, y: F64 }

// A train's path on the chart, as minutes of the day and pixels down.
pub fn path(tab: BrowserTab, number: Str, kind: Str = "running") -> Text? {
  tab.attribute(css("[data-train='{number}'] .{kind}"), "points")
}

// Clicks a train on the chart.
pub fn pick(tab: BrowserTab, number: Str) { tab.click(css("[data-train='{number}']")) }

fn numbers_in(attribute: Text?) -> List<F64> {
  text = attribute else panic("it's drawn")
  text.replace(",", " ").split(' ').list().filter_map(it => it.to_float())
}

// How far across the chart a minute of the day is.
fn across(tab: BrowserTab, minute: F64) -> F64 {
  box = numbers_in(tab.attribute(css(".plot > svg[viewBox]"), "viewBox"))
  (minute - box[0]) * tab.bounding_box(plot).width / box[2]
}

// The point at a time such as "07:08", and so many pixels down.
pub fn point(tab: BrowserTab, time: Str, y: F64) -> Point {
  Point { x: across(tab, F64(at(time))), y }
}

// The middle of a line's first stretch, or of a later one.
pub fn middle(tab: BrowserTab, number: Str, kind: Str = "running", stretch: Int = 0) -> Point {
  ends = numbers_in(path(tab, number, kind: kind))[2 * stretch..]
  Point { x: across(tab, (ends[0] + ends[2]) / 2.0), y: (ends[1] + ends[3]) / 2.0 }
}

pub fn press_at(tab: BrowserTab, place: Point, by_finger: Bool = false) {
  if by_finger { return tab.finger_down(plot, place.x, place.y) }
  move_to(tab, place)
  tab.pointer_down()
}

pub fn move_to(tab: BrowserTab, to: Point, by_finger: Bool = false) {
  if by_finger { tab.finger_move(plot, to.x, to.y) } else { tab.point_at(plot, to.x, to.y) }
}

pub fn click_at(tab: BrowserTab, place: Point) {
  press_at(tab, place)
  tab.pointer_up()
}

// Presses, moves sideways by so many minutes, and lets go.
pub fn drag(tab: BrowserTab, from: Point, minutes: Int, by_finger: Bool = false) {
  x = from.x + across(tab, F64(minutes)) - across(tab, 0.0)
  press_at(tab, from, by_finger: by_finger)
  move_to(tab, Point { ..from, x }, by_finger: by_finger)
  if by_finger { tab.finger_up() } else { tab.pointer_up() }
}
