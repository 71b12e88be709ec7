// Which part of the day is on the chart, and the ways to move it.
import extra/gestures { Motion }
import ../desk
import ../rules/train { Train }
import ./layout { Layout }
import ./span { Span }

// A phone has room for fewer minutes, and for fewer labels.
fn is_window_narrow() -> Bool { Window.size().0 < 700 }

pub var is_narrow = is_window_narrow()

var wanted = Span { from: 410.0, minutes: if is_window_narrow() { 70.0 } else { 140.0 } }

pub live layout = Layout(desk.loaded.network)
pub live day = span.whole_day(desk.loaded)
pub live shown = @wanted.within(@day)

task follow_window {
  loop {
    await Window.wait_for(["resize"])
    @is_narrow = is_window_narrow()
  }
}

pub fn center_on(time: F64) { @wanted = @shown.centered_on(time) }

// Leaves the chart where it is if the whole train is in sight already.
pub fn bring_into_sight(train: Train) {
  if @shown.from <= F64(train.starts()) and F64(train.ends()) <= @shown.to() { return }
  center_on(F64(train.starts() + train.ends()) / 2.0)
}

// Moves by a share of what's shown.
pub fn pan(share: F64) {
  @wanted = Span { ..@shown, from: @shown.from + share * @shown.minutes }
}

pub fn zoom(scale: F64, share: F64 = 0.5) { @wanted = @shown.zoomed(scale, share, @day) }

// Follows a drag, a pinch or the wheel on a chart that's `width` pixels wide.
pub fn follow(motion: Motion, width: F64) {
  pan(-motion.dx / width)
  zoom(motion.scale, share: motion.x / width)
}
