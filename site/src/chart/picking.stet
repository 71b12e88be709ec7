// Which train a press is meant for. Where lines are close, the browser only knows which is on top.
import ../rules/plan { Plan }
import ./layout { Layout }
import ./span { Span }

// How many pixels from a line still count as on it. That's half the width of `.grip`.
const grip_radius = 6.5

// A line is a train that runs, another version of one that does, or a train that doesn't. Lines
// that coincide may differ by a rounding, so the latter two count as a little further off.
pub table Stroke | handicap: Int {
  running        | 0
  former         | 25
  idle           | 50
}

// A line that the pointer counts as being on. The distance is in hundredths of a pixel.
pub data Near { id: Text, stroke: Stroke, distance: Int }

// The pointer is at `x` and `y` on a chart that's `width` pixels wide.
pub fn lines_near(
  plan: Plan,
  layout: Layout,
  shown: Span,
  width: F64,
  x: F64,
  y: F64,
) -> List<Near> {
  minute = width / shown.minutes
  around = Span {
    from: shown.from + (x - grip_radius) / minute,
    minutes: 2.0 * grip_radius / minute,
  }

  var near = List<Near>()
  for service in plan.services {
    if not around.touches(service) { continue }
    lines = layout.lines(service, plan.running(service))
    dashed: Stroke = if service.runs() { :former } else { :idle }
    var strokes = lines.dashed.map(it => (dashed, copy it))
    if lines.solid is some(it) { strokes.push((:running, it)) }
    for (stroke, path) in strokes {
      corners = path.map(((time, level)) => ((F64(time) - shown.from) * minute - x, F64(level) - y))
      distance = distance_to(corners)
      if distance > grip_radius { continue }
      near.push(Near {
        id: service.id,
        stroke,
        distance: (100.0 * distance).to_int() else panic("it's only a few pixels"),
      })
    }
  }

  near
}

// How close a path comes to (0, 0).
fn distance_to(corners: [(F64, F64)]) -> F64 {
  var least = corners[0].0.hypot(corners[0].1)
  for at in 1..corners.size {
    (x, y) = corners[at - 1]
    (across, down) = (corners[at].0 - x, corners[at].1 - y)
    if across == 0.0 and down == 0.0 { continue }
    share = (-(x * across + y * down) / (across * across + down * down)).clamp(0.0, 1.0)
    least = min(least, (x + share * across).hypot(y + share * down))
  }

  least
}

// The train that a click takes.
pub fn nearest(near: [Near]) -> Text? {
  claim (result is none) == near.is_empty()

  // No line is nearer by more than half a pixel. Of lines that are as near, a solid one is taken
  // first, and that of a train which doesn't run last.
  claim if result is some(id) {
    any taken in near {
      taken.id == id and every other in near {
        taken.distance <= other.distance + 50
          and (taken.stroke == :running
            or other.stroke != :running
            or taken.distance < other.distance)
          and (taken.stroke != :idle or other.stroke == :idle or taken.distance < other.distance)
      }
    }
  }

  near.min_by(it => it.distance + it.stroke.handicap)?.id
}

// The train that a drag takes. That's a highlighted one that runs, whatever else is drawn there.
pub fn to_drag(near: [Near], highlighted: Set<Text>) -> Text? {
  claim if near.any(it => it.stroke == :running and highlighted.has(it.id)) {
    near.any(it => result == it.id and it.stroke == :running and highlighted.has(it.id))
  } else {
    result == nearest(near)
  }

  nearest(near.filter(it => it.stroke == :running and highlighted.has(it.id))) else nearest(near)
}
