// The part of the chart that has the trains. They're drawn in minutes, inside an <svg> that's
// stretched to fit. Text and dots mustn't be stretched, so those are placed by percentages.
import browser
import extra/gestures
import ../desk
import ../rules/clock
import ../rules/service { Service }
import ../rules/train { Train }
import ../selection
import ./drag
import ./layout { axis_height, points }
import ./marks { Marks }
import ./picking { Near }
import ./viewport

pub view Plot() {
  var pointers = gestures.Pointers.new()

  // The trains that a click would take, where the pointer went down and where it's hovering.
  var pressed: Text? = none
  var pointed: Text? = none

  fn press(event: PointerEvent) {
    @pointers.press(event)
    if @pointers.count() != 1 { return drag.cancel() }

    // The browser says if the press is on a train, but it gives the one that's drawn on top.
    on_top = train_on_top(event) else return
    near = lines_near(event)
    @pressed = picking.nearest(near) else on_top
    id = picking.to_drag(near, selection.covered_ids) else on_top

    // A finger is too broad to miss every train, so it only drags one that's highlighted.
    if not event.touch or selection.covers(id) { drag.pick_up(id, event.x) }
  }

  fn move(event: PointerEvent) {
    if @pointers.count() == 0 { @pointed = picking.nearest(lines_near(event)) }
    motion = @pointers.move(event) else return
    if drag.is_holding {
      drag.move_to(event.x, event.width)
    } else {
      viewport.follow(motion, event.width)
    }
  }

  fn lift(event: PointerEvent) {
    train = @pressed.take()
    drag.put_down()
    if @pointers.lift(event) { selection.set(train) }
  }

  fn cancel(event: PointerEvent) {
    @pointers.cancel(event)
    @pressed = none
    drag.cancel()
  }

  <svg
    class="plot"
    class.dragging={drag.is_holding}
    height={viewport.layout.height}
    role="img"
    aria-label="Trains by time and distance. The Trains table has the same in words."
    on.pointerdown={press(event)}
    on.pointermove={move(event)}
    on.pointerup={lift(event)}
    on.pointercancel={cancel(event)}
    on.wheel={turn_wheel(event)}
  >
    <Grid/>
    <svg
      class="trains"
      viewBox="{viewport.shown.from} 0 {viewport.shown.minutes} {viewport.layout.height}"
      preserveAspectRatio="none"
    >
      if @pointed is some(id) and desk.plan.service(id) is some(service) {
        <title>
          "{service.number} · {(desk.plan.running(service) else service.latest()).title()}"
        </title>
      }

      for service in desk.plan.services if viewport.shown.touches(service) {
        <Paths service={service} is_pointed={service.id == @pointed}/>
      }
    </svg>
    <Marks/>
    if selection.running is some(train) { <StopTimes train={train}/> }
  </svg>
}

// A plain turn of the wheel is left to scroll the page.
fn turn_wheel(event: PointerEvent) {
  motion = gestures.wheel(event)
  if motion.scale == 1.0 and motion.dx.abs() <= motion.dy.abs() { return }
  event.prevent_default()
  viewport.follow(motion, event.width)
}

// The id of the train whose line the browser gave a press to.
fn train_on_top(event: PointerEvent) -> Text? {
  if event.button != 0 { return none }
  browser.event_of(event.handle)?.target_element?.closest(".service")?.get_attribute("data-id")
}

fn lines_near(event: PointerEvent) -> List<Near> {
  picking.lines_near(desk.plan, viewport.layout, viewport.shown, event.width, event.x, event.y)
}

view Grid() {
  live midnight = max(viewport.shown.percent(clock.day), 0.0)

  if @midnight < 100.0 {
    <rect class="night" x="{@midnight}%" y={axis_height} width="100%" height="100%"/>
    <text class="night-label" x="{@midnight}%" dx="8" y={axis_height + 16}>
      "After midnight, same service day"
    </text>
  }

  for band in viewport.layout.bands {
    for level in band.levels {
      <line
        class="level"
        class.interchange={level.is_interchange}
        x2="100%"
        y1={level.y}
        y2={level.y}
      />
    }
  }

  for time in viewport.shown.ticks(if viewport.is_narrow { 5 } else { 14 }) {
    x = viewport.shown.percent(time)
    <line class="tick" class.hour={time % 60 == 0} x1="{x}%" x2="{x}%" y1={axis_height} y2="100%"/>
    if 2.0 < x < 98.0 {
      for y in viewport.layout.axes() {
        <text class="time" class.hour={time % 60 == 0} x="{x}%" y={y}>{clock.face(time)}</text>
      }
    }
  }
}

// A service's lines, over a broad one that's there to be pressed.
view Paths(service: Service, is_pointed: Bool) {
  live lines = viewport.layout.lines(service, desk.loaded.running(service))

  <g
    class="service line-{desk.hue(service.latest().line)}"
    class.selected={selection.covers(service.id)}
    class.pointed={is_pointed}
    data-train={service.number}
    data-id={service.id}
  >
    <polyline
      class="grip"
      points={points(@lines.solid else viewport.layout.corners(service.latest()))}
    />
    for path in @lines.dashed.map(points) { <polyline class="former" points={path}/> }
    if @lines.solid is some(path) {
      <polyline class="running" class.changed={service.status() != :settled} points={points(path)}/>
    }
  </g>
}

// Dots and times at the stops of the selected train.
view StopTimes(train: Train) {
  <g class="stop-times line-{desk.hue(train.line)}">
    for stop in train.stops() key stop.station {
      x = viewport.shown.percent(stop.departs)
      y = viewport.layout.y(train.line, stop.station)
      <circle cx="{x}%" cy={y} r="3.5"/>
      <text x="{x}%" dx="9" y={y + if train.is_outbound { -4 } else { 12 }}>
        {clock.face(stop.departs)}
      </text>
    }
  </g>
}
