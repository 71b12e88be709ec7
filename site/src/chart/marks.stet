// Connections and flags, drawn over the trains.
import ../desk
import ../rules/connections { Connection }
import ../rules/spacing { Clash }
import ../selection
import ./viewport

data Point { time: Int, y: Int }

pub view Marks() {
  // Protected connections come last, so that no other line crosses their signs.
  live drawn =
    desk.transfers.filter(it => is_worth_drawing(it)).sorted_by(it => desk.is_protected(it.link))

  <g class="marks">
    for connection in @drawn key connection.link {
      <Transfer connection={connection}/>
    }

    for at, flag in desk.raised key at {
      if flag is :too_close(clash) and middle_of(clash) is some(point) {
        <Alarm x={viewport.shown.percent(point.time)} y={point.y}/>
      }
    }
  </g>
}

// With every connection drawn, the ones that matter would be lost among them.
fn is_worth_drawing(connection: Connection) -> Bool {
  is_selected = selection.id is some(id) and connection.link.involves(id)
  (connection.fate == :broken or is_selected or desk.is_protected(connection.link))
    and viewport.shown.overlaps(connection.time() - 60, connection.time() + 60)
}

view Transfer(connection: Connection) {
  (from, to) = ends_of(connection) else return
  (x1, x2) = (viewport.shown.percent(from.time), viewport.shown.percent(to.time))
  is_broken = connection.fate is :broken | :cut_short

  <g class="transfer" class.broken={is_broken}>
    <line x1="{x1}%" y1={from.y} x2="{x2}%" y2={to.y}/>
    <circle cx="{x1}%" cy={from.y} r="2.5"/>
    <circle cx="{x2}%" cy={to.y} r="2.5"/>
    if desk.is_protected(connection.link) {
      (x, y) = ((x1 + x2) / 2.0, (from.y + to.y) / 2)
      if is_broken { <Alarm x={x} y={y}/> } else { <Shield x={x} y={y}/> }
    }
  </g>
}

// A connection whose train has gone is drawn where it used to be.
fn ends_of(connection: Connection) -> (Point, Point)? {
  timing = connection.now else try connection.before
  link = connection.link
  feeder = (try desk.plan.service(link.feeder)).latest()
  onward = (try desk.plan.service(link.onward)).latest()
  (
    Point { time: timing.arrives, y: viewport.layout.y(feeder.line, link.alight) },
    Point { time: timing.departs, y: viewport.layout.y(onward.line, link.board) },
  )
}

fn middle_of(clash: Clash) -> Point? {
  train = try desk.trains.first_where(it => it.id == clash.one)
  departs = (try train.calls.first_where(call => call.station == clash.from)).departs
  arrives = (try train.calls.first_where(call => call.station == clash.to)).arrives
  (from, to) = (viewport.layout.y(train.line, clash.from), viewport.layout.y(train.line, clash.to))
  Point { time: (departs + arrives) / 2, y: (from + to) / 2 }
}

view Alarm(x: F64, y: Int) {
  <svg class="alarm" x="{x}%" y={y} overflow="visible">
    <circle class="halo" r="13"/>
    <circle r="8"/>
    <text y="4">"!"</text>
  </svg>
}

view Shield(x: F64, y: Int) {
  <svg class="shield" x="{x}%" y={y} overflow="visible">
    <path d="M0-8 7-5.5V0C7 4 4 7 0 8.5-4 7-7 4-7 0V-5.5Z"/>
    <path class="tick" d="M-3 0-1 2.3 3-2.3"/>
  </svg>
}
