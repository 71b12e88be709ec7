// Dragging a train along the chart, with the others that the selection covers if it's among them.
// Nothing is saved until it's let go.
import ../desk
import ../rules/service { Service }
import ../rules/together
import ../selection
import ./span
import ./viewport

// `services` are as they were when the one with `id` was picked up, at `x` pixels across.
data Grip { id: Text, services: List<Service>, x: F64 }

var grip: Grip? = none

pub live is_holding = @grip is not none

pub fn pick_up(id: Str, x: F64) {
  service = desk.plan.service(id) else return
  services: List<Service> = if selection.covers(id) { selection.covered } else { [service] }
  if service.runs() { @grip = Grip { id, services, x } }
}

pub fn move_to(x: F64, width: F64) {
  held = copy (@grip else return)
  wanted = span.whole_minutes((x - held.x) / width * viewport.shown.minutes)
  minutes = together.furthest_move(held.services, wanted, desk.loaded.day_starts)
  choices = together.nudged(held.services, minutes, desk.loaded.day_starts) else return
  if not selection.covers(held.id) { selection.set(held.id) }
  desk.try_out(if minutes == 0 { Map() } else { choices })
}

pub fn put_down() {
  trial = desk.trial
  cancel()
  desk.choose(trial)
}

pub fn cancel() {
  @grip = none
  desk.try_out(Map())
}
