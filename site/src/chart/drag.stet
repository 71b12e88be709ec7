// Dragging a train along the chart. Nothing is saved until it's let go.
import ../desk
import ../rules/service { Choice }
import ../selection
import ./span
import ./viewport

// `choice` is what the train had when it was picked up, at `x` pixels across.
data Grip { id: Text, choice: Choice, x: F64 }

var grip: Grip? = none

pub live is_holding = @grip is not none

pub fn pick_up(id: Str, x: F64) {
  service = desk.plan.service(id) else return
  if desk.trains.any(train => train.id == id) {
    @grip = Grip { id, choice: service.standing_choice(), x }
  }
}

pub fn move_to(x: F64, width: F64) {
  held = copy (@grip else return)
  service = desk.loaded.service(held.id) else return
  minutes = span.whole_minutes((x - held.x) / width * viewport.shown.minutes)
  choice = service.furthest_nudge(held.choice, minutes, desk.loaded.day_starts)
  selection.set(held.id)
  desk.try_out(if choice == held.choice { none } else { (held.id, choice) })
}

pub fn put_down() {
  trial = desk.trial
  cancel()
  if trial is some((id, choice)) { desk.choose(id, choice) }
}

pub fn cancel() {
  @grip = none
  desk.try_out(none)
}
