// The train that the planner is looking at, and what she can do to it.
import ./chart/viewport
import ./desk
import ./rules/service { Choice, Service }
import ./rules/together { Choices }
import ./rules/train { Train }

pub var id: Text? = none

pub live service: Service? = if @id is some(id) { desk.plan.service(id) } else { none }
pub live running: Train? = desk.trains.first_where(train => train.id == @id)

// The trains that a decision is for.
pub live covered = [@service].filter_map(it => copy it)

pub fn set(next: Text?) { @id = next }

// Selects a train, and moves the chart to it.
pub fn show(next: Str) {
  @id = next
  viewport.bring_into_sight(@running else (@service else return).latest())
}

// Goes to the next change that hasn't been decided, and round to the first after the last.
pub fn show_next_to_review() {
  services = desk.plan.services
  after = services.find_where(it => it.id == @id).map(at => at + 1) else 0
  next = services[after..].first_where(it => it.status() == :to_review)
    else (services.first_where(it => it.status() == :to_review) else return)
  show(next.id)
}

pub fn choose(choice: Choice) { desk.choose(together.chosen(@covered, choice)) }

// The choices that would move the trains, if they can all go that far.
pub fn nudged(minutes: Int) -> Choices? { together.nudged(@covered, minutes, desk.loaded.day_starts) }

pub fn nudge(minutes: Int) { desk.choose(nudged(minutes) else return) }
