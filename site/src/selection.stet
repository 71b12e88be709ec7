// The train that the planner is looking at, and what she can do to it and to its series.
import ./chart/viewport
import ./desk
import ./rules/service { Choice, Choices, Service }
import ./rules/together
import ./rules/train { Train }

// Which trains of the selected one's series a decision is for.
pub type Scope = alone | and_later | whole

pub var id: Text? = none
pub var scope = Scope.alone

pub live service: Service? = if @id is some(id) { desk.plan.service(id) } else { none }
pub live running: Train? = desk.trains.first_where(train => train.id == @id)

// The selected train's series, which has only that train if it stands alone.
pub live members: List<Service> = desk.train_series
    .first_where(it => it.members.any(at => desk.loaded.services[at].id == @id))
    ?.among(desk.plan.services)
  else []

pub live covered: List<Service> = match @scope {
  :alone => @members.filter(it => it.id == @id)
  :and_later => @members[@members.find_where(it => it.id == @id) else 0..].list()
  :whole => @members
}

pub live covered_ids = Set.of(@covered.map(it => copy it.id))

// The train whose nudge is shown. That's the selected one, unless it doesn't run.
pub live lead: Service? = if @running is not none {
  @service
} else {
  @covered.first_where(it => it.runs())
}

pub fn covers(train: Str) -> Bool { @covered_ids.has(train) }

pub fn set(next: Text?) {
  @id = next
  @scope = :alone
}

pub fn set_scope(next: Scope) { @scope = next }

// Selects a train, and moves the chart to it.
pub fn show(next: Str) {
  set(next)
  viewport.bring_into_sight(@running else (@service else return).latest())
}

// Goes to the next change that hasn't been decided, and round to the first after the last.
pub fn show_next_to_review() {
  services = desk.plan.services
  after = services.find_where(it => it.id == @id).map(at => at + 1) else 0
  next = services[after..].first_where(it => it.status() == :to_review)
    else (services.first_where(it => it.status() == :to_review) else return)
  show(next.id)
}

pub fn choose(choice: Choice) { desk.choose(together.chosen(@covered, choice)) }

// The choices that would move the trains, if they can all go that far.
pub fn nudged(minutes: Int) -> Choices? {
  together.nudged(@covered, minutes, desk.loaded.day_starts)
}

pub fn nudge(minutes: Int) { desk.choose(nudged(minutes) else return) }
