// An old train and its new partner, and what the planner has chosen to run.
import json { Json }
import ./clock { Minute, day }
import ./train { Train, is_moved }

pub const longest_nudge = 30

pub type Nudge = Int where -longest_nudge <= it <= longest_nudge

// Whose times to run: the old timetable's, or the new one's.
pub type Version = before | after

pub data Choice { version: Version, nudge: Nudge = 0 }
pub Choice is Json

// They're by train id.
pub type Choices = Map<Text, Choice>

pub const accepted = Choice { version: :after }
pub const restored = Choice { version: :before }

pub table Change | label: Str {
  unchanged      | "Unchanged"
  retimed        | "Retimed"
  stops_changed  | "Stops changed"
  added          | "Added"
  withdrawn      | "Withdrawn"
}

pub table Status | label: Str {
  to_review      | "To review"
  settled        | "No change"
  accepted       | "Accepted"
  restored       | "Restored"
  left_out       | "Left out"
  nudged         | "Nudged"
}

// `number` is what the train runs as in the plan, whichever times it keeps.
pub data Service {
  key id: Text,
  number: Text,
  before: Train?,
  after: Train?,
  choice: Choice? = none,
} where before is not none or after is not none

pub fn Service.version(self, version: Version) -> read Train? {
  if version == :before { @before } else { @after }
}

// The train to name the service by, which is the new one unless it's withdrawn.
pub fn Service.latest(self) -> read Train {
  if @after is some(train) { return train }
  @before else panic("a service has a train in one of the timetables")
}

// Numbers play no part in this, and nor do the estimated times at which a train runs through.
pub fn Service.has_same_times(self, other: Service) -> Bool {
  // Comparing the starts is much quicker than comparing the stops, and rules out nearly every
  // train.
  @latest().starts() == other.latest().starts()
    and @before?.stops() == other.before?.stops()
    and @after?.stops() == other.after?.stops()
}

// Until the planner decides, the new timetable stands.
pub fn Service.standing_choice(self) -> Choice {
  claim result == (@choice else Choice { version: :after, nudge: 0 })

  @choice else accepted
}

// It doesn't if it's withdrawn or left out.
pub fn Service.runs(self) -> Bool {
  claim result == (chosen_train(self, @standing_choice()) is not none)

  @version(@standing_choice().version) is not none
}

// The train that would run with this choice. It's none for one that isn't in the chosen timetable,
// and for a nudge that would take it off its service day.
pub fn Service.train_for(self, choice: Choice, day_starts: Minute) -> Train? {
  claim (result is not none) == can_run(self, choice, day_starts)
  claim if result is some(train) {
    is_run_as(train, self, choice) and train.starts() >= day_starts
  }

  moved = try (try @version(choice.version)).shifted(choice.nudge, day_starts)
  Train { ..moved, id: @id, number: @number }
}

// The chosen timetable has the train, and the nudge leaves it within its service day.
pub spec fn can_run(service: Service, choice: Choice, day_starts: Int) -> Bool {
  chosen = chosen_train(service, choice) else return false
  chosen.starts() + choice.nudge >= day_starts and chosen.ends() + choice.nudge < 2 * day
}

// It makes the chosen train's stops, at those times plus the nudge, so none wraps round to the
// morning.
pub spec fn is_run_as(train: Train, service: Service, choice: Choice) -> Bool {
  chosen = chosen_train(service, choice) else return false
  train.id == service.id
    and train.number == service.number
    and is_moved(train, chosen, choice.nudge)
}

pub spec fn chosen_train(service: Service, choice: Choice) -> Train? {
  match choice.version {
    :before => service.before
    :after => service.after
  }
}

// A nudge never makes a train disappear.
pub fn Service.allows(self, choice: Choice, day_starts: Minute) -> Bool {
  claim result == (choice.nudge == 0 or can_run(self, choice, day_starts))

  choice.nudge == 0 or @train_for(choice, day_starts) is not none
}

// The choice that moves the train from where it is now.
pub fn Service.nudged_by(self, minutes: Int) -> Choice? {
  standing = @standing_choice()
  Choice { ..standing, nudge: try Nudge.of(standing.nudge + minutes) }
}

// Goes as far toward a nudge as the longest nudge and the service day allow.
pub fn Service.furthest_nudge(self, from: Choice, minutes: Int, day_starts: Minute) -> Choice {
  var choice = Choice { ..from, nudge: (from.nudge + minutes).clamp(-longest_nudge, longest_nudge) }
  while not @allows(choice, day_starts) { choice.nudge -= choice.nudge.clamp(-1, 1) }
  choice
}

pub fn Service.change(self) -> Change {
  before = @before else return :added
  after = @after else return :withdrawn
  if before.stop_names() != after.stop_names() { return :stops_changed }
  if before.stops() == after.stops() { :unchanged } else { :retimed }
}

pub fn Service.status(self) -> Status {
  choice = @choice else return if @change() == :unchanged { :settled } else { :to_review }
  if choice.nudge != 0 { return :nudged }
  if @change() == :unchanged { return :settled }
  if choice.version == :after { return :accepted }
  if @before is none { :left_out } else { :restored }
}
