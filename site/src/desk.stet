// The planner's work, and all that's worked out from it.
import storage
import extra/undo
import widgets/toasts
import ./rules/alike
import ./rules/connections
import ./rules/flags
import ./rules/network { Network }
import ./rules/plan { Plan }
import ./rules/protection
import ./rules/service { Choices, accepted }
import ./rules/sources { Sources }
import ./rules/together
import ./rules/transfer { Link }
import ./rules/wording
import ./rules/work { Work, read_saved }
import ./sample/sample

// Undo would erase what another tab has done, so that ends the history.
live saved =
  storage.slot("work", sample.example(), from_text: read_saved, on.outside_change: @history.clear())

pub var history = undo.History<Work>.new(max_steps: 200)

pub live work = @saved.value

// These are kept apart so that the files are only read again when they change.
live files = @work.sources
pub live loaded = read_plan(@files)

// The plan has its services in the same places, so these are positions in either.
pub live train_series = alike.trains(@loaded.services)

// The choices for trains that are still being dragged. They show everywhere, but aren't saved.
pub var trial: Choices = Map()

pub live plan = @loaded.with_choices(with_trial(@work.choices, @trial))
pub live trains = @plan.trains()
pub live to_review = @plan.services.count(it => it.status() == :to_review)
pub live raised = flags.raised(@trains, @plan.network, @work.limits)
pub live transfers = connections.compare(@plan, @work.limits.protected)
pub live links = @transfers.map(it => copy it.link)
pub live transfer_series = alike.connections(@loaded.services, @links)

live protected_links = Set.of(@work.limits.protected.map(it => copy it.link()))

// Files are checked before they're saved, so they only fail here if something else wrote them.
fn read_plan(files: Sources) -> Plan {
  files.plan() catch _ { Plan(Network { lines: [], interchanges: [] }, 0, [], []) }
}

fn with_trial(take choices: Choices, trial: Choices) -> Choices {
  for id, choice in trial { choices[id] = choice }
  choices
}

pub fn try_out(next: Choices) { @trial = next }

// Which of the six colors a line is drawn in.
pub fn hue(line: Str) -> Int {
  (@loaded.network.lines.find_where(it => it.name == line) else 0) % 6 + 1
}

// Changes the newest saved work, as one step for Undo.
pub fn change(make_change: pure fn(edit Work)) {
  before = @saved.change(it => {
    was = copy it
    make_change(edit it)
    was
  })

  if before != @work { @history.record(before) }
}

pub fn undo_step() {
  var earlier = copy @work
  if @history.undo(edit earlier) { @saved.set(earlier) }
}

pub fn redo_step() {
  var later = copy @work
  if @history.redo(edit later) { @saved.set(later) }
}

pub fn choose(choices: Choices) {
  if choices.is_empty() { return }
  (before, timetables) = (@raised, @loaded)
  change(it => together.record(edit it.choices, choices, timetables))
  if @raised.first_where(flag => not before.any(it => it.is_like(flag))) is some(flag) {
    toasts.show("Flagged. {wording.headline(flag)}", kind: :warning)
  }
}

pub fn accept_the_rest() {
  waiting = @plan.services.filter(it => it.status() == :to_review).map(it => copy it.id)
  change(it => {
    for id in waiting { it.choices[id] = accepted }
  })
}

pub fn is_protected(link: Link) -> Bool { @protected_links.has(link) }

pub fn set_protected(chosen: [Link], is_on: Bool) {
  timetables = @loaded
  change(it => {
    if is_on {
      protection.add(edit it.limits.protected, chosen, timetables)
    } else {
      it.limits.protected.retain(other => not chosen.has(other.link()))
    }
  })
}

pub fn protect_as_far_as(chosen: [Link], stop: Str) {
  change(it => {
    for edit other in it.limits.protected {
      if chosen.has(other.link()) { other.destination = stop }
    }
  })
}
