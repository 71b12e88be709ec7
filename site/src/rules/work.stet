// All that the planner has loaded and decided. It's what the page saves, and what Undo goes back
// to.
import json { Json }
import ./flags { Limits }
import ./journeys { Journey }
import ./service { Choices }
import ./sources { Sources }

// `title` heads the passenger notices.
pub data Work {
  title: Text,
  sources: Sources,
  choices: Choices = Map(),
  limits: Limits = Limits {},
  journeys: List<Journey> = [],
}

pub Work is Json

// A protection that was saved with no destination gets one here, before other files can be loaded.
pub fn read_saved(text: Str) -> Work? {
  var work = try json.try_decode<Work>(text)
  if work.limits.protected.all(it => it.destination is not none) { return work }
  plan = work.sources.plan() catch _ { return work }
  work.limits.protected = work.limits.protected.map(it => it.with_destination(plan))
  work
}
