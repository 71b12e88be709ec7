// All that the planner has loaded and decided. It's what the page saves, and what Undo goes back
// to.
import json { Json }
import ./flags { Limits }
import ./journeys { Journey }
import ./service { Choice }
import ./sources { Sources }

// `title` heads the passenger notices, and `choices` are by train id.
pub data Work {
  title: Text,
  sources: Sources,
  choices: Map<Text, Choice> = Map(),
  limits: Limits = Limits {},
  journeys: List<Journey> = [],
}

pub Work is Json
