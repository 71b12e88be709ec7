// How the page puts things into words for the planner.
import ./service { Service }
import ./train { Train }

// How a train differs from the old one, as in "3 min later".
pub fn difference(before: Train?, now: Train?) -> Text {
  was = before else return if now is none { "Doesn't run" } else { "Added" }
  train = now else return "Withdrawn"
  (old_stops, stops) = (was.stop_names(), train.stop_names())
  dropped = old_stops.filter(station => not stops.has(station))
  added = stops.filter(station => not old_stops.has(station))
  var parts = List<Text>()
  if not dropped.is_empty() { parts.push("No longer calls at {listed(dropped)}") }
  if not added.is_empty() { parts.push("Also calls at {listed(added)}") }
  if retiming(was, train) is some(text) { parts.push(text) }
  if parts.is_empty() { "Same stops and times" } else { parts.join(". ") }
}

fn retiming(before: Train, now: Train) -> Text? {
  var moves = List<Int>()
  for stop in before.stops() {
    other = now.stop_at(stop.station) else continue
    moves.extend([other.arrives - stop.arrives, other.departs - stop.departs])
  }

  (least, most) = (try moves.min(), try moves.max())
  if least == 0 and most == 0 { return none }
  if least == most { return moved(least) }
  if least < 0 < most { return "From {moved(least)} to {moved(most)}" }
  "Up to {moved(if most > 0 { most } else { least })}"
}

pub fn moved(minutes: Int) -> Text {
  "{minutes.abs()} min {if minutes < 0 { "earlier" } else { "later" }}"
}

pub fn listed(names: [Text]) -> Text {
  if names.size < 2 { return names.join("") }
  "{names[..names.size - 1].join(", ")} and {names[names.size - 1]}"
}

// The old number and the new, as in "1V05 → 4010".
pub fn numbers(service: Service) -> Text {
  [service.before, service.after].filter_map(train => train?.number).join(" → ")
}
