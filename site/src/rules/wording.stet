// How the page puts things into words for the planner.
import ./clock
import ./connections { Connection }
import ./flags { Flag, Limits }
import ./journeys { Comparison }
import ./phrase { Phrase, words }
import ./plan { Plan }
import ./protection { Protection }
import ./series { Series }
import ./service { Choice, Choices, Service }
import ./train { StopChanges, Train }
import ./transfer { Link }

// How a train differs from the old one, as in "3 min later".
pub fn difference(before: Train?, now: Train?) -> Text {
  was = before else return if now is none { "Doesn't run" } else { "Added" }
  train = now else return "Withdrawn"
  StopChanges { dropped, added } = StopChanges(was.stop_names(), train.stop_names())
  var parts = List<Text>()
  if not dropped.is_empty() { parts.push("No longer calls at {listed(dropped)}") }
  if not added.is_empty() { parts.push("Also calls at {listed(added)}") }
  if retiming(was, train) is some(text) { parts.push(text) }
  if parts.is_empty() { "Same stops and times" } else { parts.join(". ") }
}

// A train has no arrival where it starts, and no departure where it ends.
fn retiming(before: Train, now: Train) -> Text? {
  var moves = List<Int>()
  for station in before.stop_names() {
    arrivals = (before.arrival_at(station), now.arrival_at(station))
    departures = (before.departure_from(station), now.departure_from(station))
    for times in [arrivals, departures] {
      if times is (some(was), some(time)) { moves.push(time - was) }
    }
  }

  (least, most) = (try moves.min(), try moves.max())
  if least == 0 and most == 0 { return none }
  if least == most { return moved(least) }
  if least < 0 < most { return "From {moved(least)} to {moved(most)}" }
  "Up to {moved(if most > 0 { most } else { least })}"
}

pub fn moved(minutes: Int) -> Text {
  (hours, rest) = (minutes.abs() / 60, minutes.abs() % 60)
  length = if hours == 0 {
    "{rest} min"
  } else if rest == 0 {
    "{hours} h"
  } else {
    "{hours} h {rest} min"
  }

  "{length} {if minutes < 0 { "earlier" } else { "later" }}"
}

pub fn listed(names: [Text]) -> Text {
  claim if names.first() is some(first) { result.starts_with(first) }

  if names.size < 2 { return names.join("") }
  proof join_starts_with_first(names[..names.size - 1])
  "{names[..names.size - 1].join(", ")} and {names[names.size - 1]}"
}

proof fn join_starts_with_first(names: [Text]) {
  require names.size > 0
  claim names.join(", ").starts_with(names[0])

  if names.size > 1 { join_starts_with_first(names[..names.size - 1]) }
}

// The old number and the new, as in "1V05 → 4010".
pub fn numbers(service: Service) -> Text {
  [service.before, service.after].filter_map(train => train?.number).join(" → ")
}

// A series by its first member, which is at `time`, as in "06:02 Ash to Hub, every 30 min until
// 23:02".
pub fn repeating(first: Str, time: Int?, series: Series) -> Text {
  until = time.map(it => " until {clock.marked(it + series.length())}") else ""
  "{first}, every {series.interval} min{until}"
}

// A link's feeder, as in "07:48 from Highmoor".
pub fn arrival(plan: Plan, link: Link) -> Phrase {
  for train in plan.versions(link.feeder) {
    time = train.arrival_at(link.alight) else continue
    return phrase.time(time) + words(" from {train.origin().station}")
  }

  words("Unknown train ({link.feeder})")
}

// A link's onward train, as in "07:50 to Westhaven".
pub fn departure(plan: Plan, link: Link) -> Phrase {
  (time, destination) = plan.billed_departure(link.onward, link.board)
    else return words("Unknown train ({link.onward})")
  phrase.time(time) + words(" to {destination}")
}

pub fn both_trains(plan: Plan, link: Link) -> Text { phrase.text(from_and_to(plan, link)) }

fn from_and_to(plan: Plan, link: Link) -> Phrase {
  arrival(plan, link) + words(" → ") + departure(plan, link)
}

pub fn spare_time(spare: Int) -> Text {
  if spare < 0 { "{-spare} min short" } else { "{spare} min to spare" }
}

// What a connection comes to for its passengers.
pub fn outcome(connection: Connection) -> Phrase {
  state = connection.now.map(timing => spare_time(timing.spare())) else "No longer runs"
  if connection.fate != :broken { return words(state) }
  next = words("{state}. Next train ")
  match connection.fallback {
    :stay(_, _) => words("{state}. Stay on board")
    :train(time) => next + phrase.time(time)
    :elsewhere(time, stop, _) => next + phrase.time(time) + words(", not to {stop}")
    :other_line(it) => next + phrase.time(it.time) + words(" ({it.line})")
    :stranded => words("{state}. No later train")
    :unneeded => words(state)
  }
}

// What it means that nothing is flagged, which is little if nothing is protected.
pub fn all_clear(limits: Limits) -> Text {
  connections = if limits.protected.is_empty() {
    "No connection is protected yet"
  } else {
    "Every protected connection holds"
  }

  "{connections}, and no two trains are too close."
}

pub fn headline(flag: Flag) -> Text {
  match flag {
    :broken(it) => "Protected connection broken: {it.link().place()}"
    :too_close(clash) => "Too close: {clash.from} to {clash.to}"
  }
}

pub fn explanation(flag: Flag, plan: Plan, spacing: Int) -> Text {
  match flag {
    :broken(it) => phrase.text(breach(it, plan))
    :too_close(clash) => {
      trains = "Trains {number(plan, clash.one)} and {number(plan, clash.other)}"
      state = if clash.gap < 0 {
        "pass each other on one track"
      } else {
        "are {clash.gap} min apart"
      }

      "{trains} {state} at {clock.marked(clash.time)}. They need {spacing} min."
    }
  }
}

// What's wrong with a protected connection.
pub fn breach(protection: Protection, plan: Plan) -> Phrase {
  from_and_to(plan, protection.link()) + words(" {listed(faults(protection, plan))}.")
}

// What a card says after its first flag, if it has more.
pub fn others_on(card: [Flag], plan: Plan) -> Text? {
  if card.size < 2 { return none }
  :broken(last) = card[card.size - 1] else panic("only connections share a card")
  "The same goes for {card.size - 1} more, up to the {phrase.text(arrival(plan, last.link()))}."
}

fn faults(protection: Protection, plan: Plan) -> List<Text> {
  trains = Flag.broken(protection).trains().filter_map(id => plan.running(try plan.service(id)))
  var found = List<Text>()
  match protection.link().timing_in(trains, plan.network) {
    none => found.push("can no longer be made")
    some(timing) => if not timing.holds() {
      found.push("is {-timing.spare()} min short of the {timing.walk} min transfer")
    }
  }

  if protection.is_cut_short_in(trains) and protection.destination is some(to) {
    found.push("no longer calls at {to}")
  }

  found
}

pub fn number(plan: Plan, id: Str) -> Text { plan.service(id)?.number else id }

// What a remedy would do, as in "Move 4075 by +2 min" or "Restore 35 Red trains".
pub fn remedy(plan: Plan, choices: Choices) -> Text {
  services = plan.services.filter(it => choices.has(it.id))
  first = services.first() else panic("a remedy is for trains in the plan")
  trains = if services.size == 1 {
    first.number
  } else {
    "{services.size} {first.latest().line} trains"
  }

  moves = services.map(it => move(it.standing_choice(), choices[it.id]))
  if moves[0] is some(minutes) and moves.all(it => it == minutes) {
    return "Move {trains} by {clock.signed(minutes)}"
  }

  "{if choices[first.id].version == :before { "Restore" } else { "Accept" }} {trains}"
}

// It's none if the train changes timetables.
fn move(from: Choice, to: Choice) -> Int? {
  if from.version == to.version { to.nudge - from.nudge } else { none }
}

pub fn time_or_none(time: Int?) -> Text { time.map(clock.marked) else "None" }

pub fn arrival_change(it: Comparison) -> Text { time_change(it.before?.arrives, it.now?.arrives) }

pub fn departure_change(it: Comparison) -> Text { time_change(it.before?.leaves, it.now?.leaves) }

fn time_change(before: Int?, now: Int?) -> Text {
  was = before else return if now is none { "No way in either" } else { "Now possible" }
  time = now else return "No longer possible"
  if time == was { "Same" } else { moved(time - was) }
}
