// What a station's notice says of the trains that leave from there.
import ../clock { marked }
import ../phrase { Phrase, ending_at, words }
import ../plan { Plan }
import ../service { Service }
import ../train { StopChanges }
import ../wording { listed }
import ./departure { Departure }
import ./news_spec { News, news_for, news_of, tells }
import ./topic { Item, Topic }

// What has become of one departure. A train that's `gone` may still run, and not pick up here.
type Change =
  | gone(was: Departure, is_running: Bool)
  | added(now: Departure)
  | stays(was: Departure, now: Departure)

// They're in order of time.
pub fn items(plan: Plan, station: Str) -> List<Item> {
  claim every service in plan.services {
    if news_for(service, plan, station) is some(news) { result.any(it => tells(it, news)) }
  }

  changes = plan.services.filter_map(it => change_for(it, plan, station))

  // A train with news has no namesake, so the joining leaves it alone, and it gets its sentence.
  prove every service in plan.services {
    every other in changes {
      if news_for(service, plan, station) is not none
          and change_for(service, plan, station) is some(own) {
        not replaces(own, other) and not replaces(other, own)
      }
    }
  }

  var joined = with_namesakes_joined(changes)
  joined.sort_by(it => it.time())
  found = joined.filter_map(it => it.item())
  prove every service in plan.services {
    if news_for(service, plan, station) is not none {
      change_for(service, plan, station) is some(own) and joined.has(own)
    }
  }

  prove every service in plan.services {
    if news_for(service, plan, station) is some(news) {
      change_for(service, plan, station) is some(own)
        and own.item() is some(item)
        and tells(item, news)
        and found.has(item)
    }
  }

  found
}

fn change_for(service: Service, plan: Plan, station: Str) -> Change? {
  claim if news_of(service.before, plan.running(service), station) is some(news) {
    result is some(it) and it.item() is some(item) and tells(item, news)
  }

  running = plan.running(service)
  was = if service.before is some(train) { Departure.of(train, station) } else { none }
  now = if running is some(train) { Departure.of(train, station) } else { none }
  match take (was, now) {
    (none, none) => none
    (some(before), none) => :gone(before, running is not none)
    (none, some(after)) => :added(after)
    (some(before), some(after)) => :stays(before, after)
  }
}

// Makes one train of one that no longer leaves and a namesake that newly does, as happens where a
// through train is split or two are joined.
fn with_namesakes_joined(take changes: List<Change>) -> List<Change> {
  spec all = old changes
  claim every it in all { result.has(it) or has_namesake(it, all) }

  // No train is left to be told of as both gone and new.
  claim every gone in result { not result.any(it => replaces(it, gone)) }

  var added = changes.filter_map(it => if it is :added(now) { copy now } else { none })

  // Two that go on in just the same way are joined first, which leaves nothing to tell of either.
  var rest = List<Change>()
  for done, change in take changes {
    invariant every it in rest { all.has(it) and it is not :added(_) }
    invariant every now in added { all.has(:added(now)) }
    invariant every at, it in all {
      has_namesake(it, all)
        or if it is :added(now) { added.has(now) } else { at >= done or rest.has(it) }
    }

    match change {
      :added(_) => {}
      :gone(was, _) if added.find_where(it => it.is_just_like(was)) is some(at) =>
        _ = added.remove(at)
      else => rest.push(change)
    }
  }

  spec unjoined = rest
  for done, edit change in rest {
    invariant rest.size == unjoined.size and every at, it in rest {
      it is not :added(_)
        and (it == unjoined[at] or (at < done and has_namesake(unjoined[at], all)))
    }

    invariant every now in added { all.has(:added(now)) }
    invariant every it in all {
      if it is :added(now) { added.has(now) or has_namesake(it, all) }
    }

    invariant every it in rest[..done] {
      if it is :gone(was, _) { not added.any(now => now.is_namesake_of(was)) }
    }

    :gone(was, _) = change else continue
    at = added.find_where(it => it.is_namesake_of(was)) else continue
    change = :stays(was, added.remove(at))
  }

  rest + added.map(it => Change.added(it))
}

spec fn has_namesake(change: Change, all: [Change]) -> Bool {
  all.any(it => replaces(change, it) or replaces(it, change))
}

// One newly leaves, and is a namesake of the other, which no longer does.
spec fn replaces(one: Change, other: Change) -> Bool {
  one is :added(now) and other is :gone(was, _) and now.is_namesake_of(was)
}

// The time that passengers know it by, which is the old one if it has one.
fn Change.time(self) -> Int {
  match self {
    :gone(it, _) | :added(it) | :stays(it, _) => it.time
  }
}

// It's none if nothing has changed for passengers here.
fn Change.item(self) -> Item? {
  match self {
    :added(now) => {
      sentence = now.name() + words(", calling at {listed(now.later_stops())}.")
      Item { topic: :added, sentence }
    }
    :gone(was, is_running) => {
      fate = if is_running { "no longer picks up here" } else { "is withdrawn" }
      Item { topic: :withdrawn, sentence: words("The ") + was.name() + words(" {fate}.") }
    }
    :stays(was, now) => difference(was, now)
  }
}

fn difference(was: Departure, now: Departure) -> Item? {
  claim if was.time != now.time {
    result is some(it) and tells(it, News {
      topic: if now.time < was.time { :earlier } else { :later },
      opening: "The {marked(was.time)} to {was.to()} now leaves at {marked(now.time)}",
    })
  }

  changes = changes_on_the_way(was, now)
  if changes.is_empty() and now.time == was.time { return none }
  moved: List<Phrase> = if now.time == was.time { [] } else { [ending_at("now leaves", now.time)] }
  topic: Topic = if now.time < was.time {
    :earlier
  } else if now.time > was.time {
    :later
  } else {
    :altered
  }

  news = phrase.listed(moved + changes)
  Item { topic, sentence: words("The ") + was.name() + words(" ") + news + words(".") }
}

fn changes_on_the_way(was: Departure, now: Departure) -> List<Phrase> {
  StopChanges { dropped, added } = StopChanges(was.later_stops(), now.later_stops())
  var changes = List<Phrase>()
  if not dropped.is_empty() { changes.push(words("no longer calls at {listed(dropped)}")) }
  if not added.is_empty() { changes.push(words("also calls at {listed(added)}")) }
  if now.to() == was.to() and now.arrives() - now.time != was.arrives() - was.time {
    changes.push(ending_at("gets to {now.to()}", now.arrives()))
  }

  changes
}
