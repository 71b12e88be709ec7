// What passengers at a station need to be told. They don't know trains by number, so a notice
// names them by time and destination.
import ./clock { marked }
import ./connections { Connection }
import ./entry { Entry }
import ./fallback { Alternative, Fallback }
import ./journeys
import ./phrase { Phrase, spelled, words }
import ./plan { Plan }
import ./protection { Protection }
import ./service { Service }
import ./train { Train }
import ./transfer { Link }
import ./wording { listed }

// They're in the order that a notice has them, with those that could leave someone behind first.
pub table Topic | heading: Str {
  earlier       | "Trains that leave earlier"
  last_trains   | "Last trains home"
  withdrawn     | "Trains that no longer leave from here"
  later         | "Trains that leave later"
  altered       | "Changes further along the line"
  added         | "New trains"
  connections   | "Connections that no longer work"
}

pub data Section { key topic: Topic, entries: List<Entry> }

pub data Notice { key station: Text, sections: List<Section> }

pub const footnote = "⁺¹ After midnight, in the night that follows the day's service."

data Item { topic: Topic, sentence: Phrase }

pub fn for_station(plan: Plan, transfers: [Connection], station: Str) -> Notice {
  claim result.station == station

  // A train that leaves from here at another time, or no longer does, or newly does, is told of.
  claim every service in plan.services {
    if news_for(service, plan, station) is some(news) { has_news(result, news) }
  }

  items = departures(plan, station)
    + lost_connections(plan, transfers, station)
    + last_trains(plan, station)
  Notice { station, sections: by_topic(items) }
}

fn by_topic(items: [Item]) -> List<Section> {
  claim every item in items {
    result.any(
      it => it.topic == item.topic and it.entries.flat_map(own => own.sentences).has(item.sentence)
    )
  }

  // Written out again, a heading's entries give its own sentences, and no others.
  claim result.all_distinct(it => it.topic)
  claim every section in result {
    is_permutation(
      section.entries.flat_map(own => own.sentences),
      sentences_on(section.topic, items),
    )
  }

  sections =
    Topic.all.map(topic => Section { topic, entries: entry.gather(sentences_on(topic, items)) })
  sections.filter(it => not it.entries.is_empty())
}

fn sentences_on(topic: Topic, items: [Item]) -> List<Phrase> {
  claim every item in items { item.topic != topic or result.has(item.sentence) }

  items.filter(it => it.topic == topic).map(it => copy it.sentence)
}

spec data News { topic: Topic, opening: Text }

// A train that takes another's place isn't news as such, and nor is the one that it replaces.
spec fn news_for(service: Service, plan: Plan, station: Str) -> News? {
  is_one_of_two = any other in plan.services {
    takes_place_of(service, other, plan, station) or takes_place_of(other, service, plan, station)
  }

  if is_one_of_two { none } else { news_of(service.before, plan.running(service), station) }
}

// One newly leaves the station and the other no longer does, with one line, time and destination.
spec fn takes_place_of(new: Service, gone: Service, plan: Plan, station: Str) -> Bool {
  (some(was), some(now)) = (gone.before, plan.running(new)) else return false
  plan.running(gone)?.departure_from(station) is none
    and new.before?.departure_from(station) is none
    and was.departure_from(station) is not none
    and was.departure_from(station) == now.departure_from(station)
    and was.line == now.line
    and was.terminus().station == now.terminus().station
}

// The heading that a change to a departure belongs under, and how its sentence begins.
spec fn news_of(before: Train?, now: Train?, station: Str) -> News? {
  (was, is_now) = (before?.departure_from(station), now?.departure_from(station))
  (was_to, to) = (before?.terminus().station else "", now?.terminus().station else "")
  match (was, is_now) {
    (none, none) => none
    (none, some(time)) => News { topic: :added, opening: "{marked(time)} to {to}, calling at " }
    (some(time), none) => News { topic: :withdrawn, opening: "The {marked(time)} to {was_to} " }
    (some(from), some(time)) => if from == time {
      none
    } else {
      News {
        topic: if time < from { :earlier } else { :later },
        opening: "The {marked(from)} to {was_to} now leaves at {marked(time)}",
      }
    }
  }
}

spec fn has_news(notice: Notice, news: News) -> Bool {
  any section in notice.sections {
    section.topic == news.topic
      and section.entries
        .flat_map(own => own.sentences)
        .any(it => spelled(it).starts_with(news.opening.bytes))
  }
}

spec fn tells(item: Item, news: News) -> Bool {
  item.topic == news.topic and spelled(item.sentence).starts_with(news.opening.bytes)
}

// A station where nothing changes has none. A protected connection is told of as any listed one is.
pub fn for_every_station(plan: Plan, protected: [Protection]) -> List<Notice> {
  claim every station in plan.network.stations() {
    every service in plan.services {
      if news_for(service, plan, station) is some(news) {
        result.any(it => it.station == station and has_news(it, news))
      }
    }
  }

  transfers = connections.compare(plan, protected)
  notices = plan.network.stations().map(station => for_station(plan, transfers, station))
  notices.filter(it => not it.sections.is_empty())
}

// What `for_every_station` would give if no other station had a notice. It doesn't work the others
// out, since that takes seconds on a large railway.
pub fn for_only(plan: Plan, protected: [Protection], station: Str) -> List<Notice> {
  // It's the notice that the station has on screen, and never another's.
  spec shown = for_station(plan, connections.compare(plan, protected), station)
  claim result.size == if shown.sections.is_empty() { 0 } else { 1 }
  claim every it in result { it == shown and it.station == station }

  // That's also the one that it has among all the notices.
  claim if for_every_station(plan, protected) returns all {
    (every it in all { it.station != station or result.has(it) })
      and (not plan.network.stations().has(station) or every it in result { all.has(it) })
  }

  notice = for_station(plan, connections.compare(plan, protected), station)
  if notice.sections.is_empty() { [] } else { [notice] }
}

pub fn Notice.needs_footnote(self) -> Bool {
  @sections.any(section => section.entries.any(it => it.text().contains("⁺¹")))
}

// A train as it's seen from one platform. `calls` are the stops that it has still to make.
data Departure { line: Text, time: Int, calls: List<Text>, to: Text, arrives: Int }

fn departure(train: Train, station: Str) -> Departure? {
  claim result?.time == train.departure_from(station).map(it => Int(it))
  claim if result is some(it) { it.line == train.line and it.to == train.terminus().station }

  time = try train.departure_from(station)
  names = train.stop_names()
  calls = names[(try names.find(station)) + 1..]
  last = train.terminus()
  Departure { line: train.line, time, calls, to: last.station, arrives: last.arrives }
}

fn Departure.name(self) -> Phrase {
  claim spelled(result) == "{marked(@time)} to {@to}".bytes

  phrase.time(@time) + words(" to {@to}")
}

fn departures(plan: Plan, station: Str) -> List<Item> {
  claim every service in plan.services {
    if news_for(service, plan, station) is some(news) { result.any(it => tells(it, news)) }
  }

  board = plan.services.filter_map(it => listing(it.before, plan.running(it), station))

  // A train with news has no namesake, so the joining leaves it alone, and it gets its sentence.
  prove every service in plan.services {
    every other in board {
      if news_for(service, plan, station) is not none
          and listing(service.before, plan.running(service), station) is some(own) {
        not own.replaces(other) and not other.replaces(own)
      }
    }
  }

  joined = with_namesakes_joined(board)
  prove every service in plan.services {
    if news_for(service, plan, station) is not none {
      listing(service.before, plan.running(service), station) is some(own) and joined.has(own)
    }
  }

  found = joined.filter_map(timed_item)
  prove every service in plan.services {
    if news_for(service, plan, station) is some(news) { found.any(it => tells(it.1, news)) }
  }

  found.sorted_by(it => it.0).map(it => copy it.1)
}

// How one train used to leave a station, and how it does now.
data Listing { was: Departure?, now: Departure?, is_running: Bool }

fn listing(before: Train?, running: Train?, station: Str) -> Listing? {
  claim if result is some(it) {
    is_seen_as(before, it.was, station) and is_seen_as(running, it.now, station)
  }

  claim if news_of(before, running, station) is some(news) {
    result is some(it) and timed_item(it) is some((_, item)) and tells(item, news)
  }

  was = if before is some(train) { departure(train, station) } else { none }
  now = if running is some(train) { departure(train, station) } else { none }
  if was is none and now is none { return none }
  Listing { was, now, is_running: running is not none }
}

spec fn is_seen_as(train: Train?, seen: Departure?, station: Str) -> Bool {
  it = seen else return train?.departure_from(station) is none
  train is some(own)
    and own.departure_from(station) == it.time
    and (own.line, own.terminus().station) == (it.line, it.to)
}

// It newly leaves, and is a namesake of one that no longer does. That is, it has the line, time and
// destination by which passengers know that one.
fn Listing.replaces(self, gone: Listing) -> Bool {
  @was is none
    and gone.now is none
    and (@now, gone.was) is (some(now), some(was))
    and now.time == was.time
    and now.to == was.to
    and now.line == was.line
}

// Makes one train of one that no longer leaves and a namesake that newly does, as happens where a
// through train is split or two are joined.
fn with_namesakes_joined(board: [Listing]) -> List<Listing> {
  claim every it in board {
    result.has(it) or board.any(other => it.replaces(other) or other.replaces(it))
  }

  // No train is left to be told of as both gone and new.
  claim every gone in result { not result.any(it => it.replaces(gone)) }

  // Among several of one name, those that haven't changed at all go together.
  join(join(board, must_be_same: true), must_be_same: false)
}

fn join(board: [Listing], must_be_same: Bool) -> List<Listing> {
  claim only_joins(result, board)
  claim must_be_same or every gone in result { not result.any(it => it.replaces(gone)) }

  var joined = board.list()
  for at in 0..board.size {
    new = joined.find_where(it => {
      it.replaces(joined[at]) and (not must_be_same or it.now == joined[at].was)
    }) else continue

    joined[at].now = joined[new].now.take()
  }

  joined
}

// Each listing is as it was, unless it's one of two namesakes, and now has both departures or none.
spec fn only_joins(joined: [Listing], board: [Listing]) -> Bool {
  joined.size == board.size and every at, it in board {
    joined[at] == it
      or ((joined[at].was is none) == (joined[at].now is none)
        and board.any(other => it.replaces(other) or other.replaces(it)))
  }
}

// What there is to tell of one train, with the time to list it by.
fn timed_item(it: Listing) -> (Int, Item)? {
  item = try changed_departure(it.was, it.now, is_running: it.is_running)
  (it.was?.time else it.now?.time else 0, item)
}

fn changed_departure(before: Departure?, after: Departure?, is_running: Bool) -> Item? {
  claim if before is none and after is some(new) {
    result is some(it)
      and tells(it, News { topic: :added, opening: "{marked(new.time)} to {new.to}, calling at " })
  }

  claim if before is some(was) and after is none {
    result is some(it)
      and tells(it, News { topic: :withdrawn, opening: "The {marked(was.time)} to {was.to} " })
  }

  claim if before is some(was) and after is some(now) and was.time != now.time {
    result is some(it) and tells(it, News {
      topic: if now.time < was.time { :earlier } else { :later },
      opening: "The {marked(was.time)} to {was.to} now leaves at {marked(now.time)}",
    })
  }

  was = before else {
    new = try after
    return Item { topic: :added, sentence: new.name() + words(", calling at {listed(new.calls)}.") }
  }

  now = after else {
    fate = if is_running { "no longer picks up here" } else { "is withdrawn" }
    return Item { topic: :withdrawn, sentence: words("The ") + was.name() + words(" {fate}.") }
  }

  changes = changes_on_the_way(was, now)
  if changes.is_empty() and now.time == was.time { return none }
  moved: List<Phrase> = if now.time == was.time { [] } else { [ending_at("now leaves", now.time)] }
  topic: Topic = if now.time < was.time {
    :earlier
  } else if now.time > was.time {
    :later
  } else {
    :altered
  }

  news = phrase.listed(moved + changes)
  Item { topic, sentence: words("The ") + was.name() + words(" ") + news + words(".") }
}

fn ending_at(said: Str, time: Int) -> Phrase {
  claim spelled(result) == "{said} at {marked(time)}".bytes

  words("{said} at ") + phrase.time(time)
}

fn changes_on_the_way(was: Departure, now: Departure) -> List<Phrase> {
  dropped = was.calls.filter(station => not now.calls.has(station))
  added = now.calls.filter(station => not was.calls.has(station))
  var changes = List<Phrase>()
  if not dropped.is_empty() { changes.push(words("no longer calls at {listed(dropped)}")) }
  if not added.is_empty() { changes.push(words("also calls at {listed(added)}")) }
  if now.to == was.to and now.arrives - now.time != was.arrives - was.time {
    changes.push(ending_at("gets to {now.to}", now.arrives))
  }

  changes
}

// These are posted where passengers board the first train, while they can still take an earlier
// one, and at the interchange itself.
fn lost_connections(plan: Plan, transfers: [Connection], station: Str) -> List<Item> {
  trains = plan.trains()
  transfers.filter_map(connection => {
    advice = try advice_for(connection.fallback)
    if not (try connection.before).holds() { return none }
    link = connection.link
    feeder = try trains.first_where(train => train.id == link.feeder)
    first = if station == link.alight {
      wording.arrival(plan, link)
    } else {
      try boarded(feeder, station, link.alight)
    }

    if has_namesake(link, plan, trains) { return none }
    sentence = words("The ")
      + first
      + words(" doesn't connect with the ")
      + wording.departure(plan, link)
      + words(" at {link.board}. ")
      + advice
      + words(".")
    Item { topic: :connections, sentence }
  })
}

// Whether the feeder's passengers are on a train that they'd take for the missed one, or can catch
// one.
fn has_namesake(link: Link, plan: Plan, trains: [Train]) -> Bool {
  missed = plan.billed_train(link.onward, link.board) else return false
  (time, to) = (missed.departure_from(link.board), missed.terminus().station)
  trains.any(it => {
    it.line == missed.line
      and it.terminus().station == to
      and it.departure_from(link.board) == time
      and (it.id == link.feeder or Link { ..link, onward: it.id }.holds_in(trains, plan.network))
  })
}

// It's left without its last full stop.
fn advice_for(fallback: Fallback) -> Phrase? {
  match fallback {
    :stay(stop, time) => ending_at("Stay on your train, which reaches {stop}", time)
    :train(time) => ending_at("The next train that way is", time)
    :elsewhere(time, stop, later) => {
      then = match later {
        some(:same_line(leaves)) => ending_at("The next that does is", leaves)
        some(:other_line(it)) => by_other_line(it)
        none => words("No later one does")
      }

      ending_at("The next train that way is", time)
        + words(", but it doesn't call at {stop}. ")
        + then
    }
    :other_line(it) => by_other_line(it)
    :stranded => words("There is no later train that way")
    :unneeded => none
  }
}

fn by_other_line(it: Alternative) -> Phrase {
  ending_at("The next train to {it.stop} is", it.time) + words(" ({it.line})")
}

// The train's name at a station, if it goes on from there to the interchange.
fn boarded(train: Train, station: Str, interchange: Str) -> Phrase? {
  leaving = try departure(train, station)
  if leaving.calls.has(interchange) { leaving.name() } else { none }
}

// These are plain words, with no times to move, so they never make a series.
fn last_trains(plan: Plan, station: Str) -> List<Item> {
  changed =
    journeys.last_trains_from(plan, station).filter(it => it.before?.leaves != it.now?.leaves)
  var items = List<Item>()
  for (before, now), homes in changed.group_by(it => (it.before?.leaves, it.now?.leaves)) {
    places = listed(homes.map(it => copy it.journey.to))
    sentence = match (before, now) {
      (some(was), some(time)) => "For {places}, leave by {marked(time)} instead of {marked(was)}."
      (none, some(time)) => "You can now get to {places}. Leave by {marked(time)}."
      else => "You can no longer get to {places} by train."
    }

    items.push(Item { topic: :last_trains, sentence: words(sentence) })
  }

  items
}
