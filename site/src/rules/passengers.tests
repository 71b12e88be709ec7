// Reads the exported notices as a passenger would, and holds them against the old timetable's file
// and the exported one. Nothing here knows which trains were paired.
import ./clock { marked }
import ./drawn {
  Cut, Decision, Drawn, Posted, Railway, Regular, Revision, Start, Stop, every_station,
  exported_stops, minutes, posted, written_out,
}
import ./helpers { plain_arrival, plain_walk }
import ./plan { Plan }
import ./train { Train }
import ./connections

// A line of a station's departure board. `calls` ends with the destination.
data Leaving { time: Int, calls: List<Text>, arrives: Int, is_withdrawn: Bool }

fn Leaving.to(self) -> Str { @calls[@calls.size - 1] }

// Passengers can't see which train it is, so one that's withdrawn may go on as another.
fn Leaving.looks_like(self, other: Leaving) -> Bool {
  Leaving { ..self, is_withdrawn: other.is_withdrawn } == other
}

fn board(stops: [Stop], station: Str, withdrawn: [Text] = []) -> List<Leaving> {
  stops.group_by(it => copy it.train).filter_map((number, own) => {
    here = try own[..own.size - 1].find_where(it => it.station == station)
    Leaving {
      time: own[here].departs,
      calls: own[here + 1..].map(it => copy it.station),
      arrives: own[own.size - 1].arrives,
      is_withdrawn: withdrawn.has(number),
    }
  })
}

// What a sentence about a departure says. `named` has the times and stations after each verb.
data Told { heading: Text, sentence: Text, named: Map<Text, List<Text>> }

fn understood(it: Posted) -> Told {
  var named = Map<Text, List<Text>>(), verb = "is"
  for word in it.sentence.replace(",", "").replace(".", "").split(' ') {
    if word is "leaves" | "longer" | "also" | "gets" | "calling" { verb = word }
    if every_station.has(word) or minutes(word) is not none {
      named.get_or_insert(verb, []).push(word)
    }
  }

  Told { heading: it.heading, sentence: it.sentence, named }
}

fn Told.after(self, verb: Str) -> List<Text> { @named.get(verb) else [] }

fn Told.names(self, it: Leaving) -> Bool { @after("is") == [marked(it.time), it.to()] }

fn Told.is_true_of(self, was: Leaving, now: Leaving) -> Bool {
  heading = if now.time < was.time {
    "Trains that leave earlier"
  } else if now.time > was.time {
    "Trains that leave later"
  } else {
    "Changes further along the line"
  }

  // Unless they're told otherwise, passengers expect the ride to take as long as it did.
  is_new_arrival = now.to() == was.to() and now.arrives != was.arrives + now.time - was.time
  @names(was)
    and not was.looks_like(now)
    and @heading == heading
    and @after("leaves") == (if now.time == was.time { [] } else { [marked(now.time)] })
    and @after("longer") == was.calls.filter(it => not now.calls.has(it))
    and @after("also") == now.calls.filter(it => not was.calls.has(it))
    and @after("gets") == (if is_new_arrival { [now.to(), marked(now.arrives)] } else { [] })
}

fn without(all: [Leaving], at: Int) -> List<Leaving> { all[..at].list() + all[at + 1..].list() }

// Whether the sentences turn the old board into the new. Two trains may have the same name, so
// each reading is tried.
fn explains(told: [Told], was: [Leaving], now: [Leaving]) -> Bool {
  first = told.first() else return was.size == now.size
    and was.all(one => was.count(it => it.looks_like(one)) == now.count(it => it.looks_like(one)))

  (olds, news) = (List.filled_by(was.size, at => at), List.filled_by(now.size, at => at))
  match first.heading {
    "New trains" => news.any(j => {
      first.names(now[j])
        and first.after("calling") == now[j].calls
        and explains(told[1..], was, without(now, j))
    })
    "Trains that no longer leave from here" => olds.any(i => {
      fate = if was[i].is_withdrawn { "is withdrawn." } else { "no longer picks up here." }
      first.names(was[i])
        and first.sentence.ends_with(fate)
        and explains(told[1..], without(was, i), now)
    })
    else => olds.any(i => news.any(j => {
      first.is_true_of(was[i], now[j]) and explains(told[1..], without(was, i), without(now, j))
    }))
  }
}

const last_trains = "Last trains home"
const lost_connections = "Connections that no longer work"

test "every changed departure is told, truly and in order, and no other is" (drawn: Railway) {
  expect_departures(drawn)
}

fn expect_departures(drawn: Railway) {
  plan = drawn.plan()
  (before, after, all) = (drawn.stops(:before), exported_stops(plan), posted(plan))
  withdrawn =
    plan.services.filter(it => plan.running(it) is none).filter_map(it => it.before?.number)
  for station in every_station {
    entries = all.filter(it => {
      it.station == station and it.heading != last_trains and it.heading != lost_connections
    })

    told = written_out(entries).map(understood)
    expect explains(told, board(before, station, withdrawn: withdrawn), board(after, station))

    // No train is both gone and new. On this railway, a station and a destination give the line.
    gone = told.filter(it => it.heading == "Trains that no longer leave from here")
    for new in told.filter(it => it.heading == "New trains") {
      expect gone.all(it => it.after("is") != new.after("is"))
    }

    for _, section in entries.map(understood).group_by(it => copy it.heading) {
      times = section.map(it => minutes(it.after("is")[0]) else 0)
      expect times == times.sorted()
    }
  }
}

// The latest time at which someone can set off and still get there, by trying every trip.
fn last_way(trains: [Train], from: Str, to: Str) -> Int? {
  times = trains.flat_map(it => it.calls.flat_map(call => {
    walk = plain_walk(from, call.station) else 0
    [Int(call.departs), call.departs - walk]
  }))

  Set.of(times)
    .keys()
    .sorted()
    .reversed()
    .first_where(it => plain_arrival(trains, from, to, it) is not none)
}

type Station = Int where 0 <= it < 7

test "every change to a last way home is told, and no other is" (drawn: Railway, at: Station) {
  (plan, from) = (drawn.plan(), every_station[at])
  sentences = posted(plan)
    .filter(it => it.station == from and it.heading == last_trains)
    .map(it => copy it.sentence)
  for to in every_station {
    about = sentences.filter(it => it.replace(",", "").replace(".", "").split(' ').list().has(to))
    (was, now) = (last_way(plan.old_trains(), from, to), last_way(plan.trains(), from, to))
    if was == now or to == from or plain_walk(from, to) is not none {
      expect about == []
      continue
    }

    (start, end): (Text, Text) = match (was, now) {
      (some(earlier), some(time)) =>
        ("For ", ", leave by {marked(time)} instead of {marked(earlier)}.")
      (none, some(time)) => ("You can now get to ", ". Leave by {marked(time)}.")
      else => ("You can no longer get to ", " by train.")
    }

    expect about.size == 1 and about[0].starts_with(start) and about[0].ends_with(end)
  }
}

test "a lost connection is told at the interchange, and wherever its feeder picks up before it" (
  drawn: Railway,
) {
  expect_lost_connections(drawn)
}

// Which connections are broken is proved, so this starts from those.
fn expect_lost_connections(drawn: Railway) {
  plan = drawn.plan()
  exported = exported_stops(plan).group_by(it => copy it.train)
  var expected = List<Text>()
  for lost in connections.compare(plan, []) {
    if lost.fate != :broken or (lost.before?.spare() else -1) < 0 { continue }
    link = lost.link
    feeder = (plan.trains().first_where(it => it.id == link.feeder) else continue).stops()
    off = feeder.find_where(it => it.station == link.alight) else continue
    if off == 0 { continue }

    // A train that no longer leaves from there is named as passengers knew it.
    onward = (plan.trains() + plan.old_trains()).first_where(it => {
      it.id == link.onward and it.departure_from(link.board) is not none
    }) else panic("it did connect")

    leaves = onward.departure_from(link.board) else panic("it was found by that")

    // Nobody misses a train if they're on one of that name, or are in time for one.
    ready = feeder[off].arrives + (plain_walk(link.alight, link.board) else panic("it's listed"))
    own = plan.service(link.feeder)?.number
    has_namesake = exported.any((number, stops) => {
      (leaves >= ready or number == own) and board(stops, link.board)
        .any(it => { it.time == leaves and it.to() == onward.terminus().station })
    })

    if has_namesake { continue }
    missed =
      "doesn't connect with the {marked(leaves)} to {onward.terminus().station} at {link.board}"
    expected.push(
      "{link.alight}: The {marked(feeder[off].arrives)} from {feeder[0].station} {missed}"
    )
    for stop in feeder[..off] {
      expected.push(
        "{stop.station}: The {marked(stop.departs)} to {feeder[feeder.size - 1].station} {missed}"
      )
    }
  }

  told = written_out(posted(plan)).filter(it => it.heading == lost_connections)
  expect told.map(it => "{it.station}: {it.sentence.cut('.').0}").sorted() == expected.sorted()
}

test "series, written out again, tell of every change and of no other" (drawn: Regular) {
  expect_departures(drawn.railway())
  expect_lost_connections(drawn.railway())
}

// Few drawn railways have a feeder just in time for such a train, so this one always has.
test "a train that's split or joined is told of truly, and so are its connections" (
  cut: Cut,
  is_joined: Bool,
  feeder_start: Start,
  decisions: List<Decision?>,
) {
  revision: Revision = if is_joined { :joined(cut) } else { :split(cut) }
  trains = [
    Drawn { route: :x_out, stopping: :everywhere, start: 5, revision },
    Drawn { route: :y_out, stopping: :everywhere, start: feeder_start % 12, revision: :renumbered },
  ]

  expect_departures(Railway { trains, decisions })
  expect_lost_connections(Railway { trains, decisions })
}
