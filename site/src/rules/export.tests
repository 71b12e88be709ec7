import ./drawn { Posted, Railway, Stop, exported, exported_stops, posted }
import ./helpers { choosing, plan_of, railway, running }
import ./network { Line, Place }
import ./service { Choice }
import ./sources { Sources }

fn example() -> Plan {
  var plan = plan_of(
    [running("X1", "<A> 23:50, B 24:00"), running("X2", "<A> 24:00, B 24:10")],
    [running("X8", "<A> 23:58, B 24:08"), running("X9", "<A> 24:00, B 24:10")],
  )

  places = ["<A>", "B"].map(station => Place { station, distance: 0 })
  plan.network.lines = [Line { name: "X", places }]
  plan
}

test "nothing is written until the plan's own flags have been seen" (kind: Kind) {
  seen = flags.raised(example().trains(), railway, Limits {})
  worse = choosing(example(), "X1", Choice { version: :after, nudge: 1 })
  expect document(kind, example(), Limits {}, "", []) is none
  expect document(kind, worse, Limits {}, "", seen) is none
  expect document(kind, example(), Limits {}, "", seen)?.name == "draft-{kind.file_name}"
  expect document(kind, example(), Limits { spacing: 2 }, "", [])?.name == kind.file_name
}

fn written(kind: Kind) -> Text {
  document(kind, example(), Limits { spacing: 2 }, "Weekdays", [])?.contents
    else panic("there are no flags")
}

test "notices are written as text" {
  expect written(:text)
    == "Timetable change\nWeekdays\n\n<A>\n===\n\nTrains that leave later\n- The 23:50 to B now leaves at 23:58.\n"
}

test "a station's name can't become markup in a poster" {
  expect written(:posters).contains("<h1>&lt;A&gt;</h1>")
  expect written(:posters).contains("<li>The 23:50 to B now leaves at 23:58.</li>")
}

test "the pairs are listed with their numbers" {
  expect csv.rows(written(:pairs), ',')[1]
    == ["X1", "X8", "X", "23:58 <A> to B", "8 min later", "To review"]
}

test "the exported timetable has the drawn stops of each chosen train" (drawn: Railway) {
  plan = drawn.plan()
  var expected = List<Stop>()
  for service in plan.services {
    Choice { version, nudge } = service.standing_choice()
    chosen = service.version(version) else continue
    expected.append(drawn.stops(version).filter(it => it.train == chosen.number).map(it => Stop {
      ..it,
      train: service.number,
      arrives: it.arrives + nudge,
      departs: it.departs + nudge,
    }))
  }

  expect exported_stops(plan).sorted_by(it => copy it.train)
    == expected.sorted_by(it => copy it.train)
}

test "the exported timetable loads as the trains that were checked" (drawn: Railway) {
  plan = drawn.plan()
  loaded = Sources { ..drawn.sources(), after: exported(:timetable, plan) }.plan()
  expect without_ids(loaded.trains()) == without_ids(plan.trains())
}

fn without_ids(trains: [Train]) -> List<Train> {
  trains.map(it => Train { ..it, id: "" }).sorted_by(it => copy it.number)
}

test "the posters and the text say the same at each station" (drawn: Railway) {
  plan = drawn.plan()
  var found = List<Posted>(), station = "", heading = ""
  page = exported(:posters, plan).replace("&#39;", "'")
  for piece in page.split('<') {
    (tag, some(text)) = piece.cut('>') else continue
    if tag == "h1" { station = text }
    if tag == "h2" { heading = text }
    if tag == "li" { found.push(Posted { station, heading, sentence: text }) }
  }

  expect found == posted(plan)
  for text in [page, exported(:text, plan)] {
    expect text.contains(notices.footnote) == found.any(it => it.sentence.contains("⁺¹"))
  }
}

test "the list of pairs has each train of both timetables once" (drawn: Railway) {
  rows = csv.rows(exported(:pairs, drawn.plan()), ',')[1..]
  for (column, version) in [(0, service.Version.before), (1, service.Version.after)] {
    // A withdrawn train that's restored has a new number too, which no new train has.
    numbers = Set.of(drawn.stops(version).map(it => copy it.train))
    listed = rows.map(row => copy row[column]).filter(it => numbers.has(it))
    expect listed.sorted() == numbers.keys().sorted()
  }
}

test "posters for a flagged plan say that they're a draft" {
  seen = flags.raised(example().trains(), railway, Limits {})
  expect document(:posters, example(), Limits {}, "", seen)?.contents
      .contains("<header><p>Draft timetable change</p>")
    == true
  expect not written(:posters).contains("Draft")
}
