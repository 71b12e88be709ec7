import csv
import ./drawn { Posted, Railway, Regular, Stop, every_station, exported, exported_stops, posted }
import ./helpers { choosing, plan_of, railway, running }
import ./network { Line, Place }
import ./service { Choice }
import ./sources { Sources }

fn example() -> Plan {
  var plan = plan_of(
    [running("X1", "<A> 23:50, B 24:00"), running("X2", "<A> 24:00, B 24:10")],
    [running("X8", "<A> 23:58, B 24:08"), running("X9", "<A> 24:00, B 24:10")],
  )

  places = ["<A>", "B"].map(station => Place { station, distance: 0 })
  plan.network.lines = [Line { name: "X", places }]
  plan
}

test "nothing is written until the plan's own flags have been seen" (kind: Kind) {
  seen = flags.raised(example().trains(), railway, Limits {})
  worse = choosing(example(), "X1", Choice { version: :after, nudge: 1 })
  expect document(kind, example(), Limits {}, "", []) is none
  expect document(kind, worse, Limits {}, "", seen) is none
  expect document(kind, example(), Limits {}, "", seen)?.name == "draft-{kind.file_name}"
  expect document(kind, example(), Limits { spacing: 2 }, "", [])?.name == kind.file_name
}

fn written(kind: Kind) -> Text {
  document(kind, example(), Limits { spacing: 2 }, "Weekdays", [])?.contents
    else panic("there are no flags")
}

test "notices are written as text" {
  expect written(:text)
    == "Timetable change\nWeekdays\n\n<A>\n===\n\nTrains that leave later\n- The 23:50 to B now leaves at 23:58.\n"
}

test "a station's name can't become markup in a poster" {
  expect written(:posters).contains("<h1>&lt;A&gt;</h1>")
  expect written(:posters).contains("<li>The 23:50 to B now leaves at 23:58.</li>")
}

test "the pairs are listed with their numbers" {
  expect csv.rows(written(:pairs), ',')[1]
    == ["X1", "X8", "X", "23:58 <A> to B", "8 min later", "To review"]
}

test "the exported timetable has the drawn stops of each chosen train" (drawn: Railway) {
  plan = drawn.plan()
  var expected = List<Stop>()
  for service in plan.services {
    Choice { version, nudge } = service.standing_choice()
    chosen = service.version(version) else continue
    expected.append(drawn.stops(version).filter(it => it.train == chosen.number).map(it => Stop {
      ..it,
      train: service.number,
      arrives: it.arrives + nudge,
      departs: it.departs + nudge,
    }))
  }

  expect exported_stops(plan).sorted_by(it => copy it.train)
    == expected.sorted_by(it => copy it.train)
}

test "the exported timetable loads as the trains that were checked" (drawn: Railway) {
  plan = drawn.plan()
  loaded = Sources { ..drawn.sources(), after: exported(:timetable, plan) }.plan()
  expect without_ids(loaded.trains()) == without_ids(plan.trains())
}

fn without_ids(trains: [Train]) -> List<Train> {
  trains.map(it => Train { ..it, id: "" }).sorted_by(it => copy it.number)
}

test "the posters and the text say the same at each station" (drawn: Railway) {
  plan = drawn.plan()
  var found = List<Posted>(), station = "", heading = ""
  page = exported(:posters, plan).replace("&#39;", "'")
  for piece in page.split('<') {
    (tag, some(text)) = piece.cut('>') else continue
    if tag == "h1" { station = text }
    if tag == "h2" { heading = text }
    if tag == "li" { found.push(Posted { station, heading, sentence: text }) }
  }

  expect found == posted(plan)
  for text in [page, exported(:text, plan)] {
    expect text.contains(notices.footnote) == found.any(it => it.sentence.contains("⁺¹"))
  }
}

test "the list of pairs has each train of both timetables once" (drawn: Railway) {
  rows = csv.rows(exported(:pairs, drawn.plan()), ',')[1..]
  for (column, version) in [(0, service.Version.before), (1, service.Version.after)] {
    // A withdrawn train that's restored has a new number too, which no new train has.
    numbers = Set.of(drawn.stops(version).map(it => copy it.train))
    listed = rows.map(row => copy row[column]).filter(it => numbers.has(it))
    expect listed.sorted() == numbers.keys().sorted()
  }
}

test "posters for a flagged plan say that they're a draft" {
  seen = flags.raised(example().trains(), railway, Limits {})
  expect document(:posters, example(), Limits {}, "", seen)?.contents
      .contains("<header><p>Draft timetable change</p>")
    == true
  expect not written(:posters).contains("Draft")
}

test "one station's notice waits for every flag of the plan, and is then a draft" {
  kind = each(Kind.posters, Kind.text)
  seen = flags.raised(example().trains(), railway, Limits {})
  expect document(kind, example(), Limits {}, "", [], only: "<A>") is none
  draft = document(kind, example(), Limits {}, "", seen, only: "<A>") else panic("they're seen")
  expect draft.contents.contains("Draft timetable change")
  if kind == :posters { expect draft.name == "draft-notice-A.html" }
}

test "a poster is named by its station's letters and digits" {
  (station, name) = each(
    ("Hub", "notice-Hub.html"),
    ("St. Zoë's & Mill/Road (2)", "notice-St-Zoë-s-Mill-Road-2.html"),
    ("--a_b - c--", "notice-a-b-c.html"),
    ("../../Top", "notice-Top.html"),
    ("Zoe\u{308}", "notice-Zoe\u{308}.html"),
    ("Київ-Пасажирський", "notice-Київ-Пасажирський.html"),
    ("東京・٣", "notice-東京-٣.html"),
    ("नई दिल्ली", "notice-नई-दिल्ली.html"),
    ("Airport ✈\u{fe0f}", "notice-Airport.html"),
    ("(?)", "notice.html"),
  )

  expect file_name(:posters, station) == name
}

// Cuts each station's part out of the whole files, as the planner used to by hand.
fn expect_parts_of_the_whole(plan: Plan) {
  all = posted(plan)
  (top, some(rest)) = exported(:posters, plan).cut_text("<article>") else return
  articles = rest.replace("</html>", "").split_text("<article>")
  for station in every_station {
    own = all.filter(it => it.station == station)
    expect posted(plan, only: station) == own
    expect exported(:text, plan, only: station).contains(notices.footnote)
      == own.any(it => it.sentence.contains("⁺¹"))
    article = articles.first_where(it => it.contains("<h1>{station}</h1>")) else continue
    expect exported(:posters, plan, only: station) == "{top}<article>{article}</html>"
  }
}

test "a notice by itself is its station's part of all the notices" (drawn: Railway) {
  expect_parts_of_the_whole(drawn.plan())
}

test "a notice by itself has its station's series" (drawn: Regular) {
  expect_parts_of_the_whole(drawn.railway().plan())
}
