import ./helpers { choosing, plan_of, railway, running }
import ./network { Line, Place }
import ./service { Choice }

fn example() -> Plan {
  var plan = plan_of(
    [running("X1", "<A> 23:50, B 24:00"), running("X2", "<A> 24:00, B 24:10")],
    [running("X8", "<A> 23:58, B 24:08"), running("X9", "<A> 24:00, B 24:10")],
  )

  places = ["<A>", "B"].map(station => Place { station, distance: 0 })
  plan.network.lines = [Line { name: "X", places }]
  plan
}

test "nothing is written until the plan's own flags have been seen" (kind: Kind) {
  seen = flags.raised(example().trains(), railway, Limits {})
  worse = choosing(example(), "X1", Choice { version: :after, nudge: 1 })
  expect document(kind, example(), Limits {}, "", []) is none
  expect document(kind, worse, Limits {}, "", seen) is none
  expect document(kind, example(), Limits {}, "", seen)?.name == "draft-{kind.file_name}"
  expect document(kind, example(), Limits { spacing: 2 }, "", [])?.name == kind.file_name
}

fn written(kind: Kind) -> Text {
  document(kind, example(), Limits { spacing: 2 }, "Weekdays", [])?.contents
    else panic("there are no flags")
}

test "notices are written as text" {
  expect written(:text)
    == "Timetable change\nWeekdays\n\n<A>\n===\n\nTrains that leave later\n- The 23:50 to B now leaves at 23:58.\n"
}

test "a station's name can't become markup in a poster" {
  expect written(:posters).contains("<h1>&lt;A&gt;</h1>")
  expect written(:posters).contains("<li>The 23:50 to B now leaves at 23:58.</li>")
}

test "the pairs are listed with their numbers" {
  expect csv.rows(written(:pairs), ',')[1]
    == ["X1", "X8", "X", "23:58 <A> to B", "8 min later", "To review"]
}
