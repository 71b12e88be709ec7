import ./flags { Limits }
import ./helpers { plan_of, running }
import ./sources { Sources }
import ./train { Train }

fn protected_after_loading(next: [Train]) -> Text {
  feeder = [running("X1", "A 07:00, Hub 07:10")]
  link = Link { feeder: "X1", alight: "Hub", onward: "new Y1", board: "Hub" }
  var work = Work {
    title: "",
    sources: Sources { before: "", after: "", lines: "", interchanges: "" },
    limits: Limits { protected: [link] },
  }

  first = plan_of(feeder, feeder + [running("Y1", "Hub 07:15, B 07:30")])
  carry_over(edit work, first, plan_of(feeder, feeder.list() + next.list()))
  work.limits.protected.map(it => "{it.feeder} > {it.onward}").join(", ")
}

test "a protected connection follows its train to a new number" {
  next = [running("Y1", "Hub 09:00, B 09:15"), running("Y2", "Hub 07:16, B 07:31")]
  expect protected_after_loading(next) == "X1 > new Y2"
}

test "it doesn't pass to another train that has the same number" {
  expect protected_after_loading([running("Y1", "Hub 09:00, B 09:15")]) == "X1 > formerly Y1"
}
