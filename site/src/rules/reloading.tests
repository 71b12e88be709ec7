import ./clock
import ./drawn { Railway, Regular, exported }
import ./flags { Limits }
import ./helpers { at, plan_of, railway, running }
import ./service { Choice, Choices, Version, accepted, restored }
import ./sources { Sources }
import ./train { Call, Train }

fn at_hub(feeder: Str, onward: Str) -> Protection {
  Protection(Link { feeder, alight: "Hub", onward, board: "Hub" }, "B")
}

fn protecting(feeder: Str, onward: Str) -> Work {
  Work {
    title: "",
    sources: Sources { before: "", after: "", lines: "", interchanges: "" },
    limits: Limits { protected: [at_hub(feeder, onward)] },
  }
}

fn protected_after_loading(next: [Train]) -> Text {
  feeder = [running("X1", "A 07:00, Hub 07:10")]
  var work = protecting("X1", "new Y1")
  first = plan_of(feeder, feeder + [running("Y1", "Hub 07:15, B 07:30")])
  carry_over(edit work, first, plan_of(feeder, feeder.list() + next.list()))
  work.limits.protected.map(it => "{it.link().feeder} > {it.link().onward}").join(", ")
}

test "a protected connection follows its train to a new number" {
  next = [running("Y1", "Hub 09:00, B 09:15"), running("Y2", "Hub 07:16, B 07:31")]
  expect protected_after_loading(next) == "X1 > new Y2"
}

test "it doesn't pass to another train that has the same number" {
  expect protected_after_loading([running("Y1", "Hub 09:00, B 09:15")]) == "X1 > formerly Y1"
}

// Trains from Hub to B, from departures such as "Y1 07:15, Y2 07:27".
fn leaving(departures: Str) -> List<Train> {
  departures.split(',').list().map(departure => {
    (number, some(time)) = departure.trim().cut(' ') else panic("it has a number and a time")
    running(number, "Hub {time}, B {clock.running(at(time) + 10)}")
  })
}

// The id that a protection of Y1 has after the new timetable is revised.
fn revised_id(before: Str, after: Str, revised: Str, is_restored: Bool = false) -> Text {
  var work = protecting("X1", "Y1")
  if is_restored { work.choices["Y1"] = restored }
  old_trains = leaving(before)
  carry_over(edit work, plan_of(old_trains, leaving(after)), plan_of(old_trains, leaving(revised)))
  work.limits.protected[0].link().onward
}

test "it doesn't pass to a neighbor that its old train is now paired with" {
  expect revised_id("Y1 07:15", "Y7 07:15, Y8 07:27", "Y8 07:27") == "formerly Y1"
}

test "it stays with an old train that's now withdrawn, and so can be restored" {
  expect revised_id("Y1 07:15, Y2 07:27", "Y7 07:15, Y8 07:27", "Y8 07:27") == "Y1"
}

test "when its old and new trains part, it stays with the one that was running" {
  expect revised_id("Y1 07:15", "Y7 07:20", "Y6 07:15, Y7 07:20") == "new Y7"
  expect revised_id("Y1 07:15", "Y7 07:20", "Y6 07:15, Y7 07:20", is_restored: true) == "Y1"
}

test "a train between two earlier ones stands for the closer, or in a tie for the first" {
  expect revised_id("Y1 07:10", "Y7 07:10, Y8 07:20", "Y9 07:15") == "Y1"
  expect revised_id("Y1 07:10", "Y7 07:10, Y8 07:20", "Y9 07:16") == "formerly Y1"
}

test "a train that had gone isn't found again by its number" {
  expect revised_id("Y2 07:27", "Y8 07:27", "Y8 07:27") == "Y1"
  var work = protecting("X1", each("Y1", "formerly Y1"))
  carry_over(edit work, plan_of(leaving("Y2 07:27"), []), plan_of(leaving("Y1 07:27"), []))
  expect work.limits.protected[0].link().onward == "formerly Y1"
}

test "a protection that couldn't be given a destination gets one from the files that mend it" {
  feeder = [running("X1", "A 07:00, Hub 07:10")]
  ending_at_hub = plan_of(feeder, feeder + [running("Y1", "C 07:05, Hub 07:15")])
  mended = plan_of(feeder, feeder + [running("Y1", "C 07:05, Hub 07:15, B 07:25")])
  var work = protecting("X1", "new Y1")
  work.limits.protected[0].destination = none
  carry_over(edit work, each(ending_at_hub, plan_of([], [])), mended)
  expect work.limits.protected == [at_hub("X1", "new Y1")]
}

test "a choice outlasts new files only if its trains have the same times" {
  before = [running("X1", "A 07:00, B 07:10"), running("X2", "A 08:00, B 08:10")]
  first = plan_of(before, [running("X5", "A 07:02, B 07:12"), running("X6", "A 08:02, B 08:12")])
  second = plan_of(before, [running("X8", "A 07:02, B 07:12"), running("X9", "A 08:04, B 08:14")])
  var work = protecting("X1", "X2")
  work.choices = Map.of(["X1", "X2"], id => (Text(id), accepted))
  expect carry_over(edit work, first, second) == 1 and work.choices.keys() == ["X1"]
}

// The revised files have the 07:12, as they would if it had been nudged from 07:10.
test "a decision has to be made again unless it's kept, or is a nudge that's in the files" {
  (id, choice, after, lapsed) = each(
    ("Y1", Choice { version: :after, nudge: 2 }, "Y7 07:10", 0),
    ("Y1", Choice { version: :after, nudge: 3 }, "Y7 07:10", 1),
    ("Y1", accepted, "Y7 07:12", 1),
    ("no such train", accepted, "Y7 07:12", 1),
  )

  var work = protecting("X1", "Y1")
  work.choices[id] = choice
  from = plan_of(leaving("Y1 07:05"), leaving(after))
  expect carry_over(edit work, from, plan_of(leaving("Y1 07:06"), leaving("Y7 07:12"))) == lapsed
  expect work.choices.is_empty()
}

// A drawn railway has three slots on each of two lines. They're nine minutes apart, so any train
// could be mistaken for its neighbors, and a test knows each train by its slot.
type Slot = Int where 0 <= it < 3
type Delay = Int where 0 <= it <= 4

// How late each slot's train runs, if it has one. `numbering` shifts all the numbers.
data Draft { x: (Delay?, Delay?, Delay?), y: (Delay?, Delay?, Delay?), numbering: Slot }

fn Draft.delay(self, line: Str, slot: Slot) -> Delay? {
  delays = if line == "X" { @x } else { @y }
  [delays.0, delays.1, delays.2][slot]
}

fn Draft.train(self, line: Str, slot: Slot) -> Train? {
  start = (if line == "X" { 420 } else { 460 }) + 9 * slot + try @delay(line, slot)
  (from, to) = if line == "X" { ("A", "Hub") } else { ("Hub", "B") }
  running(
    "{line}{(slot + @numbering) % 3}",
    "{from} {clock.running(start)}, {to} {clock.running(start + 10)}",
  )
}

fn Draft.trains(self) -> List<Train> {
  ["X", "Y"].flat_map(line => [0, 1, 2].filter_map(slot => @train(line, slot)))
}

// A draft with a train in every slot.
data Full { x: (Delay, Delay, Delay), y: (Delay, Delay, Delay), numbering: Slot }

fn Full.draft(self) -> Draft {
  Draft { x: (@x.0, @x.1, @x.2), y: (@y.0, @y.1, @y.2), numbering: @numbering }
}

fn id_running(plan: Plan, train: Train) -> Text? {
  plan.trains().first_where(it => it.calls == train.calls)?.id
}

// The revision either drops trains or adds them, since a train that's dropped as another is added
// can't be told from one that has moved. The old timetable may change in any way at all.
test "a protection stays with its own trains, or is flagged" (
  olds: (Draft, Draft),
  full: Full,
  part: Draft,
  drops_trains: Bool,
) {
  (first, second) = if drops_trains { (full.draft(), part) } else { (part, full.draft()) }
  (from, to) = (plan_of(olds.0.trains(), first.trains()), plan_of(olds.1.trains(), second.trains()))
  for x in 0..3 {
    for y in 0..3 {
      feeder = id_running(from, first.train("X", x) else continue) else panic("it runs")
      onward = id_running(from, first.train("Y", y) else continue) else panic("it runs")
      var work = protecting(feeder, onward)
      carry_over(edit work, from, to)
      expect work.limits.protected.size == 1
      link = work.limits.protected[0].link()
      trains = to.with_choices(work.choices).trains()
      own = (second.train("X", x)?.calls, second.train("Y", y)?.calls)
      expect trains.first_where(it => it.id == link.feeder)?.calls == own.0
      expect trains.first_where(it => it.id == link.onward)?.calls == own.1
      expect flags.raised(trains, railway, work.limits).has(:broken(Protection(link, "B")))
        == (own.0 is none or own.1 is none)
    }
  }
}

test "loading the same trains again disturbs no protection or decision" (
  drafts: (Draft, Draft),
  drawn: List<Choice>,
) {
  plan = plan_of(drafts.0.trains(), drafts.1.trains())
  var work = protecting("", "")
  work.limits.protected =
    plan.services.flat_map(feeder => { plan.services.map(it => at_hub(feeder.id, it.id)) })

  for at, choice in drawn.first_items(plan.services.size) {
    service = plan.services[at]
    if service.allows(choice, plan.day_starts) { work.choices[service.id] = choice }
  }

  var reloaded = copy work
  carry_over(edit reloaded, plan, plan)
  expect reloaded == work
}

// Ways to write the same railway and the same trains down differently.
data Rewriting {
  is_x_backward: Bool,
  is_y_backward: Bool,
  is_y_first: Bool,
  is_remeasured: Bool,
  has_new_halt: Bool,
  is_renumbered: Bool,
}

fn line_rows(name: Str, places: [(Str, Int)], is_backward: Bool) -> Text {
  listed = if is_backward { places.reversed().map(it => (it.0, 9 - it.1)) } else { places.list() }
  listed.map(((station, km)) => "{name},{station},{km}\n").join("")
}

fn Rewriting.numbered(self, timetable: Str) -> Text {
  if @is_renumbered { timetable.trim().replace("\n", "\n9") } else { timetable }
}

fn Rewriting.of(self, files: Sources) -> Sources {
  hub = if @is_remeasured { 8 } else { 5 }
  x = line_rows("X", [("A", 0), ("East", 2), ("Hub", hub), ("B", 9)], @is_x_backward)
  var on_y: List<(Str, Int)> = [("C", 0), ("Hub", 3), ("West", 4), ("D", 8)]
  if @has_new_halt { on_y.insert(1, ("Halt", 1)) }
  y = line_rows("Y", on_y, @is_y_backward)
  Sources {
    ..files,
    before: @numbered(files.before),
    after: @numbered(files.after),
    lines: "line,station,km\n{if @is_y_first { y + x } else { x + y }}",
  }
}

// The stops and times of each protected connection's trains, as they run.
fn protected_trains(work: Work, plan: Plan) -> List<List<Call>?> {
  trains = plan.with_choices(work.choices).trains()
  work.limits.protected
    .flat_map(it => [copy it.link().feeder, copy it.link().onward])
    .map(id => trains.first_where(it => it.id == id)?.stops())
}

test "writing the same trains down differently disturbs no protection" (
  drawn: Railway,
  rewriting: Rewriting,
) {
  (from, to) = (drawn.sources().plan(), rewriting.of(drawn.sources()).plan())
  var work = protecting("", "")
  work.limits.protected = from.services.map(it => at_hub(it.id, it.id))
  var loaded = copy work
  carry_over(edit loaded, from, to)
  expect protected_trains(loaded, to) == protected_trains(work, from)
}

// Only its number tells a train from a twin that has the same stops and times.
test "writing the same trains down differently disturbs no decision, but a renumbered twin's" (
  drawn: Railway,
  rewriting: Rewriting,
) {
  (from, to) = (drawn.plan(), rewriting.of(drawn.sources()).plan())
  var work = protecting("", "")
  for service in from.services { work.choices[service.id] = service.choice else continue }
  carry_over(edit work, from, to)
  times = from.services.map(it => (it.before?.stops(), it.after?.stops()))
  for at, service in to.with_choices(work.choices).services {
    is_lost = rewriting.is_renumbered and times.count(it => it == times[at]) > 1
    expect service.choice == if is_lost { none } else { from.services[at].choice }
  }
}

// A train as the exported timetable has it.
fn as_exported(train: Train) -> (Text, Text, List<Call>) {
  (train.number, train.line, train.stops())
}

// Protects every train, whether it runs or not, and loads the plan's own trains as `to`.
fn expect_same_plan(from: Plan, to: Plan) {
  var work = protecting("", "")
  for service in from.services { work.choices[service.id] = service.choice else continue }

  // The destination says which train each protection was for.
  work.limits.protected = from.services.map(it => Protection(at_hub(it.id, it.id).link(), it.id))
  carry_over(edit work, from, to)
  (was, now) = (from.trains(), to.with_choices(work.choices).trains())
  expect now.map(as_exported).sorted_by(it => copy it.0)
    == was.map(as_exported).sorted_by(it => copy it.0)
  expect work.limits.protected.size == from.services.size
  for protection in work.limits.protected {
    own = was.first_where(it => it.id == protection.destination).map(as_exported)
    for id in [protection.link().feeder, protection.link().onward] {
      expect now.first_where(it => it.id == id).map(as_exported) == own
    }
  }
}

fn expect_same_after_export(drawn: Railway) {
  plan = drawn.plan()
  expect_same_plan(plan, Sources { ..drawn.sources(), after: exported(:timetable, plan) }.plan())
}

test "loading the export leaves the same trains running, each with its own protections" (
  drawn: Railway,
  regular: Regular,
) {
  expect_same_after_export(drawn)
  expect_same_after_export(regular.railway())
}

type Slots = Int where -2 <= it <= 2

test "that's so even if trains are nudged right into each other's places" (
  drafts: (Draft, Draft),
  drawn: List<(Version, Slots)>,
) {
  loaded = plan_of(drafts.0.trains(), drafts.1.trains())
  var choices = Choices()
  for at, (version, slots) in drawn.first_items(loaded.services.size) {
    choices[loaded.services[at].id] = Choice { version, nudge: 9 * slots }
  }

  plan = loaded.with_choices(choices)
  expect_same_plan(plan, plan_of(drafts.0.trains(), plan.trains()))
}

// Y7 is nudged from 07:10 to 07:16, and Y8 leaves at 07:17.
test "only a train with the same number, line, stops and times stands for one as it runs" {
  (revised, expected) = each(
    (running("Y7", "Hub 07:16, B 07:26"), "new Y7"),
    (running("Y7", "Hub 07:16, (C) 07:20, B 07:26"), "new Y7"),
    (running("Y9", "Hub 07:16, B 07:26"), "formerly Y7"),
    (running("Y7", "Hub 07:16, B 07:27"), "formerly Y7"),
    (running("Y7", "Hub 07:16, C 07:20, B 07:26"), "formerly Y7"),
    (Train { ..running("Y7", "Hub 07:16, B 07:26"), line: "Z" }, "formerly Y7"),
  )

  var work = protecting("X1", "new Y7")
  work.choices["new Y7"] = Choice { version: :after, nudge: 6 }
  carry_over(edit work, plan_of([], leaving("Y7 07:10, Y8 07:17")), plan_of([], [revised]))
  expect work.limits.protected[0].link().onward == expected
}

test "a train's nudge that's in the file isn't given to another at its former time" {
  var work = protecting("new Y7", "new Y8")
  for id in ["new Y7", "new Y8"] { work.choices[id] = Choice { version: :after, nudge: 10 } }
  (first, revised) = (leaving("Y7 07:10, Y8 07:40"), leaving("Y6 07:10, Y7 07:20, Y9 07:40"))
  carry_over(edit work, plan_of([], first), plan_of([], revised))

  // Y8 has no copy, so it's found by its time, and keeps its nudge.
  expect work.limits.protected == [at_hub("new Y7", "new Y9")] and work.choices.keys() == ["new Y9"]
}
