// The dialog in which the planner loads her files. Nothing changes until they can all be read.
import icons { Icon }
import widgets/dialog
import widgets/tabs
import ../desk
import ../rules/plan { Plan }
import ../rules/reloading
import ../rules/sources { Source, Sources, Unreadable, latest_day_start }
import ../rules/work { Work }
import ../sample/sample
import ../selection
import ./source_field { SourceField }

type Reading = ready(Plan) | unreadable(Unreadable)

pub view LoadingDialog(on.close) {
  var title = desk.work.title
  var files = desk.work.sources
  var source = Source.after
  var drops_leftovers = false

  live reading = read(@files)

  action leave() {
    skip if running

    is_untouched = @files == desk.work.sources and @title == desk.work.title
    if is_untouched
        or await dialog.confirm("Close without loading these files?", accept: "Discard them") {
      await on.close()
    }
  }

  action start_over() {
    skip if running

    if await dialog.confirm(
      "Replace your work with the example?",
      accept: "Replace it",
      is_destructive: true,
    ) {
      example = sample.example()
      desk.change(it => it = copy example)
      selection.set(none)
      await on.close()
    }
  }

  fn load() {
    :ready(plan) = @reading else return
    kept = carried(@title, @files, plan).work
    next = if @drops_leftovers { reloading.without_leftovers(kept, plan) } else { kept }
    desk.change(it => it = copy next)
    selection.set(none)
    on.close()
  }

  <dialog.AlertDialog aria-label="Timetables" class="loading" on.close={leave()}>
    <h2>"Timetables"</h2>
    <div class="settings">
      <label>"Heading for notices" <input value={edit @title}/></label>
      <label>
        "The service day starts at"
        <select value={edit @files.starting_hour}>
          for hour in 0..=latest_day_start { <option value={hour}>"0{hour}:00"</option> }
        </select>
      </label>
    </div>
    <tabs.Tabs
      id="sources"
      aria-label="Files"
      items={Source.all}
      selected={@source}
      on.select={@source = value}
    >
      view label(tab) { {tab.label} }
    </tabs.Tabs>
    <tabs.Panel id="sources">
      line = bad_line(@reading, @source)
      match @source {
        :before => <SourceField source={:before} text={edit @files.before} bad_line={line}/>
        :after => <SourceField source={:after} text={edit @files.after} bad_line={line}/>
        :lines => <SourceField source={:lines} text={edit @files.lines} bad_line={line}/>
        :interchanges => <SourceField
          source={:interchanges}
          text={edit @files.interchanges}
          bad_line={line}
        />
      }
    </tabs.Panel>
    match @reading {
      :ready(plan) => <Summary
        title={@title}
        files={@files}
        plan={plan}
        drops_leftovers={edit @drops_leftovers}
      />
      :unreadable(it) => <p class="alert danger" role="alert">
        "{it.source.label}, line {it.mistake.line}: {it.mistake.message}"
      </p>
    }

    <footer>
      <button class="ghost example" on.click={start_over()}>
        <Icon name={icons.rotate_ccw}/>"Back to the example"
      </button>
      <button on.click={leave()}>"Cancel"</button>
      <button class="primary" disabled={@reading is not :ready(_)} on.click={load()}>"Load"</button>
    </footer>
  </dialog.AlertDialog>
}

fn read(files: Sources) -> Reading {
  Reading.ready(files.plan()) catch problem { :unreadable(problem) }
}

fn bad_line(reading: Reading, source: Source) -> Int? {
  if reading is :unreadable(it) and it.source == source { it.mistake.line } else { none }
}

// The work as it would be with these files, and how many decisions it would have lost.
data Carried { work: Work, lapsed: Int }

fn carried(title: Str, files: Sources, plan: Plan) -> Carried {
  var work = Work { ..desk.work, title: title.trim(), sources: files }
  if drops_heading(title, plan) { work.title = "" }
  lapsed = reloading.carry_over(edit work, desk.loaded, plan)
  Carried { work, lapsed }
}

fn drops_heading(title: Str, plan: Plan) -> Bool {
  title.trim() == sample.title and reloading.is_another_railway(desk.loaded, plan)
}

// Says what loading would do, before it's done.
view Summary(title: Str, files: Sources, plan: Plan, edit drops_leftovers: Bool) {
  live next = carried("", files, plan)
  live leftovers = reloading.leftovers(@next.work, plan)

  before = plan.services.count(it => it.before is not none)
  after = plan.services.count(it => it.after is not none)
  pairs = before + after - plan.services.size

  <p class="alert success" role="status">
    "{before} old and {after} new trains, making {pairs.with_noun("pair", "pairs")}."
    if reloading.is_another_railway(desk.loaded, plan) {
      " These lines share no station with those on the page, so this is another railway."
      " No protected connection, journey or decision carries over."
      if drops_heading(title, plan) { " The example's heading will be cleared." }
    } else if @next.lapsed > 0 {
      " {@next.lapsed.with_noun("decision", "decisions")} will have to be made again."
    }
  </p>
  if @leftovers.protections + @leftovers.journeys > 0 {
    <label>
      <input type="checkbox" checked={edit @drops_leftovers}/>
      "Remove what doesn't fit these files: "
      "{@leftovers.protections.with_noun("protected connection", "protected connections")} and "
      "{@leftovers.journeys.with_noun("journey", "journeys")}"
    </label>
  }
}
