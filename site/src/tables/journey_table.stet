// The earliest arrival for each journey that the planner has listed.
import fields
import icons
import extra/data_table
import ../desk
import ../parts { IconButton }
import ../rules/clock
import ../rules/journeys { Comparison, Journey }
import ../rules/wording
import ./route { Change, Route, StationOptions }

pub live compared = journeys.compare(desk.plan, desk.work.journeys)

// `listed` is the journey as it's saved.
data Row { position: Int, listed: Journey, journey: Text, ready: Text, before: Text, now: Text }
Row is fields.Fields

pub view JourneyTable() {
  live columns = [
    data_table.column("journey", "Journey", sortable: false),
    data_table.column("ready", "Ready at", sortable: false),
    data_table.column("before", "Old arrival", sortable: false),
    data_table.column("now", "Plan arrival", sortable: false),
    data_table.column("change", "Change", has_data: false),
    data_table.column("route", "Trains in the plan", has_data: false),
    data_table.actions_column("Remove"),
  ]

  live rows = List.filled_by(@compared.size, at => row_for(at, @compared[at]))
  live table = data_table.table(@rows, row => id_of(row.listed), @columns)

  <data_table.Table
    table={@table}
    label="Journeys"
    empty="Add a journey to compare its earliest arrivals."
    class="compact in-pane"
  >
    view cell(row, field) {
      comparison = @compared.get(row.position) else return
      match field {
        "change" => <Change
          verdict={comparison.by_arrival()}
          text={wording.arrival_change(comparison)}
        />
        "route" => <Route itinerary={comparison.now}/>
        "actions" => <IconButton
          label="Remove {row.journey} at {row.ready}"
          icon={icons.trash_2}
          on.click={remove(row.listed)}
        />
        else => "{@table.cell_text(row, field)}"
      }
    }
  </data_table.Table>
  if @table.page_count > 1 { <data_table.Footer table={@table}/> }
  <NewJourney/>
}

fn row_for(position: Int, comparison: Comparison) -> Row {
  Row {
    position,
    listed: desk.work.journeys[position],
    journey: "{comparison.journey.from} to {comparison.journey.to}",
    ready: clock.marked(comparison.journey.time),
    before: wording.time_or_none(comparison.before?.arrives),
    now: wording.time_or_none(comparison.now?.arrives),
  }
}

// With ids of their own, a double press on one row doesn't reach the next as it moves up.
fn id_of(journey: Journey) -> Text { "{journey.from}\n{journey.to}\n{journey.time}" }

fn remove(journey: Journey) {
  desk.change(it => it.journeys.retain(other => other != journey))
}

view NewJourney() {
  var from = ""
  var to = ""
  var time = "08:00"
  var problem = ""

  fn add() {
    stations = desk.loaded.network.stations()
    @problem = "Choose two different stations."
    if @from == @to or not stations.has(@from) or not stations.has(@to) { return }
    @problem = "Write the time as 07:30."
    journey = Journey { from: @from, to: @to, time: clock.read_time(@time) else return }
    @problem = "That journey is listed already."
    if desk.work.journeys.has(journey) { return }
    @problem = ""
    desk.change(it => it.journeys.push(journey))
  }

  <form class="new-journey" on.submit={add()}>
    <label>
      "From"
      <select value={edit @from}><option value="">"Choose…"</option><StationOptions/></select>
    </label>
    <label>
      "To" <select value={edit @to}><option value="">"Choose…"</option><StationOptions/></select>
    </label>
    <label>"Ready at" <input size="6" value={edit @time}/></label>
    <button>"Add journey"</button>
    <p class="danger" role="alert">{@problem}</p>
  </form>
}
