// How late passengers can leave one station and still get home to each of the others.
import fields
import extra/data_table
import ../desk
import ../rules/journeys { Comparison }
import ../rules/wording
import ./route { Change, Route, StationOptions }

var chosen = ""

live from = desk.loaded.network.station_or_hub(@chosen)

pub live compared = journeys.last_trains_from(desk.plan, @from)

data Row { home: Text, before: Text, now: Text, arrives: Text }
Row is fields.Fields

pub view LastTrainTable() {
  live columns = [
    data_table.column("home", "Home", sortable: false),
    data_table.column("before", "Old: leave by", sortable: false),
    data_table.column("now", "Plan: leave by", sortable: false),
    data_table.column("change", "Change", has_data: false),
    data_table.column("route", "Trains in the plan", has_data: false),
    data_table.column("arrives", "Home at", sortable: false),
  ]

  live table = data_table.table(@compared.map(row_for), row => row.home, @columns)

  <label class="beside">
    "Last trains home from"
    <select value={@from} on.change={@chosen = value}><StationOptions/></select>
  </label>
  <data_table.Table
    table={@table}
    label="Last trains"
    empty="Every other station is a walk away."
    class="compact in-pane"
  >
    view cell(row, field) {
      comparison = @compared.first_where(it => it.journey.to == row.home) else return
      match field {
        "change" => <Change
          verdict={comparison.by_departure()}
          text={wording.departure_change(comparison)}
        />
        "route" => <Route itinerary={comparison.now}/>
        else => "{@table.cell_text(row, field)}"
      }
    }
  </data_table.Table>
  if @table.page_count > 1 { <data_table.Footer table={@table}/> }
}

fn row_for(comparison: Comparison) -> Row {
  Row {
    home: comparison.journey.to,
    before: wording.time_or_none(comparison.before?.leaves),
    now: wording.time_or_none(comparison.now?.leaves),
    arrives: wording.time_or_none(comparison.now?.arrives),
  }
}
