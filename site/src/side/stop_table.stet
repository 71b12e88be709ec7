// A train's old times beside those in the plan.
import fields
import extra/data_table
import ../desk
import ../rules/clock
import ../rules/train { Call, Train }

data Row { station: Text, before: Text, now: Text }
Row is fields.Fields

pub view StopTable(before: Train?, now: Train?) {
  live columns = [
    data_table.column("station", "Station", sortable: false),
    data_table.column("before", "Old", sortable: false),
    data_table.column("now", "Plan", sortable: false),
  ]

  live table = data_table.table(rows(before, now), row => row.station, @columns, is_paged: false)

  <data_table.Table
    table={@table}
    label="Times"
    empty="This train doesn't run."
    cards={false}
    class="compact"
  />
}

fn rows(before: Train?, now: Train?) -> List<Row> {
  train = now else (before else return [])
  line = desk.loaded.network.line(train.line) else return []
  places = if train.is_outbound { line.places } else { line.places.reversed() }
  places.filter_map(place => {
    (was, stop) = (before?.stop_at(place.station), now?.stop_at(place.station))
    if was is none and stop is none { return none }
    Row { station: place.station, before: times(was), now: times(stop) }
  })
}

fn times(stop: Call?) -> Text {
  call = stop else return "—"
  departs = clock.marked(call.departs)
  if call.arrives == call.departs { departs } else { "{clock.face(call.arrives)}–{departs}" }
}
