// Every old train beside its new partner.
import fields
import extra/data_table { DataTable }
import ../desk
import ../parts { LineName, StatusBadge }
import ../rules/pair_row { PairRow }
import ../rules/series { Series }
import ../rules/service { Service, Status }
import ../rules/wording
import ../selection
import ./grouped { Count, GroupBox, mixed, shared }

// A train, or a series of them, which has no status if theirs differ.
data Row {
  ids: List<Text>,
  train: Text,
  line: Text,
  old_number: Text,
  new_number: Text,
  change: Text,
  status: Status?,
  found_by: Text = "",
}

Row is fields.Fields

pub view TrainTable() {
  var shows_all = false
  var is_grouped = true

  live columns = [
    data_table.column("train", "Train", sortable: false, also_shows: ["found_by"]),
    data_table.column("line", "Line", filter: true),
    data_table.column("old_number", "Old no."),
    data_table.column("new_number", "New no."),
    data_table.column("change", "In the plan", sortable: false),
    data_table.column("status", "Decision", searchable: false),
  ]

  fn is_listed(service: Service) -> Bool { @shows_all or service.status() != :settled }

  live groups = if @is_grouped {
    desk.train_series
  } else {
    series.singles(desk.plan.services.size)
  }

  live shown =
    @groups.filter(it => it.members.any(at => is_listed(desk.plan.services[at]))).map(series_row)
  live search =
    grouped.search(desk.plan.services.filter(is_listed), row_for, row => row.ids[0], @columns)
  live rows = @shown.map(row => Row { ..row, found_by: @search.found_by(row.ids) })
  live table = data_table.table(
    @rows,
    row => row.ids[0],
    @columns,
    @search.query,
    on.query: @search.set(value),
  )

  <DataTable
    table={@table}
    label="Trains"
    empty="No train has changed, apart from its number."
    class="compact in-pane"
  >
    view filters() {
      <label><input type="checkbox" checked={edit @shows_all}/>"Show unchanged trains"</label>
      <GroupBox is_on={edit @is_grouped}/>
    }

    view buttons() {
      <button disabled={desk.to_review == 0} on.click={desk.accept_the_rest()}>
        "Accept the rest"
      </button>
    }

    view cell(row, field) {
      match field {
        "train" => <Name row={row}/>
        "line" => <LineName line={row.line}/>
        "status" => if row.status is some(status) {
          <StatusBadge status={status}/>
        } else {
          <span class="badge">{mixed}</span>
        }
        else => "{@table.cell_text(row, field)}"
      }
    }
  </DataTable>
}

view Name(row: Row) {
  <button
    class="link"
    class.series={row.ids.size > 1}
    class.row-link={row.ids.size > 1}
    aria-current={row.ids.any(id => id == selection.id)}
    on.click={
      selection.show(row.ids[0])
      if row.ids.size > 1 { selection.set_scope(:whole) }
    }
  >
    {row.train}
  </button>
  <Count count={row.ids.size} noun="trains"/>
}

fn row_for(service: Service) -> Row {
  it = PairRow(service, desk.loaded)
  Row {
    ids: [service.id],
    train: it.train,
    line: it.line,
    old_number: it.old_number else "—",
    new_number: it.new_number else "—",
    change: it.change,
    status: it.status,
  }
}

fn series_row(series: Series) -> Row {
  members = series.among(desk.plan.services).map(row_for)
  if members.size == 1 { return members[0] }
  first = desk.loaded.services[series.members[0]].latest()
  Row {
    ids: members.flat_map(it => copy it.ids),
    train: wording.repeating(first.title(), first.origin().departs, series),
    line: first.line,
    old_number: shared(members, it => copy it.old_number) else mixed,
    new_number: shared(members, it => copy it.new_number) else mixed,
    change: shared(members, it => copy it.change) else mixed,
    status: shared(members, it => it.status) else none,
  }
}
