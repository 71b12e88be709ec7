// Every old train beside its new partner.
import fields
import extra/data_table { DataTable }
import ../desk
import ../parts { LineName, StatusBadge }
import ../rules/service { Service, Status }
import ../rules/wording
import ../selection

data Row {
  id: Text,
  train: Text,
  line: Text,
  old_number: Text,
  new_number: Text,
  change: Text,
  status: Status,
}

Row is fields.Fields

pub view TrainTable() {
  var shows_all = false

  live columns = [
    data_table.column("train", "Train", sortable: false),
    data_table.column("line", "Line", filter: true),
    data_table.column("old_number", "Old no."),
    data_table.column("new_number", "New no."),
    data_table.column("change", "In the plan", sortable: false),
    data_table.column("status", "Decision", searchable: false),
  ]

  live services = desk.plan.services.filter(it => @shows_all or it.status() != :settled)
  live table = data_table.table(@services.map(row_for), row => row.id, @columns)

  <DataTable
    table={@table}
    label="Trains"
    empty="No train has changed, apart from its number."
    class="compact in-pane"
  >
    view filters() {
      <label><input type="checkbox" checked={edit @shows_all}/>"Show unchanged trains"</label>
    }

    view buttons() {
      <button disabled={desk.to_review == 0} on.click={desk.accept_the_rest()}>
        "Accept the rest"
      </button>
    }

    view cell(row, field) {
      match field {
        "train" => <button
          class="link"
          aria-current={selection.id == row.id}
          on.click={selection.show(row.id)}
        >
          {row.train}
        </button>
        "line" => <LineName line={row.line}/>
        "status" => <StatusBadge status={row.status}/>
        else => "{@table.cell_text(row, field)}"
      }
    }
  </DataTable>
}

fn row_for(service: Service) -> Row {
  running = desk.loaded.running(service)
  Row {
    id: service.id,
    train: (running else service.latest()).title(),
    line: service.latest().line,
    old_number: service.before?.number else "—",
    new_number: running?.number else service.after?.number else "—",
    change: wording.difference(service.before, running),
    status: service.status(),
  }
}
