// Every connection, with what the plan does to it.
import fields
import extra/data_table { DataTable }
import ../desk
import ../parts { FateBadge, ProtectButton }
import ../rules/connections { Connection, Fate }
import ../rules/phrase
import ../rules/transfer { Link }
import ../rules/wording
import ../selection

data Row {
  link: Link,
  place: Text,
  arrives: Text,
  departs: Text,
  walk: Text,
  before: Text,
  now: Text,
  fate: Fate,
}

Row is fields.Fields

pub view TransferTable() {
  var shows_all = false

  live columns = [
    data_table.column("place", "Change at", filter: true),
    data_table.column("arrives", "Arrives", sortable: false),
    data_table.column("departs", "Leaves", sortable: false),
    data_table.column("walk", "Walk", sortable: false),
    data_table.column("before", "Old", sortable: false),
    data_table.column("now", "In the plan", sortable: false),
    data_table.column("fate", "Result"),
    data_table.actions_column("Protect"),
  ]

  live shown =
    desk.transfers.filter(it => @shows_all or it.fate != :kept or desk.is_protected(it.link))
  live table = data_table.table(@shown.map(row_for), row => id_of(row.link), @columns)

  <DataTable
    table={@table}
    label="Transfers"
    empty="No connection is protected, and none has changed."
    class="compact in-pane"
  >
    view filters() {
      <label><input type="checkbox" checked={edit @shows_all}/>"Show all that are kept"</label>
    }

    view cell(row, field) {
      match field {
        "arrives" => <button class="link" on.click={selection.show(row.link.feeder)}>
          {row.arrives}
        </button>
        "departs" => <button class="link" on.click={selection.show(row.link.onward)}>
          {row.departs}
        </button>
        "fate" => <FateBadge fate={row.fate}/>
        "actions" => <ProtectButton link={row.link}/>
        else => "{@table.cell_text(row, field)}"
      }
    }
  </DataTable>
}

fn id_of(link: Link) -> Text {
  [link.feeder, link.alight, link.onward, link.board].join("\n")
}

fn row_for(connection: Connection) -> Row {
  link = connection.link
  Row {
    link,
    place: link.place(),
    arrives: phrase.text(wording.arrival(desk.plan, link)),
    departs: phrase.text(wording.departure(desk.plan, link)),
    walk: desk.plan.network.transfer_time(link.alight, link.board).map(it => "{it} min") else "—",
    before: connection.before.map(timing => wording.spare_time(timing.spare())) else "—",
    now: wording.outcome(connection),
    fate: connection.fate,
  }
}
