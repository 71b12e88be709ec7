// Every connection, with what the plan does to it.
import fields
import extra/data_table { DataTable }
import ../desk
import ../parts { FateBadge, ProtectButton }
import ../rules/connections { Connection, Fate }
import ../rules/phrase
import ../rules/series { Series }
import ../rules/transfer { Link }
import ../rules/wording
import ../selection
import ./grouped { Count, GroupBox, mixed, shared }

// A connection, or a series of them, whose `fate` is the worst of theirs.
data Row {
  links: List<Link>,
  place: Text,
  arrives: Text,
  departs: Text,
  walk: Text,
  before: Text,
  now: Text,
  fate: Fate,
  result: Text,
  found_by: Text = "",
}

Row is fields.Fields

pub view TransferTable() {
  var shows_all = false
  var is_grouped = true

  live columns = [
    data_table.column("place", "Change at", filter: true),
    data_table.column("arrives", "Arrives", sortable: false, also_shows: ["found_by"]),
    data_table.column("departs", "Leaves", sortable: false),
    data_table.column("walk", "Walk", sortable: false),
    data_table.column("before", "Old", sortable: false),
    data_table.column("now", "In the plan", sortable: false),
    data_table.column("fate", "Result"),
    data_table.actions_column("Protect"),
  ]

  fn is_listed(it: Connection) -> Bool {
    @shows_all or it.fate != :kept or desk.is_protected(it.link)
  }

  live groups = if @is_grouped { desk.transfer_series } else { series.singles(desk.transfers.size) }
  live shown =
    @groups.filter(it => it.members.any(at => is_listed(desk.transfers[at]))).map(series_row)
  live search =
    grouped.search(desk.transfers.filter(is_listed), row_for, row => id_of(row.links[0]), @columns)
  live rows = @shown.map(row => Row { ..row, found_by: @search.found_by(row.links.map(id_of)) })
  live table = data_table.table(
    @rows,
    row => id_of(row.links[0]),
    @columns,
    @search.query,
    on.query: @search.set(value),
  )

  <DataTable
    table={@table}
    label="Transfers"
    empty="No connection is protected, and none has changed."
    class="compact in-pane"
  >
    view filters() {
      <label><input type="checkbox" checked={edit @shows_all}/>"Show all that are kept"</label>
      <GroupBox is_on={edit @is_grouped}/>
    }

    view cell(row, field) {
      match field {
        "arrives" => {
          <button
            class="link"
            class.series={row.links.size > 1}
            on.click={selection.show(row.links[0].feeder)}
          >
            {row.arrives}
          </button>
          <Count count={row.links.size} noun="connections"/>
        }
        "departs" => <button class="link" on.click={selection.show(row.links[0].onward)}>
          {row.departs}
        </button>
        "fate" => <FateBadge fate={row.fate} label={row.result}/>
        "actions" => <ProtectButton links={row.links} name="{row.arrives} → {row.departs}"/>
        else => "{@table.cell_text(row, field)}"
      }
    }
  </DataTable>
}

fn id_of(link: Link) -> Text {
  [link.feeder, link.alight, link.onward, link.board].join("\n")
}

fn row_for(connection: Connection) -> Row {
  link = connection.link
  Row {
    links: [link],
    place: link.place(),
    arrives: phrase.text(wording.arrival(desk.plan, link)),
    departs: phrase.text(wording.departure(desk.plan, link)),
    walk: desk.plan.network.transfer_time(link.alight, link.board).map(it => "{it} min") else "—",
    before: connection.before.map(timing => wording.spare_time(timing.spare())) else "—",
    now: phrase.text(wording.outcome(connection)),
    fate: connection.fate,
    result: connection.fate.label,
  }
}

// It's named from the timetables as they were loaded, so by the new times, or else the old.
fn series_row(series: Series) -> Row {
  members = series.among(desk.transfers)
  first = row_for(members[0])
  if members.size == 1 { return first }
  arrives = wording.arrival(desk.loaded, members[0].link)
  are_outcomes_alike = shared(members, it => phrase.without_times(wording.outcome(it))) is not none
  fate = members.min_by(it => Int(it.fate))?.fate else panic("a series has members")
  count = members.count(it => it.fate == fate)
  Row {
    ..first,
    links: members.map(it => copy it.link),
    arrives: wording.repeating(phrase.text(arrives), phrase.first_time(arrives), series),
    departs: phrase.text(wording.departure(desk.loaded, members[0].link)),
    now: if are_outcomes_alike { first.now } else { mixed },
    fate,
    result: if count == members.size {
      fate.label
    } else {
      "{fate.label} ({count} of {members.size})"
    },
  }
}
