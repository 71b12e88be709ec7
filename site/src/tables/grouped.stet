// What the tables that have a row for each series share.
import fields
import extra/data_table { Column, Query }

// A table's query, tried on the rows that it would have if it weren't grouped. A series' row keeps
// `found_by` in a field that's searched, so it's found whenever one of its members would be.
pub helper search<T: Copy + Owned, R: fields.Fields + Owned + Copy>(
  listed: List<T>,
  row_for: fn(T) -> R,
  id_of: fn(R) -> Text,
  columns: [Column],
) {
  pub var query = Query {}

  live is_on = not @query.search.is_empty()
  live singles = if @is_on { listed.map(row_for) } else { [] }
  live table = data_table.table(@singles, id_of, columns, @query)
  live found = Set.of(@table.matching_rows().map(id_of))

  pub fn set(next: Query) { @query = next }

  pub fn found_by(ids: [Text]) -> Text {
    if @is_on and ids.any(id => @found.has(id)) { @query.search } else { "" }
  }
}

// What a cell says for all the members. It's none if they differ.
pub fn shared<R, T: Equal + Copy>(members: [R], cell: fn(R) -> T) -> T? {
  first = cell(members[0])
  if members.all(it => cell(it) == first) { first } else { none }
}

pub const mixed = "Mixed"

pub view GroupBox(edit is_on: Bool) {
  <label><input type="checkbox" checked={edit @is_on}/>"Group series"</label>
}

pub view Count(count: Int, noun: Str) {
  if count > 1 { " " <small class="muted members">"{count} {noun}"</small> }
}
