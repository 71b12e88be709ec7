// What the page's four CSV files have in common.
import csv
import unicode

// Why a file can't be used, and the line of it to look at.
pub data Mistake { line: Int, message: Text }

// The cells are in the order in which their columns were asked for.
pub data Row { line: Int, cells: List<Text> }

pub fn Row.mistake(self, message: Str) -> Mistake { Mistake { line: @line, message } }

// Finds columns by name, in any order or case, and takes whichever separator a spreadsheet chose.
pub fn rows(text: Str, columns: [Str]) -> List<Row> fails Mistake {
  read_rows(text, columns) catch csv.ParseError(error) {
    fail Mistake { line: error.line, message: "This isn't valid CSV: {error.kind.message()}." }
  }
}

fn read_rows(text: Str, columns: [Str]) -> List<Row> {
  separator = csv.guess_separator(text)
  repaired = csv.repair(text, separator)
  var reader = csv.named_reader(repaired, separator)
  reader.rename_columns(name => name.trim().lower_ascii())
  for column in columns {
    if not reader.names.has(column) {
      wanted = columns.map(name => Text(name)).join(", ")
      fail Mistake {
        line: 1,
        message: "There's no “{column}” column. The first line needs: {wanted}.",
      }
    }
  }

  var found = List<Row>()
  while reader.next() {
    cells = columns.map(column => cleaned(reader.get(column) else ""))
    if cells.any(cell => not cell.is_empty()) { found.push(Row { line: reader.line, cells }) }
  }

  found
}

fn cleaned(cell: Str) -> Text { csv.unescape_formula(unicode.trim(cell)) }

// The rows under their columns' names, with no cell that a spreadsheet would run as a formula.
pub fn text(columns: [Str], rows: [List<Text>]) -> Text {
  var out = csv.Writer.for_people(',', line_ending: :lf)
  out.write_row(columns.map(name => Text(name)))
  for row in rows { out.write_row(row) }
  out.take_text()
}
