// Splits pasted text into named columns and rows. Each line is parsed alone, so that one stray
// quote can't swallow the records after it.
import csv

// `cells` is empty if the line isn't valid CSV.
pub data Row { line: Int, text: Text, cells: List<Text> }
pub data Sheet { columns: List<Text>, rows: List<Row> }

// Drops byte-order marks, and ends every line in the same way.
pub fn plain_text(text: Str) -> Text {
  text.replace("\u{feff}", "").replace("\r\n", "\n").replace("\r", "\n")
}

pub fn Sheet.parse(text: Str) -> Sheet {
  plain = plain_text(text)
  separator = csv.guess_separator(plain)
  var rows = List<Row>()
  for i, line in plain.lines() {
    if line.is_blank() { continue }
    rows.push(Row { line: i + 1, text: line, cells: split(line, separator) })
  }

  first = copy (rows.first() else return Sheet { columns: [], rows }).cells
  if not is_header(first) {
    return Sheet { columns: List.filled_by(first.size, i => "Column {i + 1}"), rows }
  }

  // A batch that's pasted twice has its header twice.
  rows.retain(row => row.cells != first)
  Sheet { columns: told_apart(first), rows }
}

// Returns "" if there's no such column, or the row is too short to have it.
pub fn Sheet.cell(self, row: Row, column: Str) -> Text {
  row.cells.get(@columns.find(column) else return "") else ""
}

fn split(line: Str, separator: csv.Separator) -> List<Text> {
  var reader = csv.reader(line, separator)
  _ = reader.next() catch _ { return [] }
  reader.row.map(cell => "{cell.trim()}")
}

// Every record has a number or a time in some cell, and a header has neither.
fn is_header(cells: [Text]) -> Bool {
  not cells.is_empty() and not cells.any(cell => is_figure(cell))
}

fn is_figure(cell: Str) -> Bool {
  not cell.is_empty() and cell.bytes.all(byte => byte.is_digit() or byte == ':')
}

// A mapping names its columns, so a blank or repeated name gives way to the column's position.
fn told_apart(names: [Text]) -> List<Text> {
  List.filled_by(names.size, i => {
    if names[i].is_empty() or names[..i].has(names[i]) { "Column {i + 1}" } else { names[i] }
  })
}
