// Splits pasted text into named columns and rows. Each line is parsed alone, so that one stray
// quote can't swallow the records after it.
import csv
import unicode
import ./times

// If the line isn't valid CSV, it `has_stray_quote`, and its cells are only a best guess.
pub data Row { line: Int, text: Text, cells: List<Text>, has_stray_quote: Bool = false }

// The lines `under_other_header` come from a file with other columns, and include its header.
// With no header, the commonest number of cells in a row says how many columns there are. If
// several are as common, they're the `tied_widths`, and no row can be trusted.
pub data Sheet {
  columns: List<Text>,
  rows: List<Row>,
  under_other_header: Set<Int> = Set(),
  tied_widths: List<Int> = [],
}

// Drops byte-order marks, and ends every line in the same way.
pub fn plain_text(text: Str) -> Text {
  text.replace("\u{feff}", "").replace("\r\n", "\n").replace("\r", "\n")
}

fn rows_in(plain: Str) -> List<Row> {
  spec lines = plain.lines()

  // No line is lost, made up or taken twice.
  claim every i, line in lines {
    line.is_blank() or any row in result { row.line == i + 1 }
  }

  claim every row in result {
    1 <= row.line <= lines.size and row.text == lines[row.line - 1]
  }

  claim result.all_distinct(row => row.line)

  separator = csv.guess_separator(plain)
  var rows = List<Row>()
  for i, line in plain.lines() {
    invariant every row in rows { row.line <= i }

    if line.is_blank() { continue }
    rows.push(split(i + 1, line, separator))
  }

  rows
}

pub fn Sheet.parse(text: Str) -> Sheet {
  // Nothing is left out but a header and its copies.
  spec all = rows_in(plain_text(text))
  claim result.rows == all
    or (all.size > 0
      and is_header(all[0].cells)
      and result.rows == all.filter(row => not repeats(row.cells, all[0].cells)))

  // A line with a date is never taken for a header.
  claim every row in all {
    result.rows.has(row) or not row.cells.any(cell => times.has_date(cell))
  }

  var rows = rows_in(plain_text(text))
  first = copy (rows.first() else return Sheet { columns: [], rows }).cells
  if rows[0].has_stray_quote or not is_header(first) { return without_header(rows) }

  under_other_header = lines_under_other_header(rows, first)

  // A batch that's pasted twice has its header twice.
  rows.retain(row => not repeats(row.cells, first))
  Sheet { columns: told_apart(first), rows, under_other_header }
}

fn without_header(take rows: List<Row>) -> Sheet {
  by_width = rows.map(row => row.cells.size).group_by(width => width)
  most = by_width.map((_, alike) => alike.size).max()
  widths = by_width.keys().filter(width => by_width.get(width)?.size == most).sorted()

  // In a tie, the widest has any column that a mapping could name.
  columns = List.filled_by(widths.last() else 0, i => "Column {i + 1}")
  var under_other_header = Set<Int>(), is_under_header = false
  for i, row in rows {
    if i > 0 and is_all_names(row.cells, columns.size) { is_under_header = true }
    if is_under_header { under_other_header.add(row.line) }
  }

  Sheet {
    columns,
    rows,
    under_other_header,
    tied_widths: if widths.size > 1 { widths } else { [] },
  }
}

// Another header has to share half of this one's names, or have a name for each of its columns.
// Otherwise any remark in a batch would count.
fn lines_under_other_header(rows: [Row], header: [Text]) -> Set<Int> {
  names = header.filter(name => not name.is_empty())
  var lines = Set<Int>(), is_under_other = false
  for row in rows {
    if is_header(row.cells) {
      shared = names.count(name => row.cells.any(cell => unicode.equals_no_case(cell, name)))
      if shared * 2 >= names.size or is_all_names(row.cells, header.size) {
        is_under_other = not repeats(row.cells, header)
      }
    }

    if is_under_other { lines.add(row.line) }
  }

  lines
}

fn is_all_names(cells: [Text], width: Int) -> Bool {
  cells.size == width and is_header(cells) and cells.all(cell => cell.chars.any(unicode.is_letter))
}

// Whether a line is the header again, capitals aside.
fn repeats(cells: [Text], header: [Text]) -> Bool {
  is_header(cells)
    and cells.size == header.size
    and every i, name in header { unicode.equals_no_case(cells[i], name) }
}

// Returns "" if there's no such column, or the row is too short to have it.
pub fn Sheet.cell(self, row: Row, column: Str) -> Text {
  row.cells.get(@columns.find(column) else return "") else ""
}

// A line with a stray quote is split as if it had no quotes, so that it can still hold its call.
fn split(line: Int, text: Str, separator: csv.Separator) -> Row {
  claim result.line == line and result.text == text

  var reader = csv.reader(text, separator)
  _ = reader.next() catch _ {
    unquoted = text.replace("\"", "")
    cells = unquoted.split(separator).list().map(cell => "{cell.trim()}")
    return Row { line, text, cells, has_stray_quote: true }
  }

  Row { line, text, cells: reader.row.map(cell => "{cell.trim()}") }
}

// Whether each of the row's cells can be trusted to lie in its own column.
pub fn Sheet.fits(self, row: Row) -> Bool {
  not row.has_stray_quote
    and row.cells.size == @columns.size
    and not @under_other_header.has(row.line)
    and @tied_widths.is_empty()
}

// Every record has a number, a time or a date in some cell, and a header has none.
fn is_header(cells: [Text]) -> Bool {
  not cells.is_empty()
    and not cells.any(cell => is_figure(cell))
    and not cells.any(cell => times.has_date(cell))
}

fn is_figure(cell: Str) -> Bool {
  not cell.is_empty() and cell.bytes.all(byte => byte.is_digit() or byte == ':')
}

// A mapping names its columns, so a blank or repeated name gives way to the column's position.
fn told_apart(names: [Text]) -> List<Text> {
  List.filled_by(names.size, i => {
    if names[i].is_empty() or names[..i].has(names[i]) { "Column {i + 1}" } else { names[i] }
  })
}
