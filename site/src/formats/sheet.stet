// Splits pasted text into named columns and rows. Each line is parsed alone, so that one stray
// quote can't swallow the records after it.
import csv
import unicode
import ./times

// If the line isn't valid CSV, it `has_stray_quote`, and its cells are only a best guess.
pub data Row { line: Int, text: Text, cells: List<Text>, has_stray_quote: Bool = false }

// The lines `under_other_header` come from a file with other columns, and include its header.
// With no header, the commonest number of cells in a row says how many columns there are. If
// several are as common, they're the `tied_widths`, and no row can be trusted.
pub data Sheet {
  columns: List<Text>,
  rows: List<Row>,
  under_other_header: Set<Int> = Set(),
  tied_widths: List<Int> = [],
}

// Returns "" if there's no such column, or the row is too short to have it.
pub fn Sheet.cell(self, row: Row, column: Str) -> Text {
  row.cells.get(@columns.find(column) else return "") else ""
}

// Why a row's cells can't be trusted to lie in their own columns.
pub type Misfit = stray_quote | under_other_header | tied_widths | wrong_width

pub fn Sheet.misfit(self, row: Row) -> Misfit? {
  if row.has_stray_quote { return :stray_quote }
  if @under_other_header.has(row.line) { return :under_other_header }
  if not @tied_widths.is_empty() { return :tied_widths }
  if row.cells.size != @columns.size { return :wrong_width }
  none
}

pub fn Sheet.fits(self, row: Row) -> Bool { @misfit(row) is none }

// Drops byte-order marks, and ends every line in the same way.
pub fn plain_text(text: Str) -> Text {
  text.replace("\u{feff}", "").replace("\r\n", "\n").replace("\r", "\n")
}

fn rows_in(plain: Str) -> List<Row> {
  spec lines = plain.lines()

  // No line is lost, made up or taken twice.
  claim every i, line in lines {
    line.is_blank() or any row in result { row.line == i + 1 }
  }

  claim every row in result {
    1 <= row.line <= lines.size and row.text == lines[row.line - 1]
  }

  claim result.all_distinct(row => row.line)

  separator = csv.guess_separator(plain)
  var rows = List<Row>()
  for i, line in plain.lines() {
    invariant every row in rows { row.line <= i }

    if line.is_blank() { continue }
    rows.push(split(i + 1, line, separator))
  }

  rows
}

// A line with a stray quote is split as if it had no quotes, so that it can still hold its call.
fn split(line: Int, text: Str, separator: csv.Separator) -> Row {
  claim result.line == line and result.text == text

  var reader = csv.reader(text, separator)
  _ = reader.next() catch _ {
    unquoted = text.replace("\"", "")
    cells = unquoted.split(separator).list().map(cell => "{cell.trim()}")
    return Row { line, text, cells, has_stray_quote: true }
  }

  Row { line, text, cells: reader.row.map(cell => "{cell.trim()}") }
}

pub fn Sheet.parse(text: Str) -> Sheet {
  // Nothing is left out but a header and its copies.
  spec all = rows_in(plain_text(text))
  claim result.rows == all
    or (all.size > 0
      and could_be_header(all[0].cells)
      and result.rows == all.filter(row => not repeats(row.cells, all[0].cells)))

  // A line with a date is never taken for a header.
  claim every row in all {
    result.rows.has(row) or not row.cells.any(cell => times.has_date(cell))
  }

  var rows = rows_in(plain_text(text))
  first = copy (rows.first() else return Sheet { columns: [], rows }).cells
  if rows[0].has_stray_quote or not could_be_header(first) { return without_header(rows) }

  under_other_header = lines_under_other_header(rows, first, first.size)

  // A batch that's pasted twice has its header twice.
  rows.retain(row => not repeats(row.cells, first))
  Sheet { columns: told_apart(first), rows, under_other_header }
}

fn without_header(take rows: List<Row>) -> Sheet {
  by_width = rows.map(row => row.cells.size).group_by(width => width)
  most = by_width.map((_, alike) => alike.size).max()
  widths = by_width.keys().filter(width => by_width.get(width)?.size == most).sorted()

  // In a tie, the widest has any column that a mapping could name.
  columns = List.filled_by(widths.last() else 0, i => "Column {i + 1}")
  under_other_header = lines_under_other_header(rows, [], columns.size)
  Sheet {
    columns,
    rows,
    under_other_header,
    tied_widths: if widths.size > 1 { widths } else { [] },
  }
}

// `header` is empty if the batch begins with none, and `width` is the batch's number of columns.
fn lines_under_other_header(rows: [Row], header: [Text], width: Int) -> Set<Int> {
  var lines = Set<Int>(), is_under_other = false
  for i, row in rows {
    if i > 0 and is_later_header(row.cells, header, width) {
      is_under_other = not repeats(row.cells, header)
    }

    if is_under_other { lines.add(row.line) }
  }

  lines
}

// A later header has to have a name for each column, or share half of the first one's names.
// Otherwise any remark in a batch would count.
fn is_later_header(cells: [Text], first: [Text], width: Int) -> Bool {
  if not could_be_header(cells) { return false }
  if cells.size == width and cells.all(cell => cell.chars.any(unicode.is_letter)) { return true }
  if first.is_empty() { return false }
  names = first.filter(name => not name.is_empty())
  shared = names.count(name => cells.any(cell => unicode.equals_no_case(cell, name)))
  shared * 2 >= names.size
}

// Whether a line is the header again, capitals aside.
fn repeats(cells: [Text], header: [Text]) -> Bool {
  could_be_header(cells)
    and cells.size == header.size
    and every i, name in header { unicode.equals_no_case(cells[i], name) }
}

// Every record has a number, a time or a date in some cell, and a header has none. But a remark may
// have none either, so this is enough only for a batch's first line.
fn could_be_header(cells: [Text]) -> Bool {
  not cells.is_empty()
    and not cells.any(cell => is_figure(cell))
    and not cells.any(cell => times.has_date(cell))
}

fn is_figure(cell: Str) -> Bool {
  not cell.is_empty() and cell.bytes.all(byte => byte.is_digit() or byte == ':')
}

// A mapping names its columns, so a blank or repeated name gives way to the column's position.
fn told_apart(names: [Text]) -> List<Text> {
  List.filled_by(names.size, i => {
    if names[i].is_empty() or names[..i].has(names[i]) { "Column {i + 1}" } else { names[i] }
  })
}
