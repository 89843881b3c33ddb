import unicode
import zone

test "any usual separator and line ending will do" {
  (separator, ending) = (each(",", ";", "\t", "|"), each("\n", "\r\n", "\r"))
  sheet = Sheet.parse("\u{feff}id, secs\n\nA, 5\n".replace(",", separator).replace("\n", ending))
  expect sheet.columns == ["id", "secs"]
  expect sheet.rows.size == 1 and sheet.rows[0].line == 3 and sheet.rows[0].cells == ["A", "5"]
}

test "a first record isn't mistaken for a header" {
  sheet = Sheet.parse("A,5\nA,5")
  expect sheet.columns == ["Column 1", "Column 2"] and sheet.rows.size == 2
}

test "a first line with a stray quote is kept as a row" {
  expect Sheet.parse("\"A;1;5\nB;1;5").rows.map(row => row.line) == [1, 2]
}

test "a header that comes again is passed over" {
  expect Sheet.parse("id,secs\nA,5\nid,secs\nA,5").rows.map(row => row.line) == [2, 4]
}

test "a remark or an empty row isn't taken for another header" {
  sheet = Sheet.parse("id,seq,secs,,,\n{each("End of file", ",,,,,", "?,?,secs")}\nA,1,5,,,")
  expect sheet.fits(sheet.rows[1])
}

test "a stray quote spoils only its own line" {
  rows = Sheet.parse("id,secs\nA,4\n\"B,5\nC,6").rows
  expect rows.map(row => row.has_stray_quote) == [false, true, false]
  expect rows.map(row => row.cells.join(" ")) == ["A 4", "B 5", "C 6"]
}

expect Sheet.parse("time,,time\n1,2,3").columns == ["time", "Column 2", "Column 3"]
expect Sheet.parse(" \n").rows.is_empty()

const names: List<Text> = ["ref", "secs", "caller", "called"]
const french_names: List<Text> = ["réf", "durée", "de", "à"]

// Two names may have changed places. An `extra` column makes a header wider than the others.
data Heading { swap: (u8, u8), is_french: Bool, is_capitals: Bool, has_extra: Bool }

fn Heading.order(self) -> List<Int> {
  var order: List<Int> = [0, 1, 2, 3]
  order.swap(Int(@swap.0) % 4, Int(@swap.1) % 4)
  if @has_extra { order.push(0) }
  order
}

fn Heading.line(self) -> Text {
  line = @order().map(i => "{if @is_french { french_names[i] } else { names[i] }}").join(",")
  if @is_capitals { unicode.upper(line) } else { line }
}

// Each file has a header and one row.
test "however files are joined, a row fits just if it lies under the batch's first header" (
  first: Heading,
  later: List<Heading>,
) {
  headings = [first] + later.first_items(5)
  files = headings.map(heading => "{heading.line()}\n{heading.order().map(i => "{i}").join(",")}\n")
  sheet = Sheet.parse(files.join(""))
  for file, heading in headings {
    is_same = heading.order() == first.order() and heading.is_french == first.is_french
    row = sheet.rows.first_where(found => found.line == file * 2 + 2) else panic("a row was lost")
    expect sheet.fits(row) == is_same
    expect sheet.rows.any(found => found.line == file * 2 + 1) != is_same
    if sheet.fits(row) {
      own = sheet.columns.map(column => unicode.lower(column))
      places =
        (if first.is_french { french_names } else { names }).filter_map(name => own.find(name))
      expect places.map(place => sheet.cell(row, sheet.columns[place])) == ["0", "1", "2", "3"]
    }
  }
}

test "in a batch that begins with no header, a later one holds the rows under it" {
  sheet = Sheet.parse("{each("A,5,900", "Calls of 2027-01-04")}\nref,ring,secs\nB,900,5")
  expect not sheet.fits(sheet.rows[2])
}

type Width = Int where 3 <= it <= 6

test "with no header, a row fits just if more rows have its number of cells than have any other" (
  widths: List<Width>,
) {
  separator = each(",", ";", "\t", "|")
  sheet = Sheet.parse(widths.map(width => "A{"{separator}7".repeat(width - 1)}\n").join(""))
  expect sheet.rows.size == widths.size
  for i, own in widths {
    alike = widths.count(width => width == own)
    expect sheet.fits(sheet.rows[i])
      == widths.all(other => other == own or widths.count(width => width == other) < alike)
  }
}

// The forms that a start is read from, and some that it isn't.
const date_patterns: List<Text> = [
  "%F", "%Y/%m/%d", "%Y%m%d", "%d/%m/%Y", "%-d.%-m.%y", "%m-%d-%Y", "%-m/%-d/%y", "%s", "%d-%b-%Y",
  "%a %B %-d %Y",
]

type Instant = Int where 31_536_000 <= it < 32_503_680_000

test "a line with a date is a record, however it's written and whatever is beside it" (
  instant: Instant,
) {
  pattern = "{each(date_patterns)}{each(" %T", "T%T%z", " %H%M%S", ".5", "?")}"
  line = "A,?,{zone.format(pattern, Moment.from_seconds(instant))},90.5"
  expect Sheet.parse("{line}\nB,1,x,5\n{line}").rows.size == 3

  // Nor is it another header, though it has the first one's names.
  expect Sheet.parse("A,?,start,secs\n{line}\nB,1,x,5").under_other_header.is_empty()
}

test "a header may have digits in its names" {
  header = each("leg1,leg2", "q.850,e.164", "dur 00:00:00,ref", "v1.2.3,may", "start YYYY-MM-DD,id")
  expect Sheet.parse("{header}\nA,5").columns.join(",") == header
}
