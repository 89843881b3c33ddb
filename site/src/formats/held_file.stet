// The file of all that a run holds, which can be read back in as a batch.
import csv
import ../rules/chain { Flaw }
import ../rules/fragments { CallId, Marker, Origin, Record }
import ../rules/stitch { Outcome }
import ../rules/unreadable { Unreadable }
import ./mapping { Entry, Field, Mapping, read_seconds }
import ./reasons
import ./sheet { Row, Sheet }
import ./times { Correction, stamp }

// The file's columns, in order. Those with a `field` make up a fragment, as a switch's own would.
// The first held files had only those that are `in_every_file`.
//
// - Starts stay on the switch's own clock, so that no number of retries can correct one twice.
// - A marker may be blank, so it's `marker_column` that tells whether one was kept.
// - A `jumbled` row is `held_under` a reference and `counted_as` some seconds, but neither is ever
//   billed.
table Column       | field: Field? | in_every_file: Bool {
  switch           | none          | true
  reference        | :reference    | true
  fragment         | :number       | true
  last             | :ending       | true
  switch_start     | :start        | true
  seconds          | :seconds      | true
  caller           | :caller       | true
  called           | :called       | true
  clock_correction | none          | true
  held_because     | none          | true
  unreadable_row   | none          | true
  marker           | none          | false
  marker_column    | none          | false
  jumbled          | none          | false
  held_under       | none          | false
  counted_as       | none          | false
}

const fragment_columns: List<(Field, Column)> =
  Column.all.filter_map(column => column.field.map(field => (field, column)))

pub fn write(outcome: Outcome, corrections: Map<Text, Int>) -> Text {
  var file = csv.Writer.for_people(',')
  file.write_row(Column.all.map(column => "{column.name}"))
  for call in outcome.calls {
    :held(flaw) = call.fate else continue
    for record in call.records {
      file.write_row(Column.all.map(column => fragment_cell(column, record, call.correction, flaw)))
    }
  }

  for row in outcome.unreadable {
    correction = corrections.get(row.call.switch) else 0
    cell = if row.is_jumbled() { jumbled_cell } else { unreadable_cell }
    file.write_row(Column.all.map(column => cell(column, row, correction)))
  }

  file.take_text()
}

fn fragment_cell(column: Column, record: Record, correction: Int, flaw: Flaw) -> Text {
  fragment = record.fragment
  match column {
    :switch => fragment.call.switch
    :reference => fragment.call.reference
    :fragment => "{fragment.number}"
    :last => yes_or_no(fragment.is_last)
    :switch_start => stamp(fragment.start)
    :seconds => "{fragment.seconds}"
    :caller => fragment.caller
    :called => fragment.called
    :clock_correction => "{correction}"
    :held_because => reasons.reason(flaw)
    :marker => record.marker?.text else ""
    :marker_column => record.marker?.column else ""
    :unreadable_row | :jumbled | :held_under | :counted_as => ""
  }
}

// What couldn't be read is left blank, so the row stays held until someone fills that in.
fn unreadable_cell(column: Column, row: Unreadable, correction: Int) -> Text {
  match column {
    :switch => row.call.switch
    :reference => row.call.reference
    :fragment => row.number.map(found => "{found}") else ""
    :last => yes_or_no(row.is_last)
    :switch_start => row.start.map(found => stamp(found)) else ""
    :seconds => row.seconds.map(found => "{found}") else ""
    :caller => row.caller
    :called => row.called
    :clock_correction => "{correction}"
    :held_because => row.problem
    :unreadable_row => row.text
    :marker => row.marker?.text else ""
    :marker_column => row.marker?.column else ""
    :jumbled | :held_under | :counted_as => ""
  }
}

// None of a jumbled row's own cells can be trusted, so its fragment has only what has been typed.
fn jumbled_cell(column: Column, row: Unreadable, correction: Int) -> Text {
  match column {
    :switch => row.call.switch
    :reference | :fragment | :last | :switch_start | :seconds | :caller | :called =>
      row.typed.get(column.name) else ""
    :clock_correction => "{correction}"
    :held_because => row.problem
    :unreadable_row => row.text
    :marker | :marker_column => ""
    :jumbled => "yes"
    :held_under => row.call.reference
    :counted_as => row.seconds.map(found => "{found}") else ""
  }
}

fn yes_or_no(answer: Bool) -> Text {
  if answer { "yes" } else { "no" }
}

pub fn is_held_file(sheet: Sheet) -> Bool {
  Column.all.all(column => not column.in_every_file or sheet.columns.has(column.name))
}

// Returns "" if the file lacks the column.
fn read_cell(sheet: Sheet, row: Row, column: Column) -> Text { sheet.cell(row, column.name) }

// `respell` turns the file's name for a switch into the one that it has here.
pub fn entries_in(sheet: Sheet, batch: Str, respell: fn(Text) -> Text) -> List<Entry> {
  claim result.size == sheet.rows.size
  claim every i, row in sheet.rows { result[i].origin() == Origin { batch, line: row.line } }

  columns = Map.of(fragment_columns, ((field, column)) => (field, "{column.name}"))
  mapping = Mapping { columns, last_marks: ["yes"] }
  sheet.rows.map(escaped => {
    row = unescape(escaped)
    var entry = mapping.read_row(sheet, row, respell(read_cell(sheet, row, :switch)), batch)
    if not sheet.fits(row) { return entry }
    match edit entry {
      :record(record) => record.marker = kept_marker(sheet, row)
      :unreadable(found) => found.marker = kept_marker(sheet, row)
    }

    if not read_cell(sheet, row, :jumbled).is_empty()
        and left_to_mend(sheet, row, entry) is some(problem) {
      entry = :unreadable(still_jumbled(sheet, row, entry.call().switch, batch, problem))
    }

    original = read_cell(sheet, row, :unreadable_row)
    if edit entry is :unreadable(found) and not original.is_empty() { found.text = original }
    entry
  })
}

fn kept_marker(sheet: Sheet, row: Row) -> Marker? {
  column = read_cell(sheet, row, :marker_column)
  if column.is_empty() { return none }
  Marker { text: read_cell(sheet, row, :marker), column }
}

// Says why a jumbled row isn't a fragment yet. `entry` is what its cells make as they are.
fn left_to_mend(sheet: Sheet, row: Row, entry: Entry) -> Text? {
  blank = fragment_columns.filter(
    ((field, column)) => field.is_required and read_cell(sheet, row, column).is_empty()
  )
  if not blank.is_empty() {
    names = blank.map(((_, column)) => "{column.name}")
    return "The row is jumbled, so fill in: {names.join(", ")}"
  }

  if entry is :unreadable(found) { return found.problem }
  if read_cell(sheet, row, :last) is not "yes" | "no" { return "“last” has to be yes or no" }
  none
}

fn still_jumbled(sheet: Sheet, row: Row, switch: Str, batch: Str, problem: Str) -> Unreadable {
  reference = read_cell(sheet, row, :reference)
  Unreadable {
    call: CallId {
      switch,
      reference: if reference.is_empty() { read_cell(sheet, row, :held_under) } else { reference },
    },
    origin: Origin { batch, line: row.line },
    problem,
    text: row.text,
    seconds: read_seconds(read_cell(sheet, row, :counted_as)),
    typed: Map.of(
      fragment_columns,
      ((_, column)) => ("{column.name}", read_cell(sheet, row, column)),
    ),
  }
}

// The switches that a held file names, each with the correction that it had at the time. One
// whose correction can't be read is still listed, or a later batch could bill its calls again under
// another spelling.
pub fn switches_in(sheet: Sheet) -> Map<Text, Correction> {
  var switches = Map<Text, Correction>()
  for (name, stated) in stated_corrections(sheet) {
    edit correction = switches.get_or_insert(name, 0)
    correction = stated else continue
  }

  switches
}

// Each name in a held file's column for the switch, even if it's only in a row that's spoiled.
pub fn names_in(sheet: Sheet) -> List<Text> {
  Set.of(sheet.rows.map(row => csv.unescape_formula(read_cell(sheet, row, :switch)))).keys()
}

// The switch that each row of a held file names, and its correction if that can be read.
pub fn stated_corrections(sheet: Sheet) -> List<(Text, Correction?)> {
  var stated = List<(Text, Correction?)>()
  for escaped in sheet.rows {
    row = unescape(escaped)
    name = read_cell(sheet, row, :switch)
    if name.is_empty() or not sheet.fits(row) { continue }
    stated.push((name, read_correction(read_cell(sheet, row, :clock_correction))))
  }

  stated
}

fn read_correction(text: Str) -> Correction? { Correction.of(try text.to_int()) }

fn unescape(row: Row) -> Row {
  Row { ..row, cells: row.cells.map(cell => csv.unescape_formula(cell)) }
}
