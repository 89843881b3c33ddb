// The file of all that a run holds, which can be read back in as a batch.
import csv
import ../rules/fragments { CallId, Fragment, Marker, Origin }
import ../rules/stitch { Outcome }
import ../rules/unreadable { Unreadable }
import ./mapping { Entry, Field, Mapping, read_seconds }
import ./reasons
import ./sheet { Row, Sheet }
import ./times { Correction, stamp }

// Starts stay on the switch's own clock, so that no number of retries can correct one twice.
const held_columns: List<Text> = [
  "switch", "reference", "fragment", "last", "switch_start", "seconds", "caller", "called",
  "clock_correction", "held_because", "unreadable_row",
]

// Older held files lack these. A jumbled row is held under a reference and counted for some
// seconds, but neither is ever billed.
const later_columns: List<Text> = ["marker", "marker_column", "jumbled", "held_under", "counted_as"]

pub fn write(outcome: Outcome, corrections: Map<Text, Int>) -> Text {
  var file = csv.Writer.for_people(',')
  file.write_row(held_columns + later_columns)
  for call in outcome.calls {
    :held(flaw) = call.fate else continue
    for record in call.records {
      notes: List<Text> = ["{call.correction}", reasons.reason(flaw), ""]
      file.write_row(fragment_cells(record.fragment) + notes + later_cells(record.marker))
    }
  }

  for row in outcome.unreadable {
    correction = corrections.get(row.call.switch) else 0
    notes: List<Text> = ["{correction}", row.problem, row.text]
    later = if row.is_jumbled() { jumble_cells(row) } else { later_cells(row.marker) }
    file.write_row(unreadable_cells(row) + notes + later)
  }

  file.take_text()
}

fn fragment_cells(fragment: Fragment) -> List<Text> {
  [
    fragment.call.switch, fragment.call.reference, "{fragment.number}", yes_or_no(fragment.is_last),
    stamp(fragment.start), "{fragment.seconds}", fragment.caller, fragment.called,
  ]
}

// What couldn't be read is left blank, so the row stays held until someone fills that in.
fn unreadable_cells(row: Unreadable) -> List<Text> {
  if row.is_jumbled() {
    return ["{row.call.switch}"]
      + held_fields.map(((_, column)) => "{row.typed.get(column) else ""}")
  }

  number = row.number.map(found => "{found}") else ""
  start = row.start.map(found => stamp(found)) else ""
  seconds = row.seconds.map(found => "{found}") else ""
  [
    row.call.switch,
    row.call.reference,
    number,
    yes_or_no(row.is_last),
    start,
    seconds,
    row.caller,
    row.called,
  ]
}

// A marker may be blank, so it's the column's name that tells whether one was kept.
fn later_cells(marker: Marker?) -> List<Text> {
  [marker?.text else "", marker?.column else "", "", "", ""]
}

fn kept_marker(sheet: Sheet, row: Row) -> Marker? {
  column = sheet.cell(row, "marker_column")
  if column.is_empty() { return none }
  Marker { text: sheet.cell(row, "marker"), column }
}

fn jumble_cells(row: Unreadable) -> List<Text> {
  ["", "", "yes", row.call.reference, row.seconds.map(found => "{found}") else ""]
}

fn yes_or_no(answer: Bool) -> Text {
  if answer { "yes" } else { "no" }
}

pub fn is_held_file(sheet: Sheet) -> Bool { held_columns.all(name => sheet.columns.has(name)) }

const held_fields: List<(Field, Text)> = [
  (:reference, "reference"), (:number, "fragment"), (:ending, "last"), (:start, "switch_start"),
  (:seconds, "seconds"), (:caller, "caller"), (:called, "called"),
]

// `respell` turns the file's name for a switch into the one that it has here.
pub fn entries_in(sheet: Sheet, batch: Str, respell: fn(Text) -> Text) -> List<Entry> {
  claim result.size == sheet.rows.size
  claim every i, row in sheet.rows { result[i].origin() == Origin { batch, line: row.line } }

  mapping = Mapping { columns: Map.of(held_fields, pair => pair), last_marks: ["yes"] }
  sheet.rows.map(escaped => {
    row = unescape(escaped)
    var entry = mapping.read_row(sheet, row, respell(sheet.cell(row, "switch")), batch)
    if not sheet.fits(row) { return entry }
    match edit entry {
      :record(record) => record.marker = kept_marker(sheet, row)
      :unreadable(found) => found.marker = kept_marker(sheet, row)
    }

    if not sheet.cell(row, "jumbled").is_empty()
        and left_to_mend(sheet, row, entry) is some(problem) {
      entry = :unreadable(still_jumbled(sheet, row, entry.call().switch, batch, problem))
    }

    original = sheet.cell(row, "unreadable_row")
    if edit entry is :unreadable(found) and not original.is_empty() { found.text = original }
    entry
  })
}

// Says why a jumbled row isn't a fragment yet. `entry` is what its cells make as they are.
fn left_to_mend(sheet: Sheet, row: Row, entry: Entry) -> Text? {
  blank = held_fields.filter(
    ((field, column)) => field.is_required and sheet.cell(row, column).is_empty()
  )
  if not blank.is_empty() {
    return "The row is jumbled, so fill in: {blank.map(((_, column)) => "{column}").join(", ")}"
  }

  if entry is :unreadable(found) { return found.problem }
  if sheet.cell(row, "last") is not "yes" | "no" { return "“last” has to be yes or no" }
  none
}

fn still_jumbled(sheet: Sheet, row: Row, switch: Str, batch: Str, problem: Str) -> Unreadable {
  reference = sheet.cell(row, "reference")
  Unreadable {
    call: CallId {
      switch,
      reference: if reference.is_empty() { sheet.cell(row, "held_under") } else { reference },
    },
    origin: Origin { batch, line: row.line },
    problem,
    text: row.text,
    seconds: read_seconds(sheet.cell(row, "counted_as")),
    typed: Map.of(held_fields, ((_, column)) => (column, sheet.cell(row, column))),
  }
}

// The switches that a held file names, each with the correction that it had at the time. One
// whose correction can't be read is still listed, or a later batch could bill its calls again under
// another spelling.
pub fn switches_in(sheet: Sheet) -> Map<Text, Correction> {
  var switches = Map<Text, Correction>()
  for (name, stated) in stated_corrections(sheet) {
    edit correction = switches.get_or_insert(name, 0)
    correction = stated else continue
  }

  switches
}

// Each name in a held file's column for the switch, even if it's only in a row that's spoiled.
pub fn names_in(sheet: Sheet) -> List<Text> {
  Set.of(sheet.rows.map(row => csv.unescape_formula(sheet.cell(row, "switch")))).keys()
}

// The switch that each row of a held file names, and its correction if that can be read.
pub fn stated_corrections(sheet: Sheet) -> List<(Text, Correction?)> {
  var stated = List<(Text, Correction?)>()
  for escaped in sheet.rows {
    row = unescape(escaped)
    name = sheet.cell(row, "switch")
    if name.is_empty() or not sheet.fits(row) { continue }
    stated.push((name, read_correction(sheet.cell(row, "clock_correction"))))
  }

  stated
}

fn read_correction(text: Str) -> Correction? { Correction.of(try text.to_int()) }

fn unescape(row: Row) -> Row {
  Row { ..row, cells: row.cells.map(cell => csv.unescape_formula(cell)) }
}
