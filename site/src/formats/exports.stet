// The two files that a run gives out. The held file can be read back in as a batch.
import csv
import ../rules/fragments { Fragment }
import ../rules/stitch { Outcome, Unreadable }
import ./mapping { Entry, Field, Mapping }
import ./reasons
import ./sheet { Row, Sheet }
import ./times { Correction, stamp }

const billable_columns: List<Text> = [
  "switch", "reference", "caller", "called", "line", "band", "from", "to", "seconds", "rounding",
  "billable_seconds",
]

pub fn billable_file(outcome: Outcome) -> Text {
  var file = csv.Writer.for_people(',')
  file.write_row(billable_columns)
  for call in outcome.calls {
    :billed(lines) = call.fate else continue
    for i, line in lines {
      file.write_row([
        call.id.switch, call.id.reference, call.caller(), call.called(), "{i + 1}", line.band.name,
        stamp(line.from), stamp(line.to), "{line.seconds()}", "{line.added}", "{line.billable()}",
      ])
    }
  }

  file.take_text()
}

// Starts stay on the switch's own clock, so that no number of retries can correct one twice.
const held_columns: List<Text> = [
  "switch", "reference", "fragment", "last", "switch_start", "seconds", "caller", "called",
  "clock_correction", "held_because", "unreadable_row",
]

pub fn held_file(outcome: Outcome, corrections: Map<Text, Int>) -> Text {
  var file = csv.Writer.for_people(',')
  file.write_row(held_columns)
  for call in outcome.calls {
    :held(flaw) = call.fate else continue
    for record in call.records {
      file.write_row(
        fragment_cells(record.fragment) + ["{call.correction}", reasons.reason(flaw), ""]
      )
    }
  }

  for row in outcome.unreadable {
    correction = corrections.get(row.call.switch) else 0
    file.write_row(unreadable_cells(row) + ["{correction}", row.problem, row.text])
  }

  file.take_text()
}

fn fragment_cells(fragment: Fragment) -> List<Text> {
  [
    fragment.call.switch, fragment.call.reference, "{fragment.number}", yes_or_no(fragment.is_last),
    stamp(fragment.start), "{fragment.seconds}", fragment.caller, fragment.called,
  ]
}

// What couldn't be read is left blank, so the row stays held until someone fills that in.
fn unreadable_cells(row: Unreadable) -> List<Text> {
  number = row.number.map(found => "{found}") else ""
  start = row.start.map(found => stamp(found)) else ""
  seconds = row.seconds.map(found => "{found}") else ""
  [
    row.call.switch,
    row.call.reference,
    number,
    yes_or_no(row.is_last),
    start,
    seconds,
    row.caller,
    row.called,
  ]
}

fn yes_or_no(answer: Bool) -> Text {
  if answer { "yes" } else { "no" }
}

pub fn is_held_file(sheet: Sheet) -> Bool { held_columns.all(name => sheet.columns.has(name)) }

const held_fields: List<(Field, Text)> = [
  (:reference, "reference"), (:number, "fragment"), (:ending, "last"), (:start, "switch_start"),
  (:seconds, "seconds"), (:caller, "caller"), (:called, "called"),
]

// `respell` turns the file's name for a switch into the one that it has here.
pub fn read_held_file(sheet: Sheet, batch: Str, respell: fn(Text) -> Text) -> List<Entry> {
  mapping = Mapping { columns: Map.of(held_fields, pair => pair), last_marks: ["yes"] }
  sheet.rows.map(escaped => {
    row = unescape(escaped)
    var entry = mapping.read_row(sheet, row, respell(sheet.cell(row, "switch")), batch)
    original = if sheet.fits(row) { sheet.cell(row, "unreadable_row") } else { "" }
    if edit entry is :unreadable(found) and not original.is_empty() { found.text = original }
    entry
  })
}

// The switches that a held file names, each with the correction that it had at the time.
pub fn switches_in_held_file(sheet: Sheet) -> Map<Text, Correction> {
  var switches = Map<Text, Correction>()
  for escaped in sheet.rows {
    row = unescape(escaped)
    seconds = sheet.cell(row, "clock_correction").to_int() else continue
    name = sheet.cell(row, "switch")
    if not name.is_empty() { switches[name] = Correction.of(seconds) else continue }
  }

  switches
}

fn unescape(row: Row) -> Row {
  Row { ..row, cells: row.cells.map(cell => csv.unescape_formula(cell)) }
}
