// How one switch's columns become fragments.
import json { Json }
import ../rules/fragments { CallId, Fragment, Length, Marker, Ordinal, Origin, Record }
import ../rules/unreadable { Unreadable }
import ./sheet { Row, Sheet }
import ./times { DateOrder }

pub table Field | label: Str              | is_required: Bool {
  reference     | "Call reference"        | true
  number        | "Fragment number"       | true
  ending        | "End marker"            | true
  start         | "Start"                 | true
  start_time    | "Time of day, if apart" | false
  seconds       | "Duration"              | true
  caller        | "Caller"                | false
  called        | "Called number"         | false
}

Field is Json

// A fragment is its call's last if its end marker is one of `last_marks`. Any other value means
// that more will follow, so a marker that nobody has seen before holds its call.
pub data Mapping {
  columns: Map<Field, Text> = Map(),
  date_order: DateOrder = :year_first,
  counts_from_zero: Bool = false,
  last_marks: List<Text> = [],
}

Mapping is Json

pub type Entry = record(Record) | unreadable(Unreadable)

pub spec fn Entry.origin(self) -> Origin {
  match self {
    :record(record) => record.origin
    :unreadable(row) => row.origin
  }
}

pub fn Entry.call(self) -> CallId {
  match self {
    :record(record) => record.fragment.call
    :unreadable(row) => row.call
  }
}

pub fn Mapping.is_finished(self) -> Bool {
  Field.all.all(field => @columns.has(field) or not field.is_required)
    and not @last_marks.is_empty()
}

// Returns "" if the field isn't mapped, or the row has no such cell.
pub fn Mapping.cell(self, sheet: Sheet, row: Row, field: Field) -> Text {
  sheet.cell(row, @columns.get(field) else return "")
}

// The different values in the end marker's column.
pub fn Mapping.markers_in(self, sheet: Sheet) -> List<Text> {
  Set.of(sheet.rows.map(row => @cell(sheet, row, :ending))).keys()
}

// Returns the first field that's required or mapped, and has no column in the sheet.
pub fn Mapping.lacking(self, sheet: Sheet) -> Field? {
  claim result is not none or every _, column in @columns { sheet.columns.has(column) }

  for field in Field.all {
    is_lacking = match @columns.get(field) {
      some(name) => not sheet.columns.has(name)
      none => field.is_required
    }

    if is_lacking { return field }
  }

  none
}

pub fn Mapping.read(self, sheet: Sheet, switch: Str, batch: Str) -> List<Entry> {
  // No row is dropped, however little sense it makes.
  claim result.size == sheet.rows.size
  claim every i, row in sheet.rows { @reads(sheet, row, switch, batch, result[i]) }

  sheet.rows.map(row => @read_row(sheet, row, switch, batch))
}

// Makes every row unreadable, for a mapping that can't be relied on yet.
pub fn Mapping.hold(self, sheet: Sheet, switch: Str, batch: Str, problem: Str) -> List<Entry> {
  claim result.size == sheet.rows.size
  claim every i, row in sheet.rows {
    result[i] is :unreadable(_) and @reads(sheet, row, switch, batch, result[i])
  }

  sheet.rows.map(row => refuse(@skim(sheet, row, switch, batch), problem))
}

// Whether or not a row can be read, it keeps its call, its origin and its seconds. It's a fragment
// only if it has each mapped cell, in its place, and the last one only if its marker says so.
pub spec fn Mapping.reads(
  self,
  sheet: Sheet,
  row: Row,
  switch: Str,
  batch: Str,
  entry: Entry,
) -> Bool {
  (call, origin, seconds) = match entry {
    :record(record) => (record.fragment.call, record.origin, some(record.fragment.seconds))
    :unreadable(found) => (found.call, found.origin, found.seconds)
  }

  is_kept = call.switch == switch
    and call.reference == @cell(sheet, row, :reference)
    and origin.batch == batch
    and origin.line == row.line
    and seconds == read_seconds(@cell(sheet, row, :seconds))
  :record(Record { fragment, marker, .. }) = entry else return is_kept
  is_kept
    and not row.has_stray_quote
    and row.cells.size == sheet.columns.size
    and not sheet.under_other_header.has(row.line)
    and sheet.tied_widths.is_empty()
    and (every _, column in @columns { sheet.columns.has(column) })
    and @read_number(@cell(sheet, row, :number)) == fragment.number
    and fragment.is_last == @last_marks.has(@cell(sheet, row, :ending))
    and marker?.text == @columns.get(:ending).map(column => sheet.cell(row, column))
    and marker?.column == @columns.get(:ending)
    and times.read_instant(@start_text(sheet, row), @date_order) == fragment.start
    and fragment.caller == @cell(sheet, row, :caller)
    and fragment.called == @cell(sheet, row, :called)
}

pub fn Mapping.read_row(self, sheet: Sheet, row: Row, switch: Str, batch: Str) -> Entry {
  claim @reads(sheet, row, switch, batch, result)

  var found = @skim(sheet, row, switch, batch)

  // Cells may have slipped into the wrong columns, so no more of them are trusted.
  if @shape_problem(sheet, row) is some(problem) { return refuse(found, problem) }

  found.number = @read_number(@cell(sheet, row, :number))
  found.is_last = @last_marks.has(@cell(sheet, row, :ending))
  found.marker =
    @columns.get(:ending).map(column => Marker { text: sheet.cell(row, column), column })
  found.start = times.read_instant(@start_text(sheet, row), @date_order)
  found.caller = @cell(sheet, row, :caller)
  found.called = @cell(sheet, row, :called)
  complete(found)
}

// Takes just what's needed to hold a row, and to count it.
fn Mapping.skim(self, sheet: Sheet, row: Row, switch: Str, batch: Str) -> Unreadable {
  Unreadable {
    call: CallId { switch, reference: @cell(sheet, row, :reference) },
    origin: Origin { batch, line: row.line },
    problem: "",
    text: row.text,
    seconds: read_seconds(@cell(sheet, row, :seconds)),
  }
}

pub fn Mapping.start_text(self, sheet: Sheet, row: Row) -> Text {
  "{@cell(sheet, row, :start)} {@cell(sheet, row, :start_time)}".trim()
}

// A batch that lacks a column fails in every row, so that's said before a row's own width.
fn Mapping.shape_problem(self, sheet: Sheet, row: Row) -> Text? {
  match sheet.misfit(row) {
    some(:stray_quote) => "A quote is out of place"
    some(:under_other_header) => "The header has changed, so this needs a batch of its own"
    some(:tied_widths) => {
      widths = sheet.tied_widths.map(width => "{width}").join(" and ")
      "The batch has no header, and rows of {widths} cells are equally common"
    }
    _ if @lacking(sheet) is some(field) => "No column is mapped to “{field.label}”"
    some(:wrong_width) =>
      "The row has {row.cells.size.with_noun("cell", "cells")}, not {sheet.columns.size}"
    none => none
  }
}

fn Mapping.read_number(self, text: Str) -> Ordinal? {
  number = try u32.of(try text.parse_digits(10))
  Ordinal.of(if @counts_from_zero { Int(number) + 1 } else { Int(number) })
}

pub fn read_seconds(text: Str) -> Length? { Length.of(try times.read_length(text)) }

// Makes a record of a row, if all that a fragment needs was found in it.
fn complete(take found: Unreadable) -> Entry {
  if found.call.switch.is_empty() { return refuse(found, "The switch is blank") }
  if found.call.reference.is_empty() { return refuse(found, "The call reference is blank") }
  number = found.number else return refuse(found, "The fragment number can't be read")
  start = found.start else return refuse(found, "The start can't be read")
  seconds =
    found.seconds else return refuse(found, "The duration isn't whole seconds, up to 7 days")

  Unreadable { call, is_last, marker, caller, called, origin, .. } = take found
  fragment = Fragment { call, number, is_last, start, seconds, caller, called }
  :record(Record { fragment, origin, marker })
}

fn refuse(found: Unreadable, problem: Str) -> Entry { :unreadable(Unreadable { ..found, problem }) }
