// Steps that the tests of a workbench share. Those for a page are in pages.tests.
import csv
import ./formats/guess
import ./formats/mapping { Mapping }
import ./formats/reasons
import ./formats/sheet { Sheet }
import ./inputs { opening_and_b }
import ./rules/fragments
import ./workbench { Batch, Switch, Workbench }

pub fn batch(name: Str, rows: Str, from: Str = "North") -> Batch {
  Batch { name, switch: from, text: "ref,seq,last,start,secs\n{rows}" }
}

// Adds a batch, and saves its switch's mapping as it was guessed, or with the given `last_marks`.
pub fn add_mapped(edit bench: Workbench, added: Batch, last_marks: List<Text>? = none) {
  bench.put_batch(added)
  for edit switch in bench.switches {
    if added.switch != switch.name { continue }
    switch.is_confirmed = true
    if last_marks is some(marks) { switch.mapping.last_marks = marks }
  }
}

// The switch's last marker is Y, even if no row has one to guess it from.
pub fn add_rows(edit bench: Workbench, switch: Str, rows: [Text]) {
  add_mapped(edit bench, batch("rows", rows.join("\n"), from: switch), last_marks: ["Y"])
}

// North's mapping is saved, and it has sent nothing yet.
pub fn with_north(last_marks: List<Text>) -> Workbench {
  mapping = Mapping { ..guess.mapping_for(Sheet.parse(batch("", opening_and_b).text)), last_marks }
  Workbench { switches: [Switch { name: "North", mapping, is_confirmed: true }] }
}

// Each call's seconds, and why it's held if it is.
pub fn fates(bench: Workbench) -> List<Text> {
  bench.run().outcome.calls.map(call => {
    fate: Text = if call.fate is :held(flaw) { reasons.reason(flaw) } else { "Billed" }
    "{fragments.total_seconds(call.records)}: {fate}"
  })
}

// The band, seconds and rounding of each billable line.
pub fn billed_lines(bench: Workbench) -> List<Text> {
  lines = bench.run().outcome.calls.flat_map(call => call.lines())
  lines.map(line => "{line.band.name} {line.seconds()}+{line.added}")
}

// The cells of the last row in a held file.
pub fn cells_of(file: Str, columns: [Text]) -> List<Text> {
  sheet = Sheet.parse(file)
  columns.map(column => sheet.cell(sheet.rows[sheet.rows.size - 1], column))
}

// Types into the last row of the batch that was carried over.
pub fn fill_in(edit bench: Workbench, column: Str, value: Str) {
  var sheet = Sheet.parse(bench.batches[0].text), file = csv.Writer.for_programs(',')
  last = sheet.rows.size - 1
  sheet.rows[last].cells[sheet.columns.find(column) else panic("there's no such column")] = value
  file.write_row(sheet.columns)
  for row in sheet.rows { file.write_row(row.cells) }
  bench.batches[0].text = file.take_text()
}

// What has to be typed in the held file to mend a jumbled row.
pub const five_cells: List<Text> = ["reference", "fragment", "last", "switch_start", "seconds"]
