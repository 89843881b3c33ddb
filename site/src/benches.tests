// Steps that the tests of a workbench share. Those for a page are in pages.tests.
import ./workbench { Batch, Workbench }

pub fn batch(name: Str, rows: Str, from: Str = "North") -> Batch {
  Batch { name, switch: from, text: "ref,seq,last,start,secs\n{rows}" }
}

// Adds a batch, and saves its switch's mapping as it was guessed, or with the given `last_marks`.
pub fn add_mapped(edit bench: Workbench, added: Batch, last_marks: List<Text>? = none) {
  bench.put_batch(added)
  for edit switch in bench.switches {
    if added.switch != switch.name { continue }
    switch.is_confirmed = true
    if last_marks is some(marks) { switch.mapping.last_marks = marks }
  }
}

// The switch's last marker is Y, even if no row has one to guess it from.
pub fn add_rows(edit bench: Workbench, switch: Str, rows: [Text]) {
  add_mapped(edit bench, batch("rows", rows.join("\n"), from: switch), last_marks: ["Y"])
}
