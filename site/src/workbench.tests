import csv
import ./formats/mapping { Field }
import ./formats/reasons
import ./rules/balance { Balance }
import ./benches { add_mapped, add_rows, batch }
import ./inputs { ending, monday, one_call_billed, opening_and_b, scrawl, tuesday }

// The cells of the last row in a held file.
fn cells_of(file: Str, columns: [Text]) -> List<Text> {
  sheet = Sheet.parse(file)
  columns.map(column => sheet.cell(sheet.rows[sheet.rows.size - 1], column))
}

// Types into the last row of the batch that was carried over.
fn fill_in(edit bench: Workbench, column: Str, value: Str) {
  var sheet = Sheet.parse(bench.batches[0].text), file = csv.Writer.for_programs(',')
  last = sheet.rows.size - 1
  sheet.rows[last].cells[sheet.columns.find(column) else panic("there's no such column")] = value
  file.write_row(sheet.columns)
  for row in sheet.rows { file.write_row(row.cells) }
  bench.batches[0].text = file.take_text()
}

// The band, seconds and rounding of each billable line.
fn billed_lines(bench: Workbench) -> List<Text> {
  lines = bench.run().outcome.calls.flat_map(call => call.lines())
  lines.map(line => "{line.band.name} {line.seconds()}+{line.added}")
}

test "batches get different names, and an edited one keeps its place" {
  var bench = Workbench {}
  for _ in 0..3 { bench.put_batch(batch("a", opening_and_b)) }
  bench.put_batch(batch("a", ending), replacing: batch("a", opening_and_b))
  expect bench.batches.map(each_batch => "{each_batch.name}") == ["a", "a (2)", "a (3)"]
  expect bench.batches[0] == batch("a", ending)
}

test "an edit of a batch that has changed meanwhile is added beside it" {
  var bench = Workbench {}
  bench.put_batch(batch("a", ending))
  bench.put_batch(batch("a", "mended"), replacing: batch("a", opening_and_b))
  expect bench.batches == [batch("a", ending), batch("a (2)", "mended")]
}

test "a held file brings its switch's correction to another workbench" {
  var first = Workbench {}, second = Workbench {}
  add_mapped(edit first, batch("monday", opening_and_b))
  first.switches[0].correction = -20
  text = held_file.write(first.run().outcome, first.corrections())

  second.put_batch(Batch { name: "held", switch: none, text })
  expect second.run().balance == Balance { input: 100, held: 100 }
  add_mapped(edit second, batch("tuesday", ending))
  expect second.run().outcome.calls[0].lines().map(line => line.billable()) == [80, 100]
}

test "a held file doesn't undo a correction that was made since" {
  var bench = Workbench {}
  add_mapped(edit bench, batch("monday", opening_and_b))
  text = held_file.write(bench.run().outcome, bench.corrections())
  bench.switches[0].correction = 30
  bench.put_batch(Batch { name: "held", switch: none, text })
  expect bench.switches[0].correction == 30
  expect bench.run().balance == Balance { input: 207, billed: 7, held: 100, duplicate: 100 }
}

test "a closed run hands on what's held, and knows what it billed" {
  var bench = Workbench {}
  add_mapped(edit bench, batch("monday", opening_and_b))
  bench.close_run()
  expect bench.run().balance == Balance { input: 100, held: 100 }
  add_mapped(edit bench, batch("tuesday", "{opening_and_b}\n{ending}"))
  expect bench.run().balance == Balance { input: 237, billed: 130, duplicate: 107 }
  bench.close_run()
  expect bench.batches.is_empty() and bench.run_number() == 3
}

test "an unreadable row is held from run to run" {
  var bench = Workbench {}
  add_mapped(edit bench, batch("monday", "A,1,Y,noon,40\nB,1,Y,2027-01-04 09:00:00,2,extra\n\"C,1"))
  for _ in 0..2 { bench.close_run() }
  expect bench.run().balance == Balance { input: 42, held: 42 }
  expect bench.run().outcome.unreadable[2].text == "\"C,1"
}

type Third = Int where 1 <= it <= 3
type Step = arrive(call: Third, number: Third) | close

// Call n has n fragments of 25 seconds each.
test "however fragments are resent and spread over runs, each whole call is billed once" (
  steps: List<Step>,
) {
  var bench = Workbench {}, seen = Set<(Int, Int)>()
  bench.put_switch(Switch {
    name: "North",
    mapping: guess.mapping_for(Sheet.parse(batch("", opening_and_b).text)),
  })

  for step in steps.first_items(30) {
    :arrive(call, number) = step else {
      bench.close_run()
      continue
    }

    if number > call { continue }
    start = times.stamp(1_799_085_540 + number * 25)
    add_mapped(
      edit bench,
      batch("rows", "{call},{number},{if number == call { "Y" } else { "N" }},{start},25"),
    )
    seen.add((call, number))
  }

  bench.close_run()
  billed = Sheet.parse(bench.closed_runs.map(run => "{run.billable_file}").join(""))
  for (call, rounded) in [(1, 60), (2, 60), (3, 120)] {
    rows = billed.rows.filter(row => billed.cell(row, "reference") == "{call}")
    total =
      rows.sum(row => billed.cell(row, "billable_seconds").to_int() else panic("it's a number"))
    is_whole = seen.keys().count(pair => pair.0 == call) == call
    expect total == if is_whole { rounded } else { 0 }
  }
}

test "an old held file bills nothing again, however it spells the switch" {
  var bench = Workbench {}
  for rows in [opening_and_b, ending] {
    add_mapped(edit bench, batch("rows", rows))
    bench.close_run()
  }

  text = bench.closed_runs[0].held_file.replace("North", each("North", "NORTH"))
  bench.put_batch(Batch { name: "held", switch: none, text })
  expect bench.run().balance == Balance { input: 100, duplicate: 100 }
  expect bench.switches.size == 1
}

test "a row with a stray quote holds its call, in this run and the next" {
  spoiled = each(
    `A,2,Y,"2027-01-04 10:00:09,9`,
    `"A,2,Y,2027-01-04 10:00:09,9`,
    `"A",2,Y,2027-01-04 10:00:09,9"`,
  )
  var bench = Workbench {}
  add_mapped(edit bench, batch("monday", "A,1,Y,2027-01-04 10:00:00,9\n{spoiled}"))
  for _ in 0..2 {
    run = bench.run()
    expect run.balance == Balance { input: 18, held: 18 }
    expect run.outcome.unreadable.map(row => "{row.call.reference}") == ["A"]
    bench.close_run()
  }
}

test "a held file's row that's spoiled in editing holds its call, and keeps its text" {
  var bench = Workbench {}
  add_mapped(edit bench, batch("monday", opening_and_b))
  bench.close_run()
  spoiled = each(`North,A,1,no,"2027-01-04 17:59:00`, "North,A,1,no,2027-01-04,17:59:00")
  bench.batches[0].text = bench.batches[0].text.replace("North,A,1,no,2027-01-04 17:59:00", spoiled)
  add_mapped(edit bench, batch("tuesday", "A,1,Y,2027-01-04 09:00:00,7"))
  bench.close_run()
  outcome = bench.run().outcome
  expect outcome.calls.map(call => call.fate) == [:held(:unreadable_row)]
  expect outcome.unreadable[0].text.starts_with(spoiled)
}

test "a row whose reference has slipped out of its column holds its call, and no other" {
  slipped = each("2,2027-01-04 10:00:09,A,9", "2,Y,2027-01-04,10:00:09,A,9", `2,Y,"noon,ish,A,9`)
  whole = ["A", "AB"].map(reference => "1,Y,2027-01-04 10:00:00,{reference},9").join("\n")
  header = "seq,last,start,ref,secs"
  var bench = Workbench {}
  add_mapped(edit bench, Batch {
    name: "north",
    switch: "North",
    text: "{header}\n{whole}\n{slipped}",
  })

  add_mapped(edit bench, Batch { name: "south", switch: "South", text: "{header}\n{whole}" })
  expect bench.run().outcome.calls.map(call => call.is_billed()) == [false, true, true, true]
  bench.close_run()
  expect bench.run().outcome.calls.map(call => call.fate) == [:held(:unreadable_row)]
}

test "a row whose cells are in place doesn't hold a call that's named like one of them" {
  var bench = Workbench {}
  spoiled = each("7,1,Y,noon,9", "7,?,Y,2027-01-04 10:00:00,9")
  add_mapped(edit bench, batch("monday", "9,1,Y,2027-01-04 10:00:00,5\n{spoiled}"))
  expect bench.run().balance == Balance { input: 14, billed: 5, held: 9 }
}

test "a switch that's known only from a held file with no correction isn't billed twice" {
  var first = Workbench {}, bench = Workbench {}
  add_mapped(edit first, batch("monday", "{opening_and_b}\n{ending}\nA,?,Y,noon,1"))
  rows = held_file.write(first.run().outcome, first.corrections()).lines()[..3].join("\n")
  bench.put_batch(Batch { name: "held", switch: none, text: rows.replace(",0,A row", ",,A row") })
  bench.close_run()
  expect bench.closed_runs[0].balance.billed == 130

  // This is how the page names the switch of a new batch.
  switch: Text = bench.name_for_typed("north") else "north"
  add_mapped(edit bench, batch("resent", "{opening_and_b}\n{ending}", from: switch))
  expect bench.run().balance == Balance { input: 137, billed: 7, duplicate: 130 }
}

test "a run isn't closed if its held file would lose a fragment" {
  // The page can't name a switch like this, which splits each of its held rows in two.
  var bench = Workbench {}
  add_mapped(edit bench, batch("monday", opening_and_b, from: "No\nrth"))
  expect bench.close_run() fails Obstacle.not_carried_over
  expect bench.run_number() == 1 and bench.run().balance.input == 107
}

test "whatever is pasted, all that's held is carried over" (
  rows: List<(List<u8>, List<u8>, Bool)>,
) {
  var bench = Workbench {}
  add_mapped(edit bench, batch("first", opening_and_b))
  for (reference, loose, is_quoted) in rows.first_items(8) {
    cell: Text = if is_quoted {
      "\"{scrawl(reference).replace("\"", "\"\"")}\""
    } else {
      scrawl(reference)
    }

    add_mapped(edit bench, batch("more", "{cell},2,N,2027-01-04 09:00:00,30\n{scrawl(loose)}"))
  }

  held = bench.run().balance.held
  for _ in 0..2 {
    bench.close_run()
    expect bench.run().balance == Balance { input: held, held }
  }
}

test "a first fragment isn't billed as a whole call because it's marked not_last" {
  text = "ref,seq,not_last,start,secs\nA,1,Y,2027-01-04 09:00:00,900"
  var bench = Workbench {}
  add_mapped(edit bench, Batch { name: "monday", switch: "North", text })
  expect bench.run().balance == Balance { input: 900, held: 900 }
}

test "a call isn't billed to nobody because its batch has renamed the caller's column" {
  var bench = Workbench {}
  for (reference, caller) in [("A", "a_number"), ("B", "A_Number")] {
    text = "ref,seq,last,start,secs,{caller}\n{reference},1,Y,2027-01-04 09:00:00,7,0100"
    add_mapped(edit bench, Batch { name: reference, switch: "North", text })
  }

  expect bench.run().outcome.calls.map(call => call.caller()) == ["0100"]
  expect bench.run().balance == Balance { input: 14, billed: 7, held: 7 }
  expect bench.obstacle() == Obstacle.unmapped("B")
}

test "a call isn't billed to the party that it called because a second header swaps the two" {
  text = """
    ref,seq,last,start,secs,caller,called
    A,1,Y,2027-01-04 09:00:00,7,0100,0200
    ref,seq,last,start,secs,called,caller
    B,1,Y,2027-01-04 09:00:00,9,0200,0100
    """
  var bench = Workbench {}
  add_mapped(edit bench, Batch { name: "two days", switch: "North", text })
  expect bench.run().outcome.calls.map(call => call.caller()) == ["0100"]
  expect bench.run().balance == Balance { input: 16, billed: 7, held: 9 }
}

test "a switch's own rows wait for its mapping, though a held file's don't" {
  var first = Workbench {}, bench = Workbench {}
  add_mapped(edit first, batch("monday", "{opening_and_b}\n{ending}\nA,?,Y,noon,1"))
  rows = held_file.write(first.run().outcome, first.corrections()).lines()[..3].join("\n")
  bench.put_batch(Batch { name: "held", switch: none, text: rows })
  expect bench.waiting_switches().is_empty()

  // Saving a switch that has no columns yet, to set its clock, doesn't vouch for a later guess.
  if each(true, false) { bench.switches[0].is_confirmed = true }
  for _ in 0..2 {
    bench.put_batch(batch("tuesday", "C,1,Y,2027-01-04 09:00:00,7"))
  }

  expect bench.waiting_switches() == ["North"] and bench.obstacle() == Obstacle.waiting
  expect bench.run().balance == Balance { input: 144, billed: 130, held: 14 }
  expect bench.close_run() fails Obstacle.waiting
}

test "a guess isn't billed by way of an open run's held file" {
  var first = Workbench {}, second = Workbench {}
  first.put_batch(batch("monday", opening_and_b))
  text = held_file.write(first.run().outcome, first.corrections())
  second.put_batch(Batch { name: "held", switch: none, text })
  expect second.run().balance == Balance { input: 107, held: 107 }
  expect cells_of(text, five_cells) == ["", "", "", "", ""]
}

// The page saved this before it told a guess from a saved mapping. South's has no last marker.
const older_work: Str = embed "older_work.json"

test "in older work, a finished mapping counts as saved and no other does" {
  bench = json.decode<Workbench>(older_work)
  expect bench.waiting_switches() == ["South"]
  expect bench.run().balance == Balance { input: 4958, billed: 930, held: 4028 }
}

const five_cells: List<Text> = ["reference", "fragment", "last", "switch_start", "seconds"]

test "a row with a cell too many isn't billed for its extension's number" {
  row = "A,1,Y,2027-01-04 10:00:00,4021,900"
  var bench = Workbench {}
  add_mapped(edit bench, batch("monday", row))
  for run in 0..2 {
    bench.close_run()
    closed = bench.closed_runs[run]
    expect closed.balance == Balance { input: 4021, held: 4021 }
    expect cells_of(closed.held_file, five_cells + ["unreadable_row"]) == ["", "", "", "", "", row]
  }

  for i, value in ["A", "1", "yes", "2027-01-04 10:00:00"] {
    fill_in(edit bench, five_cells[i], value)
  }

  expect bench.run().balance == Balance { input: 4021, held: 4021 }
  fill_in(edit bench, "seconds", "900")
  expect bench.run().balance == Balance { input: 900, billed: 900 }
  expect billed_lines(bench) == ["peak 900+0"]
}

// Each row has A and 4021 among its cells, and is counted for what's in the duration's column.
table Jumble  | rows: Str                            | seconds: Int {
  too_many    | "A,2,Y,2027-01-04 10:00:05,4021,900" | 4021
  too_few     | "4021,A,Y,2027-01-04 10:00:05"       | 0
  stray_quote | "A,2,Y,\"2027-01-04 10:00:05,4021"   | 4021
  new_header  | "ref,seq,last,secs,start\nA,2,Y,4021,2027-01-04 10:00:05" | 0
  shifted     | "A,Y,2027-01-04 10:00:05,900,4021"   | 4021
}

type Fifth = Int where 0 <= it < 5
type Mending = fill(Fifth) | empty(Fifth) | close

const typed_cells: List<Text> = ["T", "1", "yes", "2027-01-04 11:00:00", "900"]

test "however a jumbled row is mended, it's held as it was until all five cells are typed" (
  steps: List<Mending>,
  first: Fifth,
) {
  jumble = each(Jumble.all)
  named = "A,1,Y,2027-01-04 10:00:00,5\n4021,1,Y,2027-01-04 10:00:00,6"
  var bench = Workbench {}, typed: List<Text> = ["", "", "", "", ""]
  add_mapped(edit bench, batch("monday", "{named}\n{jumble.rows}"))
  the_rest = List.filled_by(5, i => Mending.fill((first + i) % 5))
  for step in [Mending.close] + steps.first_items(8) + the_rest {
    expect bench.run().balance == Balance { input: 11 + jumble.seconds, held: 11 + jumble.seconds }
    match step {
      :fill(i) | :empty(i) => {
        typed[i] = if step is :fill(_) { typed_cells[i] } else { "" }
        fill_in(edit bench, five_cells[i], typed[i])
      }
      :close => bench.close_run()
    }

    expect cells_of(bench.batches[0].text, five_cells) == typed
    if typed == typed_cells { break }
  }

  expect bench.run().balance == Balance { input: 911, billed: 911 }
  expect bench.run().outcome.calls.map(call => "{call.id.reference}") == ["A", "4021", "T"]
}

test "a jumbled row that's filled in wrongly stays as it was, and says why" {
  (column, value, problem) = each(
    ("last", "Y", "“last” has to be yes or no"),
    ("switch_start", "noon", "The start can't be read"),
    ("seconds", "", "The row is jumbled, so fill in: seconds"),
  )
  var bench = Workbench {}
  add_mapped(edit bench, batch("monday", Jumble.too_many.rows))
  bench.close_run()
  for i, cell in typed_cells { fill_in(edit bench, five_cells[i], cell) }
  fill_in(edit bench, column, value)
  bench.close_run()
  expect bench.run().balance == Balance { input: 4021, held: 4021 }
  expect bench.run().outcome.unreadable[0].problem == problem
}

test "a jumbled row holds a call whose reference has a comma in it, from run to run" {
  var bench = Workbench {}
  row = `"A,B",1,Y,2027-01-04 10:00:00,5`
  add_mapped(edit bench, batch("monday", "{row}\n{row},extra"))
  for _ in 0..3 { bench.close_run() }
  expect bench.run().balance == Balance { input: 10, held: 10 }
}

test "an older held file's jumbled row is read as before, and is blank in the next one" {
  var bench = json.decode<Workbench>(older_work)
  bench.batches.truncate(1)
  var mended = copy bench
  fill_in(edit mended, "fragment", "1")
  fill_in(edit mended, "switch_start", "2027-01-04 10:00:00")
  expect mended.input().records.map(record => Int(record.fragment.seconds)) == [30, 4021]

  bench.close_run()
  expect cells_of(bench.batches[0].text, five_cells) == ["", "", "", "", ""]
  expect bench.run().balance == Balance { input: 4051, held: 4051 }
}

fn with_north(last_marks: List<Text>) -> Workbench {
  mapping = Mapping { ..guess.mapping_for(Sheet.parse(batch("", opening_and_b).text)), last_marks }
  Workbench { switches: [Switch { name: "North", mapping, is_confirmed: true }] }
}

test "a marker that's added after a close releases its call, just once" {
  rows = "A,1,N,2027-01-04 10:00:00,900\nA,2,B,2027-01-04 10:15:00,30"
  var bench = with_north(["Y"])
  bench.put_batch(batch("monday", rows))
  bench.close_run()
  expect bench.closed_runs[0].balance == Balance { input: 930, held: 930 }

  bench.switches[0].mapping.last_marks.push("B")
  expect billed_lines(bench) == ["peak 930+30"]
  bench.put_batch(batch("again", rows))
  expect bench.run().balance == Balance { input: 1860, billed: 930, duplicate: 930 }

  file = Sheet.parse(bench.closed_runs[0].held_file)
  expect file.rows.map(row => file.cell(row, "marker")) == ["N", "B"]
}

test "a marker that's removed after a close no longer ends its call" {
  var bench = with_north(["Y", "B"])
  bench.put_batch(batch("monday", "C,2,B,2027-01-04 11:15:00,30"))
  bench.close_run()
  bench.switches[0].mapping.last_marks = ["Y"]
  bench.put_batch(batch("tuesday", "C,1,N,2027-01-04 11:00:00,900"))
  expect bench.run().balance == Balance { input: 930, held: 930 }
}

type Unjudged = no_marker | unsaved | other_column

fn carried_is_last(bench: Workbench) -> Bool { bench.input().records[0].fragment.is_last }

test "last decides only with no marker, no saved mapping or another marker column" {
  (marker, was_last) = (each("B", ""), each(true, false))
  var bench = with_north(if was_last { ["Y", marker] } else { ["Y"] })
  bench.put_batch(batch("monday", "C,2,{marker},2027-01-04 11:15:00,30"))
  for _ in 0..2 { bench.close_run() }
  bench.switches[0].mapping.last_marks = if was_last { ["Y"] } else { ["Y", marker] }
  expect carried_is_last(bench) != was_last

  match each(Unjudged.all) {
    :no_marker => fill_in(edit bench, "marker_column", "")
    :unsaved => bench.switches[0].is_confirmed = false
    :other_column => bench.switches[0].mapping.columns[:ending] = "partial"
  }

  for _ in 0..2 {
    expect carried_is_last(bench) == was_last
    bench.close_run()
  }
}

test "a call is ended by hand through its marker, or through last once that's not kept" {
  var bench = with_north(["Y"])
  bench.put_batch(batch("monday", "A,1,N,2027-01-04 10:00:00,90"))
  bench.close_run()
  fill_in(edit bench, "last", "yes")
  expect billed_lines(bench).is_empty()
  (column, value) = each(("marker", "Y"), ("marker_column", ""))
  fill_in(edit bench, column, value)
  expect billed_lines(bench) == ["peak 90+30"]
}

test "an unreadable row keeps its marker, and no other correction reaches it" {
  var bench = with_north(["Y"])
  bench.put_batch(batch("monday", "A,1,B,13/01/2027 10:00:00,90"))
  for _ in 0..2 { bench.close_run() }
  edit mapping = bench.switches[0].mapping
  mapping = Mapping { ..mapping, date_order: :day_first, counts_from_zero: true, last_marks: ["B"] }
  expect bench.run().balance == Balance { input: 90, held: 90 }
  fill_in(edit bench, "switch_start", "2027-01-13 10:00:00")
  expect billed_lines(bench) == ["peak 90+30"]
}

test "older work keeps its register and its files, also once it's saved again" {
  var bench = json.decode<Workbench>(one_call_billed)
  if each(false, true) { bench = json.decode<Workbench>(json.encode(bench)) }
  expect Sheet.parse(bench.closed_runs[0].billable_file).columns.size == 11
  bench.put_batch(batch("again", "A,1,Y,2027-01-04 10:00:00,90\nA,1,Y,2027-01-05 10:00:00,30"))
  expect bench.run().balance == Balance { input: 120, held: 30, duplicate: 90 }
  expect bench.switches[0].reuse_after is none
  bench.switches[0].reuse_after = 60
  expect bench.run().balance == Balance { input: 120, billed: 30, duplicate: 90 }
}

// North's mapping is saved, and it reuses a reference after some minutes.
fn reusing(minutes: Minutes?, rows: [Text]) -> Workbench {
  var bench = with_north(["Y"])
  bench.switches[0].reuse_after = minutes
  add_rows(edit bench, "North", rows)
  bench
}

// Each call's seconds, and why it's held if it is.
fn fates(bench: Workbench) -> List<Text> {
  bench.run().outcome.calls.map(call => {
    fate: Text = if call.fate is :held(flaw) { reasons.reason(flaw) } else { "Billed" }
    "{fragments.total_seconds(call.records)}: {fate}"
  })
}

fn file_lines(bench: Workbench) -> List<Text> {
  billable_file.write(bench.run().outcome).lines()[1..].map(line => "{line}")
}

test "calls that share a reference are held with never, and billed apart with a setting" {
  var bench = reusing(none, [monday, "A,1,Y,2027-01-05 19:00:00,30"])
  expect fates(bench) == ["120: Fragment 1 came in different versions"]
  bench.switches[0] = Switch { ..bench.switches[0], reuse_after: 60, correction: -60 }
  expect file_lines(bench) == [
    "North,A,,,1,peak,2027-01-04 09:59:00,2027-01-04 10:00:30,90,30,120,2027-01-04 09:59:00",
    "North,A,,,1,off_peak,2027-01-05 18:59:00,2027-01-05 18:59:30,30,30,60,2027-01-05 18:59:00",
  ]
}

test "a call begins the setting's length after the last one ended, and no sooner" {
  expect fates(reusing(60, [monday, "A,1,Y,2027-01-04 11:01:30,30"]))
    == ["90: Billed", "30: Billed"]
  var bench = reusing(60, [monday, "A,1,Y,2027-01-04 11:01:29,30"])
  expect bench.run().balance == Balance { input: 120, held: 120 }
  add_rows(edit bench, "North", ["A,1,Y,2027-01-04 12:01:59,10"])
  expect bench.run().balance == Balance { input: 130, billed: 10, held: 120 }
}

test "a long fragment keeps later ones in its call, in whatever order they come" {
  var rows: List<Text> = [
    "A,1,Y,2027-01-04 10:00:00,7200",
    "A,1,Y,2027-01-04 10:10:00,60",
    "A,1,Y,2027-01-04 12:30:00,30",
  ]
  rows.swap(0, each(0..3))
  rows.swap(1, each(1..3))
  expect fates(reusing(60, rows)) == ["7290: Fragment 1 came in different versions"]
}

test "a call with a long hole is two held calls, until the missing piece joins them" {
  var bench = reusing(60, [
    "A,1,N,2027-01-04 16:00:00,3600",
    "A,3,Y,2027-01-04 18:00:00,30",
    "A,1,Y,2027-01-05 10:00:00,45",
  ])
  expect fates(bench) == [
    "3600: Nothing has come after fragment 1, which isn't the last",
    "30: Fragments 1 to 2 are missing",
    "45: Billed",
  ]
  bench.close_run()
  add_rows(edit bench, "North", ["A,2,N,2027-01-04 17:00:00,3600"])
  expect file_lines(bench) == [
    "North,A,,,1,peak,2027-01-04 16:00:00,2027-01-04 18:00:00,7200,0,7200,2027-01-04 16:00:00",
    "North,A,,,2,off_peak,2027-01-04 18:00:00,2027-01-04 18:00:30,30,30,60,2027-01-04 16:00:00",
  ]
}

test "every billed call is remembered, and the present setting says what falls in with it" {
  var bench = reusing(60, [monday])
  bench.close_run()
  add_rows(edit bench, "North", [tuesday])
  bench.close_run()
  bench = json.decode<Workbench>(json.encode(bench))
  add_rows(edit bench, "North", [
    monday,
    tuesday,
    "A,1,Y,2027-01-05 10:20:00,20",
    "A,1,Y,2027-01-03 10:00:00,10",
  ])
  expect bench.run().balance == Balance { input: 150, billed: 10, held: 20, duplicate: 120 }
  expect fates(bench) == ["20: Run 2 billed this call with other fragments", "10: Billed"]
  bench.switches[0].reuse_after = 19
  expect bench.run().balance == Balance { input: 150, billed: 30, duplicate: 120 }
  bench.switches[0].reuse_after = none
  expect bench.run().balance == Balance { input: 150, held: 30, duplicate: 120 }
  expect fates(bench) == ["30: Run 1 billed this call with other fragments"]
}

test "a held call names the run that billed the earliest fragment, and not the earliest run" {
  var bench = reusing(60, [tuesday])
  bench.close_run()
  add_rows(edit bench, "North", [monday])
  bench.close_run()
  bench.switches[0].reuse_after = each(none, some(1440))
  add_rows(edit bench, "North", ["A,1,Y,2027-01-06 09:00:00,5"])
  expect fates(bench) == ["5: Run 2 billed this call with other fragments"]
}

test "a setting that's shorter than the slack splits no whole call" {
  var bench = reusing(1, ["A,1,N,2027-01-04 10:00:00,900", "A,2,Y,2027-01-04 10:17:00,30"])
  bench.tariff.tolerance = 120
  expect fates(bench) == ["930: Billed"]
  bench.tariff.tolerance = 119
  expect fates(bench)
    == ["900: Nothing has come after fragment 1, which isn't the last", "30: Fragment 1 is missing"]
}

test "a switch's setting reaches no other switch, and no held file" {
  var bench = reusing(60, [monday, tuesday]), other = Workbench {}
  add_mapped(edit bench, batch("south", "{monday}\n{tuesday}", from: "South"))
  expect bench.run().balance == Balance { input: 240, billed: 120, held: 120 }

  bench.close_run()
  bench.switches[1].reuse_after = 60
  expect bench.run().balance == Balance { input: 120, billed: 120 }
  other.put_batch(bench.batches[0])
  expect other.run().balance == Balance { input: 120, held: 120 }
}

// Says which of Monday's and Tuesday's calls are billed, beside a row that can't be read.
fn billed_beside(row: Str, minutes: Minutes?) -> List<Bool> {
  bench = reusing(minutes, [monday, tuesday, row])
  bench.run().outcome.calls.map(call => call.is_billed())
}

test billed_beside {
  "A,?,Y,2027-01-05 10:30:00,5", 60       => [true, false]
  "A,?,Y,2027-01-05 11:00:29,5", 60       => [true, false]
  "A,?,Y,2027-01-05 11:00:30,5", 60       => [true, true]
  "A,?,Y,2027-01-05 08:59:56,5", 60       => [true, false]
  "A,?,Y,2027-01-05 08:59:55,5", 60       => [true, true]
  "A,2,Y,2027-01-05 09:00:01,?", 60       => [true, false]
  "A,2,Y,2027-01-05 09:00:00,?", 60       => [true, true]
  "A,?,Y,2027-01-04 10:30:00,86400", 60   => [false, false]
  "B,?,Y,2027-01-05 10:00:00,5", 60       => [true, true]
  "A,2,Y,?,5", 60                         => [false, false]
  "2,A,Y,2027-01-05 10:30:00,5,extra", 60 => [false, false]
}

test "an unreadable row holds the same calls in the next run" {
  (row, billed) = each(("A,?,Y,2027-01-05 10:30:00,5", 90), ("A,2,Y,?,5", 0))
  var bench = reusing(60, [monday, tuesday, row])
  expect bench.run().balance == Balance { input: 125, billed, held: 125 - billed }
  bench.close_run()
  expect bench.run().balance == Balance { input: 125 - billed, held: 125 - billed }
  add_rows(edit bench, "North", ["A,1,Y,2027-01-06 10:00:00,7"])
  expect bench.run().balance.billed == if billed == 0 { 0 } else { 7 }
}

test "with never, an unreadable row holds its call however far away it starts" {
  expect fates(reusing(none, [monday, "A,?,Y,2999-01-05 10:30:00,5"]))
    == ["90: A row that names this call can't be read"]
}

test "30,000 rows that share 30 references are each billed once, and then known" {
  set_time_limit(5m)
  rows = List.filled_by(30_000, i => "R{i % 30},1,Y,{times.stamp(1_799_056_800 + i * 300)},90")
  var bench = reusing(60, rows)
  bench.close_run()
  expect bench.closed_runs[0].balance == Balance { input: 2_700_000, billed: 2_700_000 }
  add_rows(edit bench, "North", rows)
  expect bench.run().balance == Balance { input: 2_700_000, duplicate: 2_700_000 }
}

// North's columns 1 to 5 are mapped, and it has sent these lines with no header.
fn without_header(lines: [Text]) -> Workbench {
  fields: List<Field> = [:reference, :number, :ending, :start, :seconds]
  var bench = with_north(["Y"])
  for i, field in fields { bench.switches[0].mapping.columns[field] = "Column {i + 1}" }
  bench.put_batch(Batch { name: "bare", switch: "North", text: lines.join("\n") })
  bench
}

// The line of each unreadable row, and what's wrong with it.
fn problems(bench: Workbench) -> List<Text> {
  bench.run().outcome.unreadable.map(row => "{row.origin.line}: {row.problem}")
}

const long_a = "A,1,Y,2027-01-04 10:00:00,4021,900"
const good_b = "B,1,Y,2027-01-04 11:00:00,60"
const good_c = "C,1,Y,2027-01-04 12:00:00,30"

test "with no header, the row with a cell too many is held, wherever it comes" {
  var lines: List<Text> = if each(true, false) { [good_b, good_c] } else { [good_c, good_b] }
  at = each(0..3)
  lines.insert(at, long_a)
  bench = without_header(lines)
  expect bench.run().balance == Balance { input: 4111, billed: 90, held: 4021 }
  expect problems(bench) == ["{at + 1}: The row has 6 cells, not 5"]
  expect bench.run().outcome.unreadable[0].is_jumbled()
}

test "with no header and no commonest number of cells, nothing is billed, even after a close" {
  var bench = without_header(if each(true, false) { [long_a, good_b] } else { [good_b, long_a] })
  why = "The batch has no header, and rows of 5 and 6 cells are equally common"
  expect problems(bench) == ["1: {why}", "2: {why}"] and bench.obstacle() is none
  for _ in 0..2 {
    expect bench.run().balance == Balance { input: 4081, held: 4081 }
    bench.close_run()
  }
}

test "a first row with a date and no readable number isn't taken for a header" {
  spoiled = "A,?,Y,2027-01-04 10:00:00,90.5"
  var bench = without_header([spoiled, good_b, good_c])
  expect bench.run().balance == Balance { input: 90, billed: 90 }
  expect problems(bench) == ["1: The fragment number can't be read"]
  expect bench.obstacle() is none
  bench.close_run()
  expect cells_of(bench.closed_runs[0].held_file, ["reference", "seconds", "unreadable_row"])
    == ["A", "", spoiled]
}

// A's row and B's, with a line between them. B lasted for 900 s, if that line swaps two columns.
fn around(line: Str, more: Str = "") -> Workbench {
  var bench = with_north(["Y"])
  first = "ref,seq,last,start,secs,ring\nA,1,Y,2027-01-04 10:00:00,90,4"
  text = "{first}\n{line}\nB,1,Y,2027-01-04 11:00:00,5,900\n{more}"
  bench.put_batch(Batch { name: "two files", switch: "North", text })
  bench
}

test "rows under a second header are held, whatever its names, until the first comes again" {
  header = each(
    "REF,SEQ,LAST,START,RING,SECS",
    "CallRef,SeqNo,Last,Start,Ring,Secs",
    "id,part,final,began,alerting,talk",
  )
  why = "The header has changed, so this needs a batch of its own"
  expect around(header).run().balance == Balance { input: 95, billed: 90, held: 5 }
  bench = around(header, more: "ref,seq,last,start,secs,ring\nC,1,Y,2027-01-04 12:00:00,30,2")
  expect fates(bench) == ["90: Billed", "30: Billed"]
  expect problems(bench) == ["3: {why}", "4: {why}"]
}

test "a header that's repeated in capitals is passed over, and a remark holds only itself" {
  (line, held) = each(("REF,SEQ,LAST,START,SECS,RING", 0), ("end of first file", 1), (",,,,,", 1))
  bench = around(line)
  expect bench.run().balance == Balance { input: 95, billed: 95 }
  expect bench.run().outcome.unreadable.map(row => row.origin.line) == List.filled(held, 3)
}

test "a jumbled row holds a call with a semicolon or a bar in its reference, until it's deleted" {
  reference = each("a1-b7", "a1;b7", "a1|b7")
  text = """
    name,ref,seq,last,start,secs
    Lee,{reference},1,Y,2027-01-04 10:00:00,90
    Lee, J,{reference},1,Y,2027-01-04 10:00:00,30
    """
  var bench = with_north(["Y"])
  bench.put_batch(Batch { name: "monday", switch: "North", text })
  for _ in 0..2 {
    expect bench.run().balance == Balance { input: 90, held: 90 }
    bench.close_run()
  }

  bench.batches[0].text = bench.batches[0].text.lines()[..2].join("\n")
  expect bench.run().balance == Balance { input: 90, billed: 90 }
}

fn csv_line(cells: [Text], separator: csv.Separator) -> Text {
  var line = csv.Writer.for_programs(separator, line_ending: :lf)
  line.write_row(cells)
  line.take_text().trim_end()
}

type Slip = extra_cell | lost_cell | stray_quote | lost_quotes | in_held_file

// The reference has odd characters before, between and after its letters. The other two calls' have
// a letter more, and so aren't named.
test "a jumbled row holds the call that it names and no other, whatever is in its reference" (
  picks: (List<u8>, List<u8>, List<u8>),
  slip: Slip,
) {
  odd = "{scrawl(picks.0)}R{scrawl(picks.1)}S{scrawl(picks.2)}"
  reference: Text = sheet.plain_text(odd).replace("\n", "").trim()
  separator: csv.Separator = each(',', ';', '\t', '|')
  rest: List<Text> = ["1", "Y", "2027-01-04 10:00:00", "90"]
  header = csv_line(["name", "ref", "seq", "last", "start", "secs"], separator)
  calls = [reference, "x{reference}", "{reference}x"].map(own => {
    csv_line(["Lee", own].list() + rest, separator)
  })

  var bench = with_north(["Y"])
  bench.put_batch(Batch { name: "calls", switch: "North", text: "{header}\n{calls.join("\n")}" })
  shifted = csv_line(["Lee", "J", reference].list() + rest, separator)
  row: Text = match slip {
    :extra_cell | :in_held_file => shifted
    :lost_cell => csv_line([reference].list() + rest, separator)
    :stray_quote => "\"{shifted}"
    :lost_quotes => (["Lee", "J", reference].list() + rest).join("{Char(separator)}")
  }

  bench.put_batch(Batch { name: "jumbled", switch: "North", text: "{header}\n{row}" })
  for run in 0..3 {
    outcome = bench.run().outcome
    expect outcome.calls.filter(call => not call.is_billed()).map(call => call.id.reference)
      == [reference]
    expect outcome.calls.size == if run == 0 { 3 } else { 1 }
    bench.close_run()
    if run == 0 and slip is :in_held_file { spoil_held_row(edit bench) }
  }
}

// Puts a copy of the carried fragment, with a cell too many, in the jumbled row's place.
fn spoil_held_row(edit bench: Workbench) {
  lines = bench.batches[0].text.lines()
  bench.batches[0].text = "{lines[0]}\n{lines[1]}\nNorth,{lines[1]}"
}
