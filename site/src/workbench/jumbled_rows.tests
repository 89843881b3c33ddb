// Which calls a jumbled row holds, and how it's mended.
import csv
import ../benches { add_mapped, batch, billed_lines, cells_of, fill_in, five_cells, with_north }
import ../formats/sheet
import ../inputs { opening_and_b, scrawl }
import ../rules/balance { Balance }
import ../workbench { Batch, Workbench }

fn csv_line(cells: [Text], separator: csv.Separator) -> Text {
  var line = csv.Writer.for_programs(separator, line_ending: :lf)
  line.write_row(cells)
  line.take_text().trim_end()
}

// Puts a copy of the carried fragment, with a cell too many, in the jumbled row's place.
fn spoil_held_row(edit bench: Workbench) {
  lines = bench.batches[0].text.lines()
  bench.batches[0].text = "{lines[0]}\n{lines[1]}\nNorth,{lines[1]}"
}

const typed_cells: List<Text> = ["T", "1", "yes", "2027-01-04 11:00:00", "900"]

test "a row with a stray quote holds its call, in this run and the next" {
  spoiled = each(
    `A,2,Y,"2027-01-04 10:00:09,9`,
    `"A,2,Y,2027-01-04 10:00:09,9`,
    `"A",2,Y,2027-01-04 10:00:09,9"`,
  )
  var bench = Workbench {}
  add_mapped(edit bench, batch("monday", "A,1,Y,2027-01-04 10:00:00,9\n{spoiled}"))
  for _ in 0..2 {
    run = bench.run()
    expect run.balance == Balance { input: 18, held: 18 }
    expect run.outcome.unreadable.map(row => "{row.call.reference}") == ["A"]
    bench.close_run()
  }
}

test "a held file's row that's spoiled in editing holds its call, and keeps its text" {
  var bench = Workbench {}
  add_mapped(edit bench, batch("monday", opening_and_b))
  bench.close_run()
  spoiled = each(`North,A,1,no,"2027-01-04 17:59:00`, "North,A,1,no,2027-01-04,17:59:00")
  bench.batches[0].text = bench.batches[0].text.replace("North,A,1,no,2027-01-04 17:59:00", spoiled)
  add_mapped(edit bench, batch("tuesday", "A,1,Y,2027-01-04 09:00:00,7"))
  bench.close_run()
  outcome = bench.run().outcome
  expect outcome.calls.map(call => call.fate) == [:held(:unreadable_row)]
  expect outcome.unreadable[0].text.starts_with(spoiled)
}

test "a row whose reference has slipped out of its column holds its call, and no other" {
  slipped = each("2,2027-01-04 10:00:09,A,9", "2,Y,2027-01-04,10:00:09,A,9", `2,Y,"noon,ish,A,9`)
  whole = ["A", "AB"].map(reference => "1,Y,2027-01-04 10:00:00,{reference},9").join("\n")
  header = "seq,last,start,ref,secs"
  var bench = Workbench {}
  add_mapped(edit bench, Batch {
    name: "north",
    switch: "North",
    text: "{header}\n{whole}\n{slipped}",
  })

  add_mapped(edit bench, Batch { name: "south", switch: "South", text: "{header}\n{whole}" })
  expect bench.run().outcome.calls.map(call => call.is_billed()) == [false, true, true, true]
  bench.close_run()
  expect bench.run().outcome.calls.map(call => call.fate) == [:held(:unreadable_row)]
}

test "a row whose cells are in place doesn't hold a call that's named like one of them" {
  var bench = Workbench {}
  spoiled = each("7,1,Y,noon,9", "7,?,Y,2027-01-04 10:00:00,9")
  add_mapped(edit bench, batch("monday", "9,1,Y,2027-01-04 10:00:00,5\n{spoiled}"))
  expect bench.run().balance == Balance { input: 14, billed: 5, held: 9 }
}

test "a jumbled row holds a call whose reference has a comma in it, from run to run" {
  var bench = Workbench {}
  row = `"A,B",1,Y,2027-01-04 10:00:00,5`
  add_mapped(edit bench, batch("monday", "{row}\n{row},extra"))
  for _ in 0..3 { bench.close_run() }
  expect bench.run().balance == Balance { input: 10, held: 10 }
}

test "a jumbled row holds a call with a semicolon or a bar in its reference, until it's deleted" {
  reference = each("a1-b7", "a1;b7", "a1|b7")
  text = """
    name,ref,seq,last,start,secs
    Lee,{reference},1,Y,2027-01-04 10:00:00,90
    Lee, J,{reference},1,Y,2027-01-04 10:00:00,30
    """
  var bench = with_north(["Y"])
  bench.put_batch(Batch { name: "monday", switch: "North", text })
  for _ in 0..2 {
    expect bench.run().balance == Balance { input: 90, held: 90 }
    bench.close_run()
  }

  bench.batches[0].text = bench.batches[0].text.lines()[..2].join("\n")
  expect bench.run().balance == Balance { input: 90, billed: 90 }
}

type Slip = extra_cell | lost_cell | stray_quote | lost_quotes | in_held_file

// The reference has odd characters before, between and after its letters. The other two calls' have
// a letter more, and so aren't named.
test "a jumbled row holds the call that it names and no other, whatever is in its reference" (
  picks: (List<u8>, List<u8>, List<u8>),
  slip: Slip,
) {
  odd = "{scrawl(picks.0)}R{scrawl(picks.1)}S{scrawl(picks.2)}"
  reference: Text = sheet.plain_text(odd).replace("\n", "").trim()
  separator: csv.Separator = each(',', ';', '\t', '|')
  rest: List<Text> = ["1", "Y", "2027-01-04 10:00:00", "90"]
  header = csv_line(["name", "ref", "seq", "last", "start", "secs"], separator)
  calls = [reference, "x{reference}", "{reference}x"].map(own => {
    csv_line(["Lee", own].list() + rest, separator)
  })

  var bench = with_north(["Y"])
  bench.put_batch(Batch { name: "calls", switch: "North", text: "{header}\n{calls.join("\n")}" })
  shifted = csv_line(["Lee", "J", reference].list() + rest, separator)
  row: Text = match slip {
    :extra_cell | :in_held_file => shifted
    :lost_cell => csv_line([reference].list() + rest, separator)
    :stray_quote => "\"{shifted}"
    :lost_quotes => (["Lee", "J", reference].list() + rest).join("{Char(separator)}")
  }

  bench.put_batch(Batch { name: "jumbled", switch: "North", text: "{header}\n{row}" })
  for run in 0..3 {
    outcome = bench.run().outcome
    expect outcome.calls.filter(call => not call.is_billed()).map(call => call.id.reference)
      == [reference]
    expect outcome.calls.size == if run == 0 { 3 } else { 1 }
    bench.close_run()
    if run == 0 and slip is :in_held_file { spoil_held_row(edit bench) }
  }
}

test "a row with a cell too many isn't billed for its extension's number" {
  row = "A,1,Y,2027-01-04 10:00:00,4021,900"
  var bench = Workbench {}
  add_mapped(edit bench, batch("monday", row))
  for run in 0..2 {
    bench.close_run()
    closed = bench.closed_runs[run]
    expect closed.balance == Balance { input: 4021, held: 4021 }
    expect cells_of(closed.held_file, five_cells + ["unreadable_row"]) == ["", "", "", "", "", row]
  }

  for i, value in ["A", "1", "yes", "2027-01-04 10:00:00"] {
    fill_in(edit bench, five_cells[i], value)
  }

  expect bench.run().balance == Balance { input: 4021, held: 4021 }
  fill_in(edit bench, "seconds", "900")
  expect bench.run().balance == Balance { input: 900, billed: 900 }
  expect billed_lines(bench) == ["peak 900+0"]
}

// Each row has A and 4021 among its cells, and is counted for what's in the duration's column.
table Jumble  | rows: Str                            | seconds: Int {
  too_many    | "A,2,Y,2027-01-04 10:00:05,4021,900" | 4021
  too_few     | "4021,A,Y,2027-01-04 10:00:05"       | 0
  stray_quote | "A,2,Y,\"2027-01-04 10:00:05,4021"   | 4021
  new_header  | "ref,seq,last,secs,start\nA,2,Y,4021,2027-01-04 10:00:05" | 0
  shifted     | "A,Y,2027-01-04 10:00:05,900,4021"   | 4021
}

type Fifth = Int where 0 <= it < 5
type Mending = fill(Fifth) | empty(Fifth) | close

test "however a jumbled row is mended, it's held as it was until all five cells are typed" (
  steps: List<Mending>,
  first: Fifth,
) {
  jumble = each(Jumble.all)
  named = "A,1,Y,2027-01-04 10:00:00,5\n4021,1,Y,2027-01-04 10:00:00,6"
  var bench = Workbench {}, typed: List<Text> = ["", "", "", "", ""]
  add_mapped(edit bench, batch("monday", "{named}\n{jumble.rows}"))
  the_rest = List.filled_by(5, i => Mending.fill((first + i) % 5))
  for step in [Mending.close] + steps.first_items(8) + the_rest {
    expect bench.run().balance == Balance { input: 11 + jumble.seconds, held: 11 + jumble.seconds }
    match step {
      :fill(i) | :empty(i) => {
        typed[i] = if step is :fill(_) { typed_cells[i] } else { "" }
        fill_in(edit bench, five_cells[i], typed[i])
      }
      :close => bench.close_run()
    }

    expect cells_of(bench.batches[0].text, five_cells) == typed
    if typed == typed_cells { break }
  }

  expect bench.run().balance == Balance { input: 911, billed: 911 }
  expect bench.run().outcome.calls.map(call => "{call.id.reference}") == ["A", "4021", "T"]
}

test "a jumbled row that's filled in wrongly stays as it was, and says why" {
  (column, value, problem) = each(
    ("last", "Y", "“last” has to be yes or no"),
    ("switch_start", "noon", "The start can't be read"),
    ("seconds", "", "The row is jumbled, so fill in: seconds"),
  )
  var bench = Workbench {}
  add_mapped(edit bench, batch("monday", Jumble.too_many.rows))
  bench.close_run()
  for i, cell in typed_cells { fill_in(edit bench, five_cells[i], cell) }
  fill_in(edit bench, column, value)
  bench.close_run()
  expect bench.run().balance == Balance { input: 4021, held: 4021 }
  expect bench.run().outcome.unreadable[0].problem == problem
}
