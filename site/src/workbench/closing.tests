import ../benches { add_mapped, batch }
import ../inputs { ending, opening_and_b, scrawl }

test "a closed run hands on what's held, and knows what it billed" {
  var bench = Workbench {}
  add_mapped(edit bench, batch("monday", opening_and_b))
  bench.close_run()
  expect bench.run().balance == Balance { input: 100, held: 100 }
  add_mapped(edit bench, batch("tuesday", "{opening_and_b}\n{ending}"))
  expect bench.run().balance == Balance { input: 237, billed: 130, duplicate: 107 }
  bench.close_run()
  expect bench.batches.is_empty() and bench.run_number() == 3
}

test "an unreadable row is held from run to run" {
  var bench = Workbench {}
  add_mapped(edit bench, batch("monday", "A,1,Y,noon,40\nB,1,Y,2027-01-04 09:00:00,2,extra\n\"C,1"))
  for _ in 0..2 { bench.close_run() }
  expect bench.run().balance == Balance { input: 42, held: 42 }
  expect bench.run().outcome.unreadable[2].text == "\"C,1"
}

test "a run isn't closed if its held file would lose a fragment" {
  // The page can't name a switch like this, which splits each of its held rows in two.
  var bench = Workbench {}
  add_mapped(edit bench, batch("monday", opening_and_b, from: "No\nrth"))
  expect bench.close_run() fails Obstacle.not_carried_over
  expect bench.run_number() == 1 and bench.run().balance.input == 107
}

test "whatever is pasted, all that's held is carried over" (
  rows: List<(List<u8>, List<u8>, Bool)>,
) {
  var bench = Workbench {}
  add_mapped(edit bench, batch("first", opening_and_b))
  for (reference, loose, is_quoted) in rows.first_items(8) {
    cell: Text = if is_quoted {
      "\"{scrawl(reference).replace("\"", "\"\"")}\""
    } else {
      scrawl(reference)
    }

    add_mapped(edit bench, batch("more", "{cell},2,N,2027-01-04 09:00:00,30\n{scrawl(loose)}"))
  }

  held = bench.run().balance.held
  for _ in 0..2 {
    bench.close_run()
    expect bench.run().balance == Balance { input: held, held }
  }
}

type Third = Int where 1 <= it <= 3
type Step = arrive(call: Third, number: Third) | close

// Call n has n fragments of 25 seconds each.
test "however fragments are resent and spread over runs, each whole call is billed once" (
  steps: List<Step>,
) {
  var bench = Workbench {}, seen = Set<(Int, Int)>()
  bench.put_switch(Switch {
    name: "North",
    mapping: guess.mapping_for(Sheet.parse(batch("", opening_and_b).text)),
  })

  for step in steps.first_items(30) {
    :arrive(call, number) = step else {
      bench.close_run()
      continue
    }

    if number > call { continue }
    start = times.stamp(1_799_085_540 + number * 25)
    add_mapped(
      edit bench,
      batch("rows", "{call},{number},{if number == call { "Y" } else { "N" }},{start},25"),
    )
    seen.add((call, number))
  }

  bench.close_run()
  billed = Sheet.parse(bench.closed_runs.map(run => "{run.billable_file}").join(""))
  for (call, rounded) in [(1, 60), (2, 60), (3, 120)] {
    rows = billed.rows.filter(row => billed.cell(row, "reference") == "{call}")
    total =
      rows.sum(row => billed.cell(row, "billable_seconds").to_int() else panic("it's a number"))
    is_whole = seen.keys().count(pair => pair.0 == call) == call
    expect total == if is_whole { rounded } else { 0 }
  }
}
