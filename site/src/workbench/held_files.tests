// A held file that's added as a batch.
import ../benches { add_mapped, batch, cells_of, five_cells }
import ../formats/held_file
import ../inputs { ending, opening_and_b }
import ../rules/balance { Balance }
import ../workbench { Batch, Workbench }

test "a held file brings its switch's correction to another workbench" {
  var first = Workbench {}, second = Workbench {}
  add_mapped(edit first, batch("monday", opening_and_b))
  first.switches[0].correction = -20
  text = held_file.write(first.run().outcome, first.corrections())

  second.put_batch(Batch { name: "held", switch: none, text })
  expect second.run().balance == Balance { input: 100, held: 100 }
  add_mapped(edit second, batch("tuesday", ending))
  expect second.run().outcome.calls[0].lines().map(line => line.billable()) == [80, 100]
}

test "a held file doesn't undo a correction that was made since" {
  var bench = Workbench {}
  add_mapped(edit bench, batch("monday", opening_and_b))
  text = held_file.write(bench.run().outcome, bench.corrections())
  bench.switches[0].correction = 30
  bench.put_batch(Batch { name: "held", switch: none, text })
  expect bench.switches[0].correction == 30
  expect bench.run().balance == Balance { input: 207, billed: 7, held: 100, duplicate: 100 }
}

test "an old held file bills nothing again, however it spells the switch" {
  var bench = Workbench {}
  for rows in [opening_and_b, ending] {
    add_mapped(edit bench, batch("rows", rows))
    bench.close_run()
  }

  text = bench.closed_runs[0].held_file.replace("North", each("North", "NORTH"))
  bench.put_batch(Batch { name: "held", switch: none, text })
  expect bench.run().balance == Balance { input: 100, duplicate: 100 }
  expect bench.switches.size == 1
}

test "a switch that's known only from a held file with no correction isn't billed twice" {
  var first = Workbench {}, bench = Workbench {}
  add_mapped(edit first, batch("monday", "{opening_and_b}\n{ending}\nA,?,Y,noon,1"))
  rows = held_file.write(first.run().outcome, first.corrections()).lines()[..3].join("\n")
  bench.put_batch(Batch { name: "held", switch: none, text: rows.replace(",0,A row", ",,A row") })
  bench.close_run()
  expect bench.closed_runs[0].balance.billed == 130

  // This is how the page names the switch of a new batch.
  switch: Text = bench.name_for_typed("north") else "north"
  add_mapped(edit bench, batch("resent", "{opening_and_b}\n{ending}", from: switch))
  expect bench.run().balance == Balance { input: 137, billed: 7, duplicate: 130 }
}

test "a guess isn't billed by way of an open run's held file" {
  var first = Workbench {}, second = Workbench {}
  first.put_batch(batch("monday", opening_and_b))
  text = held_file.write(first.run().outcome, first.corrections())
  second.put_batch(Batch { name: "held", switch: none, text })
  expect second.run().balance == Balance { input: 107, held: 107 }
  expect cells_of(text, five_cells) == ["", "", "", "", ""]
}
