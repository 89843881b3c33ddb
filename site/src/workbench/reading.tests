import ../benches { add_mapped, batch }
import ../inputs { ending, opening_and_b }

test "a first fragment isn't billed as a whole call because it's marked not_last" {
  text = "ref,seq,not_last,start,secs\nA,1,Y,2027-01-04 09:00:00,900"
  var bench = Workbench {}
  add_mapped(edit bench, Batch { name: "monday", switch: "North", text })
  expect bench.run().balance == Balance { input: 900, held: 900 }
}

test "a call isn't billed to nobody because its batch has renamed the caller's column" {
  var bench = Workbench {}
  for (reference, caller) in [("A", "a_number"), ("B", "A_Number")] {
    text = "ref,seq,last,start,secs,{caller}\n{reference},1,Y,2027-01-04 09:00:00,7,0100"
    add_mapped(edit bench, Batch { name: reference, switch: "North", text })
  }

  expect bench.run().outcome.calls.map(call => call.caller()) == ["0100"]
  expect bench.run().balance == Balance { input: 14, billed: 7, held: 7 }
  expect bench.obstacle() == Obstacle.unmapped("B")
}

test "a switch's own rows wait for its mapping, though a held file's don't" {
  var first = Workbench {}, bench = Workbench {}
  add_mapped(edit first, batch("monday", "{opening_and_b}\n{ending}\nA,?,Y,noon,1"))
  rows = held_file.write(first.run().outcome, first.corrections()).lines()[..3].join("\n")
  bench.put_batch(Batch { name: "held", switch: none, text: rows })
  expect bench.waiting_switches().is_empty()

  // Saving a switch that has no columns yet, to set its clock, doesn't vouch for a later guess.
  if each(true, false) { bench.switches[0].is_confirmed = true }
  for _ in 0..2 {
    bench.put_batch(batch("tuesday", "C,1,Y,2027-01-04 09:00:00,7"))
  }

  expect bench.waiting_switches() == ["North"] and bench.obstacle() == Obstacle.waiting
  expect bench.run().balance == Balance { input: 144, billed: 130, held: 14 }
  expect bench.close_run() fails Obstacle.waiting
}
