import ./rules/balance { Balance, Run }

fn batch(name: Str, rows: Str) -> Batch {
  Batch { name, switch: "North", text: "ref,seq,last,start,secs\n{rows}" }
}

fn run_of(bench: Workbench) -> Run { Run.of(bench.input(), bench.tariff) }

const opening = "A,1,N,2027-01-04 17:59:00,100\nB,1,Y,2027-01-04 09:00:00,7"
const ending = "A,2,Y,2027-01-04 18:00:40,30"

test "batches get different names, and an edited one keeps its place" {
  var bench = Workbench {}
  for _ in 0..3 { bench.put_batch(batch("a", opening)) }
  bench.put_batch(batch("a", ending), replacing: "a")
  expect bench.batches.map(each_batch => "{each_batch.name}") == ["a", "a (2)", "a (3)"]
  expect bench.batches[0] == batch("a", ending)
}

test "a held file brings its switch's correction to another workbench" {
  var first = Workbench {}, second = Workbench {}
  first.put_batch(batch("monday", opening))
  first.switches[0].correction = -20
  text = exports.held_file(run_of(first).outcome, first.corrections())

  second.put_batch(Batch { name: "held", switch: none, text })
  expect run_of(second).balance == Balance { input: 100, held: 100 }
  second.put_batch(batch("tuesday", ending))
  expect run_of(second).outcome.calls[0].lines().map(line => line.billable()) == [80, 100]
}

test "a held file doesn't undo a correction that was made since" {
  var bench = Workbench {}
  bench.put_batch(batch("monday", opening))
  text = exports.held_file(run_of(bench).outcome, bench.corrections())
  bench.switches[0].correction = 30
  bench.put_batch(Batch { name: "held", switch: none, text })
  expect bench.switches[0].correction == 30
  expect run_of(bench).balance == Balance { input: 207, billed: 7, held: 100, duplicate: 100 }
}
