import ../benches { batch, cells_of, fill_in, five_cells }
import ../inputs { one_call_billed }

// The page saved this before it told a guess from a saved mapping. South's has no last marker.
const older_work: Str = embed "older_work.json"

test "in older work, a finished mapping counts as saved and no other does" {
  bench = json.decode<Workbench>(older_work)
  expect bench.waiting_switches() == ["South"]
  expect bench.run().balance == Balance { input: 4958, billed: 930, held: 4028 }
}

test "an older held file's jumbled row is read as before, and is blank in the next one" {
  var bench = json.decode<Workbench>(older_work)
  bench.batches.truncate(1)
  var mended = copy bench
  fill_in(edit mended, "fragment", "1")
  fill_in(edit mended, "switch_start", "2027-01-04 10:00:00")
  expect mended.input().records.map(record => Int(record.fragment.seconds)) == [30, 4021]

  bench.close_run()
  expect cells_of(bench.batches[0].text, five_cells) == ["", "", "", "", ""]
  expect bench.run().balance == Balance { input: 4051, held: 4051 }
}

test "older work keeps its register and its files, also once it's saved again" {
  var bench = json.decode<Workbench>(one_call_billed)
  if each(false, true) { bench = json.decode<Workbench>(json.encode(bench)) }
  expect Sheet.parse(bench.closed_runs[0].billable_file).columns.size == 11
  bench.put_batch(batch("again", "A,1,Y,2027-01-04 10:00:00,90\nA,1,Y,2027-01-05 10:00:00,30"))
  expect bench.run().balance == Balance { input: 120, held: 30, duplicate: 90 }
  expect bench.switches[0].reuse_after is none
  bench.switches[0].reuse_after = 60
  expect bench.run().balance == Balance { input: 120, billed: 30, duplicate: 90 }
}
