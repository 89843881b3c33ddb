// Calls that share a switch and a reference.
import json
import ../benches { add_mapped, add_rows, batch, fates, with_north }
import ../formats/billable_file
import ../formats/times
import ../inputs { monday, tuesday }
import ../rules/balance { Balance }
import ../rules/timeline { Minutes }
import ../workbench { Switch, Workbench }

// North's mapping is saved, and it reuses a reference after some minutes.
fn reusing(minutes: Minutes?, rows: [Text]) -> Workbench {
  var bench = with_north(["Y"])
  bench.switches[0].reuse_after = minutes
  add_rows(edit bench, "North", rows)
  bench
}

fn file_lines(bench: Workbench) -> List<Text> {
  billable_file.write(bench.run().outcome).lines()[1..].map(line => "{line}")
}

test "calls that share a reference are held with never, and billed apart with a setting" {
  var bench = reusing(none, [monday, "A,1,Y,2027-01-05 19:00:00,30"])
  expect fates(bench) == ["120: Fragment 1 came in different versions"]
  bench.switches[0] = Switch { ..bench.switches[0], reuse_after: 60, correction: -60 }
  expect file_lines(bench) == [
    "North,A,,,1,peak,2027-01-04 09:59:00,2027-01-04 10:00:30,90,30,120,2027-01-04 09:59:00",
    "North,A,,,1,off_peak,2027-01-05 18:59:00,2027-01-05 18:59:30,30,30,60,2027-01-05 18:59:00",
  ]
}

test "a call begins the setting's length after the last one ended, and no sooner" {
  expect fates(reusing(60, [monday, "A,1,Y,2027-01-04 11:01:30,30"]))
    == ["90: Billed", "30: Billed"]
  var bench = reusing(60, [monday, "A,1,Y,2027-01-04 11:01:29,30"])
  expect bench.run().balance == Balance { input: 120, held: 120 }
  add_rows(edit bench, "North", ["A,1,Y,2027-01-04 12:01:59,10"])
  expect bench.run().balance == Balance { input: 130, billed: 10, held: 120 }
}

test "a long fragment keeps later ones in its call, in whatever order they come" {
  var rows: List<Text> = [
    "A,1,Y,2027-01-04 10:00:00,7200",
    "A,1,Y,2027-01-04 10:10:00,60",
    "A,1,Y,2027-01-04 12:30:00,30",
  ]
  rows.swap(0, each(0..3))
  rows.swap(1, each(1..3))
  expect fates(reusing(60, rows)) == ["7290: Fragment 1 came in different versions"]
}

test "a call with a long hole is two held calls, until the missing piece joins them" {
  var bench = reusing(60, [
    "A,1,N,2027-01-04 16:00:00,3600",
    "A,3,Y,2027-01-04 18:00:00,30",
    "A,1,Y,2027-01-05 10:00:00,45",
  ])
  expect fates(bench) == [
    "3600: Nothing has come after fragment 1, which isn't the last",
    "30: Fragments 1 to 2 are missing",
    "45: Billed",
  ]
  bench.close_run()
  add_rows(edit bench, "North", ["A,2,N,2027-01-04 17:00:00,3600"])
  expect file_lines(bench) == [
    "North,A,,,1,peak,2027-01-04 16:00:00,2027-01-04 18:00:00,7200,0,7200,2027-01-04 16:00:00",
    "North,A,,,2,off_peak,2027-01-04 18:00:00,2027-01-04 18:00:30,30,30,60,2027-01-04 16:00:00",
  ]
}

test "every billed call is remembered, and the present setting says what falls in with it" {
  var bench = reusing(60, [monday])
  bench.close_run()
  add_rows(edit bench, "North", [tuesday])
  bench.close_run()
  bench = json.decode<Workbench>(json.encode(bench))
  add_rows(edit bench, "North", [
    monday,
    tuesday,
    "A,1,Y,2027-01-05 10:20:00,20",
    "A,1,Y,2027-01-03 10:00:00,10",
  ])
  expect bench.run().balance == Balance { input: 150, billed: 10, held: 20, duplicate: 120 }
  expect fates(bench) == ["20: Run 2 billed this call with other fragments", "10: Billed"]
  bench.switches[0].reuse_after = 19
  expect bench.run().balance == Balance { input: 150, billed: 30, duplicate: 120 }
  bench.switches[0].reuse_after = none
  expect bench.run().balance == Balance { input: 150, held: 30, duplicate: 120 }
  expect fates(bench) == ["30: Run 1 billed this call with other fragments"]
}

test "a held call names the run that billed the earliest fragment, and not the earliest run" {
  var bench = reusing(60, [tuesday])
  bench.close_run()
  add_rows(edit bench, "North", [monday])
  bench.close_run()
  bench.switches[0].reuse_after = each(none, some(1440))
  add_rows(edit bench, "North", ["A,1,Y,2027-01-06 09:00:00,5"])
  expect fates(bench) == ["5: Run 2 billed this call with other fragments"]
}

test "a setting that's shorter than the slack splits no whole call" {
  var bench = reusing(1, ["A,1,N,2027-01-04 10:00:00,900", "A,2,Y,2027-01-04 10:17:00,30"])
  bench.tariff.tolerance = 120
  expect fates(bench) == ["930: Billed"]
  bench.tariff.tolerance = 119
  expect fates(bench)
    == ["900: Nothing has come after fragment 1, which isn't the last", "30: Fragment 1 is missing"]
}

test "a switch's setting reaches no other switch, and no held file" {
  var bench = reusing(60, [monday, tuesday]), other = Workbench {}
  add_mapped(edit bench, batch("south", "{monday}\n{tuesday}", from: "South"))
  expect bench.run().balance == Balance { input: 240, billed: 120, held: 120 }

  bench.close_run()
  bench.switches[1].reuse_after = 60
  expect bench.run().balance == Balance { input: 120, billed: 120 }
  other.put_batch(bench.batches[0])
  expect other.run().balance == Balance { input: 120, held: 120 }
}

// Says which of Monday's and Tuesday's calls are billed, beside a row that can't be read.
fn billed_beside(row: Str, minutes: Minutes?) -> List<Bool> {
  bench = reusing(minutes, [monday, tuesday, row])
  bench.run().outcome.calls.map(call => call.is_billed())
}

test billed_beside {
  "A,?,Y,2027-01-05 10:30:00,5", 60       => [true, false]
  "A,?,Y,2027-01-05 11:00:29,5", 60       => [true, false]
  "A,?,Y,2027-01-05 11:00:30,5", 60       => [true, true]
  "A,?,Y,2027-01-05 08:59:56,5", 60       => [true, false]
  "A,?,Y,2027-01-05 08:59:55,5", 60       => [true, true]
  "A,2,Y,2027-01-05 09:00:01,?", 60       => [true, false]
  "A,2,Y,2027-01-05 09:00:00,?", 60       => [true, true]
  "A,?,Y,2027-01-04 10:30:00,86400", 60   => [false, false]
  "B,?,Y,2027-01-05 10:00:00,5", 60       => [true, true]
  "A,2,Y,?,5", 60                         => [false, false]
  "2,A,Y,2027-01-05 10:30:00,5,extra", 60 => [false, false]
}

test "an unreadable row holds the same calls in the next run" {
  (row, billed) = each(("A,?,Y,2027-01-05 10:30:00,5", 90), ("A,2,Y,?,5", 0))
  var bench = reusing(60, [monday, tuesday, row])
  expect bench.run().balance == Balance { input: 125, billed, held: 125 - billed }
  bench.close_run()
  expect bench.run().balance == Balance { input: 125 - billed, held: 125 - billed }
  add_rows(edit bench, "North", ["A,1,Y,2027-01-06 10:00:00,7"])
  expect bench.run().balance.billed == if billed == 0 { 0 } else { 7 }
}

test "with never, an unreadable row holds its call however far away it starts" {
  expect fates(reusing(none, [monday, "A,?,Y,2999-01-05 10:30:00,5"]))
    == ["90: A row that names this call can't be read"]
}

test "30,000 rows that share 30 references are each billed once, and then known" {
  set_time_limit(5m)
  rows = List.filled_by(30_000, i => "R{i % 30},1,Y,{times.stamp(1_799_056_800 + i * 300)},90")
  var bench = reusing(60, rows)
  bench.close_run()
  expect bench.closed_runs[0].balance == Balance { input: 2_700_000, billed: 2_700_000 }
  add_rows(edit bench, "North", rows)
  expect bench.run().balance == Balance { input: 2_700_000, duplicate: 2_700_000 }
}
