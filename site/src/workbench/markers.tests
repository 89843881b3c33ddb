// Which markers end a call whose rows have been carried over.
import ../benches { batch, billed_lines, fill_in, with_north }
import ../formats/mapping { Mapping }
import ../formats/sheet { Sheet }
import ../rules/balance { Balance }
import ../workbench { Workbench }

fn carried_is_last(bench: Workbench) -> Bool { bench.input().records[0].fragment.is_last }

test "a marker that's added after a close releases its call, just once" {
  rows = "A,1,N,2027-01-04 10:00:00,900\nA,2,B,2027-01-04 10:15:00,30"
  var bench = with_north(["Y"])
  bench.put_batch(batch("monday", rows))
  bench.close_run()
  expect bench.closed_runs[0].balance == Balance { input: 930, held: 930 }

  bench.switches[0].mapping.last_marks.push("B")
  expect billed_lines(bench) == ["peak 930+30"]
  bench.put_batch(batch("again", rows))
  expect bench.run().balance == Balance { input: 1860, billed: 930, duplicate: 930 }

  file = Sheet.parse(bench.closed_runs[0].held_file)
  expect file.rows.map(row => file.cell(row, "marker")) == ["N", "B"]
}

test "a marker that's removed after a close no longer ends its call" {
  var bench = with_north(["Y", "B"])
  bench.put_batch(batch("monday", "C,2,B,2027-01-04 11:15:00,30"))
  bench.close_run()
  bench.switches[0].mapping.last_marks = ["Y"]
  bench.put_batch(batch("tuesday", "C,1,N,2027-01-04 11:00:00,900"))
  expect bench.run().balance == Balance { input: 930, held: 930 }
}

test "a call is ended by hand through its marker, or through last once that's not kept" {
  var bench = with_north(["Y"])
  bench.put_batch(batch("monday", "A,1,N,2027-01-04 10:00:00,90"))
  bench.close_run()
  fill_in(edit bench, "last", "yes")
  expect billed_lines(bench).is_empty()
  (column, value) = each(("marker", "Y"), ("marker_column", ""))
  fill_in(edit bench, column, value)
  expect billed_lines(bench) == ["peak 90+30"]
}

test "an unreadable row keeps its marker, and no other correction reaches it" {
  var bench = with_north(["Y"])
  bench.put_batch(batch("monday", "A,1,B,13/01/2027 10:00:00,90"))
  for _ in 0..2 { bench.close_run() }
  edit mapping = bench.switches[0].mapping
  mapping = Mapping { ..mapping, date_order: :day_first, counts_from_zero: true, last_marks: ["B"] }
  expect bench.run().balance == Balance { input: 90, held: 90 }
  fill_in(edit bench, "switch_start", "2027-01-13 10:00:00")
  expect billed_lines(bench) == ["peak 90+30"]
}

type Unjudged = no_marker | unsaved | other_column

test "last decides only with no marker, no saved mapping or another marker column" {
  (marker, was_last) = (each("B", ""), each(true, false))
  var bench = with_north(if was_last { ["Y", marker] } else { ["Y"] })
  bench.put_batch(batch("monday", "C,2,{marker},2027-01-04 11:15:00,30"))
  for _ in 0..2 { bench.close_run() }
  bench.switches[0].mapping.last_marks = if was_last { ["Y"] } else { ["Y", marker] }
  expect carried_is_last(bench) != was_last

  match each(Unjudged.all) {
    :no_marker => fill_in(edit bench, "marker_column", "")
    :unsaved => bench.switches[0].is_confirmed = false
    :other_column => bench.switches[0].mapping.columns[:ending] = "partial"
  }

  for _ in 0..2 {
    expect carried_is_last(bench) == was_last
    bench.close_run()
  }
}
