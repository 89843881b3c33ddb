// Batches with no header, or with more than one.
import ../benches { add_mapped, cells_of, fates, with_north }
import ../formats/mapping { Field }
import ../rules/balance { Balance }
import ../workbench { Batch, Workbench }

const long_a = "A,1,Y,2027-01-04 10:00:00,4021,900"
const good_b = "B,1,Y,2027-01-04 11:00:00,60"
const good_c = "C,1,Y,2027-01-04 12:00:00,30"

// North's columns 1 to 5 are mapped, and it has sent these lines with no header.
fn without_header(lines: [Text]) -> Workbench {
  fields: List<Field> = [:reference, :number, :ending, :start, :seconds]
  var bench = with_north(["Y"])
  for i, field in fields { bench.switches[0].mapping.columns[field] = "Column {i + 1}" }
  bench.put_batch(Batch { name: "bare", switch: "North", text: lines.join("\n") })
  bench
}

// A's row and B's, with a line between them. B lasted for 900 s, if that line swaps two columns.
fn around(line: Str, more: Str = "") -> Workbench {
  var bench = with_north(["Y"])
  first = "ref,seq,last,start,secs,ring\nA,1,Y,2027-01-04 10:00:00,90,4"
  text = "{first}\n{line}\nB,1,Y,2027-01-04 11:00:00,5,900\n{more}"
  bench.put_batch(Batch { name: "two files", switch: "North", text })
  bench
}

// The line of each unreadable row, and what's wrong with it.
fn problems(bench: Workbench) -> List<Text> {
  bench.run().outcome.unreadable.map(row => "{row.origin.line}: {row.problem}")
}

test "with no header, the row with a cell too many is held, wherever it comes" {
  var lines: List<Text> = if each(true, false) { [good_b, good_c] } else { [good_c, good_b] }
  at = each(0..3)
  lines.insert(at, long_a)
  bench = without_header(lines)
  expect bench.run().balance == Balance { input: 4111, billed: 90, held: 4021 }
  expect problems(bench) == ["{at + 1}: The row has 6 cells, not 5"]
  expect bench.run().outcome.unreadable[0].is_jumbled()
}

test "with no header and no commonest number of cells, nothing is billed, even after a close" {
  var bench = without_header(if each(true, false) { [long_a, good_b] } else { [good_b, long_a] })
  why = "The batch has no header, and rows of 5 and 6 cells are equally common"
  expect problems(bench) == ["1: {why}", "2: {why}"] and bench.obstacle() is none
  for _ in 0..2 {
    expect bench.run().balance == Balance { input: 4081, held: 4081 }
    bench.close_run()
  }
}

test "a first row with a date and no readable number isn't taken for a header" {
  spoiled = "A,?,Y,2027-01-04 10:00:00,90.5"
  var bench = without_header([spoiled, good_b, good_c])
  expect bench.run().balance == Balance { input: 90, billed: 90 }
  expect problems(bench) == ["1: The fragment number can't be read"]
  expect bench.obstacle() is none
  bench.close_run()
  expect cells_of(bench.closed_runs[0].held_file, ["reference", "seconds", "unreadable_row"])
    == ["A", "", spoiled]
}

test "rows under a second header are held, whatever its names, until the first comes again" {
  header = each(
    "REF,SEQ,LAST,START,RING,SECS",
    "CallRef,SeqNo,Last,Start,Ring,Secs",
    "id,part,final,began,alerting,talk",
  )
  why = "The header has changed, so this needs a batch of its own"
  expect around(header).run().balance == Balance { input: 95, billed: 90, held: 5 }
  bench = around(header, more: "ref,seq,last,start,secs,ring\nC,1,Y,2027-01-04 12:00:00,30,2")
  expect fates(bench) == ["90: Billed", "30: Billed"]
  expect problems(bench) == ["3: {why}", "4: {why}"]
}

test "a call isn't billed to the party that it called because a second header swaps the two" {
  text = """
    ref,seq,last,start,secs,caller,called
    A,1,Y,2027-01-04 09:00:00,7,0100,0200
    ref,seq,last,start,secs,called,caller
    B,1,Y,2027-01-04 09:00:00,9,0200,0100
    """
  var bench = Workbench {}
  add_mapped(edit bench, Batch { name: "two days", switch: "North", text })
  expect bench.run().outcome.calls.map(call => call.caller()) == ["0100"]
  expect bench.run().balance == Balance { input: 16, billed: 7, held: 9 }
}

test "a header that's repeated in capitals is passed over, and a remark holds only itself" {
  (line, held) = each(("REF,SEQ,LAST,START,SECS,RING", 0), ("end of first file", 1), (",,,,,", 1))
  bench = around(line)
  expect bench.run().balance == Balance { input: 95, billed: 95 }
  expect bench.run().outcome.unreadable.map(row => row.origin.line) == List.filled(held, 3)
}
