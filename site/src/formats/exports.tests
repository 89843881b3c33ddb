import ../rules/examples { call_a, piece, short_peak }
import ../rules/fragments { CallId, Origin }
import ../rules/stitch { Input, stitch }

const thursday = 20_825 * 86_400  // This is 7 January 2027.

fn held_text(input: Input) -> Text { held_file(stitch(input, short_peak), input.corrections) }

test "the billable file has a row for each band, and no held call" {
  var input = Input {
    records: [
      piece(1, thursday + 60, 40),
      piece(2, thursday + 100, 21, is_last: true),
      piece(2, thursday, 5, call: CallId { ..call_a, reference: "B" }),
    ],
  }

  input.records[0].fragment.called = "0200"
  input.records[1].fragment.caller = "0100"
  input.corrections["North"] = 10
  expect billable_file(stitch(input, short_peak)).lines() == [
    "switch,reference,caller,called,line,band,from,to,seconds,rounding,billable_seconds,call_start",
    "North,A,0100,0200,1,off_peak,2027-01-07 00:01:10,2027-01-07 00:01:40,30,0,30,2027-01-07 00:01:10",
    "North,A,0100,0200,2,peak,2027-01-07 00:01:40,2027-01-07 00:02:11,31,59,90,2027-01-07 00:01:10",
  ]
}

test "the held file keeps the switch's own time, and its correction beside it" {
  var input = Input { records: [piece(2, thursday, 5, is_last: true)] }
  input.corrections["North"] = -90
  sheet = Sheet.parse(held_text(input))
  expect sheet.rows.map(row => row.cells.join(","))
    == ["North,A,2,yes,2027-01-07 00:00:00,5,,,-90,Fragment 1 is missing,,,,,,"]
  expect switches_in_held_file(sheet).get("North") == -90
}

test "a row whose cells have slipped doesn't set its switch's correction" {
  var input = Input { records: [piece(2, thursday, 5)] }
  input.corrections["North"] = -90
  slipped = "North,B,2,no,2027-01-07,00:00:00,5,0100,0200,-90,Fragment 1 is missing,,,,,,"
  expect switches_in_held_file(Sheet.parse(held_text(input) + slipped)).get("North") == -90
}

test "a held fragment reads back the same, whatever is in its cells" {
  odd = each(
    "=1+1",
    "'=1",
    "'007",
    "a,b",
    "a;b;c;d;e;f;g;h;i;j;k;l",
    "say \"hi\"",
    "+44 20",
    "-x",
    "Zürich",
    "a\t=b",
  )
  var record = piece(2, thursday, 5, call: CallId { switch: odd, reference: odd }, line: 2)
  record.fragment.caller = odd
  record.marker = Marker { text: each(odd, ""), column: odd }
  sheet = Sheet.parse(held_text(Input { records: [record] }))
  expect is_held_file(sheet)
    and read_held_file(sheet, "test", name => name) == [Entry.record(record)]
}

test "an unreadable row stays held until its blank is filled in" {
  origin = Origin { batch: "test", line: 2 }
  problem = "The start can't be read"
  row = Unreadable { call: call_a, origin, problem, text: "A,1,noon,5", number: 1, seconds: 5 }
  text = held_text(Input { unreadable: [row] })
  expect read_held_file(Sheet.parse(text), "test", name => name) == [Entry.unreadable(row)]
  mended = Sheet.parse(text.replace("no,,5", "no,2027-01-07 00:00:00,5"))
  expect read_held_file(mended, "test", name => name)
    == [Entry.record(piece(1, thursday, 5, line: 2))]
}
