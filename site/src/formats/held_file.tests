import ../rules/examples { call_a, piece, short_peak, thursday }
import ../rules/fragments { CallId, Origin }
import ../rules/stitch { Input, stitch }

fn held_text(input: Input) -> Text { write(stitch(input, short_peak), input.corrections) }

test "the held file keeps the switch's own time, and its correction beside it" {
  var input = Input { records: [piece(2, thursday, 5, is_last: true)] }
  input.corrections["North"] = -90
  sheet = Sheet.parse(held_text(input))
  expect sheet.rows.map(row => row.cells.join(","))
    == ["North,A,2,yes,2027-01-07 00:00:00,5,,,-90,Fragment 1 is missing,,,,,,"]
  expect switches_in(sheet).get("North") == -90
}

test "a row whose cells have slipped doesn't set its switch's correction" {
  var input = Input { records: [piece(2, thursday, 5)] }
  input.corrections["North"] = -90
  slipped = "North,B,2,no,2027-01-07,00:00:00,5,0100,0200,-90,Fragment 1 is missing,,,,,,"
  expect switches_in(Sheet.parse(held_text(input) + slipped)).get("North") == -90
}

test "a held fragment reads back the same, whatever is in its cells" {
  odd = each(
    "=1+1",
    "'=1",
    "'007",
    "a,b",
    "a;b;c;d;e;f;g;h;i;j;k;l",
    "say \"hi\"",
    "+44 20",
    "-x",
    "Zürich",
    "a\t=b",
  )
  var record = piece(2, thursday, 5, call: CallId { switch: odd, reference: odd }, line: 2)
  record.fragment.caller = odd
  record.marker = Marker { text: each(odd, ""), column: odd }
  sheet = Sheet.parse(held_text(Input { records: [record] }))
  expect is_held_file(sheet) and entries_in(sheet, "test", name => name) == [Entry.record(record)]
}

test "an unreadable row stays held until its blank is filled in" {
  origin = Origin { batch: "test", line: 2 }
  problem = "The start can't be read"
  row = Unreadable { call: call_a, origin, problem, text: "A,1,noon,5", number: 1, seconds: 5 }
  text = held_text(Input { unreadable: [row] })
  expect entries_in(Sheet.parse(text), "test", name => name) == [Entry.unreadable(row)]
  mended = Sheet.parse(text.replace("no,,5", "no,2027-01-07 00:00:00,5"))
  expect entries_in(mended, "test", name => name) == [Entry.record(piece(1, thursday, 5, line: 2))]
}
