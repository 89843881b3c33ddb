import ../rules/examples { call_a, piece, short_peak, thursday }
import ../rules/fragments { CallId, Fragment, Origin, Record }
import ../rules/stitch { Input, stitch }

fn held_text(input: Input) -> Text { write(stitch(input, short_peak), input.corrections) }

test "the held file keeps the switch's own time, and its correction beside it" {
  var input = Input { records: [piece(2, thursday, 5, is_last: true)] }
  input.corrections["North"] = -90
  sheet = Sheet.parse(held_text(input))
  expect sheet.rows.map(row => row.cells.join(","))
    == ["North,A,2,yes,2027-01-07 00:00:00,5,,,-90,Fragment 1 is missing,,,,,,"]
  expect switches_in(sheet).get("North") == -90
}

test "each kind of row has its cells under the right names" {
  marker = Marker { text: "E", column: "flag" }
  var record = Record { ..piece(2, thursday, 5, is_last: true), marker }
  record.fragment = Fragment { ..record.fragment, caller: "0100", called: "0200" }
  bare = Unreadable { call: call_a, origin: record.origin, problem: "Why", text: "raw", seconds: 7 }
  var jumbled = Unreadable { ..bare, call: CallId { ..call_a, reference: "J" } }
  jumbled.typed = Map.of([("reference", "T"), ("called", "0300")], pair => pair)
  var input = Input {
    records: [record],
    unreadable: [
      Unreadable { ..bare, number: 3, marker, caller: "0100", called: "0200" },
      Unreadable { ..bare, start: thursday, seconds: none, is_last: true },
      jumbled,
    ],
  }

  input.corrections["North"] = 90
  expect held_text(input).lines() == [
    "switch,reference,fragment,last,switch_start,seconds,caller,called,clock_correction,held_because,unreadable_row,marker,marker_column,jumbled,held_under,counted_as",
    "North,A,2,yes,2027-01-07 00:00:00,5,0100,0200,90,A row that names this call can't be read,,E,flag,,,",
    "North,A,3,no,,7,0100,0200,90,Why,raw,E,flag,,,",
    "North,A,,yes,2027-01-07 00:00:00,,,,90,Why,raw,,,,,",
    "North,T,,,,,,0300,90,Why,raw,,,yes,J,7",
  ]
}

test "a row whose cells have slipped doesn't set its switch's correction" {
  var input = Input { records: [piece(2, thursday, 5)] }
  input.corrections["North"] = -90
  slipped = "North,B,2,no,2027-01-07,00:00:00,5,0100,0200,-90,Fragment 1 is missing,,,,,,"
  expect switches_in(Sheet.parse(held_text(input) + slipped)).get("North") == -90
}

test "a held fragment reads back the same, whatever is in its cells" {
  odd = each(
    "=1+1",
    "'=1",
    "'007",
    "a,b",
    "a;b;c;d;e;f;g;h;i;j;k;l",
    "say \"hi\"",
    "+44 20",
    "-x",
    "Zürich",
    "a\t=b",
  )
  var record = piece(2, thursday, 5, call: CallId { switch: odd, reference: odd }, line: 2)
  record.fragment.caller = odd
  record.marker = Marker { text: each(odd, ""), column: odd }
  sheet = Sheet.parse(held_text(Input { records: [record] }))
  expect is_held_file(sheet) and entries_in(sheet, "test", name => name) == [Entry.record(record)]
}

test "an unreadable row stays held until its blank is filled in" {
  origin = Origin { batch: "test", line: 2 }
  problem = "The start can't be read"
  row = Unreadable { call: call_a, origin, problem, text: "A,1,noon,5", number: 1, seconds: 5 }
  text = held_text(Input { unreadable: [row] })
  expect entries_in(Sheet.parse(text), "test", name => name) == [Entry.unreadable(row)]
  mended = Sheet.parse(text.replace("no,,5", "no,2027-01-07 00:00:00,5"))
  expect entries_in(mended, "test", name => name) == [Entry.record(piece(1, thursday, 5, line: 2))]
}
