fn plain_mapping() -> Mapping {
  fields: List<Field> = [:reference, :number, :ending, :start, :seconds, :caller]
  Mapping { columns: Map.of(fields, field => (field, "{field.name}")), last_marks: ["Y"] }
}

fn read_line(line: Str, mapping: Mapping) -> Entry {
  sheet = Sheet.parse("reference,number,ending,start,seconds,caller\n{line}")
  mapping.read(sheet, "North", "n.csv")[0]
}

fn refusal(line: Str, mapping: Mapping) -> (Text, Int) {
  :unreadable(row) = read_line(line, mapping) else panic("the row was read")
  (row.problem, row.seconds else 0)
}

test "a row becomes a fragment" {
  call = CallId { switch: "North", reference: "A" }
  fragment = Fragment {
    call,
    number: 2,
    is_last: true,
    start: 1_799_055_005,
    seconds: 95,
    caller: "0100",
  }

  marker = Marker { text: "Y", column: "ending" }
  expect read_line("A,2,Y,2027-01-04 09:30:05,1:35,0100", plain_mapping())
    == :record(Record { fragment, origin: Origin { batch: "n.csv", line: 2 }, marker })
}

test "a switch may count from zero, and an unknown marker isn't an ending" {
  entry =
    read_line("A,0,?,2027-01-04 09:30:05,5,", Mapping { ..plain_mapping(), counts_from_zero: true })
  expect entry is :record(Record { fragment: Fragment { number: 1, is_last: false, .. }, .. })
}

test "an unreadable row says why, and keeps its seconds" {
  (line, problem, seconds) = each(
    (",1,Y,2027-01-04 09:30:05,5,", "The call reference is blank", 5),
    ("A,0,Y,2027-01-04 09:30:05,5,", "The fragment number can't be read", 5),
    ("A,1,Y,noon,5,", "The start can't be read", 5),
    ("A,1,Y,2027-01-04 09:30:05,5.5,", "The duration isn't whole seconds, up to 7 days", 0),
    ("A,1,Y,2027-01-04 09:30:05,604801,", "The duration isn't whole seconds, up to 7 days", 0),
    ("A,1,Y,2027-01-04 09:30:05,5", "The row has 5 cells, not 6", 5),
  )
  expect refusal(line, plain_mapping()) == ("{problem}", seconds)
}

test "a missing column is named" {
  var mapping = plain_mapping()
  (field, label) = each((Field.ending, "End marker"), (Field.called, "Called number"))
  mapping.columns[field] = "flag"
  expect refusal("A,1,Y,2027-01-04 09:30:05,5,", mapping).0 == "No column is mapped to “{label}”"
}

test "a missing column is named before a wrong number of cells, and after any other misfit" {
  (text, problem) = each(
    ("a,b\nA,5,6", "No column is mapped to “Call reference”"),
    ("a,b\nA,\"5,6", "A quote is out of place"),
    ("a,b\nb,a\nA,\"5", "A quote is out of place"),
    ("a,b\nb,a\nA,5,6", "The header has changed, so this needs a batch of its own"),
    ("A,5\nB,5,6", "The batch has no header, and rows of 2 and 3 cells are equally common"),
    ("A,5\nB,5\na,b,c\nB,5,6", "The header has changed, so this needs a batch of its own"),
  )
  entries = plain_mapping().read(Sheet.parse(text), "North", "n.csv")
  expect entries.last() is some(:unreadable(row)) and row.problem == problem
}
