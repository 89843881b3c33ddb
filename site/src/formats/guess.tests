test "columns are found by name, and formats by their values" {
  mapping = mapping_for(Sheet.parse("""
    Last_Part;Part;Caller_ID;Called;Call_ID;Date;Time;Secs
    no;0;1;2;A;31/01/2027;09:00:00;60
    Yes;1;1;2;A;31/01/2027;09:01:00;5
    """))
  expect Field.all.filter_map(field => mapping.columns.get(field).map(name => "{name}"))
    == ["Call_ID", "Part", "Last_Part", "Date", "Time", "Secs", "Caller_ID", "Called"]
  expect mapping.date_order == :day_first and mapping.counts_from_zero
  expect mapping.last_marks == ["Yes"]
}

test "a yes in a column called partial isn't taken for an ending" {
  mapping = mapping_for(Sheet.parse("id,seq,partial\nA,1,Y"))
  expect mapping.columns.get(:ending) == "partial" and mapping.last_marks.is_empty()
}
