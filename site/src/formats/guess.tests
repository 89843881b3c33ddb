test "columns are found by name, and formats by their values" {
  mapping = mapping_for(Sheet.parse("""
    Last_Part;Part;Caller_ID;Called;Call_ID;Date;Time;Secs
    no;0;1;2;A;31/01/2027;09:00:00;60
    Yes;1;1;2;A;31/01/2027;09:01:00;5
    """))
  expect Field.all.filter_map(field => mapping.columns.get(field).map(name => "{name}"))
    == ["Call_ID", "Part", "Last_Part", "Date", "Time", "Secs", "Caller_ID", "Called"]
  expect mapping.date_order == :day_first and mapping.counts_from_zero
  expect mapping.last_marks == ["Yes"]
}

test "a yes in a column called partial isn't taken for an ending" {
  mapping = mapping_for(Sheet.parse("id,seq,partial\nA,1,Y"))
  expect mapping.columns.get(:ending) == "partial" and mapping.last_marks.is_empty()
}

// What a switch means by the column that tells where its calls end.
type Meaning = is_last | is_not_last | number_of_last

fn Meaning.names(self) -> List<Text> {
  match self {
    :is_last => ["last", "Final", "is_last", "isFinal", "last_flag", "FINAL IND"]
    :is_not_last => [
      "partial", "more", "not_last", "NotFinal", "non-final", "nonfinal", "before_last",
      "final_to_come", "last_pending",
    ]
    :number_of_last => ["last_seq", "last_part", "final_leg", "LastFragment"]
  }
}

test "a guess takes no fragment but a call's last for its ending, and knows a plain flag" {
  meaning = each(Meaning.all)
  (yes, no) = each(("Y", "N"), ("1", "0"), ("true", "false"))
  (first, count) = (each(0, 1), each(1, 2, 3))
  markers = List.filled_by(count, i => match meaning {
    :is_last => "{if i == count - 1 { yes } else { no }}"
    :is_not_last => "{if i == count - 1 { no } else { yes }}"
    :number_of_last => "{first + count - 1}"
  })

  rows = List.filled_by(count, i => "A,{first + i},{markers[i]}").join("\n")
  mapping = mapping_for(Sheet.parse("id,seq,{each(meaning.names())}\n{rows}"))
  expect not markers[..count - 1].any(marker => mapping.last_marks.has(marker))
  if meaning is :is_last { expect mapping.last_marks == [markers[count - 1]] }
}

type Day = Int where 1 <= it <= 28
type Month = Int where 1 <= it <= 12

test "day first or month first is offered just if some date, however late, rules out the other" (
  dates: List<(Day, Month)>,
) {
  order = each(DateOrder.day_first, DateOrder.month_first)
  written = dates.map(((day, month)) => {
    (first, second) = if order is :day_first { (day, month) } else { (month, day) }
    "{first.zero_pad(2)}/{second.zero_pad(2)}/2027 10:00:00"
  })

  starts: List<Text> = List.filled_by(each(1, 201), _ => "01/01/2027 10:00:00") + written
  expect date_order(starts) == if dates.any(((day, _)) => day > 12) { some(order) } else { none }
}

expect date_order(["2027-01-05 10:00:00"]) == DateOrder.year_first
expect date_order(["1799300880"]) == DateOrder.unix
