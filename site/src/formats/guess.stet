// A first mapping for a new switch, which the analyst is shown and can correct.
import ./mapping { Field, Mapping }
import ./sheet { Sheet }
import ./times { DateOrder }

// Each field takes the first free column whose name has one of its hints. The fields with the
// plainest names choose first, so that "last_part" isn't taken for the fragment number.
const hints: List<(Field, Text)> = [
  (:called, "called callee b_num bnum b_party dest dialed dialled"),
  (:caller, "caller calling a_num anum a_party orig source"),
  (:seconds, "dur sec length elapsed"),
  (:ending, "last final partial more flag cause ending type ind"),
  (:number, "seq frag part leg piece index number"),
  (:reference, "ref call session id"),
  (:start, "date start answer begin epoch time"),
]

const usual_last_marks: List<Text> = ["y", "yes", "true", "1", "l", "last", "final", "e", "end"]

pub fn mapping_for(sheet: Sheet) -> Mapping {
  var mapping = Mapping { columns: columns_by_name(sheet.columns) }
  mapping.date_order = likeliest_order(sheet, mapping)
  mapping.counts_from_zero = sheet.rows.any(row => mapping.cell(sheet, row, :number).to_int() == 0)
  mapping.last_marks = last_marks(sheet, mapping)
  mapping
}

fn columns_by_name(names: [Text]) -> Map<Field, Text> {
  var columns = Map<Field, Text>(), free = names.list()
  for (field, words) in hints {
    name = best_match(free, words) else continue
    free.retain(other => other != name)
    columns[field] = name
  }

  start = (columns.get(:start) else "").lower_ascii()
  if start.contains("date")
      and not start.contains("time")
      and best_match(free, "time") is some(name) {
    columns[:start_time] = name
  }

  columns
}

fn best_match(names: [Text], words: Str) -> Text? {
  for word in words.words() {
    if names.first_where(name => name.lower_ascii().contains(word)) is some(found) { return found }
  }

  none
}

fn likeliest_order(sheet: Sheet, mapping: Mapping) -> DateOrder {
  starts = sheet.rows.first_items(200).map(row => mapping.start_text(sheet, row))
  DateOrder.all.min_by(order => starts.count(start => times.read_instant(start, order) is none))
    else :year_first
}

// A wrong guess here would release part of a call. So nothing is guessed for a column such as
// "partial", in which "yes" means the opposite.
fn last_marks(sheet: Sheet, mapping: Mapping) -> List<Text> {
  name = (mapping.columns.get(:ending) else "").lower_ascii()
  if not (name.contains("last") or name.contains("final")) { return [] }
  mapping.markers_in(sheet).filter(marker => usual_last_marks.has(marker.lower_ascii()))
}
