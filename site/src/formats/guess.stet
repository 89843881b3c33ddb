// A first mapping for a new switch, which bills nothing until the analyst has saved it.
import ./mapping { Field, Mapping }
import ./sheet { Sheet }
import ./times { DateOrder }

// Each field takes the first free column whose name has one of its hints. The fields with the
// plainest names choose first, so that "last_part" isn't taken for the fragment number.
const hints: List<(Field, Text)> = [
  (:called, "called callee b_num bnum b_party dest dialed dialled"),
  (:caller, "caller calling a_num anum a_party orig source"),
  (:seconds, "dur sec length elapsed"),
  (:ending, "last final partial more flag cause ending type ind"),
  (:number, "seq frag part leg piece index number"),
  (:reference, "ref call session id"),
  (:start, "date start answer begin epoch time"),
]

const usual_last_marks: List<Text> = ["y", "yes", "true", "1", "l", "last", "final", "e", "end"]

pub fn mapping_for(sheet: Sheet) -> Mapping {
  var mapping = Mapping { columns: columns_by_name(sheet.columns) }
  starts = sheet.rows.map(row => mapping.start_text(sheet, row))
  mapping.date_order = likeliest_order(starts)
  mapping.counts_from_zero = sheet.rows.any(row => mapping.cell(sheet, row, :number).to_int() == 0)
  mapping.last_marks = last_marks(sheet, mapping)
  mapping
}

fn columns_by_name(names: [Text]) -> Map<Field, Text> {
  var columns = Map<Field, Text>(), free = names.list()
  for (field, words) in hints {
    name = best_match(free, words) else continue
    free.retain(other => other != name)
    columns[field] = name
  }

  start = (columns.get(:start) else "").lower_ascii()
  if start.contains("date")
      and not start.contains("time")
      and best_match(free, "time") is some(name) {
    columns[:start_time] = name
  }

  columns
}

fn best_match(names: [Text], words: Str) -> Text? {
  for word in words.words() {
    if names.first_where(name => name.lower_ascii().contains(word)) is some(found) { return found }
  }

  none
}

fn likeliest_order(starts: [Text]) -> DateOrder {
  DateOrder.all.min_by(order => misfits(starts.first_items(200), order)) else :year_first
}

fn misfits(starts: [Text], order: DateOrder) -> Int {
  starts.count(start => times.read_instant(start, order) is none)
}

// The order to offer for these starts, which is none if day first and month first fit as well.
pub fn date_order(starts: [Text]) -> DateOrder? {
  likeliest = likeliest_order(starts)
  if likeliest is :year_first | :unix { return likeliest }

  // The one date that tells them apart may be anywhere.
  (by_day, by_month) = (misfits(starts, :day_first), misfits(starts, :month_first))
  if by_day == by_month { return none }
  if by_day < by_month { DateOrder.day_first } else { DateOrder.month_first }
}

// What may follow "last" or "final" in the name of a column in which yes means the last fragment.
const flag_words: List<Text> = ["", "flag", "ind", "indicator"]
const piece_words: List<Text> = ["fragment", "frag", "part", "piece", "leg", "record", "segment"]

// A wrong guess here would release part of a call. So nothing is guessed unless the whole name is
// known, since "yes" means the opposite in a column such as "partial" or "not_last".
fn last_marks(sheet: Sheet, mapping: Mapping) -> List<Text> {
  words = (mapping.columns.get(:ending) else "").lower_ascii()
  name = words.replace("_", "").replace("-", "").replace(" ", "")
  subject = name.strip_prefix("is") else name
  rest = subject.strip_prefix("last") else (subject.strip_prefix("final") else return [])
  usual = mapping.markers_in(sheet).filter(marker => usual_last_marks.has(marker.lower_ascii()))
  if flag_words.has(rest) { return usual }

  // A 1 under "last_part" could be the last part's number.
  if piece_words.has(rest) { usual.filter(marker => marker != "1") } else { [] }
}
