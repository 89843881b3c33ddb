// The file of a run's billable lines.
import csv
import ../rules/billing { Line }
import ../rules/fragments { CallId }
import ../rules/stitch { Call, Outcome }
import ./times { stamp }

const columns: List<Text> = [
  "switch", "reference", "caller", "called", "line", "band", "from", "to", "seconds", "rounding",
  "billable_seconds", "call_start",
]

pub fn write(outcome: Outcome) -> Text {
  var file = csv.Writer.for_people(',')
  file.write_row(columns)
  for row in billable_rows(outcome) { file.write_row(row) }
  file.take_text()
}

// The total of the column billable_seconds, over the rows that name a call by its id and its start.
pub spec fn charged_in(rows: [List<Text>], id: CallId, start: Text) -> Int {
  rows.sum(row => {
    is_named =
      row.size == 12 and row[0] == id.switch and row[1] == id.reference and row[11] == start
    if is_named { parsed_int(row[10]) else 0 } else { 0 }
  })
}

spec fn charged_to(call: Call, id: CallId, start: Text) -> Int {
  if call.is_billed() and call.id == id and stamp(call.start()) == start {
    call.charged()
  } else {
    0
  }
}

pub fn billable_rows(outcome: Outcome) -> List<List<Text>> {
  // The file charges for each call what the run does, and so nothing for one that's held.
  claim every id: CallId {
    every start: Text {
      charged_in(result, id, start) == outcome.calls.sum(call => charged_to(call, id, start))
    }
  }

  var rows = List<List<Text>>()
  for call in outcome.calls { rows.append(rows_for(call)) }
  rows
}

fn rows_for(call: Call) -> List<List<Text>> {
  claim every id: CallId {
    every start: Text { charged_in(result, id, start) == charged_to(call, id, start) }
  }

  claim result.size == call.lines().size
  claim every i, line in call.lines() {
    shows(result[i], line) and parsed_int(result[i][4]) == i + 1
  }

  var rows = List<List<Text>>()
  :billed(lines) = call.fate else return rows
  call_start = stamp(call.start())
  for i, line in lines {
    invariant every id: CallId {
      every start: Text {
        charged_in(rows, id, start)
          == if call.id == id and call_start == start {
            lines[..i].sum(done => done.to - done.from + done.added)
          } else {
            0
          }
      }
    }

    rows.push([
      call.id.switch, call.id.reference, call.caller(), call.called(), "{i + 1}", line.band.name,
      stamp(line.from), stamp(line.to), "{line.seconds()}", "{line.added}", "{line.billable()}",
      call_start,
    ])
  }

  rows
}

spec fn shows(row: [Text], line: Line) -> Bool {
  row.size == 12
    and row[5] == line.band.name
    and parsed_int(row[8]) == line.to - line.from
    and parsed_int(row[9]) == line.added
    and parsed_int(row[10]) == line.to - line.from + line.added
}
