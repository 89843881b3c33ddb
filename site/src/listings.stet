// The rows of the page's tables. Every time that they show is on the billing clock. A row's
// `switch_start` isn't shown, and tells which of its reference's calls it belongs to.
import fields
import ./formats/reasons { reason }
import ./formats/times { stamp }
import ./rules/fragments { Original, total_seconds }
import ./rules/stitch { Call, Outcome }

pub data CallRow {
  reference: Text,
  switch: Text,
  switch_start: Int,
  start: Text,
  caller: Text,
  called: Text,
  fragments: Int,
  status: Text,
  seconds: Int,
  billable: Int?,
}

pub CallRow is fields.Fields

pub fn calls(outcome: Outcome) -> List<CallRow> {
  claim result.size == outcome.calls.size
  claim every i, call in outcome.calls {
    result[i].reference == call.id.reference
      and (result[i].billable is not none) == call.is_billed()
      and (result[i].billable else 0) == call.charged()
  }

  outcome.calls.map(call => CallRow {
    reference: call.id.reference,
    switch: call.id.switch,
    switch_start: call.switch_start(),
    start: stamp(call.start()),
    caller: call.caller(),
    called: call.called(),
    fragments: call.records.size,
    status: if call.is_billed() { "Billed" } else { "Held" },
    seconds: total_seconds(call.records),
    billable: if call.is_billed() { some(call.billable()) } else { none },
  })
}

pub data LineRow {
  reference: Text,
  switch: Text,
  switch_start: Int,
  band: Text,
  from: Text,
  to: Text,
  seconds: Int,
  added: Int,
  billable: Int,
}

pub LineRow is fields.Fields

pub fn lines(outcome: Outcome) -> List<LineRow> {
  claim result.sum(row => row.billable) == outcome.calls.sum(call => call.charged())

  outcome.calls.flat_map(call => call.lines().map(line => LineRow {
    reference: call.id.reference,
    switch: call.id.switch,
    switch_start: call.switch_start(),
    band: line.band.label,
    from: stamp(line.from),
    to: stamp(line.to),
    seconds: line.seconds(),
    added: line.added,
    billable: line.billable(),
  }))
}

// An input row that isn't billed, and why.
pub data UnbilledRow {
  reference: Text,
  switch: Text,
  switch_start: Int?,
  fragment: Int?,
  seconds: Int?,
  why: Text,
  batch: Text,
  line: Int,
}

pub UnbilledRow is fields.Fields

pub fn held(outcome: Outcome) -> List<UnbilledRow> {
  claim result.sum(row => row.seconds else 0) == outcome.held_seconds()

  var rows = List<UnbilledRow>()
  for call in outcome.calls {
    :held(flaw) = call.fate else continue
    for record in call.records { rows.push(unbilled(record, reason(flaw))) }
  }

  for row in outcome.unreadable {
    rows.push(UnbilledRow {
      reference: row.call.reference,
      switch: row.call.switch,
      switch_start: row.start,
      fragment: row.number.map(number => Int(number)),
      seconds: row.seconds.map(seconds => Int(seconds)),
      why: row.problem,
      batch: row.origin.batch,
      line: row.origin.line,
    })
  }

  rows
}

pub fn duplicates(outcome: Outcome) -> List<UnbilledRow> {
  claim result.sum(row => row.seconds else 0)
    == outcome.repeats.sum(repeat => Int(repeat.record.fragment.seconds))

  outcome.repeats.map(repeat => unbilled(repeat.record, first_seen(repeat.original)))
}

fn first_seen(original: Original) -> Text {
  match original {
    :in_this_run(origin) => "Repeats {origin.label()}"
    :billed_in_run(run) => "Billed in run {run}"
  }
}

fn unbilled(record: fragments.Record, why: Str) -> UnbilledRow {
  UnbilledRow {
    reference: record.fragment.call.reference,
    switch: record.fragment.call.switch,
    switch_start: record.fragment.start,
    fragment: Int(record.fragment.number),
    seconds: Int(record.fragment.seconds),
    why,
    batch: record.origin.batch,
    line: record.origin.line,
  }
}
