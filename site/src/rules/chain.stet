// The rule for when a call's fragments make a whole call.
import ./fragments { Fragment, Record }

// Why a call is held.
pub type Flaw =
  | missing(from: Int, to: Int)
  | no_ending(after: Int)
  | two_versions(number: Int)
  | ends_early(number: Int)
  | bad_join(number: Int, gap: Int)
  | parties_differ
  | already_billed(run: Int)
  | unreadable_row

// The fragments are numbered 1, 2, 3 and so on, and only the final one says that it's the last.
pub spec fn is_unbroken(records: [Record]) -> Bool {
  records.size > 0 and every i in 0..records.size {
    records[i].fragment.number == i + 1 and records[i].fragment.is_last == (i == records.size - 1)
  }
}

// Each fragment starts where the one before it stopped, give or take the tolerance.
pub spec fn joins_up(records: [Record], tolerance: Int) -> Bool {
  every i in 1..records.size {
    -tolerance
      <= records[i].fragment.start - records[i - 1].fragment.start - records[i - 1].fragment.seconds
      <= tolerance
  }
}

// A call that has all of its fragments. Nothing else can be billed, and only this file can make
// one.
pub type WholeCall { pub readonly records: List<Record> }
  claim is_unbroken(@records)

pub type Verdict = whole(WholeCall) | held(Flaw)

// Some switches name the parties in just one fragment, so a blank agrees with anything.
spec fn agree(a: Str, b: Str) -> Bool { a.is_empty() or b.is_empty() or a == b }

spec fn has_same_parties(a: Fragment, b: Fragment) -> Bool {
  agree(a.caller, b.caller) and agree(a.called, b.called)
}

pub spec fn parties_agree(records: [Record]) -> Bool {
  every a in records {
    every b in records { has_same_parties(a.fragment, b.fragment) }
  }
}

pub spec fn is_whole(records: [Record], tolerance: Int) -> Bool {
  is_unbroken(records) and joins_up(records, tolerance) and parties_agree(records)
}

// Judges the fragments of one call, which are given in the order of their numbers. The checks on
// times and parties keep apart two calls to which a switch has given the same reference.
pub fn judge(records: [Record], tolerance: Int) -> Verdict {
  claim (result is :whole(_)) == is_whole(records, tolerance)
  claim if result is :whole(call) { call.records == records }

  if numbering_flaw(records) is some(flaw) { return :held(flaw) }
  if timing_flaw(records, tolerance) is some(flaw) { return :held(flaw) }
  if not has_one_caller_and_called(records) { return :held(:parties_differ) }

  :whole(WholeCall { records: records.list() })
}

fn numbering_flaw(records: [Record]) -> Flaw? {
  claim (result is none) == is_unbroken(records)

  for i, record in records {
    number = record.fragment.number
    if number <= i { return :two_versions(number) }
    if number > i + 1 { return :missing(from: i + 1, to: number - 1) }
  }

  ending =
    records.find_where(record => record.fragment.is_last) else return :no_ending(records.size)
  if ending < records.size - 1 { return :ends_early(ending + 1) }
  none
}

fn timing_flaw(records: [Record], tolerance: Int) -> Flaw? {
  claim (result is none) == joins_up(records, tolerance)

  for i in 1..records.size {
    before = records[i - 1].fragment
    gap = records[i].fragment.start - before.start - before.seconds
    if gap.abs() > tolerance { return :bad_join(number: i + 1, gap: gap) }
  }

  none
}

fn has_one_caller_and_called(records: [Record]) -> Bool {
  claim result == parties_agree(records)

  (caller, called) = (caller_of(records), called_of(records))
  records.all(record => record.fragment.caller.is_empty() or record.fragment.caller == caller)
    and records.all(record => record.fragment.called.is_empty() or record.fragment.called == called)
}

pub fn caller_of(records: [Record]) -> Text {
  records.first_where(record => not record.fragment.caller.is_empty())?.fragment.caller else ""
}

pub fn called_of(records: [Record]) -> Text {
  records.first_where(record => not record.fragment.called.is_empty())?.fragment.called else ""
}
