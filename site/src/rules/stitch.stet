// A whole run, from the records that were read to the calls that are billed or held. `stitch` drops
// the repeats and groups the rest by id, `calls_under` splits each group into calls, and
// `bill_or_hold` decides each call's fate. The terms that their claims use are defined after them.
import ./billing { Line, Tariff }
import ./chain { Flaw }
import ./fragments { BilledCall, CallId, Fragment, Record, Register, Repeat, billed_under }
import ./parts { Part }
import ./timeline { Minutes, Reuse, Span, Timeline }
import ./unreadable { Unreadable, ids_named_without_start, spans_by_id }

// `corrections` has the seconds to add to each switch's clock, and `reuse_after` has the setting of
// each switch that reuses its references.
pub data Input {
  records: List<Record> = [],
  unreadable: List<Unreadable> = [],
  corrections: Map<Text, Int> = Map(),
  reuse_after: Map<Text, Minutes> = Map(),
  register: Register = Map(),
}

// `records` are in the order of their numbers, without repeats. `span` runs from the earliest start
// to the latest end, of those and of any billed fragments that they fall into one call with.
pub data Call {
  id: CallId,
  span: Span,
  records: List<Record>,
  correction: Int,
  reuse: Reuse,
  fate: Fate,
}

pub type Fate = billed(List<Line>) | held(Flaw)

// Only this file can make one, so no other can change a call's fate.
pub type Outcome {
  pub readonly calls: List<Call>,
  pub readonly repeats: List<Repeat>,
  pub readonly unreadable: List<Unreadable>,
}
  // Nobody is billed twice for one call, or for another call's fragment.
  claim are_apart(@calls)
  claim every call in @calls { call.has_only_its_own() }

pub fn stitch(input: Input, tariff: Tariff) -> Outcome {
  // Every second is billed, held or a duplicate.
  claim input.records.sum(record => Int(record.fragment.seconds))
    == result.calls.sum(call => call.accounted())
      + result.repeats.sum(repeat => Int(repeat.record.fragment.seconds))
  claim result.unreadable == input.unreadable
  claim every call in result.calls { call.is_sound(input, tariff) }

  // A customer pays for a call's fragments together, rounded once.
  claim every call in result.calls {
    not call.is_billed()
      or tariff.rounding.rounds(
        call.records.sum(record => Int(record.fragment.seconds)),
        call.charged(),
      )
  }

  // No call is held without a reason.
  claim every call in result.calls { call.is_billed() == call.is_due(input, tariff) }
  claim every call in result.calls { call.records.size > 0 and is_in_order(call.records) }
  claim every call in result.calls {
    call.correction == (input.corrections.get(call.id.switch) else 0)
      and call.reuse == input.reuse_for(call.id, tariff)
  }

  // A call begins with just those fragments that are well clear of every earlier one.
  claim every call in result.calls {
    call.reuse.is_one_call(call.span, input.spans_under(call.id))
  }

  // A call has only fragments that came, and that no earlier run billed.
  claim every call in result.calls {
    every record in call.records {
      input.records.has(record) and not fragments.was_billed(record.fragment, input.register)
    }
  }

  // No call is left out of the run, and no fragment out of its call.
  claim every record in input.records {
    fragments.was_billed(record.fragment, input.register) or result.has(record.fragment)
  }

  claim every call in result.calls {
    every record in input.records {
      record.fragment.call != call.id
        or fragments.was_billed(record.fragment, input.register)
        or call.has(record.fragment)
        or call.reuse.is_well_clear(call.span, record.fragment.span())
    }
  }

  sifted = fragments.sift(input.records, input.register)
  groups = sifted.kept.group_by(record => record.fragment.call)
  proof sum_by_groups(
    sifted.kept,
    record => record.fragment.call,
    groups,
    record => Int(record.fragment.seconds),
  )
  untimed =
    ids_named_without_start(input.unreadable, input.records.map(record => record.fragment.call))
  timed_rows = spans_by_id(input.unreadable)

  var calls = List<Call>()
  for id, group in groups {
    invariant are_apart(calls)
    invariant calls.sum(call => call.accounted())
      == groups.entry_list()[..groups.size - _rest.size()]
        .sum(entry => entry.value.sum(record => Int(record.fragment.seconds)))
    invariant every call in calls {
      call.is_rightly_judged(input, tariff) and not _rest.has(call.id)
    }

    invariant every record in sifted.kept {
      _rest.has(record.fragment.call) or any call in calls { call.has(record.fragment) }
    }

    prove group.all_distinct(record => record.fragment)
    prove every record in group { record.fragment.call == id and sifted.kept.has(record) }
    prove every record in sifted.kept { record.fragment.call != id or group.has(record) }
    calls.append(calls_under(id, group, untimed.has(id), timed_rows.get(id) else [], input, tariff))
  }

  Outcome { calls, repeats: sifted.repeats, unreadable: input.unreadable }
}

// Tells apart the calls that have one id, and bills or holds each of them. The id `has_untimed_row`
// if an unreadable row with no start names it, and `timed_rows` has the spans of those with one.
fn calls_under(
  id: CallId,
  group: [Record],
  has_untimed_row: Bool,
  timed_rows: [Span],
  input: Input,
  tariff: Tariff,
) -> List<Call> {
  proved require is_all_that_came(group, id, input)
  proved require has_untimed_row
    == any row in input.unreadable { row.start is none and row.names(id) }
  proved require every span: Span {
    timed_rows.has(span) == any row in input.unreadable { row.call == id and row.span() == span }
  }

  claim result.sum(call => call.accounted()) == group.sum(record => Int(record.fragment.seconds))
  claim are_apart(result)
  claim every call in result { call.id == id and call.is_rightly_judged(input, tariff) }
  claim every record in group {
    any call in result { call.has(record.fragment) }
  }

  // Unreadable rows have a timeline of their own, so that they join no calls together.
  reuse = input.reuse_for(id, tariff)
  row_times = Timeline.of(timed_rows, reuse)
  found = parts.split(group, billed_under(input.register, id), reuse)

  var calls = List<Call>()
  for part in found {
    is_held_by_row = has_untimed_row or not row_times.is_clear_of(part.span)
    prove is_held_by_row == any row in input.unreadable { row.holds(id, part.span, reuse) }
    calls.push(bill_or_hold(id, part, is_held_by_row, group, input, tariff))
  }

  calls
}

// Decides one call's fate. It `is_held_by_row` if an unreadable row might be one more fragment.
fn bill_or_hold(
  id: CallId,
  part: Part,
  is_held_by_row: Bool,
  group: [Record],
  input: Input,
  tariff: Tariff,
) -> Call {
  proved require is_all_that_came(group, id, input)
  proved require part.is_cut_from(
    group,
    billed_under(input.register, id),
    input.reuse_for(id, tariff),
  )
  proved require is_held_by_row
    == any row in input.unreadable { row.holds(id, part.span, input.reuse_for(id, tariff)) }
  claim result.id == id and result.span == part.span and result.reuse == input.reuse_for(id, tariff)
  claim every record in part.records { result.has(record.fragment) }
  claim result.accounted() == part.records.sum(record => Int(record.fragment.seconds))
  claim result.is_rightly_judged(input, tariff)

  proof ignores_repeats(part.span, input.reuse_for(id, tariff), group, id, input)
  records = part.records.sorted_by(record => record.fragment.number)
  correction = input.corrections.get(id.switch) else 0
  fate: Fate = if part.billed_in is some(run) {
    :held(:already_billed(run))
  } else if is_held_by_row {
    :held(:unreadable_row)
  } else {
    match chain.judge(records, tariff.tolerance) {
      :whole(call) => :billed(billing.lines_for(call, correction, tariff))
      :held(flaw) => :held(flaw)
    }
  }

  Call { id, span: part.span, records, correction, reuse: input.reuse_for(id, tariff), fate }
}

pub fn Input.reuse_for(self, id: CallId, tariff: Tariff) -> Reuse {
  claim result.after == @reuse_after.get(id.switch) and result.slack == tariff.tolerance

  Reuse { after: @reuse_after.get(id.switch), slack: tariff.tolerance }
}

// The time of each fragment with an id, whether it came in this run or was billed before.
pub spec fn Input.spans_under(self, id: CallId) -> [Span] {
  parts.spans_of(@records.filter(record => record.fragment.call == id), billed_under(@register, id))
}

pub spec fn Input.seconds(self) -> Int {
  @records.sum(record => Int(record.fragment.seconds))
    + @unreadable.sum(row => Int(row.seconds else 0))
}

pub fn Call.is_billed(self) -> Bool { @fate is :billed(_) }

pub fn Call.lines(self) -> List<Line> {
  if @fate is :billed(lines) { lines } else { [] }
}

// The seconds that the customer pays for.
pub spec fn Call.charged(self) -> Int {
  :billed(lines) = @fate else return 0
  lines.sum(line => line.to - line.from + line.added)
}

pub fn Call.billable(self) -> Int {
  claim result == @charged()

  @lines().sum(line => line.billable())
}

// When the first fragment that has come began, on the switch's clock and on the billing clock.
pub fn Call.switch_start(self) -> Int { @records[0].fragment.start }
pub fn Call.start(self) -> Int { @switch_start() + @correction }

pub fn Call.caller(self) -> Text { chain.caller_of(@records) }

pub fn Call.called(self) -> Text { chain.called_of(@records) }

// A billed call as the register keeps it.
pub fn Call.as_billed_in(self, run: Int) -> BilledCall {
  BilledCall { run, fragments: @records.map(record => record.fragment) }
}

pub spec fn Call.has(self, fragment: Fragment) -> Bool {
  any kept in @records { kept.fragment == fragment }
}

// Whether the call is well clear of each fragment that was billed under its id.
pub spec fn Call.is_clear_of(self, register: Register) -> Bool {
  parts.is_clear_of_billed(@span, billed_under(register, @id), @reuse)
}

// A billed call accounts for the seconds on its lines, and a held one for those in its fragments.
pub spec fn Call.accounted(self) -> Int {
  match @fate {
    :billed(lines) => lines.sum(line => line.to - line.from)
    :held(_) => @records.sum(record => Int(record.fragment.seconds))
  }
}

pub spec fn Outcome.held_seconds(self) -> Int {
  @calls.sum(call => if call.is_billed() { 0 } else { call.accounted() })
    + @unreadable.sum(row => Int(row.seconds else 0))
}

pub fn Outcome.held_fragments(self) -> List<Fragment> {
  claim every call in @calls {
    call.is_billed() or every record in call.records { result.has(record.fragment) }
  }

  claim result.sum(fragment => Int(fragment.seconds))
    == @calls.sum(call => if call.is_billed() { 0 } else { call.accounted() })

  var held = List<Fragment>()
  for call in @calls {
    if not call.is_billed() { held.append(call.records.map(record => record.fragment)) }
  }

  held
}

// Whether a fragment is in one of the run's calls.
pub spec fn Outcome.has(self, fragment: Fragment) -> Bool {
  any call in @calls { call.has(fragment) }
}

// All that `stitch` claims of each call by itself.
spec fn Call.is_rightly_judged(self, input: Input, tariff: Tariff) -> Bool {
  opaque
  @records.size > 0
    and is_in_order(@records)
    and @has_only_its_own()
    and @correction == (input.corrections.get(@id.switch) else 0)
    and @reuse == input.reuse_for(@id, tariff)
    and @is_sound(input, tariff)
    and @is_billed() == @is_due(input, tariff)
    and @reuse.is_one_call(@span, input.spans_under(@id))
    and (every record in @records {
      input.records.has(record) and not fragments.was_billed(record.fragment, input.register)
    })
    and every record in input.records {
      record.fragment.call != @id
        or fragments.was_billed(record.fragment, input.register)
        or @has(record.fragment)
        or @reuse.is_well_clear(@span, record.fragment.span())
    }
}

// What has to be true of a call before it's billed.
spec fn Call.is_sound(self, input: Input, tariff: Tariff) -> Bool {
  :billed(lines) = @fate else return true
  chain.is_unbroken(@records)
    and @is_clear_of(input.register)
    and (every row in input.unreadable { not row.holds(@id, @span, @reuse) })
    and billing.bills_exactly(lines, @records, input.corrections.get(@id.switch) else 0, tariff)
}

// What's enough for a call to be billed.
spec fn Call.is_due(self, input: Input, tariff: Tariff) -> Bool {
  chain.is_whole(@records, tariff.tolerance)
    and @is_clear_of(input.register)
    and every row in input.unreadable { not row.holds(@id, @span, @reuse) }
}

// Neither the order in which its fragments came nor a resend can keep a call from being whole.
spec fn is_in_order(records: [Record]) -> Bool {
  every later in 0..records.size {
    every earlier in 0..later {
      records[earlier].fragment.number <= records[later].fragment.number
        and records[earlier].fragment != records[later].fragment
    }
  }
}

// Any two calls with one id are well clear of each other.
pub spec fn are_apart(calls: [Call]) -> Bool {
  every later in 0..calls.size {
    every earlier in 0..later {
      calls[earlier].id != calls[later].id
        or calls[later].reuse.is_well_clear(calls[earlier].span, calls[later].span)
    }
  }
}

pub spec fn Call.has_only_its_own(self) -> Bool {
  every record in @records {
    record.fragment.call == @id and @span.covers(record.fragment.span())
  }
}

// Whether a group has each fragment with this id that came and hasn't been billed, just once.
spec fn is_all_that_came(group: [Record], id: CallId, input: Input) -> Bool {
  group.all_distinct(record => record.fragment)
    and (every record in group {
      record.fragment.call == id
        and input.records.has(record)
        and not fragments.was_billed(record.fragment, input.register)
    })
    and every record in input.records {
      record.fragment.call != id
        or fragments.was_billed(record.fragment, input.register)
        or any kept in group { kept.fragment == record.fragment }
    }
}

// Leaving out the repeats makes no difference to where a call begins and ends.
proof fn ignores_repeats(call: Span, reuse: Reuse, group: [Record], id: CallId, input: Input) {
  spec sifted = parts.spans_of(group, billed_under(input.register, id))

  require is_all_that_came(group, id, input) and reuse.is_one_call(call, sifted)

  claim reuse.is_one_call(call, input.spans_under(id))

  prove every span in sifted { input.spans_under(id).has(span) }
  prove every span in input.spans_under(id) { sifted.has(span) }
}
