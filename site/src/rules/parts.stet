// Splits the fragments that have one id into a part for each call.
import ./fragments { BilledCall, Record }
import ./timeline { Reuse, Span, Timeline }

// If the records fall into one call with billed fragments, `span` covers those too, and `billed_in`
// is the run that billed the earliest.
pub data Part { span: Span, records: List<Record>, billed_in: Int? }

// A fragment that a closed run billed.
data Billed { span: Span, run: Int }

pub spec fn spans_of(records: [Record], earlier: [BilledCall]) -> [Span] {
  records.map(record => record.fragment.span())
    + earlier.flat_map(call => call.fragments.map(fragment => fragment.span()))
}

pub spec fn is_clear_of_billed(span: Span, earlier: [BilledCall], reuse: Reuse) -> Bool {
  every call in earlier {
    every fragment in call.fragments { reuse.is_well_clear(span, fragment.span()) }
  }
}

// Whether a part is one call, with just those of the group's records that are in it.
pub spec fn Part.is_cut_from(self, group: [Record], earlier: [BilledCall], reuse: Reuse) -> Bool {
  opaque
  @records.size > 0
    and @records.all_distinct(record => record.fragment)
    and (every record in @records { group.has(record) and @span.covers(record.fragment.span()) })
    and (every record in group {
      @records.has(record) or reuse.is_well_clear(@span, record.fragment.span())
    })
    and reuse.is_one_call(@span, spans_of(group, earlier))
    and (@billed_in is none) == is_clear_of_billed(@span, earlier, reuse)
}

// `earlier` has the calls that closed runs billed under the group's id.
pub fn split(group: [Record], earlier: [BilledCall], reuse: Reuse) -> List<Part> {
  proved require group.all_distinct(record => record.fragment)
  claim result.sum(part => part.records.sum(record => Int(record.fragment.seconds)))
    == group.sum(record => Int(record.fragment.seconds))
  claim every record in group {
    any part in result { part.records.has(record) }
  }

  claim every j in 0..result.size {
    every i in 0..j { reuse.is_well_clear(result[i].span, result[j].span) }
  }

  claim every part in result { part.is_cut_from(group, earlier, reuse) }

  billed = billed_in_order(earlier)
  line = timeline_of(group, earlier, reuse)
  by_place = group.group_by(record => line.place_of(record.fragment.start))
  proof groups_add_up(group, record => line.place_of(record.fragment.start), by_place)

  var parts = List<Part>()
  for place, records in by_place {
    invariant every part in parts { part.is_cut_from(group, earlier, reuse) }
    invariant parts.size + _rest.size() == by_place.size
    invariant parts.sum(part => part.records.sum(record => Int(record.fragment.seconds)))
      == by_place.entry_list()[..parts.size]
        .sum(entry => entry.value.sum(record => Int(record.fragment.seconds)))
    invariant every part in parts {
      every later, _ in _rest { reuse.is_well_clear(part.span, line.stretches[later]) }
    }

    span = line.stretches[place]
    part = Part { span, records, billed_in: first_run_in(span, billed) }
    proof is_cut(part, place, line, group, earlier)
    parts.push(part)
  }

  parts
}

// The prover couldn't apply sum_by_groups to the closure in `split` without this step between.
proof fn groups_add_up(all: [Record], key: fn(Record) -> Int, groups: Map<Int, List<Record>>) {
  require every record in all { groups.has(key(record)) }
  require every name, group in groups {
    identical(group, all.filter(record => key(record) == name))
  }

  claim groups.entry_list().sum(entry => entry.value.sum(record => Int(record.fragment.seconds)))
    == all.sum(record => Int(record.fragment.seconds))

  sum_by_groups(all, key, groups, record => Int(record.fragment.seconds))
}

// Whether each stretch is one call, and each record is found in the stretch that covers it.
spec fn lays_out(line: Timeline, group: [Record], earlier: [BilledCall]) -> Bool {
  (every record in group {
    place = line.place_of(record.fragment.start)
    0 <= place < line.stretches.size and line.stretches[place].covers(record.fragment.span())
  })
    and every stretch in line.stretches {
      line.reuse.is_one_call(stretch, spans_of(group, earlier))
    }
}

fn timeline_of(group: [Record], earlier: [BilledCall], reuse: Reuse) -> Timeline {
  claim result.reuse == reuse and lays_out(result, group, earlier)

  spans = group.map(record => record.fragment.span())
    + earlier.flat_map(call => call.fragments.map(fragment => fragment.span()))
  Timeline.of(spans, reuse)
}

proof fn is_cut(part: Part, place: Int, line: Timeline, group: [Record], earlier: [BilledCall]) {
  require group.all_distinct(record => record.fragment) and lays_out(line, group, earlier)
  require identical(
    part.records,
    group.filter(record => line.place_of(record.fragment.start) == place),
  )
  require part.records.size > 0
    and 0 <= place < line.stretches.size
    and part.span == line.stretches[place]
  require (part.billed_in is none) == every call in earlier {
    every fragment in call.fragments { not (part.span.start <= fragment.start <= part.span.end()) }
  }

  claim part.is_cut_from(group, earlier, line.reuse)

  prove every call in earlier {
    every fragment in call.fragments { spans_of(group, earlier).has(fragment.span()) }
  }
}

fn billed_in_order(calls: [BilledCall]) -> List<Billed> {
  claim is_by_start(result)
  claim every call in calls {
    every fragment in call.fragments { result.has(Billed { span: fragment.span(), run: call.run }) }
  }

  claim every billed in result {
    any call in calls {
      call.run == billed.run and any fragment in call.fragments { fragment.span() == billed.span }
    }
  }

  calls
    .flat_map(call => call.fragments.map(fragment => Billed {
      span: fragment.span(),
      run: call.run,
    }))
    .sorted_by(fragment => fragment.span.start)
}

spec fn is_by_start(billed: [Billed]) -> Bool {
  every later in 0..billed.size {
    every earlier in 0..later { billed[earlier].span.start <= billed[later].span.start }
  }
}

// The run that billed the earliest of the fragments that start in a span.
fn first_run_in(span: Span, billed: [Billed]) -> Int? {
  proved require is_by_start(billed)
  claim (result is none)
    == every fragment in billed { not (span.start <= fragment.span.start <= span.end()) }

  first = try billed.get(billed.partition_point(fragment => fragment.span.start < span.start))
  if first.span.start > span.start + span.seconds { return none }
  first.run
}
