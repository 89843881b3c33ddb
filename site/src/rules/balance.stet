// The figures that show where a run's seconds went.
import json { Json }
import ./billing { Tariff }
import ./fragments { total_seconds }
import ./parts
import ./stitch { Call, Input, Outcome, stitch }
import ./unreadable { Unreadable }

pub data Balance { input: Int = 0, billed: Int = 0, held: Int = 0, duplicate: Int = 0 }
Balance is Json

pub data Run { outcome: Outcome, balance: Balance }

// Each figure is added up by itself, and none is what's left over from the others.
pub fn Run.of(input: Input, tariff: Tariff) -> Run {
  // So all that stitch claims is true of the run, for this very input and tariff.
  claim identical(result.outcome, stitch(input, tariff))

  claim every call in result.outcome.calls {
    not call.is_billed() or stands_clear(call, input, tariff)
  }

  claim every call in result.outcome.calls {
    not call.is_billed() or call.is_clear_of(input.register)
  }

  // Nothing that a closed run billed is billed again, or held.
  claim every call in result.outcome.calls {
    every record in call.records { not fragments.was_billed(record.fragment, input.register) }
  }

  // The only copy of a fragment is never discarded.
  claim every record in input.records {
    fragments.was_billed(record.fragment, input.register) or result.outcome.has(record.fragment)
  }

  claim result.balance.input
    == result.balance.billed + result.balance.held + result.balance.duplicate
  claim result.balance.input == input.seconds()
  claim result.balance.billed
    == result.outcome.calls.sum(call => if call.is_billed() { call.accounted() } else { 0 })
  claim result.balance.held == result.outcome.held_seconds()
  claim result.balance.duplicate
    == result.outcome.repeats.sum(repeat => Int(repeat.record.fragment.seconds))

  outcome = stitch(input, tariff)
  var billed = 0, held = 0
  for at, call in outcome.calls {
    invariant billed + held == outcome.calls[..at].sum(done => done.accounted())

    // This isn't needed, but the proof is much quicker with it.
    invariant billed
      == outcome.calls[..at].sum(done => if done.is_billed() { done.accounted() } else { 0 })

    match call.fate {
      :billed(lines) => billed += lines.sum(line => line.to - line.from)
      :held(_) => held += total_seconds(call.records)
    }
  }

  balance = Balance {
    input: total_seconds(input.records) + known_seconds(input.unreadable),
    billed,
    held: held + known_seconds(outcome.unreadable),
    duplicate: outcome.repeats.sum(repeat => Int(repeat.record.fragment.seconds)),
  }

  Run { outcome, balance }
}

// Each of a call's fragments is well clear of every other with its id, in the run or billed before.
// If its switch never reuses a reference, that means that there is no other.
pub spec fn stands_clear(call: Call, input: Input, tariff: Tariff) -> Bool {
  reuse = input.reuse_for(call.id, tariff)
  every own in call.records {
    (every other in input.records {
      other.fragment.call != call.id
        or call.has(other.fragment)
        or reuse.is_well_clear(own.fragment.span(), other.fragment.span())
    })
      and parts.is_clear_of_billed(
        own.fragment.span(),
        fragments.billed_under(input.register, call.id),
        reuse,
      )
  }
}

fn known_seconds(rows: [Unreadable]) -> Int { rows.sum(row => Int(row.seconds else 0)) }

// The same figures for each batch, by its name.
pub fn by_batch(outcome: Outcome) -> Map<Text, Balance> {
  var batches = Map<Text, Balance>()
  for call in outcome.calls {
    for record in call.records {
      edit batch = batches.get_or_insert(record.origin.batch, Balance {})
      edit share = if call.is_billed() { batch.billed } else { batch.held }
      share += record.fragment.seconds
    }
  }

  for row in outcome.unreadable {
    batches.get_or_insert(row.origin.batch, Balance {}).held += (row.seconds else 0)
  }

  for repeat in outcome.repeats {
    record = repeat.record
    batches.get_or_insert(record.origin.batch, Balance {}).duplicate += record.fragment.seconds
  }

  for _, edit batch in batches { batch.input = batch.billed + batch.held + batch.duplicate }
  batches
}
