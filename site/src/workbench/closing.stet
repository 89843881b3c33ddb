// What keeps a run open, and what closing it does. The one other thing that can keep it open is a
// failure to save the close, which is `NotSaved` in state.stet.
part of workbench

// A batch may be `waiting` for its switch's mapping to be saved, or be `unmapped` in some column.
// What's held is `not_carried_over` if the held file doesn't read back as it should.
pub type Obstacle = waiting | unmapped(batch: Text) | not_carried_over

// The obstacle that's known before a close is tried, if any. The page offers no close while there
// is one. Only `close_run` can find out whether what's held is carried over.
pub fn Workbench.obstacle(self) -> Obstacle? {
  if @has_waiting_batch() { return :waiting }
  :unmapped(try @batches.first_where(batch => @is_unmapped(batch))?.name)
}

// Whether a batch comes from a switch whose mapping has yet to be saved. A held file needs none.
fn Workbench.is_waiting(self, batch: Batch) -> Bool {
  name = batch.switch else return false
  not (@switch_named(name)?.has_saved_mapping() else false)
}

fn Workbench.has_waiting_batch(self) -> Bool { @batches.any(batch => @is_waiting(batch)) }

pub fn Workbench.waiting_switches(self) -> List<Text> {
  Set.of(@batches.filter_map(batch => if @is_waiting(batch) { batch.switch } else { none })).keys()
}

// The held file has only the cells that are mapped, so closing would lose the rest of such a batch.
fn Workbench.is_unmapped(self, batch: Batch) -> Bool {
  switch = @switch_named(batch.switch else return false) else return true
  not switch.mapping.is_finished() or switch.mapping.lacking(Sheet.parse(batch.text)) is not none
}

// Keeps the run's files, and begins the next run with just what was held. It doesn't look for an
// unmapped batch, which is left to `obstacle`.
pub fn Workbench.close_run(edit self) fails Obstacle {
  spec closed = (old self).run()
  claim if fails { identical(self, old self) }
  claim identical(@switches, old @switches) and @tariff == old @tariff
  claim fails or every batch in old @batches { not (old self).is_waiting(batch) }

  // The register gains just the calls that were billed, with their fragments, and forgets none.
  claim every id, calls in old @register { calls.is_prefix_of(billed_under(@register, id)) }
  claim fails or has_gained(old @register, @register, closed.outcome.calls, old @run_number())
  claim if fragments.has_no_overlap(old @register) { fragments.has_no_overlap(@register) }
  claim fails or every id: CallId {
    @register.has(id)
      == ((old @register).has(id)
        or any call in closed.outcome.calls { call.id == id and call.is_billed() })
  }

  claim fails or every call in closed.outcome.calls {
    every record in call.records {
      fragments.was_billed(record.fragment, @register) == call.is_billed()
    }
  }

  // What's kept is the run that was shown, and earlier runs stay as they were.
  claim (old @closed_runs).is_prefix_of(@closed_runs)
  claim if succeeds {
    @closed_runs.size == old @closed_runs.size + 1
      and @closed_runs.last() is some(kept)
      and kept.balance == closed.balance
      and kept.billable_file == billable_file.write(closed.outcome)
  }

  // The next run begins with the seconds that this one held, and no fragment that came is lost.
  claim fails or @input().seconds() == closed.balance.held
  claim fails or every record in (old self).input().records {
    fragments.was_billed(record.fragment, @register)
      or any carried in @input().records { carried.fragment == record.fragment }
  }

  if @has_waiting_batch() { fail Obstacle.waiting }

  number = @run_number()
  Run { outcome, balance } = @run()
  finished = ClosedRun {
    number,
    balance,
    billable_file: billable_file.write(outcome),
    held_file: held_file.write(outcome, @corrections()),
  }

  var next = Workbench { ..self, batches: [] }
  register_billed(edit next.register, outcome.calls, number)
  if outcome.calls.any(call => not call.is_billed()) or not outcome.unreadable.is_empty() {
    next.batches.push(finished.held_batch())
  }

  next.closed_runs.push(finished)

  // No proof follows a cell through the file's text, so it's read back before the batches go.
  if not carries_over(next.input(), outcome) { fail Obstacle.not_carried_over }
  self = next
}

// Whether an input has just what a run held.
fn carries_over(next: Input, closed: Outcome) -> Bool {
  claim if result {
    every call in closed.calls {
      call.is_billed() or every record in call.records {
        any carried in next.records { carried.fragment == record.fragment }
      }
    }
  }

  claim if result { next.seconds() == closed.held_seconds() }

  held = closed.held_fragments()
  arrived = next.records.map(record => record.fragment)
  has_rows = next.unreadable.size == closed.unreadable.size
    and every i in 0..closed.unreadable.size {
      next.unreadable[i].call == closed.unreadable[i].call
        and next.unreadable[i].start == closed.unreadable[i].start
        and next.unreadable[i].seconds == closed.unreadable[i].seconds
        and next.unreadable[i].is_jumbled() == closed.unreadable[i].is_jumbled()
    }

  arrived == held and has_rows
}
