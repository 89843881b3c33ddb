// Gives a switch another name, in everything that's kept under its name.
import unicode
import ./formats/held_file
import ./formats/sheet { Sheet }
import ./rules/fragments { BilledCall, CallId, Fragment, Register }
import ./sample
import ./workbench { Batch, Switch, Workbench }

pub data Rename { from: Text, to: Text }

pub type Refusal = blank | taken(by: Text) | in_sample

// A byte-order mark can't be seen, and wouldn't be read back from a held file.
pub fn tidy(typed: Str) -> Text { unicode.trim(typed.replace("\u{feff}", "")) }

pub fn Rename.refusal(self, bench: Workbench) -> Refusal? {
  claim (result is none) == @is_allowed(bench)

  if unicode.trim(@to).is_empty() { return :blank }
  if @to == @from { return none }
  if sample.has_switch(bench, @from) { return :in_sample }
  wanted = unicode.name_key(@to)
  for other in bench.switches {
    if other.name != @from and unicode.name_key(other.name) == wanted { return :taken(other.name) }
  }

  // Older work may have billed calls under a name that no switch has.
  if bench.register.any((id, _) => id.switch == @to) { return :taken(@to) }
  none
}

spec fn has_distinct_names(switches: [Switch]) -> Bool {
  every later in 0..switches.size {
    every earlier in 0..later {
      unicode.name_key(switches[earlier].name) != unicode.name_key(switches[later].name)
    }
  }
}

spec fn Rename.is_allowed(self, bench: Workbench) -> Bool {
  is_free = (every other in bench.switches {
    other.name == @from or unicode.name_key(other.name) != unicode.name_key(@to)
  }) and every id, _ in bench.register { id.switch != @to }

  unicode.trim(@to) != "" and (@to == @from or (is_free and not sample.has_switch(bench, @from)))
}

pub fn Rename.apply(self, edit bench: Workbench) fails Refusal {
  claim succeeds == @is_allowed(old bench)
  claim if fails or @to == @from { identical(bench, old bench) }

  // No switch is left with a blank name, and no two with one name in any spelling.
  claim every switch in bench.switches {
    unicode.trim(switch.name) != "" or (old bench.switches).has(switch)
  }

  claim if has_distinct_names(old bench.switches) { has_distinct_names(bench.switches) }

  // No other switch is altered, and no closed run. The one that's renamed keeps all its settings.
  claim identical(bench.closed_runs, old bench.closed_runs)
  claim identical(bench.tariff, old bench.tariff) and bench.is_sample == old bench.is_sample
  claim fails or identical(bench.switches, (old bench.switches).map(switch => @of_switch(switch)))
  claim bench.switches.size == old bench.switches.size
  claim fails or every i, was in old bench.switches {
    now = bench.switches[i]
    if was.name == @from {
      identical(now, Switch { ..was, name: @to, former_names: now.former_names })
    } else {
      identical(now, was)
    }
  }

  // Each batch keeps its name, its text and its switch, and so does each row of a held file.
  claim bench.batches.size == old bench.batches.size
  claim fails or every i, was in old bench.batches { @keeps(was, bench.batches[i]) }
  claim fails or every i, was in old bench.batches {
    was.switch is not none or every written in held_file.names_in(Sheet.parse(was.text)) {
      is_nobodys = not was.renamed.has(written) and (old bench).name_for_typed(written) is none
      is_nobodys
        or bench.name_for_written(bench.batches[i], written)
          == @of_name((old bench).name_for_written(was, written))
    }
  }

  // A correction that was begun before the rename still finds its batch.
  claim every i, was in old bench.batches { bench.is_unedited(bench.batches[i], was) }

  // Each billed call stays with its switch, so that a resend under the new name isn't billed again.
  claim fails or @to == @from or @moves(old bench.register, bench.register)
  claim fails or every fragment: Fragment {
    not fragments.was_billed(fragment, old bench.register)
      or fragments.was_billed(Fragment { ..fragment, call: @of_id(fragment.call) }, bench.register)
  }

  claim if fragments.has_no_overlap(old bench.register) { fragments.has_no_overlap(bench.register) }

  if @refusal(bench) is some(refusal) { fail refusal }
  if @to == @from { return }

  spec before = bench

  // A held file's names are looked up while the switches still have their old ones.
  bench.batches = bench.batches.map(batch => @of_batch(batch, bench))
  bench.switches = bench.switches.map(switch => @of_switch(switch))
  bench.register = @of_register(bench.register)

  // The new name catches no spelling of another switch's.
  prove every written: Text {
    if before.name_for_typed(written) is some(name) and name != @from {
      bench.name_for_typed(written) == name
    }
  }
}

pub spec fn Rename.keeps(self, was: Batch, now: Batch) -> Bool {
  now.name == was.name
    and now.text == was.text
    and now.switch == was.switch.map(name => @of_name(name))
}

// Whether a register has each call of another, under its switch's new name, and no more.
pub spec fn Rename.moves(self, was: Register, now: Register) -> Bool {
  (every id, calls in was { now.get(@of_id(id)) == calls.map(call => @of_call(call)) })
    and every id, _ in now {
      any earlier, _ in was { @of_id(earlier) == id }
    }
}

pub fn Rename.of_name(self, name: Str) -> Text {
  if name == @from { @to } else { name }
}

pub fn Rename.of_id(self, id: CallId) -> CallId {
  claim result.reference == id.reference
  claim if id.switch == @from { result.switch == @to } else { result.switch == id.switch }

  CallId { ..id, switch: @of_name(id.switch) }
}

pub fn Rename.of_switch(self, switch: Switch) -> Switch {
  if switch.name != @from or @to == @from { return switch }
  former_names = switch.former_names.filter(name => name != @to) + [@from]
  Switch { ..switch, name: @to, former_names }
}

// A held file's text is left alone, since a row that's spoiled couldn't be written back as it was.
fn Rename.of_batch(self, batch: Batch, bench: Workbench) -> Batch {
  claim @keeps(batch, result)
  claim batch.switch is not none or every written in held_file.names_in(Sheet.parse(batch.text)) {
    result.renamed.get(written)
      == if bench.name_for_written(batch, written) == @from {
        some(@to)
      } else {
        batch.renamed.get(written)
      }
  }

  if batch.switch is some(name) { return Batch { ..batch, switch: @of_name(name) } }
  var renamed = batch.renamed
  names = held_file.names_in(Sheet.parse(batch.text))
  for at, written in names {
    invariant every name: Text {
      renamed.get(name)
        == if names[..at].has(name) and bench.name_for_written(batch, name) == @from {
          some(@to)
        } else {
          batch.renamed.get(name)
        }
    }

    if bench.name_for_written(batch, written) == @from { renamed[written] = @to }
  }

  Batch { ..batch, renamed }
}

pub fn Rename.of_call(self, call: BilledCall) -> BilledCall {
  BilledCall {
    ..call,
    fragments: call.fragments.map(fragment => Fragment { ..fragment, call: @of_id(fragment.call) }),
  }
}

fn Rename.of_register(self, register: Register) -> Register {
  proved require every id, _ in register { id.switch != @to }
  claim @moves(register, result)
  claim if fragments.has_no_overlap(register) { fragments.has_no_overlap(result) }

  var moved: Register = Map()
  for id, calls in register { moved[@of_id(id)] = calls.map(call => @of_call(call)) }
  moved
}
