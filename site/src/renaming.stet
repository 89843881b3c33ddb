// Gives a switch another name, in everything that's kept under its name.
import unicode
import ./formats/exports
import ./formats/sheet { Sheet }
import ./rules/fragments { CallId, Fragment, Register, Settled, billed_under }
import ./sample
import ./workbench { Batch, Switch, Workbench }

pub data Rename { from: Text, to: Text }

pub type Refusal = blank | taken(by: Text) | in_sample

// A byte-order mark can't be seen, and wouldn't be read back from a held file.
pub fn tidy(typed: Str) -> Text { unicode.trim(typed.replace("\u{feff}", "")) }

pub fn Rename.refusal(self, bench: Workbench) -> Refusal? {
  if unicode.trim(@to).is_empty() { return :blank }
  if @to == @from { return none }
  if sample.has_switch(bench, @from) { return :in_sample }
  wanted = unicode.name_key(@to)
  for other in bench.switches {
    if other.name != @from and unicode.name_key(other.name) == wanted { return :taken(other.name) }
  }

  // Older work may have billed calls under a name that no switch has.
  if bench.register.any((id, _) => id.switch == @to) { return :taken(@to) }
  none
}

pub fn Rename.apply(self, edit bench: Workbench) fails Refusal {
  if @refusal(bench) is some(refusal) { fail refusal }
  if @to == @from { return }

  // A held file's names are looked up while the switches still have their old ones.
  bench.batches = bench.batches.map(batch => @of_batch(batch, bench))
  bench.switches = bench.switches.map(switch => @of_switch(switch))
  bench.register = @of_register(bench.register)
}

pub fn Rename.of_name(self, name: Str) -> Text {
  if name == @from { @to } else { name }
}

pub fn Rename.of_id(self, id: CallId) -> CallId { CallId { ..id, switch: @of_name(id.switch) } }

pub fn Rename.of_switch(self, switch: Switch) -> Switch {
  if switch.name != @from or @to == @from { return switch }
  former_names = switch.former_names.filter(name => name != @to) + [@from]
  Switch { ..switch, name: @to, former_names }
}

// A held file's text is left alone, since a row that's spoiled couldn't be written back as it was.
fn Rename.of_batch(self, batch: Batch, bench: Workbench) -> Batch {
  if batch.switch is some(name) { return Batch { ..batch, switch: @of_name(name) } }
  var renamed = batch.renamed
  for written in exports.names_in_held_file(Sheet.parse(batch.text)) {
    if bench.switch_in(batch, written) == @from { renamed[written] = @to }
  }

  Batch { ..batch, renamed }
}

pub fn Rename.of_call(self, call: Settled) -> Settled {
  Settled {
    ..call,
    fragments: call.fragments.map(fragment => Fragment { ..fragment, call: @of_id(fragment.call) }),
  }
}

fn Rename.of_register(self, register: Register) -> Register {
  var moved: Register = Map()
  for id, calls in register { moved[@of_id(id)] = calls.map(call => @of_call(call)) }
  moved
}

// What a switch is called after one step, which may be a rename or take one back. A renamed switch
// keeps its place in the list.
pub fn name_after(name: Str, before: Workbench, after: Workbench) -> Text {
  now = before.name_now(name)
  if after.switches.size != before.switches.size or after.switch_named(now) is not none {
    return now
  }

  after.switches[before.switches.find_where(switch => switch.name == now) else return now].name
}
