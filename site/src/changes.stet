// Every change that the page can make to the workbench, and what none of them may lose.
import ./renaming { Rename }
import ./rules/billing { Tariff }
import ./rules/fragments { billed_under, has_no_overlap }
import ./sample
import ./workbench { Batch, Switch, Workbench }

pub type Change =
  | add_batch(batch: Batch, clears_sample: Bool)
  | edit_batch(opened: Batch, edited: Batch)
  | remove_batch(name: Text)
  | save_switch(switch: Switch, name: Text)
  | remove_switch(name: Text)
  | set_tariff(Tariff)
  | close_run
  | load_sample
  | clear_sample
  | erase_everything

pub fn apply(edit bench: Workbench, change: Change) {
  spec rename = if succeeds { change.rename() } else { none }

  // Once a real call has been billed, it's remembered, and so are the files of every run. A rename
  // moves it to its switch's new name.
  claim change is :erase_everything or every id, calls in old bench.register {
    is_remembered = match rename {
      some(made) => made.moves(old bench.register, bench.register)
      none => calls.is_prefix_of(billed_under(bench.register, id))
    }

    sample.has_call(id)
      or (is_remembered and (old bench.closed_runs).is_prefix_of(bench.closed_runs))
  }

  // Saving one switch, under whatever name, alters no other and no closed run.
  claim if change is :save_switch(saved, _) {
    identical(bench.closed_runs, old bench.closed_runs) and every i, other in old bench.switches {
      other.name == saved.name or bench.switches.get(i) == other
    }
  }

  // However the settings change from run to run, no time is billed twice under one reference.
  claim if has_no_overlap(old bench.register) { has_no_overlap(bench.register) }

  // A batch of real records goes only if it's removed, its run is closed, or it's edited by someone
  // who saw it as it is, but for a switch's name.
  claim change is :close_run | :erase_everything or every batch in old bench.batches {
    sample.has_batch(old bench, batch)
      or change.is_about(batch, old bench)
      or bench.batches.has(batch)
      or (rename is some(made) and any kept in bench.batches { made.keeps(batch, kept) })
  }

  // A correction goes beside its batch only if someone else has edited that.
  claim if change is :edit_batch(_, _)
      and any batch in old bench.batches { change.is_about(batch, old bench) } {
    bench.batches.size == old bench.batches.size
  }

  // Apart from the sample's, a mapping counts as saved only because someone saved that very one.
  claim change is :load_sample or every switch in bench.switches {
    not switch.has_saved_mapping()
      or (old bench.switches).has(switch)
      or change.saves(switch)
      or (rename is some(made) and any was in old bench.switches { switch == made.of_switch(was) })
  }

  claim change is :set_tariff(_) | :erase_everything or bench.tariff == old bench.tariff

  match change {
    :add_batch(batch, clears_sample) => {
      if clears_sample { sample.clear(edit bench) }
      bench.put_batch(batch)
    }
    :edit_batch(opened, edited) => bench.put_batch(edited, replacing: opened)
    :remove_batch(name) => bench.batches.retain(other => other.name != name)
    :save_switch(switch, name) => {
      bench.put_switch(switch)
      Rename { from: switch.name, to: name }.apply(edit bench)
    }
    :remove_switch(name) => bench.switches.retain(other => other.name != name)
    :set_tariff(tariff) => bench.tariff = tariff
    :close_run => bench.close_run()
    :load_sample => sample.load(edit bench)
    :clear_sample => sample.clear(edit bench)
    :erase_everything => bench = Workbench {}
  }
}

spec fn Change.is_about(self, batch: Batch, bench: Workbench) -> Bool {
  match self {
    :edit_batch(opened, _) => bench.is_unedited(batch, opened)
    :remove_batch(name) => name == batch.name
    else => false
  }
}

spec fn Change.saves(self, switch: Switch) -> Bool {
  :save_switch(saved, name) = self else return false
  switch == saved or switch == Rename { from: saved.name, to: name }.of_switch(saved)
}

spec fn Change.rename(self) -> Rename? {
  :save_switch(switch, name) = self else return none
  if name == switch.name { none } else { Rename { from: switch.name, to: name } }
}
