// Everything that's saved. The open run's results are worked out from it, and aren't kept. What's
// done with a workbench is in this module's parts, one for each subject.
import json { Json }
import unicode
import ./formats/billable_file
import ./formats/guess
import ./formats/held_file
import ./formats/mapping { Entry, Mapping }
import ./formats/sheet { Sheet }
import ./formats/times { Correction }
import ./rules/balance { Balance, Run }
import ./rules/bands { Period, Schedule }
import ./rules/billing { Tariff }
import ./rules/fragments {
  BilledCall, CallId, Fragment, Length, Marker, Origin, Record, Register, billed_under,
}
import ./rules/registering { has_gained, register_billed }
import ./rules/rounding { Rounding }
import ./rules/stitch { Input, Outcome }
import ./rules/timeline { Minutes }

part workbench/batches
part workbench/clock_warnings
part workbench/closing
part workbench/older_work
part workbench/owners
part workbench/reading
part workbench/switch_names

// A switch that never reuses a reference has no `reuse_after`.
pub data Switch {
  key name: Text,
  mapping: Mapping = Mapping {},
  correction: Correction = 0,
  is_confirmed: Bool? = none,
  reuse_after: Minutes? = none,
  former_names: List<Text> = [],
}

Switch is Json

// Older work doesn't say whether a mapping was saved or only guessed, so a finished one counts.
pub fn Switch.has_saved_mapping(self) -> Bool { @is_confirmed else @mapping.is_finished() }

pub type MappingState = unfinished | unsaved | ready

pub fn Switch.mapping_state(self) -> MappingState {
  if not @mapping.is_finished() { return :unfinished }
  if @has_saved_mapping() { :ready } else { :unsaved }
}

// A held file has no `switch`, since each of its rows names its own. If one of those has been
// renamed since, `renamed` leads from the name as it's written to the present one.
pub data Batch { key name: Text, switch: Text?, text: Text, renamed: Map<Text, Text> = Map() }
Batch is Json

pub data ClosedRun { key number: Int, balance: Balance, billable_file: Text, held_file: Text }
ClosedRun is Json

pub fn ClosedRun.held_batch(self) -> Batch {
  Batch { name: "Held from run {@number}", switch: none, text: @held_file }
}

pub const office_hours = Period { weekdays: [0, 1, 2, 3, 4], from: 8 * 3600, to: 18 * 3600 }

pub data Workbench {
  switches: List<Switch> = [],
  batches: List<Batch> = [],
  tariff: Tariff = Tariff {
    schedule: Schedule { periods: [office_hours] },
    rounding: Rounding {},
    tolerance: 2,
  },
  closed_runs: List<ClosedRun> = [],
  register: Register = Map(),
  is_sample: Bool = false,
}

pub Workbench is Json {
  is_saved = true
  version = 2
  fn upgrade(take old: WorkbenchV1) -> Workbench {
    Workbench {
      switches: old.switches,
      batches: old.batches,
      tariff: old.tariff,
      closed_runs: old.closed_runs,
      register: in_lists(old.register),
      is_sample: old.is_sample,
    }
  }
}

pub fn Workbench.switch_named(self, name: Str) -> read Switch? {
  @switches.first_where(switch => switch.name == name)
}

pub fn Workbench.batch_named(self, name: Str) -> read Batch? {
  @batches.first_where(batch => batch.name == name)
}

pub fn Workbench.put_switch(edit self, take switch: Switch) {
  match @switches.find_where(other => other.name == switch.name) {
    some(place) => @switches[place] = switch
    none => @switches.push(switch)
  }
}

pub fn Workbench.run_number(self) -> Int { @closed_runs.size + 1 }
