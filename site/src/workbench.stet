// Everything that's saved. The open run's results are worked out from it, and aren't kept.
import json { Json }
import unicode
import ./formats/exports
import ./formats/guess
import ./formats/mapping { Entry, Mapping }
import ./formats/sheet { Sheet }
import ./formats/times { Correction }
import ./rules/balance { Balance, Run }
import ./rules/bands { Period, Schedule }
import ./rules/billing { Tariff }
import ./rules/fragments {
  CallId, Fragment, Length, Marker, Origin, Record, Register, Settled, billed_under,
}
import ./rules/rounding { Rounding }
import ./rules/stitch { Input, Outcome, register_billed }
import ./rules/timeline { Minutes }

// A switch that never reuses a reference has no `reuse_after`.
pub data Switch {
  key name: Text,
  mapping: Mapping = Mapping {},
  correction: Correction = 0,
  is_confirmed: Bool? = none,
  reuse_after: Minutes? = none,
  former_names: List<Text> = [],
}

Switch is Json

// Older work doesn't say whether a mapping was saved or only guessed, so a finished one counts.
pub fn Switch.has_saved_mapping(self) -> Bool { @is_confirmed else @mapping.is_finished() }

// A held file has no `switch`, since each of its rows names its own. If one of those has been
// renamed since, `renamed` leads from the name as it's written to the present one.
pub data Batch { key name: Text, switch: Text?, text: Text, renamed: Map<Text, Text> = Map() }
Batch is Json

pub data ClosedRun { key number: Int, balance: Balance, billable_file: Text, held_file: Text }
ClosedRun is Json

pub fn ClosedRun.held_batch(self) -> Batch {
  Batch { name: "Held from run {@number}", switch: none, text: @held_file }
}

pub const office_hours = Period { weekdays: [0, 1, 2, 3, 4], from: 8 * 3600, to: 18 * 3600 }

pub data Workbench {
  switches: List<Switch> = [],
  batches: List<Batch> = [],
  tariff: Tariff = Tariff {
    schedule: Schedule { periods: [office_hours] },
    rounding: Rounding {},
    tolerance: 2,
  },
  closed_runs: List<ClosedRun> = [],
  register: Register = Map(),
  is_sample: Bool = false,
}

pub Workbench is Json {
  is_saved = true
  version = 2
  fn upgrade(take old: WorkbenchV1) -> Workbench {
    Workbench {
      switches: old.switches,
      batches: old.batches,
      tariff: old.tariff,
      closed_runs: old.closed_runs,
      register: in_lists(old.register),
      is_sample: old.is_sample,
    }
  }
}

// Work from when the register had just one call for each switch and reference.
data WorkbenchV1 {
  switches: List<Switch> = [],
  batches: List<Batch> = [],
  tariff: Tariff = Tariff {
    schedule: Schedule { periods: [office_hours] },
    rounding: Rounding {},
    tolerance: 2,
  },
  closed_runs: List<ClosedRun> = [],
  register: Map<CallId, Settled> = Map(),
  is_sample: Bool = false,
}

pub WorkbenchV1 is Json

fn in_lists(older: Map<CallId, Settled>) -> Register {
  claim every id: CallId {
    result.get(id) == older.get(id).map(settled => [settled].list())
  }

  claim fragments.has_no_overlap(result)

  var register: Register = Map()
  for id, settled in older { register[id] = [settled] }
  register
}

pub fn Workbench.switch_named(self, name: Str) -> read Switch? {
  @switches.first_where(switch => switch.name == name)
}

// A batch that's resent under "north" has to meet its first copy under "North".
pub fn Workbench.spelling_of(self, typed: Str) -> Text? {
  wanted = unicode.name_key(typed.trim())
  @switches.first_where(switch => unicode.name_key(switch.name) == wanted)?.name
}

// The switches that have given up a name, in any spelling.
pub fn Workbench.once_called(self, name: Str) -> List<Text> {
  wanted = unicode.name_key(name)
  @switches
    .filter(switch => switch.former_names.any(former => unicode.name_key(former) == wanted))
    .map(switch => "{switch.name}")
}

// Follows a name that was noted a while ago, since another tab may have renamed its switch.
pub fn Workbench.name_now(self, name: Str) -> Text {
  if @switch_named(name) is not none { return name }
  @spelling_of(name) else (@once_called(name).first() else name)
}

// The present name of the switch that a held file's row means.
pub fn Workbench.switch_in(self, batch: Batch, written: Str) -> Text {
  batch.renamed.get(written) else (@spelling_of(written) else written)
}

// Returns the switch whose columns a sheet has, unless several have them.
pub fn Workbench.likely_switch(self, sheet: Sheet) -> Text? {
  fitting = @switches.filter(switch => switch.mapping.lacking(sheet) is none)
  [only] = fitting else return none
  only.name
}

pub fn Workbench.batch_named(self, name: Str) -> read Batch? {
  @batches.first_where(batch => batch.name == name)
}

// Whether a batch is one that was `opened` a while ago, with no change but to a switch's name. A
// rename that's undone leaves no trace, except that no switch has its name.
pub fn Workbench.is_unedited(self, batch: Batch, opened: Batch) -> Bool {
  claim if result { batch.name == opened.name and batch.text == opened.text }

  if batch.name != opened.name or batch.text != opened.text { return false }
  if batch.switch == opened.switch { return true }
  (some(now), some(then)) = (batch.switch, opened.switch) else return false
  @switch_named(then) is none or (@switch_named(now)?.former_names.has(then) else false)
}

// Adds a batch, or puts it in the place of the one that it's `replacing`, unless another tab has
// changed that one. A name that's taken gets a number, since a record's origin has to lead to just
// one batch.
pub fn Workbench.put_batch(edit self, take batch: Batch, replacing: read Batch? = none) {
  // The text is kept as it was pasted, and no other batch is lost or overwritten.
  claim any put in @batches {
    put.text == (old batch).text and put.switch == (old batch).switch
  }

  claim every other in old @batches { replacing == other or @batches.has(other) }
  claim @batches.size
    == old @batches.size + if (old @batches).any(other => replacing == other) { 0 } else { 1 }
  claim identical(self, Workbench { ..old self, switches: @switches, batches: @batches })

  wanted = copy batch.name
  var count = 1
  while @batches.any(other => other.name == batch.name and replacing != other) {
    count += 1
    batch.name = "{wanted} ({count})"
  }

  batch.renamed = @renamed_in(batch, replacing?.renamed else Map())
  @meet_switches(batch)
  match @batches.find_where(other => replacing == other) {
    some(place) => @batches[place] = batch
    none => @batches.push(batch)
  }
}

// A held file may be older than a rename, and would bill its calls again as another switch's. What
// was `settled` before it was edited still stands.
fn Workbench.renamed_in(self, batch: Batch, settled: Map<Text, Text>) -> Map<Text, Text> {
  var renamed = Map<Text, Text>()
  if batch.switch is not none or @switches.all(switch => switch.former_names.is_empty()) {
    return renamed
  }

  sheet = Sheet.parse(batch.text)
  for written in exports.names_in_held_file(sheet) {
    meant = settled.get(written).map(name => @name_now(name)) else @meant_by(written, sheet)
    if meant != (@spelling_of(written) else written) { renamed[written] = meant }
  }

  renamed
}

// Of the switches that have had a name, the one that knows most of a held file's rows for it. A tie
// goes to the switch that has the name now.
fn Workbench.meant_by(self, written: Str, sheet: Sheet) -> Text {
  var holders = @once_called(written)
  if @spelling_of(written) is some(present) { holders.insert(0, present) }
  if holders.size <= 1 { return holders.first() else written }
  rows = traces_from(written, exports.read_held_file(sheet, "", name => name))
  holders.min_by(switch => -@count_known(switch, rows)) else written
}

// Enough of a row to know it again, whichever switch and markers it's read with.
data Trace { reference: Text, start: Int?, seconds: Length? }

fn trace_of(fragment: Fragment) -> Trace {
  Trace { reference: fragment.call.reference, start: fragment.start, seconds: fragment.seconds }
}

fn traces_from(switch: Str, entries: [Entry]) -> List<Trace> {
  entries.filter(entry => entry.call().switch == switch).map(entry => match entry {
    :record(record) => trace_of(record.fragment)
    :unreadable(row) => Trace {
      reference: row.call.reference,
      start: row.start,
      seconds: row.seconds,
    }
  })
}

// How many of these rows a switch has billed, or has in the open run.
fn Workbench.count_known(self, switch: Str, rows: [Trace]) -> Int {
  var known = Set.of(traces_from(switch, @batches.flat_map(batch => @entries_in(batch))))
  for reference in Set.of(rows.map(row => "{row.reference}")) {
    for call in billed_under(@register, CallId { switch, reference }) {
      for fragment in call.fragments { known.add(trace_of(fragment)) }
    }
  }

  rows.count(row => known.has(row))
}

// Adds the switches that are new in a batch. One that's already set up is left as it is.
fn Workbench.meet_switches(edit self, batch: Batch) {
  sheet = Sheet.parse(batch.text)
  if batch.switch is some(name) {
    var switch = @switch_named(name) else Switch { name }
    if switch.mapping.columns.is_empty() {
      switch = Switch { ..switch, mapping: guess.mapping_for(sheet), is_confirmed: false }
    }

    @put_switch(switch)
    return
  }

  for name, correction in exports.switches_in_held_file(sheet) {
    if @switch_named(@switch_in(batch, name)) is none {
      @put_switch(Switch { name: @switch_in(batch, name), correction })
    }
  }
}

pub fn Workbench.put_switch(edit self, take switch: Switch) {
  match @switches.find_where(other => other.name == switch.name) {
    some(place) => @switches[place] = switch
    none => @switches.push(switch)
  }
}

// A switch has to be kept while anything in this run, or anything that's been billed, names it.
pub fn Workbench.needs_switch(self, name: Str) -> Bool {
  if @register.any((id, _) => id.switch == name) { return true }
  @batches.any(batch => match batch.switch {
    some(switch) => switch == name
    none => exports.switches_in_held_file(Sheet.parse(batch.text))
      .any((written, _) => @switch_in(batch, written) == name)
  })
}

// Whether a batch comes from a switch whose mapping has yet to be saved. A held file needs none.
pub fn Workbench.is_waiting(self, batch: Batch) -> Bool {
  name = batch.switch else return false
  not (@switch_named(name)?.has_saved_mapping() else false)
}

pub fn Workbench.waiting_switches(self) -> List<Text> {
  Set.of(@batches.filter_map(batch => if @is_waiting(batch) { batch.switch } else { none })).keys()
}

pub fn Workbench.entries_in(self, batch: Batch) -> List<Entry> {
  spec pasted = Sheet.parse(batch.text)
  claim result.size == pasted.rows.size
  claim every i, row in pasted.rows {
    result[i].origin() == Origin { batch: batch.name, line: row.line }
  }

  // A switch's rows are read by its own mapping.
  claim if batch.switch is some(source) and @switch_named(source) is some(known) {
    known.name == source and every i, row in pasted.rows {
      known.mapping.reads(pasted, row, source, batch.name, result[i])
    }
  }

  // A guess makes no fragments.
  claim if @is_waiting(batch) {
    every entry in result { entry is :unreadable(_) }
  }

  // Whichever run a fragment came in, its switch's present markers say whether it's the last.
  claim every entry in result {
    if entry is :record(Record { fragment, marker: some(marker), .. })
        and @switch_named(fragment.call.switch) is some(known)
        and known.has_saved_mapping()
        and known.mapping.columns.get(:ending) == marker.column {
      fragment.is_last == known.mapping.last_marks.has(marker.text)
    }
  }

  sheet = Sheet.parse(batch.text)
  name = batch.switch else {
    carried = exports.read_held_file(sheet, batch.name, written => @switch_in(batch, written))
    return carried.map(entry => @judged_again(entry))
  }

  switch = @switch_named(name) else Switch { name }
  if switch.has_saved_mapping() { return switch.mapping.read(sheet, name, batch.name) }
  switch.mapping.hold(sheet, name, batch.name, "Its switch's mapping hasn't been saved")
}

// A held file's `last` stands only where its marker can't be judged here.
fn Workbench.judged_again(self, take entry: Entry) -> Entry {
  match edit entry {
    :record(record) => if @is_ending(record.fragment.call.switch, record.marker) is some(is_last) {
      record.fragment.is_last = is_last
    }
    :unreadable(row) => if @is_ending(row.call.switch, row.marker) is some(is_last) {
      row.is_last = is_last
    }
  }

  entry
}

// A marker from another column could mean the opposite, so it gets no answer.
fn Workbench.is_ending(self, switch: Str, marker: Marker?) -> Bool? {
  kept = try marker
  known = try @switch_named(switch)
  if not known.has_saved_mapping() or known.mapping.columns.get(:ending) != kept.column {
    return none
  }

  known.mapping.last_marks.has(kept.text)
}

pub fn Workbench.corrections(self) -> Map<Text, Int> {
  claim every switch in @switches { result.has(switch.name) }
  claim every name, seconds in result {
    any switch in @switches { switch.name == name and switch.correction == seconds }
  }

  Map.of(@switches, switch => (switch.name, Int(switch.correction)))
}

pub fn Workbench.reuse_settings(self) -> Map<Text, Minutes> {
  claim every switch in @switches { switch.reuse_after is none or result.has(switch.name) }
  claim every name, minutes in result {
    any switch in @switches { switch.name == name and switch.reuse_after == minutes }
  }

  var settings = Map<Text, Minutes>()
  for switch in @switches {
    if switch.reuse_after is some(minutes) { settings[switch.name] = minutes }
  }

  settings
}

// A clock correction that a held file states, and the switch's own, which is used instead.
pub data Overruled { switch: Text, stated: Int, used: Int }

pub fn Workbench.overruled_in(self, batch: Batch) -> List<Overruled> {
  if batch.switch is not none { return [] }
  corrections = @corrections()
  var found = Set<Overruled>()
  for (written, correction) in Set.of(exports.stated_corrections(Sheet.parse(batch.text))) {
    stated = correction else continue
    switch = @switch_in(batch, written)
    used = corrections.get(switch) else 0
    if stated != used { found.add(Overruled { switch, stated, used }) }
  }

  found.keys()
}

spec fn holds(input: Input, entries: [Entry]) -> Bool {
  input.records.map(record => Entry.record(record)) == entries.filter(entry => entry is :record(_))
    and input.unreadable.map(row => Entry.unreadable(row))
      == entries.filter(entry => entry is :unreadable(_))
}

pub fn Workbench.input(self) -> Input {
  // Each row of each batch goes into the run, just once.
  claim holds(result, @batches.flat_map(batch => @entries_in(batch)))
  claim identical(result.register, @register) and identical(result.corrections, @corrections())
  claim identical(result.reuse_after, @reuse_settings())

  var input = Input {
    corrections: @corrections(),
    reuse_after: @reuse_settings(),
    register: @register,
  }

  for at, batch in @batches {
    invariant holds(input, @batches[..at].flat_map(done => @entries_in(done)))

    found = @entries_in(batch)
    spec all = @batches[..at].flat_map(done => @entries_in(done))
    spec own = found
    for i, entry in take found {
      invariant holds(input, all + own[..i])

      match take entry {
        :record(record) => input.records.push(record)
        :unreadable(row) => input.unreadable.push(row)
      }
    }
  }

  input
}

// The open run. The page shows this, and closing the run keeps it.
pub fn Workbench.run(self) -> Run {
  claim identical(result, Run.of(@input(), @tariff))
  claim every call in result.outcome.calls { not call.is_billed() or call.is_clear_of(@register) }

  Run.of(@input(), @tariff)
}

pub fn Workbench.run_number(self) -> Int { @closed_runs.size + 1 }

// The held file has only the cells that are mapped, so a run with such a batch shouldn't be closed.
pub fn Workbench.unmapped_batch(self) -> Text? {
  for batch in @batches {
    switch = @switch_named(batch.switch else continue) else return batch.name
    if not switch.mapping.is_finished() { return batch.name }
    if switch.mapping.lacking(Sheet.parse(batch.text)) is not none { return batch.name }
  }

  none
}

// Whether an input has just what a run held.
fn carries_over(next: Input, closed: Outcome) -> Bool {
  claim if result {
    every call in closed.calls {
      call.is_billed() or every record in call.records {
        any carried in next.records { carried.fragment == record.fragment }
      }
    }
  }

  claim if result { next.seconds() == closed.held_seconds() }

  held = closed.held_fragments()
  arrived = next.records.map(record => record.fragment)
  has_rows = next.unreadable.size == closed.unreadable.size
    and every i in 0..closed.unreadable.size {
      next.unreadable[i].call == closed.unreadable[i].call
        and next.unreadable[i].start == closed.unreadable[i].start
        and next.unreadable[i].seconds == closed.unreadable[i].seconds
        and next.unreadable[i].is_jumbled() == closed.unreadable[i].is_jumbled()
    }

  arrived == held and has_rows
}

pub data StillWaiting {}
pub data NotCarriedOver {}

// Keeps the run's files, and begins the next run with just what was held.
pub fn Workbench.close_run(edit self) fails StillWaiting | NotCarriedOver {
  spec closed = (old self).run()
  claim if fails { identical(self, old self) }
  claim identical(@switches, old @switches) and @tariff == old @tariff
  claim fails or every batch in old @batches { not (old self).is_waiting(batch) }

  // The register gains just the calls that were billed, with their fragments, and forgets none.
  claim every id, calls in old @register { calls.is_prefix_of(billed_under(@register, id)) }
  claim fails
    or stitch.has_gained(old @register, @register, closed.outcome.calls, old @run_number())
  claim if fragments.has_no_overlap(old @register) { fragments.has_no_overlap(@register) }
  claim fails or every id: CallId {
    @register.has(id)
      == ((old @register).has(id)
        or any call in closed.outcome.calls { call.id == id and call.is_billed() })
  }

  claim fails or every call in closed.outcome.calls {
    every record in call.records {
      fragments.was_billed(record.fragment, @register) == call.is_billed()
    }
  }

  // What's kept is the run that was shown, and earlier runs stay as they were.
  claim (old @closed_runs).is_prefix_of(@closed_runs)
  claim if succeeds {
    @closed_runs.size == old @closed_runs.size + 1
      and @closed_runs.last() is some(kept)
      and kept.balance == closed.balance
      and kept.billable_file == exports.billable_file(closed.outcome)
  }

  // The next run begins with the seconds that this one held, and no fragment that came is lost.
  claim fails or @input().seconds() == closed.balance.held
  claim fails or every record in (old self).input().records {
    fragments.was_billed(record.fragment, @register)
      or any carried in @input().records { carried.fragment == record.fragment }
  }

  if @batches.any(batch => @is_waiting(batch)) { fail StillWaiting {} }

  number = @run_number()
  Run { outcome, balance } = @run()
  finished = ClosedRun {
    number,
    balance,
    billable_file: exports.billable_file(outcome),
    held_file: exports.held_file(outcome, @corrections()),
  }

  var next = Workbench { ..self, batches: [] }
  register_billed(edit next.register, outcome.calls, number)
  if outcome.calls.any(call => not call.is_billed()) or not outcome.unreadable.is_empty() {
    next.batches.push(finished.held_batch())
  }

  next.closed_runs.push(finished)

  // No proof follows a cell through the file's text, so it's read back before the batches go.
  if not carries_over(next.input(), outcome) { fail NotCarriedOver {} }
  self = next
}
