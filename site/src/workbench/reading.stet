// Reads the batches into the open run.
part of workbench

// The open run. The page shows this, and closing the run keeps it.
pub fn Workbench.run(self) -> Run {
  claim identical(result, Run.of(@input(), @tariff))
  claim every call in result.outcome.calls { not call.is_billed() or call.is_clear_of(@register) }

  Run.of(@input(), @tariff)
}

pub fn Workbench.input(self) -> Input {
  // Each row of each batch goes into the run, just once.
  claim holds(result, @batches.flat_map(batch => @entries_in(batch)))
  claim identical(result.register, @register) and identical(result.corrections, @corrections())
  claim identical(result.reuse_after, @reuse_settings())

  var input = Input {
    corrections: @corrections(),
    reuse_after: @reuse_settings(),
    register: @register,
  }

  for at, batch in @batches {
    invariant holds(input, @batches[..at].flat_map(done => @entries_in(done)))

    found = @entries_in(batch)
    spec all = @batches[..at].flat_map(done => @entries_in(done))
    spec own = found
    for i, entry in take found {
      invariant holds(input, all + own[..i])

      match take entry {
        :record(record) => input.records.push(record)
        :unreadable(row) => input.unreadable.push(row)
      }
    }
  }

  input
}

spec fn holds(input: Input, entries: [Entry]) -> Bool {
  input.records.map(record => Entry.record(record)) == entries.filter(entry => entry is :record(_))
    and input.unreadable.map(row => Entry.unreadable(row))
      == entries.filter(entry => entry is :unreadable(_))
}

pub fn Workbench.entries_in(self, batch: Batch) -> List<Entry> {
  spec pasted = Sheet.parse(batch.text)
  claim result.size == pasted.rows.size
  claim every i, row in pasted.rows {
    result[i].origin() == Origin { batch: batch.name, line: row.line }
  }

  // A switch's rows are read by its own mapping.
  claim if batch.switch is some(source) and @switch_named(source) is some(known) {
    known.name == source and every i, row in pasted.rows {
      known.mapping.reads(pasted, row, source, batch.name, result[i])
    }
  }

  // A guess makes no fragments.
  claim if @is_waiting(batch) {
    every entry in result { entry is :unreadable(_) }
  }

  // Whichever run a fragment came in, its switch's present markers say whether it's the last.
  claim every entry in result {
    if entry is :record(Record { fragment, marker: some(marker), .. })
        and @switch_named(fragment.call.switch) is some(known)
        and known.has_saved_mapping()
        and known.mapping.columns.get(:ending) == marker.column {
      fragment.is_last == known.mapping.last_marks.has(marker.text)
    }
  }

  sheet = Sheet.parse(batch.text)
  name = batch.switch else {
    carried = held_file.entries_in(sheet, batch.name, written => @name_for_written(batch, written))
    return carried.map(entry => @judged_again(entry))
  }

  switch = @switch_named(name) else Switch { name }
  if switch.has_saved_mapping() { return switch.mapping.read(sheet, name, batch.name) }
  switch.mapping.hold(sheet, name, batch.name, "Its switch's mapping hasn't been saved")
}

// A held file's `last` stands only where its marker can't be judged here.
fn Workbench.judged_again(self, take entry: Entry) -> Entry {
  match edit entry {
    :record(record) => if @is_ending(record.fragment.call.switch, record.marker) is some(is_last) {
      record.fragment.is_last = is_last
    }
    :unreadable(row) => if @is_ending(row.call.switch, row.marker) is some(is_last) {
      row.is_last = is_last
    }
  }

  entry
}

// A marker from another column could mean the opposite, so it gets no answer.
fn Workbench.is_ending(self, switch: Str, marker: Marker?) -> Bool? {
  kept = try marker
  known = try @switch_named(switch)
  if not known.has_saved_mapping() or known.mapping.columns.get(:ending) != kept.column {
    return none
  }

  known.mapping.last_marks.has(kept.text)
}

pub fn Workbench.corrections(self) -> Map<Text, Int> {
  claim every switch in @switches { result.has(switch.name) }
  claim every name, seconds in result {
    any switch in @switches { switch.name == name and switch.correction == seconds }
  }

  Map.of(@switches, switch => (switch.name, Int(switch.correction)))
}

pub fn Workbench.reuse_settings(self) -> Map<Text, Minutes> {
  claim every switch in @switches { switch.reuse_after is none or result.has(switch.name) }
  claim every name, minutes in result {
    any switch in @switches { switch.name == name and switch.reuse_after == minutes }
  }

  var settings = Map<Text, Minutes>()
  for switch in @switches {
    if switch.reuse_after is some(minutes) { settings[switch.name] = minutes }
  }

  settings
}
