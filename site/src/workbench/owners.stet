// Decides whose a held file's rows are, when it may be older than a rename.
part of workbench

// A held file may be older than a rename, and would bill its calls again as another switch's. What
// was `settled` before it was edited still stands.
fn Workbench.renamed_in(self, batch: Batch, settled: Map<Text, Text>) -> Map<Text, Text> {
  var renamed = Map<Text, Text>()
  if batch.switch is not none or @switches.all(switch => switch.former_names.is_empty()) {
    return renamed
  }

  sheet = Sheet.parse(batch.text)
  for written in exports.names_in_held_file(sheet) {
    meant = settled.get(written).map(name => @name_now(name)) else @meant_by(written, sheet)
    if meant != (@spelling_of(written) else written) { renamed[written] = meant }
  }

  renamed
}

// Of the switches that have had a name, the one that knows most of a held file's rows for it. A tie
// goes to the switch that has the name now.
fn Workbench.meant_by(self, written: Str, sheet: Sheet) -> Text {
  var holders = @once_called(written)
  if @spelling_of(written) is some(present) { holders.insert(0, present) }
  if holders.size <= 1 { return holders.first() else written }
  rows = traces_from(written, exports.read_held_file(sheet, "", name => name))
  holders.min_by(switch => -@count_known(switch, rows)) else written
}

// Enough of a row to know it again, whichever switch and markers it's read with.
data Trace { reference: Text, start: Int?, seconds: Length? }

fn trace_of(fragment: Fragment) -> Trace {
  Trace { reference: fragment.call.reference, start: fragment.start, seconds: fragment.seconds }
}

fn traces_from(switch: Str, entries: [Entry]) -> List<Trace> {
  entries.filter(entry => entry.call().switch == switch).map(entry => match entry {
    :record(record) => trace_of(record.fragment)
    :unreadable(row) => Trace {
      reference: row.call.reference,
      start: row.start,
      seconds: row.seconds,
    }
  })
}

// How many of these rows a switch has billed, or has in the open run.
fn Workbench.count_known(self, switch: Str, rows: [Trace]) -> Int {
  var known = Set.of(traces_from(switch, @batches.flat_map(batch => @entries_in(batch))))
  for reference in Set.of(rows.map(row => "{row.reference}")) {
    for call in billed_under(@register, CallId { switch, reference }) {
      for fragment in call.fragments { known.add(trace_of(fragment)) }
    }
  }

  rows.count(row => known.has(row))
}
