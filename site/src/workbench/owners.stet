// Decides which switch owns a held file's rows. The file may be older than a rename, and would then
// bill its calls again as another switch's.
part of workbench

// Works out `renamed` for a batch that's being saved: each name whose rows are owned by another
// switch than the one that has it now. What was `decided` before the batch was edited still stands.
fn Workbench.renamed_owners(self, batch: Batch, decided: Map<Text, Text>) -> Map<Text, Text> {
  var renamed = Map<Text, Text>()
  if batch.switch is not none or @switches.all(switch => switch.former_names.is_empty()) {
    return renamed
  }

  sheet = Sheet.parse(batch.text)
  for written in held_file.names_in(sheet) {
    owner = match decided.get(written) {
      some(name) => @name_for_noted(name)
      none => @likeliest_owner(written, sheet)
    }

    if owner != (@name_for_typed(written) else written) { renamed[written] = owner }
  }

  renamed
}

// Of the switches that have had a name, the one that knows most of a held file's rows for it. A tie
// goes to the switch that has the name now.
fn Workbench.likeliest_owner(self, written: Str, sheet: Sheet) -> Text {
  var holders = @former_holders_of(written)
  if @name_for_typed(written) is some(present) { holders.insert(0, present) }
  if holders.size <= 1 { return holders.first() else written }
  rows = keys_from(written, held_file.entries_in(sheet, "", name => name))
  holders.min_by(switch => -@count_known(switch, rows)) else written
}

// Enough of a row to know it again, whichever switch and markers it's read with.
data RowKey { reference: Text, start: Int?, seconds: Length? }

fn key_of(fragment: Fragment) -> RowKey {
  RowKey { reference: fragment.call.reference, start: fragment.start, seconds: fragment.seconds }
}

fn keys_from(switch: Str, entries: [Entry]) -> List<RowKey> {
  entries.filter(entry => entry.call().switch == switch).map(entry => match entry {
    :record(record) => key_of(record.fragment)
    :unreadable(row) => RowKey {
      reference: row.call.reference,
      start: row.start,
      seconds: row.seconds,
    }
  })
}

// How many of these rows a switch has billed, or has in the open run.
fn Workbench.count_known(self, switch: Str, rows: [RowKey]) -> Int {
  var known = Set.of(keys_from(switch, @batches.flat_map(batch => @entries_in(batch))))
  for reference in Set.of(rows.map(row => "{row.reference}")) {
    for call in billed_under(@register, CallId { switch, reference }) {
      for fragment in call.fragments { known.add(key_of(fragment)) }
    }
  }

  rows.count(row => known.has(row))
}
