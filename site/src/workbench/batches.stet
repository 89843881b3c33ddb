// Adds and corrects batches, and keeps the switches that they need.
part of workbench

// Adds a batch. A correction takes the place of the one that it's `replacing`, given as it was when
// it was opened, or goes beside it if another tab has edited it since. A name that's taken gets a
// number, since a record's origin has to lead to just one batch.
pub fn Workbench.put_batch(edit self, take batch: Batch, replacing: read Batch? = none) {
  spec replaced = (old @batches).find_where(
    other => replacing is some(opened) and (old self).is_unedited(other, opened)
  )

  // The text is kept as it was pasted, and no other batch is lost or overwritten.
  claim any put in @batches {
    put.text == (old batch).text and put.switch == (old batch).switch
  }

  claim every i, other in old @batches { replaced == i or @batches.has(other) }
  claim @batches.size == old @batches.size + if replaced is none { 1 } else { 0 }
  claim identical(self, Workbench { ..old self, switches: @switches, batches: @batches })

  place = @batches.find_where(other => replacing is some(opened) and @is_unedited(other, opened))
  wanted = copy batch.name
  var count = 1
  while any i, other in @batches { other.name == batch.name and place != i } {
    count += 1
    batch.name = "{wanted} ({count})"
  }

  batch.renamed = @renamed_owners(batch, place.map(i => @batches[i].renamed) else Map())
  @meet_switches(batch)
  match place {
    some(i) => @batches[i] = batch
    none => @batches.push(batch)
  }
}

// Whether a batch is one that was `opened` a while ago, with no change but to a switch's name. A
// rename that's undone leaves no trace, except that no switch has its name.
pub fn Workbench.is_unedited(self, batch: Batch, opened: Batch) -> Bool {
  claim if result { batch.name == opened.name and batch.text == opened.text }

  if batch.name != opened.name or batch.text != opened.text { return false }
  if batch.switch == opened.switch { return true }
  (some(now), some(then)) = (batch.switch, opened.switch) else return false
  @switch_named(then) is none or (@switch_named(now)?.former_names.has(then) else false)
}

// Adds the switches that are new in a batch. One that's already set up is left as it is.
fn Workbench.meet_switches(edit self, batch: Batch) {
  sheet = Sheet.parse(batch.text)
  if batch.switch is some(name) {
    var switch = @switch_named(name) else Switch { name }
    if switch.mapping.columns.is_empty() {
      switch = Switch { ..switch, mapping: guess.mapping_for(sheet), is_confirmed: false }
    }

    @put_switch(switch)
    return
  }

  for name, correction in held_file.switches_in(sheet) {
    if @switch_named(@name_for_written(batch, name)) is none {
      @put_switch(Switch { name: @name_for_written(batch, name), correction })
    }
  }
}

// Returns the switch whose columns a sheet has, unless several have them.
pub fn Workbench.likely_switch(self, sheet: Sheet) -> Text? {
  fitting = @switches.filter(switch => switch.mapping.lacking(sheet) is none)
  [only] = fitting else return none
  only.name
}

// A switch has to be kept while anything in this run, or anything that's been billed, names it.
pub fn Workbench.needs_switch(self, name: Str) -> Bool {
  if @register.any((id, _) => id.switch == name) { return true }
  @batches.any(batch => match batch.switch {
    some(switch) => switch == name
    none => held_file.switches_in(Sheet.parse(batch.text))
      .any((written, _) => @name_for_written(batch, written) == name)
  })
}
