// A switch is kept under its present name, and `switch_named` finds it by no other. To get that
// name from one that may be old or spelled otherwise, go by where yours came from:
//
// - `name_for_typed` is for one that someone has just typed. An old name finds nothing.
// - `name_for_written` is for one in a row of a held file.
// - `name_for_noted` is for one that the page noted earlier, as a dialog does when it opens.
// - `name_after_step` takes a noted one through a step of this tab's own.
part of workbench

// A batch that's resent under "north" has to meet its first copy under "North".
pub fn Workbench.name_for_typed(self, typed: Str) -> Text? {
  wanted = unicode.name_key(typed.trim())
  @switches.first_where(switch => unicode.name_key(switch.name) == wanted)?.name
}

// A batch's `renamed` is filled in when the batch is saved (owners.stet), and at each later rename.
pub fn Workbench.name_for_written(self, batch: Batch, written: Str) -> Text {
  batch.renamed.get(written) else (@name_for_typed(written) else written)
}

// Another tab may have renamed the switch since its name was noted.
pub fn Workbench.name_for_noted(self, noted: Str) -> Text {
  if @switch_named(noted) is not none { return noted }
  @name_for_typed(noted) else (@former_holders_of(noted).first() else noted)
}

// The step to `next` may be a rename, or may undo one, which leaves no former name to follow. So
// this goes by the switch's place in the list, which a rename keeps.
pub fn Workbench.name_after_step(self, noted: Str, next: Workbench) -> Text {
  now = @name_for_noted(noted)
  if next.switches.size != @switches.size or next.switch_named(now) is not none { return now }
  next.switches[@switches.find_where(switch => switch.name == now) else return now].name
}

// The present names of the switches that have given up a name, in any spelling.
pub fn Workbench.former_holders_of(self, name: Str) -> List<Text> {
  wanted = unicode.name_key(name)
  @switches
    .filter(switch => switch.former_names.any(former => unicode.name_key(former) == wanted))
    .map(switch => "{switch.name}")
}
