// Finds the present name of a switch.
part of workbench

// A batch that's resent under "north" has to meet its first copy under "North".
pub fn Workbench.spelling_of(self, typed: Str) -> Text? {
  wanted = unicode.name_key(typed.trim())
  @switches.first_where(switch => unicode.name_key(switch.name) == wanted)?.name
}

// The switches that have given up a name, in any spelling.
pub fn Workbench.once_called(self, name: Str) -> List<Text> {
  wanted = unicode.name_key(name)
  @switches
    .filter(switch => switch.former_names.any(former => unicode.name_key(former) == wanted))
    .map(switch => "{switch.name}")
}

// Follows a name that was noted a while ago, since another tab may have renamed its switch.
pub fn Workbench.name_now(self, name: Str) -> Text {
  if @switch_named(name) is not none { return name }
  @spelling_of(name) else (@once_called(name).first() else name)
}

// The present name of the switch that a held file's row means.
pub fn Workbench.switch_in(self, batch: Batch, written: Str) -> Text {
  batch.renamed.get(written) else (@spelling_of(written) else written)
}
