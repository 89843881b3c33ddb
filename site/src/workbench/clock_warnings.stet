// Finds where a held file and a switch disagree about its clock.
part of workbench

// A clock correction that a held file states, and the switch's own, which is used instead.
pub data Overruled { switch: Text, stated: Int, used: Int }

pub fn Workbench.overruled_in(self, batch: Batch) -> List<Overruled> {
  if batch.switch is not none { return [] }
  corrections = @corrections()
  var found = Set<Overruled>()
  for (written, correction) in Set.of(held_file.stated_corrections(Sheet.parse(batch.text))) {
    stated = correction else continue
    switch = @name_for_written(batch, written)
    used = corrections.get(switch) else 0
    if stated != used { found.add(Overruled { switch, stated, used }) }
  }

  found.keys()
}
