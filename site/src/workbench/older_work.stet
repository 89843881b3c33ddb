// The shape in which earlier builds saved the workbench, and what upgrading it takes.
part of workbench

// Work from when the register had just one call for each switch and reference.
data WorkbenchV1 {
  switches: List<Switch> = [],
  batches: List<Batch> = [],
  tariff: Tariff = Tariff {
    schedule: Schedule { periods: [office_hours] },
    rounding: Rounding {},
    tolerance: 2,
  },
  closed_runs: List<ClosedRun> = [],
  register: Map<CallId, BilledCall> = Map(),
  is_sample: Bool = false,
}

pub WorkbenchV1 is Json

fn in_lists(older: Map<CallId, BilledCall>) -> Register {
  claim every id: CallId { result.get(id) == older.get(id).map(call => [call].list()) }

  claim fragments.has_no_overlap(result)

  var register: Register = Map()
  for id, call in older { register[id] = [call] }
  register
}
