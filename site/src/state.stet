// The saved workbench, and the run that follows from it.
import storage
import ./rules/balance { Run }
import ./sample
import ./workbench { Workbench }

const storage_key = "current"

// Batches can outgrow the 5 MB that a slot has, so the workbench is kept as a record.
live saved = storage.records<Workbench>("workbench")

pub live is_loading = @saved.is_loading
pub live bench: Workbench = @saved.all.get(storage_key) else sample.bench()
pub live run = Run.of(@bench.input(), @bench.tariff)
