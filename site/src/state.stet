// The saved workbench, and the run that follows from it.
import storage
import ./diagram
import ./rules/balance { Run }
import ./rules/fragments { CallId }
import ./rules/stitch { Call }
import ./sample
import ./workbench { Workbench }

const storage_key = "current"

// Batches can outgrow the 5 MB that a slot has, so the workbench is kept as a record.
live saved = storage.records<Workbench>("workbench")

pub live is_loading = @saved.is_loading
pub live bench: Workbench = @saved.all.get(storage_key) else sample.bench()
pub live run = Run.of(@bench.input(), @bench.tariff)

var chosen: CallId? = none

pub live shown_call: Call? = find_call(@run.outcome.calls, @chosen)

fn find_call(calls: [Call], id: CallId?) -> Call? {
  if calls.first_where(call => id == call.id) is some(found) { return found }
  diagram.most_telling(calls)
}

pub fn show_call(id: CallId) {
  @chosen = id
  Window.scroll_into_view("call")
}
