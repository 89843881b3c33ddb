// The saved workbench, and the run that follows from it.
import storage
import extra/undo
import ./changes { Change }
import ./diagram
import ./rules/fragments { CallId }
import ./rules/stitch { Call }
import ./sample
import ./workbench { Workbench }

const storage_key = "current"

// Batches can outgrow the 5 MB that a slot has, so the workbench is kept as a record.
live saved = storage.records<Workbench>("workbench", on.outside_change: @history.clear())
var history = undo.History<Workbench>.new(max_steps: 30)

pub live is_loading = @saved.is_loading
pub live is_unreadable = @saved.is_unavailable or not @saved.unreadable.is_empty()
pub live bench: Workbench = @saved.all.get(storage_key) else sample.bench()
pub live run = @bench.run()
pub live can_undo = @history.can_undo()
pub live can_redo = @history.can_redo()

// Makes a change as one step that can be undone, and saves it.
pub fn change(wanted: Change) {
  var next = copy @bench
  changes.apply(edit next, wanted)
  if next == @bench { return }
  @history.record(@bench)
  @saved.set(storage_key, next)
}

pub fn step_back() {
  var next = copy @bench
  if @history.undo(edit next) { @saved.set(storage_key, next) }
}

pub fn step_forward() {
  var next = copy @bench
  if @history.redo(edit next) { @saved.set(storage_key, next) }
}

var chosen: CallId? = none

pub live shown_call: Call? = find_call(@run.outcome.calls, @chosen)

fn find_call(calls: [Call], id: CallId?) -> Call? {
  if calls.first_where(call => id == call.id) is some(found) { return found }
  diagram.most_telling(calls)
}

pub fn show_call(id: CallId) {
  @chosen = id
  Window.scroll_into_view("call")
}
