// The saved workbench, the run that follows from it, and the steps that can be undone.
import browser
import json
import storage
import tasks
import extra/undo
import widgets/toasts
import ./changes { Change }
import ./on_show
import ./renaming { Refusal }
import ./sample
import ./workbench { Workbench }

const storage_name = "workbench"
const storage_key = "current"

// Batches can outgrow the 5 MB that a slot has, so the workbench is kept as a record.
live saved = storage.records<Workbench>(storage_name, on.outside_change: forget_own_changes())
var history = undo.History<Workbench>.new(max_steps: 30)
var steps_taken = 0

// A browser that refuses to be read may have work in it, until that has been erased unseen.
var has_erased_unseen = false

pub live is_loading = @saved.is_loading

pub live is_unreadable =
  @saved.unreadable.has(storage_key) or (@saved.is_unavailable and not @has_erased_unseen)

pub live bench: Workbench = if @is_unreadable {
  Workbench {}
} else {
  @saved.all.get(storage_key) else sample.bench()
}

pub live run = @bench.run()
pub live can_undo = @history.can_undo() and not @is_unreadable
pub live can_redo = @history.can_redo() and not @is_unreadable

fn forget_own_changes() {
  @history.clear()
  @has_erased_unseen = false
}

// Makes a change as one step that can be undone, and saves it. Work that can't be read can only be
// erased, and that can't be undone.
pub fn change(wanted: Change) {
  proved require wanted is not :close_run

  if @is_unreadable {
    if wanted is not :erase_everything { return }
    @history.clear()
    @has_erased_unseen = @saved.is_unavailable
    @saved.set(storage_key, Workbench {})
    return
  }

  var next = copy @bench
  changes.apply(edit next, wanted)
  if next == @bench { return }
  @history.record(@bench)
  keep(next)
}

pub fn close_and_save() {
  var next = copy @bench
  changes.apply(edit next, :close_run) catch Refusal(_) { panic("a close renames no switch") }
  await save_ahead(next)
  @history.record(@bench)
  keep(next)
}

pub fn step_back() {
  var next = copy @bench, rest = copy @history
  if @can_undo and rest.undo(edit next) { await step_to(next, rest) }
}

pub fn step_forward() {
  var next = copy @bench, rest = copy @history
  if @can_redo and rest.redo(edit next) { await step_to(next, rest) }
}

// Redo can close a run again, and Undo can bring back runs that were erased.
fn step_to(take next: Workbench, take rest: undo.History<Workbench>) {
  if next.closed_runs.size > @bench.closed_runs.size {
    await save_ahead(next) catch failure {
      toasts.show("That step wasn't taken, since it couldn't be saved. {failure.why}", kind: :error)
      return
    }
  }

  @history = rest
  keep(next)
}

pub table NotSaved | why: Str {
  refused          | "The browser's storage is full, or can't be used."
  too_large        | "The saved work has grown too large for the browser."
  overtaken        | "Another change was made meanwhile."
}

// `saved` shows a change before it's on disk, and can't take back one that fails. So a workbench
// with a newly closed run is first written to the file that `saved` keeps it in.
fn save_ahead(next: Workbench) fails NotSaved {
  steps_before = @steps_taken

  // A browser limits the length of a text, and to go past that is a panic.
  text = await tasks.isolated(() => json.encode(next)) catch _ { fail NotSaved.too_large }
  is_written = await Storage.set_file("{storage_name}/{storage_key}", File([text], ""))
  if not is_written { fail NotSaved.refused }

  // `next` lacks any step that was taken during the wait, so it has to give way.
  if @steps_taken != steps_before {
    @saved.set(storage_key, @bench)
    fail NotSaved.overtaken
  }
}

fn keep(take next: Workbench) {
  on_show.follow_step(next)
  @steps_taken += 1
  @saved.set(storage_key, next)
}
