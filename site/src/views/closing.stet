// Gives out a run's files, and closes it.
import browser
import icons { Icon }
import widgets/toasts
import ../editors
import ../formats/billable_file
import ../formats/held_file
import ../formats/times { in_seconds }
import ../state
import ../workbench { Obstacle }
import ./editor { EditorDialog }
import ./warnings { ClockWarnings, WaitingSwitches }

pub table Export | label: Str {
  billable       | "Billable lines"
  held           | "Held file"
}

// Excel needs the byte-order mark to read the file as UTF-8.
pub fn download(kind: Export, run: Int, text: Str) {
  Files.download(File(["\u{feff}{text}"], "run-{run}-{kind.name}.csv"))
}

fn download_from_open_run(kind: Export) {
  text = match kind {
    :billable => billable_file.write(state.run.outcome)
    :held => held_file.write(state.run.outcome, state.bench.corrections())
  }

  download(kind, state.bench.run_number(), text)
  if kind is :billable {
    toasts.show("If you bill these lines, close the run, so that they can't be billed again.")
  }
}

// Why the last try at closing a run wasn't saved.
var refusal: Text? = none

fn ask_to_close() {
  @refusal = none
  editors.open(:closing(state.bench.run_number()))
}

action confirm_close(number: Int) {
  skip if running

  @refusal = none
  await state.close_and_save() catch failure {
    match failure {
      state.NotSaved(cause) =>
        refuse("Run {number} wasn't closed, since it couldn't be saved. {cause.why}")
      Obstacle(obstacle) => toasts.show(explain(obstacle), kind: :error)
    }

    return
  }

  toasts.show("Run {number} is closed. Its files are under Closed runs.", kind: :success)
  if is_asking() { editors.close() }
}

fn explain(obstacle: Obstacle) -> Text {
  match obstacle {
    :waiting => "The run stays open, since a switch is waiting for its mapping."
    :unmapped(name) =>
      "“{name}” isn't fully mapped. Finish its switch's mapping, or remove the batch."
    :not_carried_over => "The run stays open, since its held file wouldn't keep all that's held."
  }
}

// The dialog may have been left while the run was being saved.
fn is_asking() -> Bool { editors.current is some(:closing(_)) }

fn refuse(message: Str) {
  if is_asking() { @refusal = message } else { toasts.show(message, kind: :error) }
}

pub view RunButtons() {
  live is_empty = state.bench.batches.is_empty()

  <div class="row">
    for kind in Export.all {
      <button
        aria-label="Export {kind.label.lower_ascii()}"
        disabled={@is_empty}
        on.click={download_from_open_run(kind)}
      >
        <Icon name={icons.download}/>
        {kind.label}
      </button>
    }
    <button class="primary" disabled={@is_empty} on.click={ask_to_close()}>
      "Close run {state.bench.run_number()}"
    </button>
  </div>
}

pub view ClosingDialog(number: Int) {
  live balance = state.run.balance
  live billed = state.run.outcome.calls.count(call => call.is_billed())
  live unreadable = state.run.outcome.unreadable.size
  live obstacle = state.bench.obstacle()

  <EditorDialog
    title="Close run {number}?"
    accept="Close the run"
    can_accept={@obstacle is none}
    on.accept={confirm_close(number)}
  >
    <ul class="consequences">
      <li>
        <strong>
          "Billed: {in_seconds(@balance.billed)} in {@billed.with_noun("call", "calls")}. "
        </strong>
        "Their lines are fixed as they are now, and a fragment of theirs that comes again is a duplicate."
      </li>
      <li>
        <strong>"Held: {in_seconds(@balance.held)}. "</strong>
        "All that's held is carried into run {number + 1}, and retried with each batch that you add."
      </li>
      <li>
        "The batches are cleared. The switches, the tariff and this run's two files are kept."
      </li>
    </ul>
    <WaitingSwitches/>
    for batch in state.bench.batches { <ClockWarnings batch={batch}/> }
    if @unreadable > 0 and @obstacle is not some(:waiting) {
      <p class="alert warning">
        "{@unreadable.with_noun("row", "rows")} can't be read. If a mapping is at fault, correct "
        "it first, since only its end markers will apply to rows that are carried over."
      </p>
    }
    if @obstacle is some(obstacle) and obstacle is :unmapped(_) {
      <p class="alert danger" role="alert">{explain(obstacle)}</p>
    }
    if @refusal is some(message) { <p class="alert danger" role="alert">{message}</p> }
  </EditorDialog>
}
