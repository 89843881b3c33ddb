// Warnings that are given both on the page and in the dialog that closes a run.
import ../editors
import ../formats/times
import ../state
import ../workbench { Batch, Overruled }

pub view WaitingSwitches() {
  for name in state.bench.waiting_switches() {
    <div class="alert danger notice waiting" role="alert">
      <p>
        <strong>"{name} is waiting for its mapping. "</strong>
        "Until you save that, its rows are held and the run can't close."
      </p>
      <button type="button" class="small" on.click={editors.open(:switch(name))}>
        "Map {name}"
      </button>
    </div>
  }
}

pub view ClockWarnings(batch: Batch) {
  live overruled = state.bench.overruled_in(batch)

  for i, clash in @overruled key i {
    <p class="alert warning clock-warning">{warning_of(batch.name, clash)}</p>
  }
}

fn warning_of(batch: Str, clash: Overruled) -> Text {
  "“{batch}” corrects {clash.switch}'s clock by {in_both_forms(clash.stated)}. "
    + "The switch's own correction is {in_both_forms(clash.used)}, and that's what is used."
}

// A switch's dialog shows hours, minutes and seconds, and a held file has just seconds.
fn in_both_forms(correction: Int) -> Text {
  "{times.signed_length(correction)} ({times.in_seconds(correction)})"
}
