// Warnings that are given both on the page and in the dialog that closes a run.
import ../editors
import ../state

pub view WaitingSwitches() {
  for name in state.bench.waiting_switches() {
    <div class="alert danger notice waiting" role="alert">
      <p>
        <strong>"{name} is waiting for its mapping. "</strong>
        "Until you save that, its rows are held and the run can't close."
      </p>
      <button type="button" class="small" on.click={editors.open(:switch(name))}>
        "Map {name}"
      </button>
    </div>
  }
}
