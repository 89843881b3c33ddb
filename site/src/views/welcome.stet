// What a newcomer is told, with the sample and without it.
import icons { Icon }
import ../editors
import ../on_show
import ../sample
import ../state

pub view SampleNotice() {
  live has_late_batch = state.bench.batch_named(sample.late_batch().name) is not none

  fn add_late_batch() {
    state.change(:add_batch(sample.late_batch(), clears_sample: false))
    on_show.choose(sample.late_call)
  }

  <div class="notice sample">
    <p>
      <strong>"This is a sample day. "</strong>
      if @has_late_batch {
        "Now try another clock correction or rounding rule, or mend the row that can't be read."
      } else {
        "Three switches reported their calls in fragments. Some came twice, and two are late."
      }
    </p>
    if not @has_late_batch {
      <button class="small" on.click={add_late_batch()}>"Add the late batch"</button>
    }
    <button class="small ghost" on.click={state.change(:clear_sample)}>"Clear the sample"</button>
  </div>
}

pub view Welcome() {
  <section class="panel welcome">
    <Icon name={icons.cable}/>
    <h2>"Join switch records into whole calls"</h2>
    <ol>
      <li>
        <strong>"Paste a batch"</strong>
        " from each switch. It doesn't matter if some of it was sent twice."
      </li>
      <li><strong>"Map its fields"</strong>", and correct its clock."</li>
      <li>
        <strong>"Export billable lines"</strong>
        " for the whole calls. The rest are held for a later batch."
      </li>
    </ol>
    <div class="row">
      <button class="primary" on.click={editors.open(:new_batch)}>"Paste a batch"</button>
      if state.bench.switches.is_empty() {
        <button class="ghost" on.click={state.change(:load_sample)}>"Load the sample"</button>
      }
    </div>
  </section>
}
