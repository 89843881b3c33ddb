// What the run is made from. Each item opens its editor.
import icons { Icon }
import widgets/dialog
import ../editors
import ../formats/times
import ../rules/balance { Balance }
import ../rules/billing { Tariff }
import ../rules/rounding { Rounding }
import ../state
import ../workbench { Batch, Switch }
import ./closing { Export, download }
import ./ledger { ShareBar }
import ./warnings { ClockWarnings }
import ./week { Week }

pub view Sidebar() {
  <aside>
    <Batches/>
    if not state.bench.switches.is_empty() { <Switches/> }
    <TariffSummary/>
    if not state.bench.closed_runs.is_empty() { <ClosedRuns/> }
    if not state.bench.is_sample and not state.bench.switches.is_empty() {
      <small class="privacy">
        "Your records stay in this browser. "
        <button class="link" on.click={erase()}>"Erase everything"</button>
      </small>
    }
  </aside>
}

pub action erase() {
  skip if running

  detail = "Closed runs go too, so calls that they billed could be billed again."
  if await dialog.confirm(
    "Erase everything?",
    detail: detail,
    accept: "Erase",
    is_destructive: true,
  ) {
    state.change(:erase_everything)
    editors.close()
  }
}

view Batches() {
  live shares = balance.by_batch(state.run.outcome)

  <section class="panel batches" tabindex="-1">
    <header>
      <h2>"Batches"</h2>
      <button class="small" on.click={editors.open(:new_batch)}>
        <Icon name={icons.plus}/>"Add batch"
      </button>
    </header>
    if state.bench.batches.is_empty() { <small>"There are none in this run."</small> }
    <ul>
      for batch in state.bench.batches {
        <BatchItem batch={batch} share={@shares.get(batch.name) else Balance {}}/>
      }
    </ul>
  </section>
}

view BatchItem(batch: Batch, share: Balance) {
  <li>
    <button
      class="plain item"
      aria-label="Edit {batch.name}"
      on.click={editors.open(:batch(batch.name, none))}
    >
      <strong>{batch.name}</strong>
      <small>"{batch.switch else "Held file"} · {times.in_seconds(share.input)}"</small>
      <ShareBar balance={share}/>
    </button>
    <button
      class="ghost icon small remove"
      aria-label="Remove {batch.name}"
      data-tip="Remove"
      on.click={state.change(:remove_batch(batch.name))}
    >
      <Icon name={icons.x}/>
    </button>
    <ClockWarnings batch={batch}/>
  </li>
}

view Switches() {
  <section class="panel switches">
    <header><h2>"Switches"</h2></header>
    <ul>
      // A renamed switch keeps its place, and so gets the focus back from its dialog.
      for i, switch in state.bench.switches key i {
        <li>
          <button
            class="plain item"
            aria-label="Set up {switch.name}"
            on.click={editors.open(:switch(switch.name))}
          >
            <strong>{switch.name}</strong>
            <small class.danger={switch.mapping_state() is not :ready}>{summary(switch)}</small>
            if switch.reuse_after is some(minutes) {
              <small>"Reuses a reference after {minutes.with_noun("minute", "minutes")}"</small>
            }
            <Icon name={icons.chevron_right}/>
          </button>
        </li>
      }
    </ul>
  </section>
}

fn summary(switch: Switch) -> Text {
  match switch.mapping_state() {
    :unfinished => "Its mapping isn't finished"
    :unsaved => "Its mapping isn't saved"
    :ready if switch.correction == 0 => "Clock is on time"
    :ready => {
      drift = if switch.correction < 0 { "ahead" } else { "behind" }
      "Clock is {times.clock_length(switch.correction.abs())} {drift}"
    }
  }
}

const usual_roundings: List<Rounding> = [
  Rounding { first: 1, next: 1 },
  Rounding { first: 30, next: 6 },
  Rounding { first: 60, next: 1 },
  Rounding { first: 60, next: 60 },
]

view TariffSummary() {
  live tariff = state.bench.tariff
  live holidays = @tariff.schedule.holidays.size

  <section class="panel tariff">
    <header>
      <h2>"Tariff"</h2>
      <button class="small" on.click={editors.open(:tariff)}>"Edit tariff"</button>
    </header>
    <Week periods={@tariff.schedule.periods}/>
    <small>
      "Each call is rounded up to {@tariff.rounding.first} s, and then in steps of {@tariff.rounding.next} s."
      if @holidays > 0 {
        " There's no peak time on {@holidays.with_noun("holiday", "holidays")}."
      }
    </small>
    <div class="segmented" role="group" aria-label="Usual rounding rules">
      for usual in usual_roundings key usual.label() {
        rule = Rounding { ..usual, carrier: @tariff.rounding.carrier }
        <button
          aria-pressed={rule == @tariff.rounding}
          on.click={state.change(:set_tariff(Tariff { ..@tariff, rounding: rule }))}
        >
          {rule.label()}
        </button>
      }
    </div>
  </section>
}

view ClosedRuns() {
  <section class="panel closed-runs">
    <header><h2>"Closed runs"</h2></header>
    for run in state.bench.closed_runs.reversed() {
      <div class="closed-run">
        <p>
          <strong>"Run {run.number} "</strong>
          <small>
            "{times.in_seconds(run.balance.billed)} billed, {times.in_seconds(run.balance.held)} held"
          </small>
        </p>
        <ShareBar balance={run.balance}/>
        <div class="row">
          <FileButton kind={:billable} run={run.number} text={run.billable_file}/>
          <FileButton kind={:held} run={run.number} text={run.held_file}/>
        </div>
      </div>
    }
  </section>
}

view FileButton(kind: Export, run: Int, text: Str) {
  <button class="small" aria-label="{kind.label} of run {run}" on.click={download(kind, run, text)}>
    <Icon name={icons.download}/>
    {kind.label}
  </button>
}
