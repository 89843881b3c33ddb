// One call, drawn from its fragments at the top to its billable lines at the bottom.
import icons { Icon }
import ../diagram { Piece, percent }
import ../editors
import ../finding
import ../formats/reasons
import ../formats/times { in_seconds }
import ../on_show
import ../rules/billing { Line }
import ../rules/fragments { total_seconds }
import ../rules/stitch { Call }
import ../state

pub view CallPanel(call: Call) {
  live pieces = diagram.pieces(call, state.run.outcome.repeats)
  live sharing = finding.sharing(state.run.outcome.calls, call.id)
  live place = @sharing.count(other => other.span.start < call.span.start)
  live beside = [@sharing.get(@place - 1), @sharing.get(@place + 1)].filter_map(other => other)
  live added = call.lines().sum(line => line.added)
  live whole = @pieces.sum(piece => piece.seconds) + @added

  <section
    id="call"
    class="panel call"
    class.is-billed={call.is_billed()}
    class.is-held={not call.is_billed()}
  >
    <Heading call={call}/>
    if @sharing.size > 1 { <Steps calls={@sharing} place={@place}/> }
    <div class="drawing">
      if @pieces.any(piece => piece.times_resent > 0) { <Resent pieces={@pieces} whole={@whole}/> }
      <Fragments pieces={@pieces} whole={@whole}/>
      if call.fate is :billed(lines) { <Bands lines={lines} whole={@whole}/> }
    </div>
    <p class="verdict">
      if call.fate is :held(flaw) {
        <Icon name={icons.circle_pause}/>
        <span>
          <strong>"{reasons.reason(flaw)}. "</strong>
          if reasons.reuse_advice(call, @beside, state.run.outcome.unreadable) is some(advice) {
            "{advice} "
          }
          {reasons.advice(flaw)}
        </span>
      } else {
        <Icon name={icons.circle_check}/>
        <span>
          "{in_seconds(total_seconds(call.records))} measured + {in_seconds(@added)} "
          "from rounding once at {state.bench.tariff.rounding.label()} = "
          <strong>"{in_seconds(call.billable())} billable"</strong>
        </span>
      }
    </p>
  </section>
}

view Heading(call: Call) {
  <header>
    <h2>"Call {call.id.reference}"</h2>
    <span class="tag">
      if call.is_billed() { "Billed" } else { "Held" }
    </span>
    if not (call.caller() + call.called()).is_empty() {
      <span class="parties">"{call.caller()} → {call.called()}"</span>
    }
    <span class="muted source">
      "{times.day(call.start())} · {call.id.switch}"
      if call.correction != 0 {
        ", clock corrected by {times.signed_length(call.correction)}"
      }
    </span>
  </header>
}

// Leads to the run's other calls with the same switch and reference.
view Steps(calls: [Call], place: Int) {
  fn show(other: Int) { on_show.choose(finding.bookmark_of(calls[other])) }

  shown = calls.get(place) else return

  <nav class="row steps" aria-label="Calls with this reference">
    <button class="small" disabled={place == 0} on.click={show(place - 1)}>
      <Icon name={icons.chevron_left}/>"Previous call"
    </button>
    <button class="small" disabled={place == calls.size - 1} on.click={show(place + 1)}>
      "Next call"<Icon name={icons.chevron_right}/>
    </button>
    <span class="muted" role="status">
      "{(place + 1).with_commas()} of {calls.size.with_commas()} with this reference, "
      "from {times.stamp(shown.start())}"
    </span>
  </nav>
}

view Resent(pieces: [Piece], whole: Int) {
  <h3>"Discarded"</h3>
  <div class="lane resent">
    for i, piece in pieces key i {
      <div
        class="block"
        class.ghost={piece.times_resent > 0}
        style.width="{percent(piece.seconds, whole)}%"
      >
        if piece.times_resent > 0 {
          <span>
            "{piece.label} resent" if piece.times_resent > 1 { " ×{piece.times_resent}" }
          </span>
        }
      </div>
    }
  </div>
}

view Fragments(pieces: [Piece], whole: Int) {
  <h3>"Fragments"</h3>
  <div class="lane fragments">
    for i, piece in pieces key i {
      <div class="block piece-{piece.kind.name}" style.width="{percent(piece.seconds, whole)}%">
        <b>{piece.label}</b>
        <span>{note_on(piece)}</span>
        if piece.origin is some(origin) {
          words = "{piece.label}: {note_on(piece)}, from {origin.label()}"
          <button
            class="plain"
            aria-label={words}
            data-tip={words}
            on.click={editors.open(:batch(origin.batch, origin.line))}
          ></button>
        }
      </div>
    }
  </div>
}

fn note_on(piece: Piece) -> Text {
  match piece.kind {
    :present | :disputed => in_seconds(piece.seconds)
    :missing => "missing"
    :to_come => "to come"
  }
}

view Bands(lines: [Line], whole: Int) {
  <h3>"Bands"</h3>
  <div class="lane bands">
    for i, line in lines key i {
      <div
        class="block is-{line.band.name}"
        style.width="{percent(line.seconds(), whole)}%"
        data-tip="{line.band.label}: {in_seconds(line.seconds())} from {times.time_of_day(line.from)}"
      >
        <b>{line.band.label}</b>
        <span>{in_seconds(line.seconds())}</span>
      </div>
    }
    if lines.first_where(line => line.added > 0) is some(carrier) {
      <div
        class="block rounding is-{carrier.band.name}"
        style.width="{percent(carrier.added, whole)}%"
        data-tip="Rounding: {in_seconds(carrier.added)}"
      >
        <span>"+{in_seconds(carrier.added)}"</span>
      </div>
    }
  </div>
  <div class="lane axis">
    for i, line in lines key i {
      <div style.width="{percent(line.seconds(), whole)}%">
        <span>{times.time_of_day(line.from)}</span>
        if i == lines.size - 1 { <span class="finish">{times.time_of_day(line.to)}</span> }
      </div>
    }
  </div>
}
