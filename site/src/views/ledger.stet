// Where the run's seconds went.
import ../formats/times { in_seconds }
import ../rules/balance { Balance }
import ../state

pub view Ledger() {
  live outcome = state.run.outcome
  live balance = state.run.balance
  live rows =
    @outcome.calls.sum(call => call.records.size) + @outcome.repeats.size + @outcome.unreadable.size
  live whole = @outcome.calls.count(call => call.is_billed())

  <section class="panel ledger" aria-label="Where every second went">
    <dl>
      <Term
        kind="input"
        title="Input"
        seconds={@balance.input}
        note={@rows.with_noun("row", "rows")}
      />
      <Term
        kind="billed"
        title="Billed"
        seconds={@balance.billed}
        note={@whole.with_noun("whole call", "whole calls")}
      />
      <Term
        kind="held"
        title="Held"
        seconds={@balance.held}
        note={held_note(@outcome.calls.size - @whole, @outcome.unreadable.size)}
      />
      <Term
        kind="duplicate"
        title="Duplicate"
        seconds={@balance.duplicate}
        note={@outcome.repeats.size.with_noun("resent row", "resent rows")}
      />
    </dl>
    <ShareBar balance={@balance}/>
  </section>
}

fn held_note(calls: Int, unreadable: Int) -> Text {
  note = calls.with_noun("call", "calls")
  if unreadable == 0 { return note }
  "{note}, {unreadable.with_noun("unreadable row", "unreadable rows")}"
}

view Term(kind: Literal, title: Str, seconds: Int, note: Str) {
  <div class="term is-{kind}">
    <dt>{title}</dt>
    <dd class="amount">{in_seconds(seconds)}</dd>
    <dd class="muted">{note}</dd>
  </div>
}

pub view ShareBar(balance: Balance) {
  <span
    class="share-bar"
    role="img"
    aria-label="{in_seconds(balance.billed)} billed, {in_seconds(balance.held)} held, {in_seconds(balance.duplicate)} duplicate"
  >
    if balance.billed > 0 {
      <span class="is-billed" style.flex-grow={balance.billed}></span>
    }
    if balance.held > 0 {
      <span class="is-held" style.flex-grow={balance.held}></span>
    }
    if balance.duplicate > 0 {
      <span class="is-duplicate" style.flex-grow={balance.duplicate}></span>
    }
  </span>
}
