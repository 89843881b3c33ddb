import widgets/tooltips
import ./state
import ./views/call { CallPanel }
import ./views/ledger { Ledger }
import ./views/results { Results }
import ./views/top_bar { TopBar }
import ./views/welcome { SampleNotice, Welcome }

view Page() {
  if state.is_loading { return }

  <TopBar/>
  <div class="bench">
    if state.is_unreadable {
      <p class="alert danger notice" role="alert">
        "The work that's saved in this browser can't be read. A change made now may replace it."
      </p>
    }
    if state.bench.is_sample { <SampleNotice/> }
    <main>
      if state.bench.batches.is_empty() {
        <Welcome/>
      } else {
        <Ledger/>
        if state.shown_call is some(shown) { <CallPanel call={shown}/> }
        <Results/>
      }
    </main>
  </div>
  <tooltips.Tooltips/>
}
