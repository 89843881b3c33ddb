import icons { Icon }
import widgets/tooltips
import ./state
import ./views/call { CallPanel }
import ./views/ledger { Ledger }
import ./views/results { Results }

view Page() {
  <header class="top">
    <h1><Icon name={icons.cable}/>"Call Fragment Stitcher"</h1>
  </header>
  if not state.is_loading {
    <div class="bench">
      <main>
        <Ledger/>
        if state.shown_call is some(shown) { <CallPanel call={shown}/> }
        <Results/>
      </main>
    </div>
  }
  <tooltips.Tooltips/>
}
