import icons { Icon }
import ./state
import ./views/ledger { Ledger }

view Page() {
  <header class="top">
    <h1><Icon name={icons.cable}/>"Call Fragment Stitcher"</h1>
  </header>
  if not state.is_loading {
    <div class="bench">
      <main>
        <Ledger/>
      </main>
    </div>
  }
}
