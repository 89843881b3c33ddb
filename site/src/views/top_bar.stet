import icons { Icon }
import ../state
import ./closing { RunButtons }

pub view TopBar() {
  <header class="top">
    <h1><Icon name={icons.cable}/>"Call Fragment Stitcher"</h1>
    <div class="row history">
      <button
        class="ghost icon"
        aria-label="Undo"
        data-tip="Undo"
        disabled={not state.can_undo}
        on.click={await state.step_back()}
      >
        <Icon name={icons.undo_2}/>
      </button>
      <button
        class="ghost icon"
        aria-label="Redo"
        data-tip="Redo"
        disabled={not state.can_redo}
        on.click={await state.step_forward()}
      >
        <Icon name={icons.redo_2}/>
      </button>
    </div>
    <RunButtons/>
  </header>
}
