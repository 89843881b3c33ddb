import widgets/dialog
import ../editors

// The frame of each editor. A click outside it does nothing, so a slip can't lose a draft.
pub view EditorDialog(
  title: Str,
  accept: Str,
  can_accept: Bool,
  is_wide: Bool = false,
  pins_buttons: Bool = false,
  on.accept,
  children: view(),
) {
  <dialog.AlertDialog
    class={if is_wide { "editor editor-wide" } else { "editor" }}
    class.pins-buttons={pins_buttons}
    aria-label={title}
    on.close={editors.close()}
  >
    <form on.submit={if can_accept { on.accept() }}>
      <h2>{title}</h2>
      if pins_buttons { <div class="editor-body">children()</div> } else { children() }
      <footer>
        <button type="button" class="ghost" on.click={editors.close()}>"Cancel"</button>
        <button class="primary" disabled={not can_accept}>{accept}</button>
      </footer>
    </form>
  </dialog.AlertDialog>
}
