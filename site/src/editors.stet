// Which dialog is open. Each one edits a draft, and changes the workbench only when it's saved.

pub type Editor =
  | new_batch
  | batch(name: Text, line: Int?)
  | switch(name: Text)
  | tariff
  | closing(run: Int)

pub var current: Editor? = none

pub fn open(take editor: Editor) { @current = editor }
pub fn close() { @current = none }
