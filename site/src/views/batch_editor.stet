// Takes a new batch, pasted or from a file, or corrects one that's already in the run.
import browser
import icons { Icon }
import unicode
import uploads
import extra/code_view { CodeField, Mark }
import widgets/combobox { Combobox }
import ../editors
import ../formats/held_file
import ../formats/sheet { Sheet, plain_text }
import ../state
import ../workbench { Batch }
import ./editor { EditorDialog }

// `line` is the one to draw attention to, if any.
pub view BatchEditor(batch: Batch?, line: Int?) {
  var opened: Batch? = batch
  var text = plain_text(batch?.text else "")
  var name: Text = batch?.name else ""
  var file_name = ""
  var typed_switch: Text? = none
  var clears_sample = true

  live sheet = Sheet.parse(@text)
  live is_held_file = held_file.is_held_file(@sheet)

  // Another tab may rename the batch's switch, and may then close its run.
  live own_switch: Text? = if batch?.text == @opened?.text {
    batch?.switch
  } else {
    @opened?.switch.map(source => state.bench.name_for_noted(source))
  }

  live named: Text? = if @typed_switch is none { @own_switch } else { @typed_switch }
  live switch: Text = @named else (state.bench.likely_switch(@sheet) else "")
  live known_switch = state.bench.name_for_typed(@switch)
  live can_save = not @sheet.rows.is_empty() and (@is_held_file or not @switch.is_blank())
  live offers_to_clear =
    state.bench.is_sample and batch is none and @can_save and @known_switch is none

  // A name that was typed is kept, and one that came from a file follows the file.
  fn name_after(file: Str) {
    if @name.is_blank() or @name == @file_name { @name = file }
    @file_name = file
  }

  fn save() {
    source: Text? = if @is_held_file { none } else { some(@known_switch else "{@switch.trim()}") }
    saved = Batch {
      name: if @name.is_blank() { "Pasted batch" } else { @name.trim() },
      switch: source,
      text: @text,
    }

    is_mapped = state.bench.switch_named(source else "")?.mapping_state() is some(:ready)
    state.change(match @opened {
      some(original) => :edit_batch(original, saved)
      none => :add_batch(saved, clears_sample: @offers_to_clear and @clears_sample)
    })

    if source is some(unmapped) and not is_mapped {
      editors.open(:switch(unmapped))
    } else {
      editors.close()
    }
  }

  <EditorDialog
    title={if batch is none { "Add a batch" } else { "Edit batch" }}
    accept="Save batch"
    can_accept={@can_save}
    is_wide={true}
    on.accept={save()}
  >
    <Records text={edit @text} line={line} on.open={name_after(value)}/>
    <p class="found" role="status">{findings(@sheet)}</p>
    <div class="fields">
      <label class="double">"Name" <input value={edit @name} placeholder="Pasted batch"/></label>
      if not @is_held_file {
        <div class="labelled">
          <label for="batch-switch">"From switch"</label>
          <Combobox
            id="batch-switch"
            text={@switch}
            options={switches_like(@named else "")}
            on.input={@typed_switch = value}
            on.pick={@typed_switch = value}
          >
            view row(option) { {option} }
          </Combobox>
        </div>
        <p class="field-note muted">
          if @switch.is_blank() {
            "Choose one, or name a new one."
          } else if @known_switch is none {
            "It's new, so you'll map it next."
          }
        </p>
      }
    </div>
    if @is_held_file {
      for written, present in batch?.renamed else Map() {
        if written != present {
          <p class="muted renamed">
            "Rows that say “{written}” are from the switch that's now {present}."
          </p>
        }
      }
    } else if @known_switch is none
        and state.bench.former_holders_of(@switch).first() is some(present) {
      <p class="alert warning renamed">
        "“{@switch.trim()}” has been renamed {present}. If these records are that switch's, choose "
        "{present}, or their calls could be billed again."
      </p>
    }
    if @offers_to_clear {
      <label><input type="checkbox" checked={edit @clears_sample}/>"Clear the sample first"</label>
    }
  </EditorDialog>
}

fn switches_like(typed: Str) -> List<Text> {
  names = state.bench.switches.map(switch => "{switch.name}")
  names.filter(name => unicode.lower(name).contains(unicode.lower(typed)))
}

fn findings(sheet: Sheet) -> Text {
  rows = sheet.rows.size.with_noun("row", "rows")
  if sheet.rows.is_empty() { return "There are no records yet." }
  if held_file.is_held_file(sheet) {
    return "This is a held file with {rows}, and needs no mapping."
  }

  "Found {rows} in {sheet.columns.size.with_noun("column", "columns")}."
}

// `on.open` is given the name of a file that has been read into the text.
view Records(edit text: Text, line: Int?, on.open: Text) {
  var problem = ""

  action open_files(files: List<File>) {
    restart if running

    @problem = ""
    [file] = files else {
      @problem = "Add one file at a time."
      return
    }

    contents = await Files.read_text(file) else {
      @problem = "That file isn't UTF-8 text."
      return
    }

    @text = plain_text(contents)
    await on.open(Files.name(file))
  }

  task go_to_line {
    number = line else return
    await next_draw()
    lines = @text.lines()
    Window.place_caret("records", lines.first_items(number).join("\n"))
    scroll_field(F64(number) / F64(lines.size + 1))
  }

  <uploads.DropZone class="records" on.files={open_files(value)}>
    <div class="row">
      <span class="muted">
        "Paste a switch's records or a held file, or drop one here. Commas, semicolons, tabs and bars all work."
      </span>
      <uploads.FileButton class="small end" multiple={false} on.files={open_files(value)}>
        <Icon name={icons.folder_open}/>"Open a file"
      </uploads.FileButton>
    </div>
    // Escape frees Tab to leave the field, so it mustn't close the dialog too.
    <CodeField
      id="records"
      aria-label="Records"
      autofocus
      value={edit @text}
      marks={marks_on(@text, line)}
      on.keydown.escape={event.prevent_default()}
    />
    <small class="muted">"To leave the records by keyboard, press Escape and then Tab."</small>
    if not @problem.is_empty() { <p class="danger" role="alert">{@problem}</p> }
  </uploads.DropZone>
}

// Placing the caret doesn't bring it into view.
fn scroll_field(fraction: F64) {
  field = document.query_selector(".records .code-field") else return
  field.scroll_top = F64(field.scroll_height) * fraction - F64(field.client_height) / 2.0
}

fn marks_on(text: Str, line: Int?) -> List<Mark> {
  number = line else return []
  lines = text.lines()
  [Mark { line: number, start: 0, end: lines.get(number - 1)?.size else return [] }]
}
