// Maps a switch's fields and corrects its clock.
import widgets/combobox { MultiSelect, Option }
import ../editors
import ../formats/mapping { Field, Mapping }
import ../formats/sheet { Sheet }
import ../formats/times { Correction, DateOrder }
import ../state
import ../workbench { Switch }
import ./editor { EditorDialog }
import ./preview { Preview }

type Drift = ahead | behind

fn correction_for(drift: Drift, amount: Str) -> Correction? {
  seconds = try times.read_length(amount.trim())
  Correction.of(if drift is :ahead { -seconds } else { seconds })
}

pub view SwitchEditor(switch: Switch) {
  var draft = switch.mapping
  var drift = if switch.correction > 0 { Drift.behind } else { Drift.ahead }
  var amount = times.clock_length(switch.correction.abs())
  live correction = correction_for(@drift, @amount)
  live sheets = state.bench.batches
    .filter(batch => batch.switch == switch.name)
    .map(batch => Sheet.parse(batch.text))
  live entries = @sheets.flat_map(sheet => @draft.read(sheet, switch.name, ""))
  live columns =
    Set.of(@sheets.flat_map(sheet => sheet.columns) + switch.mapping.columns.values()).keys()
  live markers = Set.of(@sheets.flat_map(sheet => @draft.markers_in(sheet))).keys()

  fn save() {
    saved = Switch { name: switch.name, mapping: @draft, correction: @correction else return }
    state.change(:put_switch(saved))
    editors.close()
  }

  fn remove() {
    state.change(:remove_switch(switch.name))
    editors.close()
  }

  <EditorDialog
    title="Switch {switch.name}"
    accept="Save switch"
    can_accept={@correction is not none}
    is_wide={true}
    on.accept={save()}
  >
    <h3>"Columns"</h3>
    <div class="fields">
      for field in Field.all {
        <ColumnChoice field={field} columns={@columns} draft={edit @draft}/>
      }
    </div>
    <h3>"Values"</h3>
    <Formats markers={@markers} draft={edit @draft}/>
    <h3>"Clock"</h3>
    <div class="fields">
      <label>
        "This switch's clock is"
        <select value={edit @drift}>
          <option value="ahead">"Ahead of billing time"</option>
          <option value="behind">"Behind billing time"</option>
        </select>
      </label>
      <label>"By" <input value={edit @amount} aria-invalid={@correction is none}/></label>
      <p class="field-note double" role="status">
        match @correction {
          some(0) => "Its times are used as they are."
          some(seconds) => "Its times are corrected by {times.signed_length(seconds)}."
          none => <span class="danger">"Enter seconds or h:mm:ss, such as 95 or 0:01:35."</span>
        }
      </p>
    </div>
    <Preview entries={@entries} correction={@correction else 0}/>
    if not state.bench.needs_switch(switch.name) {
      <p><button type="button" class="small" on.click={remove()}>"Remove this switch"</button></p>
    }
  </EditorDialog>
}

view ColumnChoice(field: Field, columns: [Text], edit draft: Mapping) {
  live chosen: Text = @draft.columns.get(field) else ""

  fn choose(name: Str) {
    if name.is_empty() {
      _ = @draft.columns.swap_remove(field)
    } else {
      @draft.columns[field] = name
    }

    // A marker from the old column could mean the opposite in the new one.
    if field is :ending { @draft.last_marks = [] }
  }

  <label>
    {field.label}
    <select
      value={@chosen}
      on.change={choose(value)}
      aria-invalid={field.is_required and @chosen.is_empty()}
    >
      <option value="">
        if field.is_required { "Choose a column" } else { "None" }
      </option>
      for name in columns { <option value={name}>{name}</option> }
    </select>
  </label>
}

view Formats(markers: [Text], edit draft: Mapping) {
  var search = ""
  live matches = markers.filter(marker => marker.lower_ascii().contains(@search.lower_ascii()))

  <div class="fields">
    <label>
      "Dates are written"
      <select value={edit @draft.date_order}>
        for order in DateOrder.all { <option value={order.name}>{order.label}</option> }
      </select>
    </label>
    <div class="labelled double">
      <label for="last-marks">"End markers that mean the last fragment"</label>
      <MultiSelect
        id="last-marks"
        allows_custom={true}
        chosen={@draft.last_marks.map(marker => option_for(marker))}
        options={@matches.first_items(20).map(marker => option_for(marker))}
        on.search={@search = value}
        on.change={@draft.last_marks = value.map(option => "{option.value}")}
      />
    </div>
    <label class="field-note">
      <input type="checkbox" checked={edit @draft.counts_from_zero}/>
      "Fragments count from 0"
    </label>
  </div>
  if @draft.last_marks.is_empty() {
    <p class="alert warning">
      "Choose the marker that ends a call. Until then, every call is held."
    </p>
  }
}

fn option_for(marker: Str) -> Option {
  Option { value: marker, label: if marker.is_empty() { "(blank)" } else { marker } }
}
