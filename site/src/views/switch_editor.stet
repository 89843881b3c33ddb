// Names a switch, maps its fields, corrects its clock, and says how soon it reuses a reference.
import widgets/combobox { MultiSelect, Option }
import ../editors
import ../formats/guess
import ../formats/mapping { Field, Mapping }
import ../formats/sheet { Sheet }
import ../formats/times { Correction, DateOrder }
import ../renaming { Refusal, Rename }
import ../rules/timeline { Minutes }
import ../sample
import ../state
import ../workbench { Switch }
import ./editor { EditorDialog }
import ./preview { Preview }

type Drift = ahead | behind

fn correction_for(drift: Drift, amount: Str) -> Correction? {
  seconds = try times.read_length(amount.trim())
  Correction.of(if drift is :ahead { -seconds } else { seconds })
}

fn means_never(typed: Str) -> Bool { typed.trim().lower_ascii() is "" | "never" }

// A comma is allowed only after the thousands, so that 1,5 isn't taken for 15.
fn read_minutes(typed: Str) -> Minutes? {
  text = typed.trim()
  minutes = try Minutes.of(try u32.of(try text.replace(",", "").parse_digits(10)))
  if text.has(',') and text != minutes.with_commas() { return none }
  minutes
}

// After a close, the marker that's keeping a call held may be in none of the switch's own batches.
fn held_markers(switch: Str, mapping: Mapping) -> List<Text> {
  held = state.run.outcome.calls.filter(call => call.id.switch == switch and not call.is_billed())
  markers = held.flat_map(call => call.records.filter_map(record => record.marker))
  markers
    .filter(marker => mapping.columns.get(:ending) == marker.column)
    .map(marker => "{marker.text}")
}

pub view SwitchEditor(switch: Switch) {
  // Until a name is typed, the field follows a rename in another tab, and so doesn't take it back.
  var typed_name: Text? = none
  live name: Text = @typed_name else switch.name
  live rename = Rename { from: switch.name, to: renaming.tidy(@name) }
  live refusal = @rename.refusal(state.bench)
  live is_sample = sample.has_switch(state.bench, switch.name)
  var draft = switch.mapping
  var chosen_order: DateOrder? = if switch.has_saved_mapping() {
    some(switch.mapping.date_order)
  } else {
    none
  }

  var drift = if switch.correction > 0 { Drift.behind } else { Drift.ahead }
  var amount = times.clock_length(switch.correction.abs())
  live correction = correction_for(@drift, @amount)
  var reuse = switch.reuse_after.map(minutes => "{minutes}") else ""
  live is_reuse_valid = means_never(@reuse) or read_minutes(@reuse) is not none
  live sheets = state.bench.batches
    .filter(batch => batch.switch == switch.name)
    .map(batch => Sheet.parse(batch.text))
  live starts = @sheets.flat_map(sheet => sheet.rows.map(row => @draft.start_text(sheet, row)))
  live date_order: DateOrder? = if @chosen_order is none {
    guess.date_order(@starts)
  } else {
    @chosen_order
  }

  live drafted: Mapping? = @date_order.map(order => Mapping { ..@draft, date_order: order })
  live entries = @sheets.flat_map(sheet => match @drafted {
    some(mapping) => mapping.read(sheet, switch.name, "")
    none => @draft.hold(sheet, switch.name, "", "Choose how dates are written")
  })

  live columns =
    Set.of(@sheets.flat_map(sheet => sheet.columns) + switch.mapping.columns.values()).keys()
  live markers = Set.of(
    @sheets.flat_map(sheet => @draft.markers_in(sheet)) + held_markers(switch.name, @draft)
  ).keys()

  fn save() {
    saved = Switch {
      ..switch,
      mapping: @drafted else return,
      correction: @correction else return,
      is_confirmed: true,
      reuse_after: read_minutes(@reuse),
    }

    state.change(:save_switch(saved, @rename.to))
    editors.close()
  }

  fn remove() {
    state.change(:remove_switch(switch.name))
    editors.close()
  }

  <EditorDialog
    title="Switch {switch.name}"
    accept="Save switch"
    can_accept={
      @refusal is none and @drafted is not none and @correction is not none and @is_reuse_valid
    }
    is_wide={true}
    pins_buttons={true}
    on.accept={save()}
  >
    <NameField
      name={@name}
      refusal={@refusal}
      is_sample={@is_sample}
      on.name={@typed_name = value}
    />
    <h3>"Columns"</h3>
    <div class="fields">
      for field in Field.all {
        // Some field has to ask for the focus, or the box that scrolls would get it.
        <ColumnChoice
          field={field}
          columns={@columns}
          has_focus={@is_sample and field is :reference}
          draft={edit @draft}
        />
      }
    </div>
    <p class="muted">"A duration is read as seconds, written as 95 or 0:01:35."</p>
    <h3>"Values"</h3>
    <Formats
      markers={@markers}
      date_order={@date_order}
      draft={edit @draft}
      on.order={@chosen_order = value}
    />
    if @date_order is none {
      example = @starts.first_where(start => times.read_instant(start, :day_first) is not none)
      <p class="alert warning">
        "Dates such as “{example else ""}” could be day first or month first. "
        "Choose how they're written."
      </p>
    }
    <h3>"Clock"</h3>
    <div class="fields">
      <label>
        "This switch's clock is"
        <select value={edit @drift}>
          <option value="ahead">"Ahead of billing time"</option>
          <option value="behind">"Behind billing time"</option>
        </select>
      </label>
      <label>"By" <input value={edit @amount} aria-invalid={@correction is none}/></label>
      <p class="field-note double" role="status">
        match @correction {
          some(0) => "Its times are used as they are."
          some(seconds) => "Its times are corrected by {times.signed_length(seconds)}."
          none => <span class="danger">"Enter seconds or h:mm:ss, such as 95 or 0:01:35."</span>
        }
      </p>
    </div>
    <h3>"References"</h3>
    <ReuseField typed={edit @reuse} is_valid={@is_reuse_valid}/>
    <Preview entries={@entries} correction={@correction else 0}/>
    if not state.bench.needs_switch(switch.name) {
      <p><button type="button" class="small" on.click={remove()}>"Remove this switch"</button></p>
    }
  </EditorDialog>
}

view NameField(name: Text, refusal: Refusal?, is_sample: Bool, on.name: Text) {
  <div class="fields">
    <label>
      "Switch name"
      <input
        value={name}
        on.input={on.name(value)}
        autofocus={not is_sample}
        disabled={is_sample}
        aria-invalid={refusal is not none}
        aria-describedby="name-note"
      />
    </label>
    <p id="name-note" class="field-note long-note" role="status">
      match refusal {
        some(:blank) => <span class="danger">"The name can't be blank."</span>
        some(:taken(other)) => <span class="danger">
          "Another switch is already named “{other}”."
        </span>
        _ if is_sample => "The sample's switches can't be renamed while this is a sample day."
        else => "It's written in the column “switch” of this run's files, and of later ones."
      }
    </p>
  </div>
}

view ReuseField(edit typed: Text, is_valid: Bool) {
  <div class="fields">
    <label>
      "Reuses a reference after"
      <input
        inputmode="numeric"
        placeholder="never"
        value={edit @typed}
        aria-invalid={not is_valid}
      />
    </label>
    <p class="field-note long-note" role="status">
      if not is_valid {
        <span class="danger">
          "Enter whole minutes from 1 to 43,200, or leave it blank for never."
        </span>
      } else if read_minutes(@typed) is some(minutes) {
        "A gap of {minutes.with_noun("minute", "minutes")} or more begins a new call, if it's over the tariff's slack."
      } else {
        "A reference is always one call. If this switch's come round again, enter minutes."
      }
    </p>
  </div>
}

view ColumnChoice(field: Field, columns: [Text], has_focus: Bool, edit draft: Mapping) {
  live chosen: Text = @draft.columns.get(field) else ""

  fn choose(name: Str) {
    if name.is_empty() {
      _ = @draft.columns.swap_remove(field)
    } else {
      @draft.columns[field] = name
    }

    // A marker from the old column could mean the opposite in the new one.
    if field is :ending { @draft.last_marks = [] }
  }

  <label>
    {field.label}
    <select
      value={@chosen}
      autofocus={has_focus}
      on.change={choose(value)}
      aria-invalid={field.is_required and @chosen.is_empty()}
    >
      <option value="">
        if field.is_required { "Choose a column" } else { "None" }
      </option>
      for name in columns { <option value={name}>{name}</option> }
    </select>
  </label>
}

view Formats(markers: [Text], date_order: DateOrder?, edit draft: Mapping, on.order: DateOrder?) {
  var search = ""
  live matches = markers.filter(marker => marker.lower_ascii().contains(@search.lower_ascii()))

  <div class="fields">
    <label>
      "Dates are written"
      <select
        value={date_order?.name else ""}
        on.change={on.order(DateOrder.from_name(value))}
        aria-invalid={date_order is none}
      >
        if date_order is none { <option value="">"Choose an order"</option> }
        for order in DateOrder.all { <option value={order.name}>{order.label}</option> }
      </select>
    </label>
    <div class="labelled double">
      <label for="last-marks">"End markers that mean the last fragment"</label>
      <MultiSelect
        id="last-marks"
        allows_custom={true}
        chosen={@draft.last_marks.map(marker => option_for(marker))}
        options={@matches.first_items(20).map(marker => option_for(marker))}
        on.search={@search = value}
        on.change={@draft.last_marks = value.map(option => "{option.value}")}
      />
    </div>
    <label class="field-note">
      <input type="checkbox" checked={edit @draft.counts_from_zero}/>
      "Fragments count from 0"
    </label>
  </div>
  if @draft.last_marks.is_empty() {
    <p class="alert warning">
      "Choose the marker that ends a call. Until then, every call is held."
    </p>
  }
}

fn option_for(marker: Str) -> Option {
  Option { value: marker, label: if marker.is_empty() { "(blank)" } else { marker } }
}
