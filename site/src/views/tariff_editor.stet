// Sets the peak hours and the rounding rule.
import icons { Icon }
import widgets/combobox { MultiSelect, Option }
import ../editors
import ../state
import ../tariff_draft { PeriodDraft, TariffDraft, weekday_names }
import ../workbench { office_hours }
import ./editor { EditorDialog }

pub view TariffEditor() {
  var draft = TariffDraft.of(state.bench.tariff)
  live mistake = @draft.mistake()

  fn save() {
    tariff = @draft.finish() catch _ { return }
    state.change(:set_tariff(tariff))
    editors.close()
  }

  <EditorDialog
    title="Tariff"
    accept="Save tariff"
    can_accept={@mistake is none}
    on.accept={save()}
  >
    <h3>"Peak hours"</h3>
    for i, _ in @draft.periods key i {
      <PeriodRow
        period={edit @draft.periods[i]}
        name="period {i + 1}"
        on.remove={_ = @draft.periods.remove(i)}
      />
    }
    <div class="row">
      <button
        type="button"
        class="small"
        on.click={@draft.periods.push(PeriodDraft.of(office_hours))}
      >
        <Icon name={icons.plus}/>"Add a period"
      </button>
      <span class="muted">"All other time is off-peak."</span>
    </div>
    <div class="labelled">
      <label for="holidays">"Holidays, which are off-peak all day"</label>
      <MultiSelect
        id="holidays"
        placeholder="Such as 2027-12-25"
        allows_custom={true}
        options={[]}
        chosen={@draft.holidays.map(day => Option { value: day, label: day })}
        on.change={@draft.holidays = value.map(option => "{option.value}")}
      />
    </div>
    <h3>"Rounding up, once for each call"</h3>
    <div class="fields">
      <label>"First seconds" <input inputmode="numeric" value={edit @draft.first}/></label>
      <label>"Then every" <input inputmode="numeric" value={edit @draft.next}/></label>
      <label class="double">
        "Added seconds go to"
        <select value={edit @draft.carrier}>
          <option value="last_line">"The band where the call ends"</option>
          <option value="first_line">"The band where the call begins"</option>
        </select>
      </label>
    </div>
    <h3>"Stitching"</h3>
    <div class="fields">
      <label class="double">
        "Seconds of slack between fragments"
        <input inputmode="numeric" value={edit @draft.tolerance}/>
      </label>
      <p class="field-note double muted">"A larger gap or overlap holds the call."</p>
    </div>
    if @mistake is some(message) { <p class="alert danger" role="alert">{message}</p> }
  </EditorDialog>
}

view PeriodRow(edit period: PeriodDraft, name: Str, on.remove) {
  <div class="row period">
    <div class="segmented" role="group" aria-label="Days of {name}">
      for day, label in weekday_names key day {
        <button
          type="button"
          aria-pressed={@period.days[day]}
          on.click={@period.days[day] = not @period.days[day]}
        >
          {label}
        </button>
      }
    </div>
    <input type="time" aria-label="Start of {name}" value={edit @period.from}/>
    "to"
    <input type="time" aria-label="End of {name}" value={edit @period.to}/>
    <button type="button" class="ghost icon end" aria-label="Remove {name}" on.click={on.remove()}>
      <Icon name={icons.x}/>
    </button>
  </div>
}
