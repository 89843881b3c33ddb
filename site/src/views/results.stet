// The run's calls, lines, held rows and duplicates, each in a table of its own.
import extra/data_table { DataTable, column }
import widgets/tabs
import ../editors
import ../finding { Bookmark }
import ../formats/times { in_seconds }
import ../listings { LineRow, UnbilledRow }
import ../on_show
import ../rules/bands { Band }
import ../rules/fragments { CallId }
import ../state

table Listing | label: Str {
  calls       | "Calls"
  lines       | "Billable lines"
  held        | "Held"
  duplicates  | "Duplicates"
}

pub view Results() {
  var listing = Listing.calls
  live held = listings.held(state.run.outcome)
  live duplicates = listings.duplicates(state.run.outcome)

  // A rename starts the table afresh, since a filter on the old name would hide the switch's rows.
  live renamed = state.bench.switches
    .filter(switch => not switch.former_names.is_empty())
    .map(switch => "{switch.name}")
    .join("\n")

  fn count(of: Listing) -> Int {
    match of {
      :calls => state.run.outcome.calls.size
      :lines => state.run.outcome.calls.sum(call => call.lines().size)
      :held => @held.size
      :duplicates => state.run.outcome.repeats.size
    }
  }

  <section class="panel results">
    <tabs.Tabs
      id="listings"
      aria-label="Results"
      items={Listing.all}
      selected={@listing}
      on.select={@listing = value}
    >
      view label(item) {
        "{item.label} " <span class="badge">{count(item).with_commas()}</span>
      }
    </tabs.Tabs>
    <tabs.Panel id="listings" key={@renamed}>
      match @listing {
        :calls => <Calls/>
        :lines => <Lines/>
        :held => <Unbilled rows={@held} label="Held rows" empty="Nothing is held."/>
        :duplicates => <Unbilled
          rows={@duplicates}
          label="Duplicates"
          empty="Nothing was sent twice."
        />
      }
    </tabs.Panel>
  </section>
}

view Calls() {
  live columns = [
    column("reference", "Call"),
    column("switch", "Switch", filter: true),
    column("start", "Start"),
    column("caller", "Caller"),
    column("called", "Called", hidden: true),
    column("fragments", "Fragments"),
    column("status", "Status", filter: true),
    column("seconds", "Seconds"),
    column("billable", "Billable"),
  ]
  live rows = listings.calls(state.run.outcome)
  live table = data_table.table(
    @rows,
    row => "{row.switch}\n{row.reference}\n{row.switch_start}",
    @columns,
    default_sort: "start",
  )

  <DataTable table={@table} label="Calls" empty="There are no calls yet.">
    view cell(row, field) {
      match field {
        "reference" => <CallLink
          switch={row.switch}
          reference={row.reference}
          start={row.switch_start}
        />
        "status" => <span
          class="tag"
          class.is-billed={row.billable is not none}
          class.is-held={row.billable is none}
        >
          {row.status}
        </span>
        else => "{@table.cell_text(row, field)}"
      }
    }
  </DataTable>
}

view Lines() {
  live columns = [
    column("reference", "Call"),
    column("switch", "Switch", filter: true),
    column("band", "Band", filter: true),
    column("from", "From"),
    column("to", "To"),
    column("seconds", "Seconds"),
    column("added", "Rounding"),
    column("billable", "Billable"),
  ]
  live rows = listings.lines(state.run.outcome)
  live table = data_table.table(
    @rows,
    row => "{row.switch}\n{row.reference}\n{row.switch_start}\n{row.from}",
    @columns,
  )

  <dl class="stats band-totals">
    for band in Band.all {
      <Total title={band.label} rows={@rows.filter(row => row.band == band.label)}/>
    }
    <Total title="Billable in all" rows={@rows}/>
  </dl>
  <DataTable table={@table} label="Billable lines" empty="No call is whole yet.">
    view cell(row, field) {
      is_peak = row.band == Band.peak.label
      match field {
        "reference" => <CallLink
          switch={row.switch}
          reference={row.reference}
          start={row.switch_start}
        />
        "band" => <span class="tag" class.is-peak={is_peak} class.is-off_peak={not is_peak}>
          {row.band}
        </span>
        else => "{@table.cell_text(row, field)}"
      }
    }
  </DataTable>
}

view Total(title: Str, rows: [LineRow]) {
  <div>
    <dt>{title}</dt>
    <dd>{in_seconds(rows.sum(row => row.billable))}</dd>
    <dd>"with {in_seconds(rows.sum(row => row.added))} of rounding"</dd>
  </div>
}

view Unbilled(rows: List<UnbilledRow>, label: Str, empty: Str) {
  live columns = [
    column("reference", "Call"),
    column("switch", "Switch", filter: true),
    column("fragment", "Fragment"),
    column("seconds", "Seconds"),
    column("why", "Why", cell_class: "wrap"),
    column("batch", "Source", filter: true),
  ]
  live table = data_table.table(rows, row => "{row.batch}\n{row.line}", @columns)

  <DataTable table={@table} label={label} empty={empty}>
    view cell(row, field) {
      match field {
        "reference" if start_of_call(row) is some(start) => <CallLink
          switch={row.switch}
          reference={row.reference}
          start={start}
        />
        "batch" => <button class="link" on.click={editors.open(:batch(row.batch, row.line))}>
          "{row.batch}, line {row.line}"
        </button>
        else => "{@table.cell_text(row, field)}"
      }
    }
  </DataTable>
}

fn start_of_call(row: UnbilledRow) -> Int? {
  id = CallId { switch: row.switch, reference: row.reference }
  finding.for_row(state.run.outcome.calls, id, row.switch_start, row.seconds)?.switch_start()
}

view CallLink(switch: Str, reference: Str, start: Int) {
  live bookmark = Bookmark { id: CallId { switch, reference }, instant: start }

  <button
    class="link call-link"
    class.is-shown={on_show.call.map(call => finding.bookmark_of(call)) == @bookmark}
    on.click={on_show.choose(@bookmark)}
  >
    {reference}
  </button>
}
