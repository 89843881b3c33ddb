// The first few of a switch's rows, as a mapping reads them.
import fields
import extra/data_table { column }
import ../formats/mapping { Entry }
import ../formats/times { stamp }

const shown_rows = 4

data PreviewRow {
  place: Int,
  reference: Text,
  fragment: Text,
  logged: Text = "",
  corrected: Text = "",
  seconds: Int? = none,
}

PreviewRow is fields.Fields

fn row_for(place: Int, entry: Entry, correction: Int) -> PreviewRow {
  match entry {
    :unreadable(row) => PreviewRow { place, reference: row.call.reference, fragment: row.problem }
    :record(record) => {
      fragment = record.fragment
      PreviewRow {
        place,
        reference: fragment.call.reference,
        fragment: "#{fragment.number}{if fragment.is_last { ", last" } else { "" }}",
        logged: stamp(fragment.start),
        corrected: stamp(fragment.start + correction),
        seconds: Int(fragment.seconds),
      }
    }
  }
}

pub view Preview(entries: [Entry], correction: Int) {
  live columns = [
    column("reference", "Call", sortable: false),
    column("fragment", "Read as", sortable: false),
    column("logged", "Switch's time", sortable: false),
    column("corrected", "Billing time", sortable: false),
    column("seconds", "Seconds", sortable: false),
  ]
  live rows = List.filled_by(min(entries.size, shown_rows), i => row_for(i, entries[i], correction))
  live table = data_table.table(@rows, row => "{row.place}", @columns)
  live readable = entries.count(entry => entry is :record(_))

  <div class="preview">
    <h3>
      "Preview "
      <span
        class="tag"
        class.is-billed={@readable == entries.size}
        class.is-held={@readable < entries.size}
      >
        "{@readable.with_commas()} of {entries.size.with_noun("row", "rows")} read"
      </span>
    </h3>
    <data_table.Table table={@table} label="Preview" empty="This switch has no batch in this run."/>
  </div>
}
