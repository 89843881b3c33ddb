// Turns a whole call into billable lines.
import json { Json }
import ./bands { Band, Schedule }
import ./chain { WholeCall }
import ./fragments { Record, total_seconds }
import ./rounding { Rounding }

pub type Tolerance = Int where 0 <= it <= 3600, "Enter from 0 to 3,600 seconds."

// `tolerance` is how many seconds a fragment may start from where the one before it stopped.
pub data Tariff { schedule: Schedule, rounding: Rounding, tolerance: Tolerance }
Tariff is Json

// The part of a call that lies in one band. `added` is what rounding has put on this line.
pub data Line { band: Band, from: Int, to: Int, added: Int }

pub fn Line.seconds(self) -> Int { @to - @from }

pub fn Line.billable(self) -> Int {
  claim result == @to - @from + @added

  @seconds() + @added
}

// The call runs from the corrected start of its first fragment, for the sum of all their lengths.
pub fn lines_for(call: WholeCall, correction: Int, tariff: Tariff) -> List<Line> {
  claim bills_exactly(result, call.records, correction, tariff)

  // All that rounding adds is on the one line that the tariff names.
  claim every i, line in result {
    line.added == 0 or i == if tariff.rounding.carrier is :last_line { result.size - 1 } else { 0 }
  }

  start = call.records[0].fragment.start + correction
  seconds = total_seconds(call.records)
  stretches = tariff.schedule.cut(start, start + seconds)
  carrier = if tariff.rounding.carrier is :first_line { 0 } else { stretches.size - 1 }
  padding = tariff.rounding.apply(seconds) - seconds

  var lines = List<Line>()
  for i, stretch in stretches {
    invariant lines.sum(line => line.added) == if i > carrier { padding } else { 0 }

    added = if i == carrier { padding } else { 0 }
    lines.push(Line { band: stretch.band, from: stretch.from, to: stretch.to, added })
  }

  lines
}

// The lines cover the call's seconds in order, each in its own band, and they come to the call's
// whole length rounded once.
pub spec fn bills_exactly(
  lines: [Line],
  records: [Record],
  correction: Int,
  tariff: Tariff,
) -> Bool {
  seconds = records.sum(record => Int(record.fragment.seconds))
  lines.size > 0
    and lines[0].from == records[0].fragment.start + correction
    and (every i in 1..lines.size { lines[i - 1].to == lines[i].from })
    and (every line in lines { line.added >= 0 and is_in_its_band(line, tariff.schedule) })
    and lines.sum(line => line.to - line.from) == seconds
    and tariff.rounding.rounds(seconds, seconds + lines.sum(line => line.added))
}

pub spec fn is_in_its_band(line: Line, schedule: Schedule) -> Bool {
  line.from <= line.to
    and every instant in line.from..line.to { schedule.band_at(instant) == line.band }
}
