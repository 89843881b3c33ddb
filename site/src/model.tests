// Runs the workbench beside a plain model of README.md's rules, from pasted text to exported lines,
// over several runs. The model calls none of the program's code.
import ./formats/mapping { Field, Mapping }
import ./renaming { Rename }
import ./rules/balance { Balance }
import ./rules/rounding { Rounding }
import ./rules/timeline { Minutes }
import ./workbench { Batch, Switch, Workbench }

type Source = north | south
type Third = Int where 1 <= it <= 3

table Version  | is_readable: Bool {
  plain        | true
  no_caller    | true
  other_caller | true
  late         | true
  bad_number   | false
  bad_seconds  | false
  bad_start    | false
  stray_quote  | false
  slipped      | false
}

// Each reference is used four times. Call 2 lasts for 55 seconds, so its second use is just a
// minute clear of its first, and its third is a second short of that.
table Use | delay: Int {
  first   | 0
  second  | 115
  third   | 229
  fourth  | 480
}

// Both switches have calls 1 to 3, and call n has n fragments.
data Piece {
  source: Source,
  call: Third,
  number: Third,
  version: Version = :plain,
  use: Use = :first,
}

fn Piece.seconds(self) -> Int {
  if @version is :bad_seconds { 0 } else { 20 + @call * 3 + @number }
}

fn Piece.has_start(self) -> Bool { @version is not :bad_start | :stray_quote | :slipped }

// The time of day on the switch's clock, close to when peak hours end.
fn Piece.start(self) -> Int {
  earlier = (@number - 1) * (20 + @call * 3) + @number * (@number - 1) / 2
  18 * 3600 - 40 + @use.delay + earlier + if @version is :late { 3 } else { 0 }
}

fn Piece.caller(self) -> Text {
  match @version {
    :no_caller => ""
    :other_caller => "0999"
    else => "010{@call}"
  }
}

// Each switch writes one marker on a call's final fragment, and another on the rest.
data Mark { source: Source, is_final: Bool }

fn Piece.mark(self) -> Mark { Mark { source: @source, is_final: @number == @call } }

table written(source: Source, is_final: Bool) -> Str {
  :north | true  => "Y"
  :north | false => "N"
  :south | true  => "END"
  :south | false => "Y"
}

fn clock(second: Int) -> Text {
  [second / 3600, second / 60 % 60, second % 60].map(part => part.zero_pad(2)).join(":")
}

fn Piece.row(self) -> Text {
  time: Text = match @version {
    :bad_start => "noon"
    :stray_quote => "\"{clock(@start())}"
    :slipped => "{clock(@start())},extra"
    else => clock(@start())
  }

  marker = written(@source, @mark().is_final)
  rest = "{time},C{@call},{@caller()},+44 20"
  (length, place) = (
    if @version is :bad_seconds { "?" } else { "" },
    if @version is :bad_number { "?" } else { "" },
  )
  match @source {
    :north => "{@seconds()}{length},{@number}{place},{marker},2027-01-04,{rest}"
    :south => "0:{@seconds()}{length},{@number - 1}{place},{marker},4/1/27,{rest}".replace(",", ";")
  }
}

const fields: List<Field> = [
  :seconds, :number, :ending, :start, :start_time, :reference, :caller, :called,
]

fn set_up() -> Workbench {
  columns = Map.of(fields, field => (field, "{field.name}"))
  south = Mapping { columns, date_order: :day_first, counts_from_zero: true, last_marks: ["END"] }
  Workbench {
    switches: [
      Switch { name: "north", mapping: Mapping { columns, last_marks: ["Y"] }, is_confirmed: true },
      Switch { name: "south", mapping: south, is_confirmed: true },
    ],
  }
}

fn batch_of(source: Source, name: Str, pieces: [Piece]) -> Batch {
  header = fields.map(field => "{field.name}").join(if source is :north { "," } else { ";" })
  rows = pieces.map(piece => piece.row()).join("\n")
  Batch { name: "pasted", switch: name, text: "{header}\n{rows}" }
}

// Deletes each line that the run names as unreadable, as an analyst would.
fn delete_unreadable(edit bench: Workbench) {
  origins = bench.run().outcome.unreadable.map(row => row.origin)
  for batch in copy bench.batches {
    var text = ""
    for i, line in batch.text.lines() {
      is_spoiled = origins.any(origin => origin.batch == batch.name and origin.line == i + 1)
      if not is_spoiled { text.add("{line}\n") }
    }

    bench.put_batch(Batch { ..batch, text }, replacing: batch)
  }
}

data Model {
  arrived: List<Piece> = [],
  billed: List<(Piece, Bool)> = [],  // Each is beside whether it was billed as its call's last.
  last_marks: List<Mark> = [
    Mark { source: :north, is_final: true },
    Mark { source: :south, is_final: true },
  ],
  last_held: List<Piece> = [],
  names: List<Text> = ["north", "south"],
  owners: Map<Text, Source> = Map.of(Source.all, source => ("{source.name}", source)),
  has_shared_name: Bool = false,  // This is whether both switches have had some name.
  corrections: List<Int> = [0, 0],
  settings: List<Int?> = [none, none],
  rounding: Rounding = Rounding {},
  slack: Int = 2,
}

data Verdict {
  billed: List<Piece> = [],
  held: List<Piece> = [],
  lines: List<Text> = [],
  calls: Int = 0,
}

// It makes no difference in which run a piece came.
fn Model.is_last(self, piece: Piece) -> Bool { @last_marks.has(piece.mark()) }

fn Model.judge(self) -> Verdict {
  var verdict = Verdict { held: @arrived.filter(piece => not piece.version.is_readable) }
  for source in Source.all {
    for call in 1..=3 {
      own = @arrived.filter(piece => piece.source == source and piece.call == call)
      fresh = Set.of(
        own.filter(piece => piece.version.is_readable and not @billed.has((piece, @is_last(piece))))
      )
      before = @billed
        .map(((piece, _)) => piece)
        .filter(piece => piece.source == source and piece.call == call)
      all = fresh.keys() + before
      for nth, unsorted in fresh.keys().group_by(piece => @calls_begun_by(piece, all)) {
        pieces = unsorted.sorted_by(piece => piece.number)
        is_billed = own.all(row => row.version.is_readable or @stays_out_of(row, pieces))
          and not before.any(piece => @calls_begun_by(piece, all) == nth)
          and @is_chain(pieces)
        verdict.calls += 1
        if is_billed {
          verdict.billed.extend(pieces)
          verdict.lines.append(@lines_of(pieces))
        } else {
          verdict.held.extend(pieces)
        }
      }
    }
  }

  verdict
}

fn Model.is_well_after(self, later: Piece, earlier: Piece) -> Bool {
  minutes = @settings[Int(later.source)] else return false
  gap = later.start() - (earlier.start() + earlier.seconds())
  gap >= minutes * 60 and gap > @slack
}

// Two pieces are in one call if no call begins between them, so if this is the same for both.
fn Model.calls_begun_by(self, piece: Piece, all: [Piece]) -> Int {
  all.count(
    opener => opener.start() <= piece.start()
      and all.all(other => other.start() >= opener.start() or @is_well_after(opener, other))
  )
}

fn Model.stays_out_of(self, row: Piece, call: [Piece]) -> Bool {
  row.has_start()
    and (call.all(piece => @is_well_after(row, piece))
      or call.all(piece => @is_well_after(piece, row)))
}

fn Model.is_chain(self, pieces: [Piece]) -> Bool {
  for i, piece in pieces {
    if piece.number != i + 1 or @is_last(piece) != (i == pieces.size - 1) { return false }
    if i == 0 { continue }
    gap = piece.start() - pieces[i - 1].start() - pieces[i - 1].seconds()
    if gap.abs() > @slack { return false }
  }

  callers(pieces).size <= 1
}

fn callers(pieces: [Piece]) -> List<Text> {
  Set.of(pieces.map(piece => piece.caller())).keys().filter(caller => caller != "")
}

fn seconds_in(pieces: [Piece]) -> Int { pieces.sum(piece => piece.seconds()) }

fn Model.lines_of(self, pieces: [Piece]) -> List<Text> {
  first = pieces[0]
  start = first.start() + @corrections[Int(first.source)]
  end = start + seconds_in(pieces)
  var rounded = Int(@rounding.first)
  while rounded < end - start { rounded += @rounding.next }

  parts = [("peak", start, min(end, 18 * 3600)), ("off_peak", max(start, 18 * 3600), end)].filter(
    ((_, from, to)) => from < to
  )
  carrier = if @rounding.carrier is :first_line { 0 } else { parts.size - 1 }
  call = "{@names[Int(first.source)]},C{first.call},{callers(pieces).join("")},+44 20"
  List.filled_by(parts.size, i => {
    (band, from, to) = parts[i]
    added = if i == carrier { rounded - (end - start) } else { 0 }
    times = "2027-01-04 {clock(from)},2027-01-04 {clock(to)}"
    seconds = "{to - from},{added},{to - from + added}"
    line = "{call},{i + 1},{band},{times},{seconds},2027-01-04 {clock(start)}"

    // A row with a + in it has all of its cells in quotes, for the sake of spreadsheets.
    "\"{line.replace(",", "\",\"")}\""
  })
}

// The longest of these is more than the shortest setting.
type Slack = Int where 2 <= it <= 3 or it == 60

table Name | typed: Str {
  north    | "north"
  south    | "south"
  capitals | "NORTH"
  code     | "MAN-01"
  blank    | ""
}

type Step =
  | send_call(Source, Third)
  | send_ending(Source, Third)
  | send_opening(Source, Third)
  | send(Piece)
  | send_again(Source, Third, Use)
  | set_reuse(Source, Third?)
  | correct(Source, i8)
  | rename(Source, Name)
  | toggle_marker(Mark)
  | set_tariff(Rounding, Slack)
  | delete_unreadable
  | add_last_held_file
  | close

fn paste(edit bench: Workbench, edit model: Model, source: Source, pieces: [Piece]) {
  bench.put_batch(batch_of(source, model.names[Int(source)], pieces))
  model.arrived.extend(pieces)
}

fn call_of(source: Source, call: Third) -> List<Piece> {
  List.filled_by(call, i => Piece { source, call, number: call - i })
}

fn take_step(edit bench: Workbench, edit model: Model, step: Step) {
  match step {
    :send_call(source, call) => paste(edit bench, edit model, source, call_of(source, call))
    :send_ending(source, call) => paste(edit bench, edit model, source, call_of(source, call)[..1])
    :send_opening(source, call) => paste(edit bench, edit model, source, call_of(source, call)[1..])
    :send(piece) => paste(edit bench, edit model, piece.source, [
      Piece { ..piece, number: min(piece.number, piece.call) },
    ])
    :send_again(source, call, use) => paste(
      edit bench,
      edit model,
      source,
      call_of(source, call).map(piece => Piece { ..piece, use }),
    )
    :set_reuse(source, minutes) => {
      bench.switches[Int(source)].reuse_after = minutes.map(count => Minutes(count))
      model.settings[Int(source)] = minutes.map(count => Int(count))
    }
    :correct(source, seconds) => {
      bench.switches[Int(source)].correction = Int(seconds)
      model.corrections[Int(source)] = seconds
    }
    :rename(source, name) => {
      rename = Rename { from: model.names[Int(source)], to: name.typed }
      lower = name.typed.lower_ascii()
      if name is :blank or lower == model.names[1 - Int(source)].lower_ascii() {
        expect rename.apply(edit bench) fails _
        return
      }

      rename.apply(edit bench)
      model.names[Int(source)] = name.typed
      if model.owners.get_or_insert(lower, source) != source { model.has_shared_name = true }
    }
    :toggle_marker(mark) => {
      if model.last_marks.has(mark) {
        model.last_marks.retain(other => other != mark)
      } else {
        model.last_marks.push(mark)
      }

      own = model.last_marks.filter(other => other.source == mark.source)
      bench.switches[Int(mark.source)].mapping.last_marks =
        own.map(other => "{written(other.source, other.is_final)}")
    }
    :set_tariff(rounding, slack) => {
      bench.tariff.rounding = rounding
      bench.tariff.tolerance = slack
      model.rounding = rounding
      model.slack = slack
    }
    :delete_unreadable => {
      delete_unreadable(edit bench)
      model.arrived.retain(piece => piece.version.is_readable)
    }
    // The two switches' rows are alike, so nothing could tell whose a shared name's are.
    :add_last_held_file => if not model.has_shared_name and bench.closed_runs.last() is some(run) {
      bench.put_batch(Batch { name: "held", switch: none, text: run.held_file })
      model.arrived.extend(model.last_held)
    }
    :close => {
      verdict = model.judge()
      bench.close_run()
      file = bench.closed_runs[bench.closed_runs.size - 1].billable_file
      expect file.lines()[1..].map(line => "{line}").sorted() == verdict.lines.sorted()
      model.billed.append(verdict.billed.map(piece => (piece, model.is_last(piece))))
      model.arrived = verdict.held
      model.last_held = verdict.held
    }
  }
}

fn expect_agreement(steps: [Step]) -> Workbench {
  var bench = set_up(), model = Model {}
  for step in steps + [Step.close] {
    take_step(edit bench, edit model, step)
    verdict = model.judge()
    (input, billed, held) =
      (seconds_in(model.arrived), seconds_in(verdict.billed), seconds_in(verdict.held))
    expect bench.run().balance == Balance { input, billed, held, duplicate: input - billed - held }
    expect bench.run().outcome.calls.size == verdict.calls
  }

  bench
}

test "the workbench agrees with a plain model, over several runs" (steps: List<Step>) {
  _ = expect_agreement(steps.first_items(40))
}

// Few generated runs spoil a call, carry it over, mend it and then resend it.
test "a call with any odd fragment agrees with the model, from run to run" {
  source = each(Source.north, Source.south)
  odd = Piece { source, call: 3, number: 3, version: each(Version.all) }
  bench = expect_agreement([
    :correct(source, -15),
    :send(odd),
    :close,
    :send_opening(source, 3),
    :correct(source, 9),
    :close,
    :add_last_held_file,
    :set_tariff(Rounding { first: 30, next: 6 }, 3),
    :close,
    :delete_unreadable,
    :send_call(source, 3),
    :close,
    :send_call(source, 3),
  ])
  expect bench.register.size == if odd.version is :other_caller { 0 } else { 1 }
}

// Few generated runs change a marker on both sides of a close, and then resend the call.
test "a call agrees with the model, whichever markers change between its runs" {
  source = each(Source.north, Source.south)
  toggles = List.filled_by(3, _ => Step.toggle_marker(Mark { source, is_final: each(true, false) }))
  _ = expect_agreement([
    toggles[0],
    each(Step.send_opening(source, 2), Step.send_ending(source, 2), Step.send_call(source, 2)),
    :close,
    toggles[1],
    :send_opening(source, 2),
    :close,
    toggles[2],
    :add_last_held_file,
    :send_call(source, 2),
  ])
}

// Few generated runs rename a switch between carrying a call over, billing it and resending it.
test "a call agrees with the model, however its switch is renamed between its runs" {
  swap: List<Step> = [:rename(:north, :code), :rename(:south, :north), :rename(:north, :south)]
  renames: List<Step> =
    each([Step.rename(:north, :code)].list(), [Step.rename(:north, :capitals)].list(), swap)
  steps: List<Step> = [
    :correct(:north, -15),
    :send_opening(:north, 2),
    :send(Piece {
      source: :south,
      call: 2,
      number: 2,
      version: each(Version.plain, Version.slipped),
    }),
    :close,
    :send_ending(:north, 2),
    :close,
    :add_last_held_file,
    :send_call(:north, 2),
    :send_call(:south, 2),
  ]
  at = each(0..steps.size)
  _ = expect_agreement(steps[..at] + renames + steps[at..])
}

type Reusing =
  | whole(Use)
  | part(Third, Version, Use)
  | setting(Third?)
  | slack(Slack)
  | mend
  | close

// Few generated runs stay with one reference for long.
test "one reference agrees with the model, however it's reused and its setting changes" (
  source: Source,
  call: Third,
  steps: List<Reusing>,
) {
  taken = steps.first_items(30).map(step => match step {
    :whole(use) => Step.send_again(source, call, use)
    :part(number, version, use) => Step.send(Piece { source, call, number, version, use })
    :setting(minutes) => Step.set_reuse(source, minutes)
    :slack(seconds) => Step.set_tariff(Rounding {}, seconds)
    :mend => Step.delete_unreadable
    :close => Step.close
  })

  _ = expect_agreement([Step.set_reuse(source, 1)].list() + taken)
}

test "an unreadable row between two calls agrees with the model, and doesn't join them" {
  row = Piece {
    source: :north,
    call: 2,
    number: each(1, 2),
    version: each(Version.all),
    use: each(Use.all),
  }

  _ = expect_agreement([
    :set_reuse(:north, each(1, 2)),
    :send_call(:north, 2),
    :send_again(:north, 2, :third),
    :send(row),
    :close,
    :delete_unreadable,
  ])
}
