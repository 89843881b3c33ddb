import json
import ./benches { add_rows }
import ./inputs { ending, monday, one_call_billed, opening, scrawl }
import ./rules/balance { Balance }

fn rename(edit bench: Workbench, from: Str, to: Str) { Rename { from, to }.apply(edit bench) }

fn swap(edit bench: Workbench, one: Str, other: Str) {
  for (from, to) in [(one, "Spare"), (other, one), ("Spare", other)] {
    rename(edit bench, from, to)
  }
}

fn names(bench: Workbench) -> List<Text> { bench.switches.map(switch => "{switch.name}") }

// Each call's switch and seconds, and whether it's billed.
fn calls(bench: Workbench) -> List<Text> {
  bench.run().outcome.calls.map(call => {
    fate = if call.is_billed() { "billed" } else { "held" }
    "{call.id.switch} {fragments.total_seconds(call.records)} {fate}"
  })
}

test tidy {
  " MAN-01 "           => "MAN-01"
  "\u{a0}Leeds East\t" => "Leeds East"
  "MAN\u{feff}-01"     => "MAN-01"
  "   "                => ""
}

fn refusal_of(to: Str) -> Refusal? {
  var bench = sample.bench()
  for switch in ["North", "Café"] { add_rows(edit bench, switch, [monday]) }
  Rename { from: "North", to }.refusal(bench)
}

test refusal_of {
  ""            => :blank
  " \u{a0}"     => :blank
  "Café"        => :taken("Café")
  "cAFE\u{301}" => :taken("Café")
  "HARBOUR"     => :taken("Harbour")
  "Cafe"        => none
  "North"       => none
  "NORTH"       => none
}

test "a sample's switch can be renamed only once the sample is cleared" {
  var bench = sample.bench()
  name = each("Harbour", "Summit", "Valley")
  add_rows(edit bench, name, [monday])
  expect rename(edit bench, name, each("East", "{name.upper_ascii()}")) fails Refusal.in_sample
  expect rename(edit bench, name, name) succeeds
  sample.clear(edit bench)
  rename(edit bench, name, "East")
  expect names(bench) == ["East"]
}

test "a switch of your own can be renamed on the sample day, also to and from a name it has freed" {
  var bench = sample.bench()
  bench.batches.truncate(3)
  bench.switches.truncate(2)
  add_rows(edit bench, "North", [monday])
  for (from, to) in [("North", "Valley"), ("Valley", "MAN-01")] { rename(edit bench, from, to) }
  sample.clear(edit bench)
  expect calls(bench) == ["MAN-01 90 billed"] and names(bench) == ["MAN-01"]
}

test "a name that only the register knows is taken" {
  var bench = Workbench {}
  for switch in ["North", "South"] { add_rows(edit bench, switch, [monday]) }
  bench.close_run()
  bench.switches.truncate(1)
  expect rename(edit bench, "North", "South") fails Refusal.taken("South")
}

test "what was billed under the old name is a duplicate under the new one, and not another's" {
  var bench = Workbench {}
  add_rows(edit bench, "North", [monday])
  bench.close_run()
  (closed, name) = (copy bench.closed_runs, each("MAN-01", "NORTH"))
  rename(edit bench, "North", name)
  expect bench.closed_runs == closed and bench.needs_switch(name)

  add_rows(edit bench, name, [monday, opening])
  expect bench.run().balance == Balance { input: 190, held: 100, duplicate: 90 }
  expect bench.run().outcome.calls[0].fate == :held(:already_billed(1))

  add_rows(edit bench, "South", [monday])
  swap(edit bench, name, "South")
  expect calls(bench) == ["South 100 held", "{name} 90 billed"]
}

test "carried rows follow their switch, with its clock, even if another takes its name" {
  var bench = Workbench {}
  add_rows(edit bench, "North", [opening])
  add_rows(edit bench, "South", ["A,1,N,2027-01-04 09:00:00,7"])
  bench.switches[0].correction = 60
  bench.close_run()
  carried = copy bench.batches[0]
  swap(edit bench, "North", "South")
  bench = json.decode<Workbench>(json.encode(bench))
  expect (bench.batches[0].name, bench.batches[0].text) == (carried.name, carried.text)
  expect bench.overruled_in(bench.batches[0]).is_empty()
  if each(false, true) { bench.close_run() }
  add_rows(edit bench, "South", [ending])
  expect calls(bench) == ["South 130 billed", "North 7 held"]
  expect bench.run().outcome.calls[0].lines().map(line => line.band.name) == ["off_peak"]
}

test "a carried row that's spoiled or spelled otherwise still holds its switch's call" {
  var bench = Workbench {}
  add_rows(edit bench, "North", [opening])
  bench.close_run()
  spoiled = each(`North,"A`, "NORTH,A,extra", "north,A")
  bench.batches[0].text = bench.batches[0].text.replace("North,A", spoiled)
  rename(edit bench, "North", "MAN-01")
  add_rows(edit bench, "MAN-01", [monday])
  expect bench.run().balance.billed == 0 and names(bench) == ["MAN-01"]
}

test "a carried batch that's edited after a rename stays with its switch" {
  var bench = Workbench {}
  add_rows(edit bench, "North", [opening])
  bench.close_run()
  rename(edit bench, "North", "MAN-01")
  expect bench.needs_switch("MAN-01")
  add_rows(edit bench, "North", [monday])
  opened = copy bench.batches[0]
  text = opened.text.replace("17:59:00,100", "17:58:00,160")
  bench.put_batch(Batch { name: opened.name, switch: none, text }, replacing: opened)
  expect calls(bench) == ["MAN-01 160 held", "North 90 billed"]
}

fn add_held_file(edit bench: Workbench, text: Str) {
  bench.put_batch(Batch { name: "held", switch: none, text })
}

// Run 1 holds a whole call of North's for want of a marker, and the open run is about to bill it.
fn with_whole_call_carried() -> Workbench {
  var bench = Workbench {}
  add_rows(edit bench, "North", [monday])
  add_rows(edit bench, "South", ["B,1,Y,2027-01-04 09:00:00,7"])
  bench.switches[0].mapping.last_marks = ["E"]
  bench.close_run()
  bench.switches[0].mapping.last_marks = ["Y"]
  bench
}

type Heir = nobody | new_switch | south | south_for_a_while

test "a held file from before a rename bills nothing again, whoever has its old name" {
  var bench = with_whole_call_carried()
  is_billed = each(false, true)
  if is_billed { bench.close_run() }
  for (from, to) in [("North", "MAN"), ("MAN", "MAN-01")] { rename(edit bench, from, to) }
  match each(Heir.all) {
    :nobody => {}
    :new_switch => add_rows(edit bench, "North", [])
    :south => rename(edit bench, "South", "North")
    :south_for_a_while => {
      bench.switches.reverse()
      for (from, to) in [("South", "North"), ("North", "South")] { rename(edit bench, from, to) }
    }
  }

  before = names(bench)
  add_held_file(edit bench, bench.closed_runs[0].held_file.replace("North", each("North", "NORTH")))
  billed = if is_billed { 0 } else { 90 }
  expect bench.run().balance == Balance { input: 90 + billed, billed, duplicate: 90 }
  expect names(bench) == before
}

test "an old held file tells apart two switches that have swapped names, however alike their rows" {
  row = each("A,1,N,2027-01-04 10:00:00", "A,1,Y,noon")
  var bench = Workbench {}
  add_rows(edit bench, "North", ["{row},90"])
  add_rows(edit bench, "South", ["{row},7"])
  bench.close_run()
  swap(edit bench, "North", "South")
  add_held_file(edit bench, bench.closed_runs[0].held_file)
  expect bench.entries_in(bench.batches[1]).map(entry => entry.call().switch) == ["South", "North"]
}

test "a held file's unknown rows go to the switch that has their name, or else to one that had it" {
  var elsewhere = Workbench {}, bench = with_whole_call_carried()
  add_rows(edit elsewhere, "North", [opening.replace("A,", "C,")])
  elsewhere.close_run()
  bench.close_run()
  rename(edit bench, "North", "MAN-01")
  is_reused = each(false, true)
  if is_reused { rename(edit bench, "South", "North") }
  add_held_file(edit bench, elsewhere.closed_runs[0].held_file)

  // Once the file is in, a new switch with its name doesn't take its rows.
  add_rows(edit bench, "North", [])
  expect calls(bench) == [if is_reused { "North 100 held" } else { "MAN-01 100 held" }]
}

test "a held batch that was opened before another tab's rename is saved under the present name" {
  var bench = with_whole_call_carried()
  var name = "North"
  if each(false, true) {
    rename(edit bench, name, "MAN")
    name = "MAN"
  }

  opened = copy bench.batches[0]
  rename(edit bench, name, "MAN-01")
  is_edited = each(false, true)
  if is_edited { bench.batches[0].text.add("\n") }
  bench.put_batch(Batch { name: opened.name, switch: none, text: opened.text }, replacing: opened)
  expect bench.batches.size == if is_edited { 2 } else { 1 }
  expect calls(bench) == ["MAN-01 90 billed"] and names(bench) == ["MAN-01", "South"]
}

// A text field can't hold a line break.
test "whatever name is typed, what's held under it is carried over" (picks: List<u8>) {
  name = tidy(scrawl(picks).replace("\r", "").replace("\n", ""))
  if name.is_empty() { return }
  var bench = Workbench {}
  add_rows(edit bench, "North", [opening])
  rename(edit bench, "North", name)
  bench.close_run()
  expect calls(bench) == ["{name} 100 held"]
  rename(edit bench, name, "North")
  add_rows(edit bench, "North", [ending])
  expect calls(bench) == ["North 130 billed"]
}

test "30,000 billed calls and 30,000 carried rows all follow a rename" {
  set_time_limit(5m)
  rows = List.filled_by(
    60_000,
    i => "R{i},1,{if i % 2 == 0 { "Y" } else { "N" }},2027-01-04 10:00:00,90",
  )
  var bench = Workbench {}
  add_rows(edit bench, "North", rows)
  add_rows(edit bench, "South", [])
  bench.close_run()
  swap(edit bench, "North", "South")
  add_held_file(edit bench, bench.closed_runs[0].held_file)
  add_rows(edit bench, "South", rows)
  expect bench.run().balance == Balance { input: 10_800_000, held: 2_700_000, duplicate: 8_100_000 }
}

test "a switch in older work can be renamed, and still knows what it billed" {
  var bench = json.decode<Workbench>(one_call_billed)
  rename(edit bench, "North", "MAN-01")
  bench = json.decode<Workbench>(json.encode(bench))
  add_rows(edit bench, "MAN-01", [monday])
  expect bench.run().balance == Balance { input: 90, duplicate: 90 }
}
