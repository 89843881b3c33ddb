import ./benches { add_mapped, batch }
import ./rules/billing { Tariff }

const row = "A,1,N,2027-01-04 10:00:00,90"

// North has a carried batch and one of its own, and South has one.
fn set_up() -> Workbench {
  var bench = Workbench {}
  add_mapped(edit bench, batch("North", row))
  bench.close_run()
  for switch in ["North", "South"] { add_mapped(edit bench, batch(switch, row, from: switch)) }
  bench
}

type Place = Int where 0 <= it < 2

table Name | typed: Str {
  north    | "North"
  south    | "South"
  capitals | "NORTH"
  code     | "MAN-01"
}

// What another tab may do that leaves the batches to their owner.
type Meanwhile = rename(Place, Name) | set_clock(Place, i8) | set_slack(u8) | add_batch(Place)

fn Meanwhile.change(self, bench: Workbench) -> Change {
  match self {
    :rename(place, name) => :save_switch(bench.switches[place], name.typed)
    :set_clock(place, seconds) => :save_switch(
      Switch { ..bench.switches[place], correction: Int(seconds) },
      bench.switches[place].name,
    )
    :set_slack(seconds) => :set_tariff(Tariff { ..bench.tariff, tolerance: Int(seconds) })
    :add_batch(place) =>
      :add_batch(batch("North", row, from: bench.switches[place].name), clears_sample: false)
  }
}

fn take_steps(edit bench: Workbench, steps: [Meanwhile]) {
  for step in steps.first_items(8) {
    change = step.change(bench)
    if change is :save_switch(switch, to)
        and Rename { from: switch.name, to }.refusal(bench) is not none {
      continue
    }

    apply(edit bench, change)
  }
}

// The dialog gives the batch's switch as it's named now.
fn correct(edit bench: Workbench, opened: Batch, place: Int) {
  text = opened.text.replace("A,1", "B,1")
  edited = Batch { name: opened.name, switch: bench.batches[place].switch, text }
  apply(edit bench, :edit_batch(opened, edited))
}

test "whatever else another tab changes, a correction does what it would if it were begun afresh" (
  earlier: List<Meanwhile>,
  meanwhile: List<Meanwhile>,
) {
  var bench = set_up()
  take_steps(edit bench, earlier)
  place = each(0..3)
  opened = copy bench.batches[place]
  take_steps(edit bench, meanwhile)

  var afresh = copy bench
  correct(edit afresh, bench.batches[place], place)
  count = bench.batches.size
  correct(edit bench, opened, place)
  expect bench.batches.size == count and bench == afresh
}

test "a correction replaces its batch after another tab takes back a rename" {
  var bench = set_up(), renamed = set_up()
  take_steps(edit renamed, [:rename(0, each(Name.code, Name.capitals))])
  place = each(0, 1)
  correct(edit bench, renamed.batches[place], place)
  expect bench.batches.size == 3 and bench.switches.size == 2
}

test "a correction goes beside a batch that another tab has given another text, name or switch" {
  var bench = set_up()
  opened = copy bench.batches[1]
  theirs = each(
    Batch { ..opened, text: "{opened.text}0" },
    Batch { ..opened, name: "Monday" },
    Batch { ..opened, switch: "South" },
  )
  apply(edit bench, :edit_batch(opened, theirs))
  correct(edit bench, opened, 1)
  expect bench.batches.size == 4 and bench.batches[1] == theirs
}
