// A day's records from three made-up switches, which the page shows until it's given real ones.
import ./finding { Bookmark }
import ./rules/fragments { CallId }
import ./workbench { Batch, Workbench }

const harbour: Str = embed "sample/harbour-0107.csv"
const harbour_resent: Str = embed "sample/harbour-0107-resent.csv"
const harbour_late: Str = embed "sample/harbour-0108.csv"
const summit: Str = embed "sample/summit-0107.csv"
const valley: Str = embed "sample/valley-0107.txt"

pub fn bench() -> Workbench {
  var made = Workbench { is_sample: true }
  made.put_batch(Batch { name: "harbour-0107.csv", switch: "Harbour", text: harbour })
  made.put_batch(Batch { name: "harbour-0107-resent.csv", switch: "Harbour", text: harbour_resent })
  made.put_batch(Batch { name: "summit-0107.csv", switch: "Summit", text: summit })
  made.put_batch(Batch { name: "valley-0107.txt", switch: "Valley", text: valley })

  // Summit's clock has drifted ahead, and Valley's is an hour behind the billing clock.
  made.switches[1].mapping.last_marks = ["RELEASE"]
  made.switches[1].correction = -95
  made.switches[2].correction = 3600
  for edit switch in made.switches { switch.is_confirmed = true }
  made
}

// One of the held calls that the late batch completes.
pub const late_call = Bookmark {
  id: CallId { switch: "Harbour", reference: "H-4105" },
  instant: 1_799_338_831,  // This is when it began, at 16:20:31.
}

pub fn late_batch() -> Batch {
  Batch { name: "harbour-0108.csv", switch: "Harbour", text: harbour_late }
}

const calls: List<CallId> = calls_in(bench())

fn calls_in(made: Workbench) -> List<CallId> {
  Set.of(made.batches.flat_map(batch => made.entries_in(batch)).map(entry => entry.call())).keys()
}

// Whether this is one of the made-up calls, which nobody pays for.
pub fn has_call(id: CallId) -> Bool { calls.has(id) }

// Whether this is one of the made-up switches, while the page says that it shows them. A switch
// that was given one's name by a rename is real.
pub fn has_switch(from: Workbench, name: Str) -> Bool {
  from.is_sample
    and calls.any(id => id.switch == name)
    and (from.switch_named(name)?.former_names.is_empty() else false)
}

// Whether a batch has nothing but made-up calls, even if it has been mended or carried over.
pub fn has_batch(from: Workbench, batch: Batch) -> Bool {
  from.entries_in(batch).all(entry => has_call(entry.call()))
}

pub fn load(edit into: Workbench) {
  require into.switches.is_empty() and into.batches.is_empty()

  made = bench()
  into = Workbench { ..into, switches: made.switches, batches: made.batches, is_sample: true }
}

// Takes out what's made up. Anything that has a real call in it is kept whole.
pub fn clear(edit from: Workbench) {
  has_real_runs = from.register.any((id, _) => not has_call(id))
    or from.closed_runs.any(run => not has_batch(from, run.held_batch()))
  real_batches = from.batches.filter(batch => not has_batch(from, batch))

  from.batches = real_batches
  if not has_real_runs {
    from = Workbench { ..from, closed_runs: [], register: Map() }
  }

  from.switches = from.switches.filter(
    switch => from.needs_switch(switch.name) or not calls.any(id => id.switch == switch.name)
  )
  from.is_sample = false
}
