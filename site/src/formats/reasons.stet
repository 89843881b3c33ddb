// Why a call is held, in words.
import ../rules/chain { Flaw }
import ../rules/stitch { Call }
import ../rules/unreadable { Unreadable }
import ./times { in_seconds }

pub fn reason(flaw: Flaw) -> Text {
  match flaw {
    :missing(from, to) if from == to => "Fragment {from} is missing"
    :missing(from, to) => "Fragments {from} to {to} are missing"
    :no_ending(after) => "Nothing has come after fragment {after}, which isn't the last"
    :two_versions(number) => "Fragment {number} came in different versions"
    :ends_early(number) => "Fragment {number} is marked as the last, but others follow it"
    :bad_join(number, gap) => "Fragment {number} starts {in_seconds(gap.abs())} too {if gap > 0 { "late" } else { "early" }}"
    :parties_differ => "The fragments name different parties"
    :already_billed(run) => "Run {run} billed this call with other fragments"
    :unreadable_row => "A row that names this call can't be read"
  }
}

pub table advice(flaw: Flaw) -> Str {
  :missing(_, _) or :no_ending(_)       => "The call is released as soon as a later batch completes it."
  :two_versions(_)                      => "Click the wrong version to open its batch, and delete that line."
  :ends_early(_)                        => "Check which end markers the switch's mapping counts as the last."
  :bad_join(_, _)                       => "If the times are right, allow more slack between fragments in the tariff."
  :parties_differ or :already_billed(_) => "If two calls are too close for the setting to tell apart, give one a new reference in its batch."
  :unreadable_row                       => "Find that row under Held, and correct or delete it."
}

// Points to the switch's setting, if reuse or that setting may be why a call is held. `beside` has
// the calls just before and after it with its id.
pub fn reuse_advice(call: Call, beside: [Call], unreadable: [Unreadable]) -> Text? {
  :held(flaw) = call.fate else return none
  setting = "check “Reuses a reference after” for {call.id.switch}, under Switches."
  may_be_two = match flaw {
    :missing(_, _) | :no_ending(_) => has_rivals(call)
    :unreadable_row => unreadable.any(row => row.call == call.id and row.start is not none)
    else => true
  }

  if may_be_two {
    return "The switch may have reused this reference, so {setting}"
  }

  if is_incomplete(call) and beside.any(other => is_incomplete(other)) {
    return "This may be one call with the previous or the next, so {setting}"
  }

  none
}

fn is_incomplete(call: Call) -> Bool { call.fate is :held(:missing(_, _) | :no_ending(_)) }

// Whether a call has fragments that no missing piece could make one call of.
fn has_rivals(call: Call) -> Bool {
  for i in 1..call.records.size {
    before = call.records[i - 1].fragment
    if before.is_last or before.number == call.records[i].fragment.number { return true }
  }

  false
}
