// Why a call is held, in words.
import ../rules/chain { Flaw }
import ./times { in_seconds }

pub fn reason(flaw: Flaw) -> Text {
  match flaw {
    :missing(from, to) if from == to => "Fragment {from} is missing"
    :missing(from, to) => "Fragments {from} to {to} are missing"
    :no_ending(after) => "Nothing has come after fragment {after}, which isn't the last"
    :two_versions(number) => "Fragment {number} came in different versions"
    :ends_early(number) => "Fragment {number} is marked as the last, but others follow it"
    :bad_join(number, gap) => "Fragment {number} starts {in_seconds(gap.abs())} too {if gap > 0 { "late" } else { "early" }}"
    :parties_differ => "The fragments name different parties"
    :already_billed(run) => "Run {run} billed this call with other fragments"
    :unreadable_row => "A row that names this call can't be read"
  }
}

pub table advice(flaw: Flaw) -> Str {
  :missing(_, _) or :no_ending(_)       => "The call is released as soon as a later batch completes it."
  :two_versions(_)                      => "Click the wrong version to open its batch, and delete that line."
  :ends_early(_)                        => "Check which end markers the switch's mapping counts as the last."
  :bad_join(_, _)                       => "If the times are right, allow more slack between fragments in the tariff."
  :parties_differ or :already_billed(_) => "If the switch reused the reference, give the later call a new one in its batch."
  :unreadable_row                       => "Find that row under Held, and correct or delete it."
}
