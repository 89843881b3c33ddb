// What closing a run adds to the register of billed calls.
import ./fragments { CallId, Fragment, Register, billed_under }
import ./stitch { Call, are_apart }

// Enters a run's billed calls in the register, so that no later run can bill them again.
pub fn register_billed(edit register: Register, calls: [Call], run: Int) {
  proved require are_apart(calls)
  proved require every call in calls {
    call.has_only_its_own() and (not call.is_billed() or call.is_clear_of(register))
  }

  claim has_gained(old register, register, calls, run)
  claim every id: CallId {
    register.has(id)
      == ((old register).has(id) or any call in calls { call.id == id and call.is_billed() })
  }

  // Each billed fragment will be known if it's resent, and no other will be taken for a resend.
  claim every fragment: Fragment {
    fragments.was_billed(fragment, register)
      == (fragments.was_billed(fragment, old register)
        or any call in calls { call.is_billed() and call.has(fragment) })
  }

  claim if fragments.has_no_overlap(old register) { fragments.has_no_overlap(register) }

  for at, call in calls {
    invariant has_gained(old register, register, calls[..at], run)

    if call.is_billed() {
      register.get_or_insert(call.id, []).push(call.as_billed_in(run))
    }
  }
}

// What earlier runs billed is left alone, and just the calls that this one billed are added.
pub spec fn has_gained(before: Register, after: Register, calls: [Call], run: Int) -> Bool {
  every id: CallId {
    billed_under(after, id)
      == billed_under(before, id) + calls
        .filter(call => call.id == id and call.is_billed())
        .map(call => call.as_billed_in(run))
  }
}
