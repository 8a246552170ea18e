// The rules that compare two assessments of a nurse. They're numbered as in NOTES.md. Their lemmas
// are in proofs/shuffled_callouts.stet and proofs/tired_orders.stet.
part of callouts

// Rule 12. Whatever minimums the callouts give, the nurse has the same rest, return times and
// minutes in the clinic.
pub proof fn minimums_change_no_rest(agreement: Agreement, one: Nurse, other: Nurse) {
  require can_assess(agreement, one), can_assess(agreement, other)
  require other == Nurse { ..one, callouts: other.callouts }
  require time_called_out(other) == time_called_out(one)
  claim if assess_nurse(agreement, one) returns a and assess_nurse(agreement, other) returns b {
    a.recovery == b.recovery and a.mornings == b.mornings and a.in_clinic == b.in_clinic
  }
}

// Rule 13. The same callouts give the same pay, line by line, however they're listed.
pub proof fn shuffling_changes_no_pay(agreement: Agreement, one: Nurse, other: Nurse) {
  require can_assess(agreement, one), can_assess(agreement, other)
  require other == Nurse { ..one, callouts: other.callouts }
  require is_permutation(other.callouts, one.callouts)
  claim if assess_nurse(agreement, one) returns a and assess_nurse(agreement, other) returns b {
    a.pay == b.pay
  }

  same_calls(agreement, one, other)
  same_recovery(agreement, one, other)
  if assess_nurse(agreement, one) returns a and assess_nurse(agreement, other) returns b {
    same_minimums(agreement, one, other, a, b)
    same_pay(agreement, one, other, a, b)
  }
}

// Rule 16. Say that `recovery` and `mornings` are what the rules on rest would give if no order
// were judged. The nurse has those same return times, and is protected in the same minutes on
// shift.
pub proof fn judging_orders_changes_no_shift(
  agreement: Agreement,
  nurse: Nurse,
  recovery: rest.Recovery,
  mornings: [rest.Morning],
) {
  spec load = workload_of(agreement, nurse)

  require can_assess(agreement, nurse)
  require rest.is_judged_rightly(agreement.rest, load.without_judging_orders(), recovery, mornings)

  claim if assess_nurse(agreement, nurse) returns found {
    rest.protect_same_shifts(nurse.shifts, found.recovery, recovery)
      and rest.give_same_verdicts(found.mornings, mornings)
  }

  if assess_nurse(agreement, nurse) returns found {
    rest.orders_change_no_shift(
      agreement.rest, load, found.recovery, found.mornings, recovery, mornings,
    )
  }
}

// What `Roster.check` makes sure of.
spec fn can_assess(agreement: Agreement, nurse: Nurse) -> Bool {
  agreement.has_no_rate_above_higher()
    and agreement.has_room_for(nurse)
    and rest.tells_breaks_from_nights(agreement.rest, nurse.shifts)
}
