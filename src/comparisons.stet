// The rules that compare two assessments of a nurse. They're numbered as in NOTES.md.
part of callouts

// Rule 12. Whatever minimums the callouts give, the nurse has the same rest, return times and
// minutes in the clinic.
pub proof fn minimums_change_no_rest(agreement: Agreement, one: Nurse, other: Nurse) {
  require can_assess(agreement, one), can_assess(agreement, other)
  require other == Nurse { ..one, callouts: other.callouts }
  require time_called_out(other) == time_called_out(one)
  claim if assess_nurse(agreement, one) returns a and assess_nurse(agreement, other) returns b {
    a.recovery == b.recovery and a.mornings == b.mornings and a.in_clinic == b.in_clinic
  }
}

// What `Roster.check` makes sure of.
spec fn can_assess(agreement: Agreement, nurse: Nurse) -> Bool {
  agreement.has_no_rate_above_higher()
    and agreement.has_room_for(nurse)
    and rest.tells_breaks_from_nights(agreement.rest, nurse.shifts)
}
