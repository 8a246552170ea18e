// What `assess` promises each nurse, in terms of the roster that it was given. The rules are
// numbered as in NOTES.md. Nothing here calls the code that it judges.
part of callouts

spec fn NurseOutcome.keeps_promises(self, agreement: Agreement, nurse: Nurse) -> Bool {
  @name == nurse.name
    and calls.minimums_are_apart(@groups)
    and @pays_for_rest(nurse)
    and @pays_higher_rate(agreement, nurse)
    and @protects_rest(agreement, nurse)
    and @is_in_clinic_when_working(nurse)
}

// All the work that breaks rest, apart from the shifts.
spec fn work_of(agreement: Agreement, nurse: Nurse) -> [Span] {
  in_person = nurse.callouts + nurse.ordered_in
  if agreement.rest.phone_is_work { in_person + nurse.phone } else { in_person }
}

// Rule 2. Every scheduled minute in required rest is paid, as lost or at the higher rate. No other
// minute is paid as lost, and those that are get the whole wage.
spec fn NurseOutcome.pays_for_rest(self, nurse: Nurse) -> Bool {
  lost = @pay.lost_to_rest
  pay.is_priced(lost, lost.time, nurse.hourly_wage, 1) and every minute: Minute {
    if covers(nurse.shifts, minute) and @recovery.required.holds(minute) {
      lost.time.holds(minute) != @pay.higher.time.holds(minute)
    } else {
      not lost.time.holds(minute)
    }
  }
}

// Rule 3. The higher rate goes to unrested work and nothing else. That takes in all work in
// required rest, and doesn't stop until the nurse is released.
spec fn NurseOutcome.pays_higher_rate(self, agreement: Agreement, nurse: Nurse) -> Bool {
  higher = @pay.higher.time
  work = work_of(agreement, nurse)
  pay.is_priced(@pay.higher, higher, nurse.hourly_wage, agreement.higher_rate)
    and every minute: Minute {
      is_working = covers(work, minute) or @in_clinic.holds(minute)
      higher.holds(minute) == @recovery.unrested.holds(minute)
        and (if is_working and @recovery.required.holds(minute) { higher.holds(minute) })
        and (if higher.holds(minute) and covers(work, minute + 1) { higher.holds(minute + 1) })
    }
}

// Rule 4. This also settles which minutes are required rest or unrested work, for the other rules.
spec fn NurseOutcome.protects_rest(self, agreement: Agreement, nurse: Nurse) -> Bool {
  rest.is_judged_rightly(
    agreement.rest,
    nurse.shifts,
    work_of(agreement, nurse),
    @recovery,
    @mornings,
  )
}

// Rule 6. A nurse who is on shift or ordered in staffs the clinic, unless they're resting or on a
// callout.
spec fn NurseOutcome.is_in_clinic_when_working(self, nurse: Nurse) -> Bool {
  every minute: Minute {
    is_resting = @recovery.required.holds(minute) and not covers(nurse.ordered_in, minute)
    if is_resting or covers(nurse.callouts, minute) {
      not @in_clinic.holds(minute)
    } else {
      @in_clinic.holds(minute) == @is_at_work(nurse, minute)
    }
  }
}

spec fn NurseOutcome.is_at_work(self, nurse: Nurse, minute: Int) -> Bool {
  covers(nurse.ordered_in, minute)
    or (covers(nurse.shifts, minute) and not @recovery.protects(minute))
}
