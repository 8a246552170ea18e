// What `assess` promises each nurse, in terms of the roster that it was given. The rules are
// numbered as in NOTES.md. Nothing here calls the code that it judges.
part of callouts

spec fn NurseOutcome.keeps_promises(self, agreement: Agreement, nurse: Nurse) -> Bool {
  @name == nurse.name
    and @pay.adds_up()
    and @groups_calls(agreement, nurse)
    and @pays_for_calls(agreement, nurse)
    and @underpays_no_call(agreement, nurse)
    and @pays_for_rest(nurse)
    and @pays_higher_rate(agreement, nurse)
    and @protects_rest(agreement, nurse)
    and @is_in_clinic_when_working(nurse)
    and @takes_no_break_for_a_night(agreement, nurse)
}

spec fn time_called_out(nurse: Nurse) -> [Span] { nurse.callouts.map(callout => callout.span) }

// All the work that breaks rest, apart from the shifts.
spec fn work_of(agreement: Agreement, nurse: Nurse) -> [Span] {
  in_person = time_called_out(nurse) + nurse.ordered_in
  if agreement.rest.phone_is_work { in_person + nurse.phone } else { in_person }
}

spec fn workload_of(agreement: Agreement, nurse: Nurse) -> rest.Workload {
  rest.Workload { shifts: nurse.shifts, work: work_of(agreement, nurse), orders: nurse.ordered_in }
}

// A call's minimum is the agreement's, unless it's a callout that gives its own.
spec fn calls_of(agreement: Agreement, nurse: Nurse) -> [Call] {
  callouts = nurse.callouts.map(callout => Call {
    kind: :callout,
    span: callout.span,
    minimum_minutes: callout.minimum_minutes else agreement.callout.minimum_minutes,
  })

  phone = nurse.phone.map(span => Call {
    kind: :phone,
    span,
    minimum_minutes: agreement.phone.minimum_minutes,
  })

  callouts + phone
}

spec fn terms_for(agreement: Agreement, kind: calls.Kind) -> CallTerms {
  if kind is :callout { agreement.callout } else { agreement.phone }
}

spec fn is_in_minimum(groups: [calls.Group], kind: calls.Kind, minute: Int) -> Bool {
  any group in groups {
    group.kind == kind and group.start <= minute < group.start + group.minimum_minutes
  }
}

// Rules 1 and 14. A call starts its whole minimum, unless it comes under an earlier call or
// minimum, begins while the nurse is at work, or takes them from ordered work. Calls that begin
// together share the longest.
spec fn NurseOutcome.groups_calls(self, agreement: Agreement, nurse: Nurse) -> Bool {
  calls.minimums_are_apart(@groups)
    and calls.open_when_due(@groups, calls_of(agreement, nurse))
    and calls.list_each_once(@groups, calls_of(agreement, nurse))
    and every group in @groups {
      group.belongs_together()
        and if @is_at_work(nurse, group.start) or comes_from_ordered_work(nurse, group.start) {
          group.minimum_minutes == 0
        } else {
          group.has_whole_minimum(calls_of(agreement, nurse))
        }
    }
}

// The nurse was ordered in right up to this minute, and doesn't go off shift at it.
spec fn comes_from_ordered_work(nurse: Nurse, minute: Int) -> Bool {
  goes_off_shift = covers(nurse.shifts, minute - 1) and not covers(nurse.shifts, minute)
  covers(nurse.ordered_in, minute - 1) and not goes_off_shift
}

// A call rate is earned in a minimum, and by work outside a shift or in hours lost to rest. Outside
// a shift, the higher rate replaces it.
spec fn NurseOutcome.earns(self, nurse: Nurse, kind: calls.Kind, minute: Int) -> Bool {
  is_guaranteed = is_in_minimum(@groups, kind, minute)
  is_lost = @pay.lost_to_rest.time.holds(minute)
  if covers(nurse.shifts, minute) and not is_lost { return is_guaranteed }
  (is_guaranteed or is_worked(nurse, kind, minute)) and not @recovery.unrested.holds(minute)
}

spec fn is_worked(nurse: Nurse, kind: calls.Kind, minute: Int) -> Bool {
  if kind is :phone { return covers(nurse.phone, minute) }
  covers(time_called_out(nurse), minute) or covers(nurse.ordered_in, minute)
}

// Rules 1 and 5, of the money. Each line of call pay is for just the minutes that earn its rate,
// and a minute that earns both gets the better.
spec fn NurseOutcome.pays_for_calls(self, agreement: Agreement, nurse: Nurse) -> Bool {
  pay.is_priced(@pay.callout, @pay.callout.time, nurse.hourly_wage, agreement.callout.rate)
    and pay.is_priced(@pay.phone, @pay.phone.time, nurse.hourly_wage, agreement.phone.rate)
    and every minute: Minute {
      earns_callout = @earns(nurse, :callout, minute)
      is_phone_best = @earns(nurse, :phone, minute)
        and (not earns_callout or agreement.phone.rate > agreement.callout.rate)
      @pay.phone.time.holds(minute) == is_phone_best
        and @pay.callout.time.holds(minute) == (earns_callout and not is_phone_best)
    }
}

// Rule 5, from the nurse's side. Each minute of a minimum, and of a call while they aren't expected
// at work, is on a line that pays no less than that kind of call does. No minute is on both lines
// of call pay.
spec fn NurseOutcome.underpays_no_call(self, agreement: Agreement, nurse: Nurse) -> Bool {
  every minute: Minute {
    is_expected = covers(nurse.shifts, minute) and not @recovery.protects(minute)
    not (@pay.callout.time.holds(minute) and @pay.phone.time.holds(minute))
      and every kind: calls.Kind {
        least = terms_for(agreement, kind).rate
        if is_in_minimum(@groups, kind, minute)
            or (is_worked(nurse, kind, minute) and not is_expected) {
          pays(@pay.callout, minute, least)
            or pays(@pay.phone, minute, least)
            or pays(@pay.higher, minute, least)
        }
      }
  }
}

spec fn pays(line: pay.Line, minute: Int, least: pay.Rate) -> Bool {
  line.time.holds(minute) and line.rate >= least
}

// Rule 2. Every scheduled minute in required rest is paid, as lost or at the higher rate. No other
// minute is paid as lost, and those that are get the whole wage.
spec fn NurseOutcome.pays_for_rest(self, nurse: Nurse) -> Bool {
  lost = @pay.lost_to_rest
  pay.is_priced(lost, lost.time, nurse.hourly_wage, 1) and every minute: Minute {
    if covers(nurse.shifts, minute) and @recovery.required.holds(minute) {
      lost.time.holds(minute) != @pay.higher.time.holds(minute)
    } else {
      not lost.time.holds(minute)
    }
  }
}

// Rules 3 and 15. The higher rate goes to unrested work and nothing else. That takes in all work in
// required rest, and an order that begins a day after too little rest. It doesn't stop until the
// nurse is released.
spec fn NurseOutcome.pays_higher_rate(self, agreement: Agreement, nurse: Nurse) -> Bool {
  higher = @pay.higher.time
  work = work_of(agreement, nurse)
  pay.is_priced(@pay.higher, higher, nurse.hourly_wage, agreement.higher_rate)
    and every minute: Minute {
      is_working = covers(work, minute) or @in_clinic.holds(minute)
      is_ordered_in_tired =
        rest.starts_order_tired(agreement.rest, workload_of(agreement, nurse), minute)
      higher.holds(minute) == @recovery.unrested.holds(minute)
        and (if is_working and @recovery.required.holds(minute) { higher.holds(minute) })
        and (if is_ordered_in_tired { higher.holds(minute) })
        and (if higher.holds(minute) and covers(work, minute + 1) { higher.holds(minute + 1) })
    }
}

// Rule 4. This also settles which minutes are required rest or unrested work, for the other rules.
spec fn NurseOutcome.protects_rest(self, agreement: Agreement, nurse: Nurse) -> Bool {
  rest.is_judged_rightly(agreement.rest, workload_of(agreement, nurse), @recovery, @mornings)
}

// Rule 6. A nurse who is on shift or ordered in staffs the clinic, unless they're resting or on a
// callout.
spec fn NurseOutcome.is_in_clinic_when_working(self, nurse: Nurse) -> Bool {
  every minute: Minute {
    is_resting = @recovery.required.holds(minute) and not covers(nurse.ordered_in, minute)
    if is_resting or covers(time_called_out(nurse), minute) {
      not @in_clinic.holds(minute)
    } else {
      @in_clinic.holds(minute) == @is_at_work(nurse, minute)
    }
  }
}

spec fn NurseOutcome.is_at_work(self, nurse: Nurse, minute: Int) -> Bool {
  covers(nurse.ordered_in, minute)
    or (covers(nurse.shifts, minute) and not @recovery.protects(minute))
}

// Rule 7. Unless the agreement says how long a break is, a working day only begins after enough
// time off shift for a whole rest.
spec fn NurseOutcome.takes_no_break_for_a_night(self, agreement: Agreement, nurse: Nurse) -> Bool {
  agreement.rest.break_minutes is not none or every morning in @mornings {
    covers_none(nurse.shifts, morning.shift_starts - agreement.rest.minutes, morning.shift_starts)
  }
}

// Within these limits, no pay is too large to work out. Above them, it may be.
spec fn has_credible_pay(agreement: Agreement, nurse: Nurse) -> Bool {
  nurse.hourly_wage <= 1_000_000 and agreement.higher_rate <= 100
}
