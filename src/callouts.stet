// The library's entry point. `assess` applies every rule to a roster, and uses no ports.
import ./calls { Call }
import ./clinic
import ./pay
import ./rest
import ./roster { Agreement, Nurse, Problem, Roster }
import ./timeline { Minute, Timeline, covers }

pub data NurseOutcome {
  name: Text,
  groups: List<calls.Group>,
  mornings: List<rest.Morning>,
  recovery: rest.Recovery,
  pay: pay.Pay,
  in_clinic: Timeline,
}

// Both lists are in the roster's order.
pub data Outcome { nurses: List<NurseOutcome>, clinic: List<clinic.Staffing> }

pub fn assess(roster: Roster) -> Outcome uses nothing {
  roster.check()
  nurses = roster.nurses.map(nurse => assess_nurse(roster.agreement, nurse))
  presence = nurses.map(nurse => nurse.in_clinic)
  Outcome { nurses, clinic: roster.clinic.map(session => clinic.staffing(session, presence)) }
}

spec fn works(agreement: Agreement, nurse: Nurse, minute: Int) -> Bool {
  covers(nurse.callouts, minute)
    or covers(nurse.ordered_in, minute)
    or (agreement.rest.phone_is_work and covers(nurse.phone, minute))
}

fn assess_nurse(agreement: Agreement, nurse: Nurse) -> NurseOutcome {
  claim if succeeds { calls.minimums_are_apart(result.groups) }

  // Every scheduled minute in required rest is paid, as lost or at the higher rate.
  claim if succeeds {
    every minute: Minute {
      if covers(nurse.shifts, minute) and result.recovery.required.holds(minute) {
        result.pay.lost_to_rest.time.holds(minute) != result.pay.higher.time.holds(minute)
      }
    }
  }

  claim if succeeds {
    pay.is_priced(result.pay.lost_to_rest, result.pay.lost_to_rest.time, nurse.hourly_wage, 1)
  }

  // No work is done in required rest for less than the higher rate.
  claim if succeeds {
    every minute: Minute {
      spec is_working = works(agreement, nurse, minute) or result.in_clinic.holds(minute)
      if is_working and result.recovery.required.holds(minute) {
        result.pay.higher.time.holds(minute)
      }
    }
  }

  // The higher rate doesn't stop until the nurse is released.
  claim if succeeds {
    every minute: Minute {
      if result.pay.higher.time.holds(minute) and works(agreement, nurse, minute + 1) {
        result.pay.higher.time.holds(minute + 1)
      }
    }
  }

  claim if succeeds {
    pay.is_priced(
      result.pay.higher, result.pay.higher.time, nurse.hourly_wage, agreement.higher_rate,
    )
  }

  // A nurse who is resting or on a callout isn't counted in the clinic.
  claim if succeeds {
    every minute: Minute {
      spec is_resting =
        result.recovery.required.holds(minute) and not covers(nurse.ordered_in, minute)
      if is_resting or covers(nurse.callouts, minute) { not result.in_clinic.holds(minute) }
    }
  }

  shifts = Timeline.of(nurse.shifts)
  on_callout = Timeline.of(nurse.callouts)
  on_phone = Timeline.of(nurse.phone)
  ordered_in = Timeline.of(nurse.ordered_in)
  in_person = on_callout.plus(ordered_in)

  work = if agreement.rest.phone_is_work { in_person.plus(on_phone) } else { in_person }
  recovery = rest.recover(agreement.rest, shifts, work)
  at_work = shifts.minus(recovery.protected()).plus(ordered_in)
  groups = group_calls(agreement, nurse, at_work)

  facts = pay.Facts {
    shifts,
    in_person,
    on_phone,
    callout_minimums: minimums_of(groups, :callout),
    phone_minimums: minimums_of(groups, :phone),
    required_rest: recovery.required,
    unrested: recovery.unrested,
  }

  rates = pay.Rates {
    callout: agreement.callout.rate,
    phone: agreement.phone.rate,
    higher: agreement.higher_rate,
  }

  owed = pay.price(nurse.hourly_wage, rates, pay.paid_time(rates, facts))
    else fail Problem.pay_too_large(nurse.name)

  mornings = rest.mornings(agreement.rest, shifts, work, recovery)
  NurseOutcome {
    name: nurse.name,
    groups,
    mornings,
    recovery,
    pay: owed,
    in_clinic: at_work.minus(on_callout),
  }
}

fn group_calls(agreement: Agreement, nurse: Nurse, at_work: Timeline) -> List<calls.Group> {
  minimums = calls.Minimums {
    callout: agreement.callout.minimum_minutes,
    phone: agreement.phone.minimum_minutes,
  }

  callouts = nurse.callouts.map(span => Call { kind: :callout, span })
  phone = nurse.phone.map(span => Call { kind: :phone, span })
  calls.group(minimums, callouts + phone, at_work)
}

fn minimums_of(groups: [calls.Group], kind: calls.Kind) -> Timeline {
  Timeline.of(groups.filter_map(group => if group.kind == kind { group.minimum() } else { none }))
}
