// The library's entry point. `assess` applies every rule to a roster, and uses no ports.
part promises, comparisons, proofs/callouts, proofs/shuffled_callouts

import ./calls { Call }
import ./clinic
import ./pay
import ./rest
import ./roster { Agreement, CallTerms, Nurse, Problem, Roster, calendar }
import ./timeline { Minute, Span, Timeline, covers, covers_none }

pub data NurseOutcome {
  name: Text,
  groups: List<calls.Group>,
  mornings: List<rest.Morning>,
  recovery: rest.Recovery,
  pay: pay.Pay,
  in_clinic: Timeline,
}

// Both lists are in the roster's order.
pub data Outcome { nurses: List<NurseOutcome>, clinic: List<clinic.Staffing> }

pub fn assess(roster: Roster) -> Outcome uses nothing {
  // Each nurse gets all that promises.stet states.
  claim if succeeds {
    result.nurses.size == roster.nurses.size and every i, nurse in roster.nurses {
      result.nurses[i].keeps_promises(roster.agreement, nurse)
    }
  }

  // Each session's shortages and opening time come from counting the nurses who are in the clinic.
  claim if succeeds {
    spec in_clinic = result.nurses.map(nurse => nurse.in_clinic)
    result.clinic.size == roster.clinic.size and every i, staffing in result.clinic {
      staffing.session == roster.clinic[i]
        and staffing.lists_shortages(in_clinic)
        and staffing.opens_when_it_can(in_clinic)
    }
  }

  // Rule 8. No minute is in two sessions, so no nurse is counted in two at once.
  claim if succeeds {
    every minute: Minute {
      every j in 0..result.clinic.size {
        every i in 0..j {
          not (result.clinic[i].session.hours.has(minute)
            and result.clinic[j].session.hours.has(minute))
        }
      }
    }
  }

  // A valid roster isn't refused, unless a wage is over a million an hour or a rate is over 100.
  claim if roster.is_valid()
      and every nurse in roster.nurses { has_credible_pay(roster.agreement, nurse) } {
    succeeds
  }

  claim if not roster.is_valid() { fails }

  roster.check()
  nurses = roster.nurses.map(nurse => assess_nurse(roster.agreement, nurse))
  presence = nurses.map(nurse => nurse.in_clinic)
  Outcome { nurses, clinic: roster.clinic.map(session => clinic.staffing(session, presence)) }
}

fn assess_nurse(agreement: Agreement, nurse: Nurse) -> NurseOutcome {
  proved require agreement.has_no_rate_above_higher(), agreement.has_room_for(nurse)
  proved require rest.tells_breaks_from_nights(agreement.rest, nurse.shifts)
  claim if has_credible_pay(agreement, nurse) { succeeds }
  claim if succeeds { result.name == nurse.name and result.pay.adds_up() }
  claim if succeeds { result.groups_calls(agreement, nurse) }
  claim if succeeds { result.pays_for_calls(agreement, nurse) }
  claim if succeeds { result.underpays_no_call(agreement, nurse) }
  claim if succeeds { result.pays_for_rest(nurse) }
  claim if succeeds { result.pays_higher_rate(agreement, nurse) }
  claim if succeeds { result.protects_rest(agreement, nurse) }
  claim if succeeds { result.is_in_clinic_when_working(nurse) }
  claim if succeeds { result.takes_no_break_for_a_night(agreement, nurse) }

  shifts = Timeline.of(nurse.shifts)
  on_callout = Timeline.of(nurse.callout_spans())
  on_phone = Timeline.of(nurse.phone)
  ordered_in = Timeline.of(nurse.ordered_in)
  in_person = on_callout.plus(ordered_in)

  work = if agreement.rest.phone_is_work { in_person.plus(on_phone) } else { in_person }
  recovery = rest.recover(agreement.rest, shifts, work, ordered_in)
  mornings = rest.mornings(agreement.rest, shifts, work, recovery)
  spec merged = rest.Workload.of(shifts, work, ordered_in)
  spec given = workload_of(agreement, nurse)
  proof rest.only_minutes_matter(agreement.rest, merged, given, recovery, mornings)

  // Without this, the proof of rule 7 takes a long search.
  proof rest.mornings_follow_time_off(agreement.rest, nurse.shifts, mornings)

  at_work = shifts.minus(recovery.protected()).plus(ordered_in)
  groups = group_calls(agreement, nurse, time_without_minimums(at_work, shifts, ordered_in))
  facts = pay.Facts {
    shifts,
    in_person,
    on_phone,
    callout_minimums: minimums_of(groups, :callout),
    phone_minimums: minimums_of(groups, :phone),
    required_rest: recovery.required,
    unrested: recovery.unrested,
  }

  rates = agreement.rates()
  time = pay.paid_time(rates, facts)
  proof paid_time_fits_calendar(agreement, nurse, groups, time)
  owed = pay.price(nurse.hourly_wage, rates, time) else fail Problem.pay_too_large(nurse.name)

  NurseOutcome {
    name: nurse.name,
    groups,
    mornings,
    recovery,
    pay: owed,
    in_clinic: at_work.minus(on_callout),
  }
}

// A call that begins in one of these minutes takes the nurse from work, so it starts no minimum.
fn time_without_minimums(at_work: Timeline, shifts: Timeline, ordered_in: Timeline) -> Timeline {
  // Rule 14. A nurse who is called just as an order ends was never released, unless they go off
  // shift then too.
  never_released = ordered_in.ends().minus(shifts.ends())
  at_work.plus(never_released)
}

fn group_calls(agreement: Agreement, nurse: Nurse, no_minimum: Timeline) -> List<calls.Group> {
  claim calls.minimums_are_apart(result)
  claim calls.open_when_due(result, calls_of(agreement, nurse))
    and calls.list_each_once(result, calls_of(agreement, nurse))
  claim every group in result {
    group.belongs_together()
      and if no_minimum.holds(group.start) {
        group.minimum_minutes == 0
      } else {
        group.has_whole_minimum(calls_of(agreement, nurse))
      }
  }

  callouts = nurse.callouts.map(callout => Call {
    kind: :callout,
    span: callout.span,
    minimum_minutes: callout.minimum_minutes else agreement.callout.minimum_minutes,
  })

  phone = nurse.phone.map(span => Call {
    kind: :phone,
    span,
    minimum_minutes: agreement.phone.minimum_minutes,
  })

  calls.group(callouts + phone, no_minimum)
}

fn minimums_of(groups: [calls.Group], kind: calls.Kind) -> Timeline {
  claim every minute: Minute { result.holds(minute) == is_in_minimum(groups, kind, minute) }

  Timeline.of(groups.filter_map(group => if group.kind == kind { group.minimum() } else { none }))
}
