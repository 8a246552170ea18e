// A slow model that lives through a roster one minute at a time, and shares no logic with the
// library. Its world is small, with a few minutes standing for a night.
import random
import ./callouts
import ./clinic
import ./rest
import ./roster { Agreement, CallTerms, Nurse, Roster }
import ./samples { is_in }
import ./timeline { Minute, Span }

const horizon = 130

// What's true of one nurse in one minute.
data State { is_resting: Bool, is_unrested: Bool }

fn is_work(rules: rest.Rules, nurse: Nurse, minute: Minute) -> Bool {
  is_in(nurse.callouts + nurse.ordered_in, minute)
    or (rules.phone_is_work and is_in(nurse.phone, minute))
}

fn starts_day(rules: rest.Rules, nurse: Nurse, minute: Minute) -> Bool {
  for before in minute - rules.break_minutes - 1..minute {
    if is_in(nurse.shifts, before) { return false }
  }

  is_in(nurse.shifts, minute)
}

fn longest_rest(rules: rest.Rules, nurse: Nurse, day: Minute) -> Int {
  var asleep = 0, longest = 0
  for minute in reverse day - rules.window_minutes..day {
    if is_in(nurse.shifts, minute) { break }
    asleep = if is_work(rules, nurse, minute) { 0 } else { asleep + 1 }
    longest = max(longest, asleep)
  }

  longest
}

fn starts_tired(rules: rest.Rules, nurse: Nurse, minute: Minute) -> Bool {
  starts_day(rules, nurse, minute) and longest_rest(rules, nurse, minute) < rules.minutes
}

// Whether working in this minute leaves no room for a rest that the next shift still needs.
fn spoils_next_day(rules: rest.Rules, nurse: Nurse, minute: Minute) -> Bool {
  for later in minute..=minute + rules.minutes {
    if is_in(nurse.shifts, later) { return later > minute and starts_tired(rules, nurse, later) }
  }

  false
}

fn live_through(rules: rest.Rules, nurse: Nurse) -> List<State> {
  var states = List<State>(), rest_left = 0, is_unrested = false
  var is_owed_rest = false
  for minute in 0..horizon {
    if is_work(rules, nurse, minute) {
      works_into_day = is_work(rules, nurse, minute - 1) and starts_tired(rules, nurse, minute)
      if rest_left > 0 or works_into_day { is_unrested = true }
      if is_unrested or spoils_next_day(rules, nurse, minute) { is_owed_rest = true }
      states.push(State { is_resting: false, is_unrested })
    } else {
      if is_owed_rest { rest_left = rules.minutes }
      is_owed_rest = false
      is_unrested = false
      states.push(State { is_resting: rest_left > 0, is_unrested })
    }

    if rest_left > 0 { rest_left -= 1 }
  }

  states
}

fn is_at_work(nurse: Nurse, state: State, minute: Minute) -> Bool {
  is_in(nurse.ordered_in, minute)
    or (is_in(nurse.shifts, minute) and not state.is_resting and not state.is_unrested)
}

// Whether a call that begins now is already paid for, by a minimum or as part of a longer call.
fn is_covered(minimums: [Span], calls: [Span], minute: Minute) -> Bool {
  is_in(minimums, minute) or is_in(calls, minute - 1)
}

// The callout minimums, and the phone minimums.
fn minimums(agreement: Agreement, nurse: Nurse, states: [State]) -> (List<Span>, List<Span>) {
  var callout = List<Span>(), phone = List<Span>()
  for now, state in states {
    if is_at_work(nurse, state, now) or is_covered(callout, nurse.callouts, now) { continue }
    if is_in(nurse.callouts, now) {
      callout.push(Span { from: now, to: now + agreement.callout.minimum_minutes })
    } else if is_in(nurse.phone, now) and not is_covered(phone, nurse.phone, now) {
      phone.push(Span { from: now, to: now + agreement.phone.minimum_minutes })
    }
  }

  (callout, phone)
}

fn expect_pay(agreement: Agreement, nurse: Nurse, states: [State], found: callouts.NurseOutcome) {
  (callout_minimums, phone_minimums) = minimums(agreement, nurse, states)
  expect found.groups.filter_map(group => group.minimum())
    == (callout_minimums + phone_minimums).sorted_by(span => span.from)

  // Each minute's pay is added up in hundredths of a minute's wage.
  var hundredths = 0
  for minute, state in states {
    is_scheduled = is_in(nurse.shifts, minute)
    expect found.pay.higher.time.has(minute) == state.is_unrested
    expect found.pay.lost_to_rest.time.has(minute) == (is_scheduled and state.is_resting)
    if state.is_unrested { hundredths += agreement.higher_rate.units }
    if is_scheduled and state.is_resting { hundredths += 100 }
    if state.is_unrested and not is_scheduled { continue }

    var best = 0
    is_in_person = is_in(nurse.callouts + nurse.ordered_in, minute)
    if is_in(callout_minimums, minute) or (is_in_person and not is_scheduled) {
      best = agreement.callout.rate.units
    }

    if is_in(phone_minimums, minute) or (is_in(nurse.phone, minute) and not is_scheduled) {
      best = max(best, agreement.phone.rate.units)
    }

    hundredths += best
  }

  expect found.pay.total.units == hundredths  // At 60 an hour, a hundredth of a minute is a cent.
}

fn mornings(rules: rest.Rules, nurse: Nurse, states: [State]) -> List<rest.Morning> {
  var found = List<rest.Morning>()
  for day in 0..horizon {
    if not starts_day(rules, nurse, day) { continue }
    var back = day
    while states[back].is_resting or states[back].is_unrested { back += 1 }
    verdict: rest.Verdict = if back > day {
      :protected_until(back)
    } else if starts_tired(rules, nurse, day) {
      :short_turnaround
    } else {
      :rested
    }

    found.push(rest.Morning {
      shift_starts: day,
      longest_rest: longest_rest(rules, nurse, day),
      verdict,
    })
  }

  found
}

fn draw_spans(edit rng: random.Rng, most: Size, longest: Size) -> List<Span> {
  var spans = List<Span>()
  for _ in 0..rng.below(most + 1) {
    from = rng.below(70)
    spans.push(Span { from, to: from + 1 + rng.below(longest) })
  }

  spans
}

fn draw_roster(seed: u32) -> Roster {
  var rng = random.new(seed)
  needed = 1 + rng.below(12)
  agreement = Agreement {
    callout: CallTerms { minimum_minutes: 1 + rng.below(10), rate: 1.5 },
    phone: CallTerms {
      minimum_minutes: 1 + rng.below(6),
      rate: if rng.below(3) == 0 { 1.75 } else { 1 },
    },
    rest: rest.Rules {
      minutes: needed,
      window_minutes: needed + rng.below(10),
      break_minutes: rng.below(min(needed, 3)),
      phone_is_work: rng.below(4) > 0,
    },
    higher_rate: 2,
  }

  var nurses = List<Nurse>()
  for name in ["Ann", "Bo"] {
    nurses.push(Nurse {
      name,
      hourly_wage: 60,
      shifts: draw_spans(edit rng, 5, 15),
      callouts: draw_spans(edit rng, 6, if rng.below(5) == 0 { 30 } else { 5 }),
      phone: draw_spans(edit rng, 6, 3),
      ordered_in: draw_spans(edit rng, 2, 8),
    })
  }

  session = clinic.Session { hours: Span { from: 0, to: horizon }, needs: 2, opens_with: 1 }
  Roster { agreement, nurses, clinic: [session] }
}

fn expect_agreement(roster: Roster) {
  outcome = callouts.assess(roster)
  var present = List.filled(horizon, 0)
  for index, nurse in roster.nurses {
    states = live_through(roster.agreement.rest, nurse)
    expect outcome.nurses[index].mornings == mornings(roster.agreement.rest, nurse, states)
    expect_pay(roster.agreement, nurse, states, outcome.nurses[index])
    for minute, state in states {
      if is_at_work(nurse, state, minute) and not is_in(nurse.callouts, minute) {
        present[minute] += 1
      }
    }
  }

  for minute, count in present {
    shortage = outcome.clinic[0].shortages.first_where(each => each.span.has(minute))
    expect (shortage?.present else 2) == count
  }
}

test "the library agrees with the model" {
  set_time_limit(120s)
  for seed in 0..3000 { expect_agreement(draw_roster(u32(seed))) }
}
