// A slow model that lives through a roster one minute at a time, and shares no logic with the
// library. Its world is small, with a few minutes standing for a night.
import random
import ./callouts
import ./clinic
import ./pay
import ./rest
import ./roster { Agreement, CallTerms, Nurse, Problem, Roster }
import ./samples { as_callouts, is_in }
import ./timeline { Minute, Span }

const horizon = 130

// What's true of one nurse in one minute.
data State { is_resting: Bool, is_unrested: Bool }

fn is_work(rules: rest.Rules, nurse: Nurse, minute: Minute) -> Bool {
  is_in(nurse.callout_spans() + nurse.ordered_in, minute)
    or (rules.phone_is_work and is_in(nurse.phone, minute))
}

fn starts_day(rules: rest.Rules, nurse: Nurse, minute: Minute) -> Bool {
  for before in minute - (rules.break_minutes else 0) - 1..minute {
    if is_in(nurse.shifts, before) { return false }
  }

  is_in(nurse.shifts, minute)
}

fn longest_rest(rules: rest.Rules, nurse: Nurse, day: Minute) -> Int {
  var asleep = 0, longest = 0
  for minute in reverse day - rules.window_minutes..day {
    if is_in(nurse.shifts, minute) { break }
    asleep = if is_work(rules, nurse, minute) { 0 } else { asleep + 1 }
    longest = max(longest, asleep)
  }

  longest
}

fn starts_tired(rules: rest.Rules, nurse: Nurse, minute: Minute) -> Bool {
  starts_day(rules, nurse, minute) and longest_rest(rules, nurse, minute) < rules.minutes
}

fn is_ordered_in_tired(rules: rest.Rules, nurse: Nurse, minute: Minute) -> Bool {
  if not is_in(nurse.ordered_in, minute) or is_in(nurse.shifts, minute) { return false }
  for before in minute - rules.minutes..minute {
    if is_in(nurse.shifts, before) or is_in(nurse.ordered_in, before) { return false }
  }

  longest_rest(rules, nurse, minute) < rules.minutes
}

// Whether working in this minute leaves no room for a rest that the next shift still needs.
fn spoils_next_day(rules: rest.Rules, nurse: Nurse, minute: Minute) -> Bool {
  for later in minute..=minute + rules.minutes {
    if is_in(nurse.shifts, later) { return later > minute and starts_tired(rules, nurse, later) }
  }

  false
}

fn live_through(rules: rest.Rules, nurse: Nurse) -> List<State> {
  var states = List<State>(), rest_left = 0, is_unrested = false
  var is_owed_rest = false
  for minute in 0..horizon {
    if is_work(rules, nurse, minute) {
      works_into_day = is_work(rules, nurse, minute - 1) and starts_tired(rules, nurse, minute)
      if rest_left > 0 or works_into_day or is_ordered_in_tired(rules, nurse, minute) {
        is_unrested = true
      }

      if is_unrested or spoils_next_day(rules, nurse, minute) { is_owed_rest = true }
      states.push(State { is_resting: false, is_unrested })
    } else {
      if is_owed_rest { rest_left = rules.minutes }
      is_owed_rest = false
      is_unrested = false
      states.push(State { is_resting: rest_left > 0, is_unrested })
    }

    if rest_left > 0 { rest_left -= 1 }
  }

  states
}

fn is_at_work(nurse: Nurse, state: State, minute: Minute) -> Bool {
  is_in(nurse.ordered_in, minute)
    or (is_in(nurse.shifts, minute) and not state.is_resting and not state.is_unrested)
}

fn ends_at(spans: [Span], minute: Minute) -> Bool {
  is_in(spans, minute - 1) and not is_in(spans, minute)
}

// Whether a call that begins now is already paid for, by a minimum or as part of a longer call.
fn is_covered(minimums: [Span], calls: [Span], minute: Minute) -> Bool {
  is_in(minimums, minute) or is_in(calls, minute - 1)
}

fn start_minimum(edit started: List<Span>, minutes: Int, now: Minute) {
  if minutes > 0 { started.push(Span { from: now, to: now + minutes }) }
}

// The best that any callout that begins now can offer.
fn callout_minimum(agreement: Agreement, nurse: Nurse, now: Minute) -> Int {
  var best = 0
  for callout in nurse.callouts {
    if callout.span.from != now { continue }
    best = max(best, callout.minimum_minutes else agreement.callout.minimum_minutes)
  }

  best
}

// The callout minimums, and the phone minimums.
fn minimums(agreement: Agreement, nurse: Nurse, states: [State]) -> (List<Span>, List<Span>) {
  var callout = List<Span>(), phone = List<Span>()
  for now, state in states {
    if is_at_work(nurse, state, now) or is_covered(callout, nurse.callout_spans(), now) { continue }
    if ends_at(nurse.ordered_in, now) and not ends_at(nurse.shifts, now) { continue }
    if is_in(nurse.callout_spans(), now) {
      start_minimum(edit callout, callout_minimum(agreement, nurse, now), now)
    } else if is_in(nurse.phone, now) and not is_covered(phone, nurse.phone, now) {
      start_minimum(edit phone, agreement.phone.minimum_minutes, now)
    }
  }

  (callout, phone)
}

fn expect_pay(agreement: Agreement, nurse: Nurse, states: [State], found: callouts.NurseOutcome) {
  (callout_minimums, phone_minimums) = minimums(agreement, nurse, states)
  expect found.groups.filter_map(group => group.minimum())
    == (callout_minimums + phone_minimums).sorted_by(span => span.from)

  var callout = List<Minute>(), phone = List<Minute>()
  var higher = List<Minute>(), lost = List<Minute>()
  for minute, state in states {
    is_scheduled = is_in(nurse.shifts, minute)
    if state.is_unrested { higher.push(minute) }
    if is_scheduled and state.is_resting { lost.push(minute) }
    if state.is_unrested and not is_scheduled { continue }

    is_in_person = is_in(nurse.callout_spans() + nurse.ordered_in, minute)
    is_own_time = not is_scheduled or state.is_resting
    earns_callout = is_in(callout_minimums, minute) or (is_in_person and is_own_time)
    earns_phone = is_in(phone_minimums, minute) or (is_in(nurse.phone, minute) and is_own_time)
    if earns_phone and (not earns_callout or agreement.phone.rate > agreement.callout.rate) {
      phone.push(minute)
    } else if earns_callout {
      callout.push(minute)
    }
  }

  lines = [
    (found.pay.callout, callout, agreement.callout.rate),
    (found.pay.phone, phone, agreement.phone.rate),
    (found.pay.higher, higher, agreement.higher_rate),
    (found.pay.lost_to_rest, lost, hundredths(100)),
  ]

  var total = 0
  for (line, minutes, rate) in lines {
    // A wage is in hundredths of a cent an hour, and a rate in hundredths.
    cents = (nurse.hourly_wage.units * rate.units * minutes.size + 300_000) / 600_000
    expect minutes.all(minute => line.time.has(minute))
    expect (line.minutes, line.rate, line.amount.units) == (minutes.size, rate, cents)
    total += cents
  }

  expect found.pay.total.units == total
}

fn mornings(rules: rest.Rules, nurse: Nurse, states: [State]) -> List<rest.Morning> {
  var found = List<rest.Morning>()
  for day in 0..horizon {
    if not starts_day(rules, nurse, day) { continue }
    var back = day
    while states[back].is_resting or states[back].is_unrested { back += 1 }
    verdict: rest.Verdict = if back > day {
      :protected_until(back)
    } else if starts_tired(rules, nurse, day) {
      :short_turnaround
    } else {
      :rested
    }

    found.push(rest.Morning {
      shift_starts: day,
      longest_rest: longest_rest(rules, nurse, day),
      verdict,
    })
  }

  found
}

pub fn draw_spans(edit rng: random.Rng, most: Size, longest: Size) -> List<Span> {
  var spans = List<Span>()
  for _ in 0..rng.below(most + 1) {
    from = rng.below(70)
    spans.push(Span { from, to: from + 1 + rng.below(longest) })
  }

  spans
}

// Gives about two callouts in three a minimum of their own.
pub fn with_own_minimums(edit rng: random.Rng, roster: Roster) -> Roster {
  var nurses = roster.nurses
  for edit nurse in nurses {
    for edit callout in nurse.callouts {
      if rng.below(3) > 0 { callout.minimum_minutes = rng.below(16) }
    }
  }

  Roster { ..roster, nurses }
}

fn hundredths(count: Int) -> pay.Rate { pay.Multiple.units(count) }

// There are few rates, so that two are often equal.
fn draw_terms(edit rng: random.Rng, longest: Size) -> CallTerms {
  CallTerms { minimum_minutes: rng.below(longest + 1), rate: hundredths(67 + 33 * rng.below(5)) }
}

fn draw_session(edit rng: random.Rng) -> clinic.Session {
  from = rng.below(70)
  needs = 1 + rng.below(3)
  hours = Span { from, to: from + 1 + rng.below(30) }
  clinic.Session { hours, needs, opens_with: 1 + rng.below(needs) }
}

pub fn draw_roster(edit rng: random.Rng) -> Roster {
  needed = 1 + rng.below(12)
  callout = draw_terms(edit rng, 10)
  phone = draw_terms(edit rng, 6)
  agreement = Agreement {
    callout,
    phone,
    rest: rest.Rules {
      minutes: needed,
      window_minutes: needed + rng.below(10),
      break_minutes: rng.below(min(needed, 3)),
      phone_is_work: rng.below(4) > 0,
    },
    higher_rate: hundredths(
      max(100, max(callout.rate.units, phone.rate.units)) + 25 * rng.below(4)
    ),
  }

  var nurses = List<Nurse>()
  for name in ["Ann", "Bo"] {
    nurses.push(Nurse {
      name,
      hourly_wage: pay.FineMoney.units(1 + rng.below(1_000_000)),
      shifts: draw_spans(edit rng, 5, 15),
      callouts: as_callouts(draw_spans(edit rng, 6, if rng.below(5) == 0 { 30 } else { 5 })),
      phone: draw_spans(edit rng, 6, 3),
      ordered_in: draw_spans(edit rng, 2, 8),
    })
  }

  all_day = clinic.Session { hours: Span { from: 0, to: horizon }, needs: 2, opens_with: 1 }
  Roster { agreement, nurses, clinic: [all_day] }
}

// `present` has the number of nurses in the clinic at each minute.
fn expect_staffing(session: clinic.Session, present: [Int], found: clinic.Staffing) {
  var opens_at: Minute? = none
  for minute, count in present {
    is_in_hours = is_in([session.hours], minute)
    if is_in_hours and count >= session.opens_with and opens_at is none { opens_at = minute }

    listed = found.shortages.filter(each => each.span.has(minute))
    if is_in_hours and count < session.needs {
      expect listed.map(each => (each.present, each.is_closed))
        == [(count, count < session.opens_with)]
    } else {
      expect listed.is_empty()
    }
  }

  expect (found.session, found.opens_at) == (session, opens_at)
}

// Each time that a nurse is off shift, and back on before they could have had a whole rest.
fn short_gaps(rules: rest.Rules, nurse: Nurse) -> List<Span> {
  var gaps = List<Span>(), off_since: Minute? = none
  for minute in 0..horizon {
    if not is_in(nurse.shifts, minute) { continue }
    if off_since is some(from) and 0 < minute - from < rules.minutes {
      gaps.push(Span { from, to: minute })
    }

    off_since = minute + 1
  }

  gaps
}

// Every reason that could be given for refusing the roster.
fn problems(roster: Roster) -> List<Problem> {
  var found = List<Problem>()
  if roster.agreement.rest.break_minutes is none {
    for nurse in roster.nurses {
      for gap in short_gaps(roster.agreement.rest, nurse) {
        found.push(:needs_break_minutes(nurse.name, gap))
      }
    }
  }

  for second, session in roster.clinic {
    for first, other in roster.clinic[..second] {
      for minute in session.hours.from..session.hours.to {
        if is_in([other.hours], minute) { found.push_unique(:clinic_overlaps(first, second)) }
      }
    }
  }

  found
}

fn expect_agreement(roster: Roster) {
  outcome = callouts.assess(roster) catch e {
    expect problems(roster).has(e)
    return
  }

  expect problems(roster).is_empty()
  var present = List.filled(horizon, 0)
  for index, nurse in roster.nurses {
    states = live_through(roster.agreement.rest, nurse)
    expect outcome.nurses[index].mornings == mornings(roster.agreement.rest, nurse, states)
    expect_pay(roster.agreement, nurse, states, outcome.nurses[index])
    for minute, state in states {
      if is_at_work(nurse, state, minute) and not is_in(nurse.callout_spans(), minute) {
        present[minute] += 1
      }
    }
  }

  for index, session in roster.clinic { expect_staffing(session, present, outcome.clinic[index]) }
}

fn expect_agreement_on(seed: u32) {
  var rng = random.new(seed)
  roster = draw_roster(edit rng)
  expect_agreement(roster)
  expect_agreement(Roster { ..roster, clinic: [draw_session(edit rng)] })

  // These two are often refused.
  sessions = List.filled_by(2 + rng.below(3), _ => draw_session(edit rng))
  expect_agreement(Roster { ..roster, clinic: sessions })
  rules = rest.Rules { ..roster.agreement.rest, break_minutes: none }
  expect_agreement(Roster { ..roster, agreement: Agreement { ..roster.agreement, rest: rules } })

  expect_agreement(with_own_minimums(edit rng, roster))
}

test "the library agrees with the model" {
  set_time_limit(120s)
  for seed in 0..3000 { expect_agreement_on(u32(seed)) }
}

// This one gives `stet test --for` new rosters to try.
test "the library agrees with the model on any seed" (seed: u32) { expect_agreement_on(seed) }

// Rule 13. Each callout gets a twin that begins with it, since shuffling could matter in a tie.
test "shuffling the callouts changes nobody's pay" {
  for seed in 0..1000 {
    var rng = random.new(u32(seed))
    var twinned = draw_roster(edit rng)
    for edit nurse in twinned.nurses {
      twins = nurse.callout_spans().map(span => Span { ..span, to: span.from + 1 + rng.below(5) })
      nurse.callouts += as_callouts(twins)
    }

    roster = with_own_minimums(edit rng, twinned)
    var shuffled = copy roster
    for edit nurse in shuffled.nurses { rng.shuffle(edit nurse.callouts) }
    expect callouts.assess(shuffled).nurses.map(nurse => nurse.pay)
      == callouts.assess(roster).nurses.map(nurse => nurse.pay)
  }
}

// Rule 14. The same work can be written either way, and a plan always writes it the first.
test "an order that stops for a callout gives the same minimums as one that runs through it" {
  for seed in 0..1000 {
    var rng = random.new(u32(seed))
    var stopping = draw_roster(edit rng)
    var running_on = copy stopping
    for place, edit nurse in stopping.nurses {
      away = nurse.ordered_in
        .filter(order => not ends_at(nurse.shifts, order.to))
        .map(order => Span { from: order.to, to: order.to + 1 + rng.below(5) })
      nurse.callouts += as_callouts(away)
      running_on.nurses[place] = Nurse { ..nurse, ordered_in: nurse.ordered_in + away }
    }

    expect callouts.assess(stopping).nurses.map(nurse => nurse.groups)
      == callouts.assess(running_on).nurses.map(nurse => nurse.groups)
  }
}
