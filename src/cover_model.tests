// A slow model of a plan, from "Whom to order in" in README.md. It settles one minute at a time,
// and asks `assess` afresh after each order, so it shares no logic with the planner.
import random
import ./callouts { NurseOutcome, Outcome }
import ./clinic { Session }
import ./cover { Change, Plan }
import ./model
import ./orders { Order, Request }
import ./pay
import ./roster { Nurse, Roster }
import ./samples { as_callouts, is_in }
import ./timeline { Minute, Span }

const horizon = 100

fn head_count(outcome: Outcome, minute: Minute) -> Int {
  outcome.nurses.count(nurse => is_in(nurse.in_clinic.spans, minute))
}

fn aim_of(request: Request, session: Session) -> Int {
  if request.aim is :full { session.needs } else { session.opens_with }
}

// The last minute in which the nurse was ordered in, if that order still counts.
fn last_ordered(roster: Roster, nurse: Nurse, now: Minute) -> Minute? {
  for minute in reverse now - roster.agreement.rest.minutes..now {
    if is_in(nurse.ordered_in, minute) { return minute }
  }

  none
}

fn longest_rest(roster: Roster, nurse: Nurse, found: NurseOutcome, now: Minute) -> Int {
  var asleep = 0, longest = 0
  for minute in now - roster.agreement.rest.window_minutes..now {
    is_busy = is_in(nurse.callout_spans(), minute)
      or is_in(nurse.ordered_in, minute)
      or (is_in(nurse.shifts, minute) and not is_in(found.pay.lost_to_rest.time.spans, minute))
      or (roster.agreement.rest.phone_is_work and is_in(nurse.phone, minute))
    asleep = if is_busy { 0 } else { asleep + 1 }
    longest = max(longest, asleep)
  }

  longest
}

// The minute's orders, each a minute long.
fn settle(roster: Roster, outcome: Outcome, request: Request, now: Minute) -> List<Order> {
  session = roster.clinic.first_where(each => is_in([each.hours], now)) else return []
  var free = List<Order>()
  for place, nurse in roster.nurses {
    found = outcome.nurses[place]
    if not is_in(nurse.shifts, now) and not is_in(nurse.available, now) { continue }
    if request.spared.has(nurse.name) or is_in(nurse.callout_spans(), now) { continue }
    if is_in(found.in_clinic.spans, now) { continue }
    rested = longest_rest(roster, nurse, found, now)
    free.push(Order { nurse: place, span: Span { from: now, to: now + 1 }, longest_rest: rested })
  }

  // Sorts are stable, so the last one has the first say.
  free.sort_by(each => roster.nurses[each.nurse].hourly_wage)
  free.sort_by(each => -each.longest_rest)
  free.sort_by(each => -(last_ordered(roster, roster.nurses[each.nurse], now) else -horizon))

  var chosen = List<Order>(), present = head_count(outcome, now)
  for order in free {
    if present + chosen.size < aim_of(request, session) { chosen.push(order) }
  }

  if present + chosen.size < session.opens_with { [] } else { chosen.sorted_by(each => each.nurse) }
}

// The minutes from then on that are closed, and those that are short.
fn marked(roster: Roster, outcome: Outcome, from: Minute) -> (Int, Int) {
  var closed = 0, short = 0
  for session in roster.clinic {
    for minute in session.hours.from..session.hours.to {
      present = head_count(outcome, minute)
      if minute < from or present >= session.needs { continue }
      if present < session.opens_with { closed += 1 } else { short += 1 }
    }
  }

  (closed, short)
}

fn gets_wages(nurse: Nurse, found: NurseOutcome, minute: Minute) -> Bool {
  is_in(nurse.shifts, minute)
    and not is_in(found.pay.higher.time.spans + found.pay.lost_to_rest.time.spans, minute)
}

fn extra_cents(nurse: Nurse, before: NurseOutcome, after: NurseOutcome) -> Int {
  moved = List
    .filled_by(horizon, minute => minute)
    .count(minute => gets_wages(nurse, before, minute) and not gets_wages(nurse, after, minute))

  // A wage is in hundredths of a cent an hour.
  after.pay.total.units - before.pay.total.units - (nurse.hourly_wage.units * moved + 3000) / 6000
}

fn expected_plan(roster: Roster, request: Request) -> Plan {
  before = callouts.assess(roster)
  var entered = roster, after = before, listed = List<Order>()
  for now in request.from..horizon {
    settled = settle(entered, after, request, now)
    for order in settled {
      entered.nurses[order.nurse].ordered_in.push(order.span)
      if listed.find_where(each => each.nurse == order.nurse and each.span.to == now) is some(at) {
        listed[at].span = Span { from: listed[at].span.from, to: now + 1 }
      } else {
        listed.push(order)
      }
    }

    if not settled.is_empty() { after = callouts.assess(entered) }
  }

  var cents = 0
  for place, nurse in roster.nurses {
    cents += extra_cents(nurse, before.nurses[place], after.nurses[place])
  }

  (closed_before, short_before) = marked(roster, before, request.from)
  (closed_after, short_after) = marked(roster, after, request.from)
  Plan {
    from: request.from,
    orders: listed,
    closed: Change { before: closed_before, after: closed_after },
    short: Change { before: short_before, after: short_after },
    extra_cost: pay.Money.units(cents),
    outcome: after,
  }
}

// Nurses often share their shifts and wages, so that each preference gets to decide.
fn draw_case(seed: u32) -> (Roster, Request) {
  var rng = random.new(seed)
  agreement = model.draw_roster(edit rng).agreement
  usual_shifts = model.draw_spans(edit rng, 6, 15)
  nurses = List.filled_by(1 + rng.below(5), number => Nurse {
    name: "Nurse {number}",
    hourly_wage: pay.FineMoney.units(
      if rng.below(2) == 0 { 555_000 } else { 1 + rng.below(999_999) }
    ),
    shifts: if rng.below(2) == 0 { usual_shifts } else { model.draw_spans(edit rng, 6, 15) },
    callouts: as_callouts(model.draw_spans(edit rng, 6, if rng.below(5) == 0 { 20 } else { 4 })),
    phone: model.draw_spans(edit rng, 5, if rng.below(5) == 0 { 20 } else { 3 }),
    ordered_in: model.draw_spans(edit rng, 2, 6),
    available: model.draw_spans(edit rng, 3, 30),
  })

  var sessions = List<Session>(), from = rng.below(20)
  while from < horizon - 25 {
    hours = Span { from, to: from + 1 + rng.below(25) }
    needs = 1 + rng.below(nurses.size + 1)
    session = Session { hours, needs, opens_with: 1 + rng.below(needs) }
    sessions.insert(rng.below(sessions.size + 1), session)
    from = hours.to + rng.below(2) * rng.below(15)
  }

  request = Request {
    from: rng.below(2) * rng.below(60),
    aim: if rng.below(2) == 0 { :open } else { :full },
    spared: nurses.filter(_ => rng.below(6) == 0).map(nurse => nurse.name),
  }

  (Roster { agreement, nurses, clinic: sessions }, request)
}

fn expect_agreement_on(seed: u32) {
  (roster, request) = draw_case(seed)
  found = cover.plan(roster, request)
  expected = expected_plan(roster, request)
  expect found.orders == expected.orders
  expect found == expected
}

test "the plan agrees with the model" {
  set_time_limit(120s)
  for seed in 0..5000 { expect_agreement_on(u32(seed)) }
}

// This one gives `stet test --for` new rosters to try.
test "the plan agrees with the model on any seed" (seed: u32) { expect_agreement_on(seed) }

test "a plan agrees with the model however many nurses are missing" {
  for seed in 0..300 {
    (usual, request) = draw_case(u32(seed))
    too_many = Int.max_value() >> (seed % 60)
    var roster = copy usual
    for edit session in roster.clinic {
      session.needs = too_many
      if session.opens_with > usual.nurses.size { session.opens_with = too_many }
    }

    expect cover.plan(roster, request) == expected_plan(roster, request)
  }
}

fn expect_same_rest_and_staffing(found: Outcome, usual: Outcome) {
  expect found.clinic == usual.clinic
  for place, nurse in found.nurses {
    expect nurse == NurseOutcome { ..usual.nurses[place], groups: nurse.groups, pay: nurse.pay }
  }
}

// Rule 12.
test "callouts' own minimums are priced in a plan, and change no rest, staffing or order" {
  set_time_limit(120s)
  var rng = random.new(1)
  for seed in 0..1000 {
    (usual, request) = draw_case(u32(seed))
    roster = model.with_own_minimums(edit rng, usual)
    expect_same_rest_and_staffing(callouts.assess(roster), callouts.assess(usual))

    found = cover.plan(roster, request)
    expect found == expected_plan(roster, request)

    usual_plan = cover.plan(usual, request)
    expect found.orders == usual_plan.orders
    expect_same_rest_and_staffing(found.outcome, usual_plan.outcome)
  }
}
