// The library's entry point for a plan: whom to order in, what that changes, and what it costs.
part cover_checks

import ./callouts { NurseOutcome, Outcome }
import ./clinic { Session }
import ./orders { Aim, Order, Request }
import ./pay { Money }
import ./roster { Nurse, Problem, Roster }
import ./timeline { Minute, Minutes, Span, Timeline, covers }

// Clinic minutes from the plan's start on, without its orders and with them.
pub data Change { before: Minutes, after: Minutes }

pub data Plan {
  from: Minute,
  orders: List<Order>,
  closed: Change,
  short: Change,
  extra_cost: Money,
  // What `assess` gives for the roster with the orders added.
  outcome: Outcome,
}

// It fails as `assess` does, or with an `orders.UnknownNurse`.
pub fn plan(roster: Roster, request: Request) -> Plan uses nothing {
  // Rules 9 and 10.
  claim if succeeds {
    closes_nothing(roster.clinic, callouts.assess(roster), result.outcome)
  }

  claim if succeeds {
    wastes_nobody(roster.clinic, request.aim, result.orders, result.outcome)
  }

  // Rule 11.
  claim if succeeds {
    result.outcome == callouts.assess(with_orders(roster, result.orders))
  }

  before = callouts.assess(roster)
  planned = orders.work_out(roster, request)
  after = callouts.assess(with_orders(roster, planned))
  if not stays_open(roster.clinic, before, after) { panic("the plan would close the clinic") }
  if not are_all_needed(roster.clinic, request.aim, planned, after) {
    panic("the plan orders in a nurse who isn't needed")
  }

  Plan {
    from: request.from,
    orders: planned,
    closed: Change {
      before: time_marked(before, request.from, is_closed: true),
      after: time_marked(after, request.from, is_closed: true),
    },
    short: Change {
      before: time_marked(before, request.from, is_closed: false),
      after: time_marked(after, request.from, is_closed: false),
    },
    extra_cost: extra_cost(roster, before, after) else fail Problem.cost_too_large,
    outcome: after,
  }
}

fn with_orders(roster: Roster, planned: [Order]) -> Roster {
  // Each nurse's orders go at the end of their `ordered_in`, and nothing else changes.
  claim result == Roster { ..roster, nurses: result.nurses }
  claim result.nurses.size == roster.nurses.size and every place, nurse in roster.nurses {
    spec entered = result.nurses[place]
    entered == Nurse { ..nurse, ordered_in: entered.ordered_in }
      and entered.ordered_in == nurse.ordered_in + spans_for(place, planned)
  }

  var nurses = roster.nurses
  for at, order in planned {
    invariant nurses.size == roster.nurses.size and every place, nurse in roster.nurses {
      nurses[place] == Nurse { ..nurse, ordered_in: nurses[place].ordered_in }
        and nurses[place].ordered_in == nurse.ordered_in + spans_for(place, planned[..at])
    }

    nurses[order.nurse].ordered_in.push(order.span)
  }

  Roster { ..roster, nurses }
}

spec fn spans_for(nurse: Int, planned: [Order]) -> [Span] {
  planned.filter(order => order.nurse == nurse).map(order => order.span)
}

// The minutes that the report marks as closed, or else as short.
fn time_marked(outcome: Outcome, from: Minute, is_closed: Bool) -> Minutes {
  outcome.clinic
    .flat_map(staffing => staffing.shortages)
    .filter(shortage => shortage.is_closed == is_closed)
    .filter_map(shortage => shortage.span.starting_at(from))
    .sum(span => span.minutes())
}

// Returns none if it's too large for Money.
fn extra_cost(roster: Roster, before: Outcome, after: Outcome) -> Money? {
  var total: Money = 0
  for place, nurse in roster.nurses {
    total =
      try total.checked_add(try extra_cost_of(nurse, before.nurses[place], after.nurses[place]))
  }

  total
}

// A total leaves out ordinary wages, so it rises by more than the station pays when a shift's
// minutes move onto one of its lines.
fn extra_cost_of(nurse: Nurse, before: NurseOutcome, after: NurseOutcome) -> Money? {
  moved =
    Timeline.of(nurse.shifts).shared_with(in_place_of_wages(after)).minus(in_place_of_wages(before))
  owed_anyway = try pay.ordinary_wages(nurse.hourly_wage, moved)
  (after.pay.total - before.pay.total).checked_sub(owed_anyway)
}

fn in_place_of_wages(nurse: NurseOutcome) -> Timeline {
  nurse.pay.higher.time.plus(nurse.pay.lost_to_rest.time)
}
