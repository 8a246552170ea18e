// The harm that a plan must never do. The planner has its own account of rest, so each plan is
// checked against what `assess` says, and the checks are proved. The rules are numbered as in
// NOTES.md.
part of cover

spec fn on_duty(outcome: Outcome, minute: Int) -> Int {
  clinic.head_count(outcome.nurses.map(nurse => nurse.in_clinic), minute)
}

// Rule 9. Each minute in which the clinic was open still is.
spec fn closes_nothing(sessions: [Session], before: Outcome, after: Outcome) -> Bool {
  every session in sessions {
    every minute: Minute {
      if session.hours.has(minute) and on_duty(before, minute) >= session.opens_with {
        on_duty(after, minute) >= session.opens_with
      }
    }
  }
}

// The clinic is open, and with one nurse fewer it would miss its aim.
spec fn needs_everyone(sessions: [Session], aim: Aim, after: Outcome, minute: Minute) -> Bool {
  any session in sessions {
    wanted = if aim is :full { session.needs } else { session.opens_with }
    session.hours.has(minute) and session.opens_with <= on_duty(after, minute) <= wanted
  }
}

// Rule 10. In each minute of an order, the nurse is counted in a clinic that needs them.
spec fn wastes_nobody(sessions: [Session], aim: Aim, planned: [Order], after: Outcome) -> Bool {
  every order in planned {
    order.nurse < after.nurses.size and every minute: Minute {
      if order.span.has(minute) {
        after.nurses[order.nurse].in_clinic.holds(minute)
          and needs_everyone(sessions, aim, after, minute)
      }
    }
  }
}

fn stays_open(sessions: [Session], before: Outcome, after: Outcome) -> Bool {
  claim if result { closes_nothing(sessions, before, after) }

  presence_before = before.nurses.map(nurse => nurse.in_clinic)
  presence_after = after.nurses.map(nurse => nurse.in_clinic)
  for session in sessions {
    was_open = clinic.time_with_more_than(session.opens_with - 1, session.hours, presence_before)
    is_open = clinic.time_with_more_than(session.opens_with - 1, session.hours, presence_after)
    if not was_open.spans.all(span => is_open.has_all(span)) { return false }
  }

  true
}

fn are_all_needed(sessions: [Session], aim: Aim, planned: [Order], after: Outcome) -> Bool {
  claim if result { wastes_nobody(sessions, aim, planned, after) }

  presence = after.nurses.map(nurse => nurse.in_clinic)
  var spans = List<Span>()
  for session in sessions {
    invariant every minute: Minute {
      if covers(spans, minute) { needs_everyone(sessions, aim, after, minute) }
    }

    is_open = clinic.time_with_more_than(session.opens_with - 1, session.hours, presence)
    has_spare = clinic.time_with_more_than(aim.headcount(session), session.hours, presence)
    spans.extend(is_open.minus(has_spare).spans)
  }

  needed = Timeline.of(spans)
  planned.all(order => needed.has_all(order.span) and presence[order.nurse].has_all(order.span))
}
