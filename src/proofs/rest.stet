// Lemmas that connect the runs that the code handles with the minutes that the claims speak of.
part of rest

spec fn meets(spans: [Span], run: Span) -> Bool {
  any minute in run.from..run.to { covers(spans, minute) }
}

spec fn ends_at(minutes: Timeline, end: Int) -> Bool {
  minutes.holds(end - 1) and not minutes.holds(end)
}

proof fn too_late_ends_at_tired_days(
  rules: Rules,
  shifts: Timeline,
  work: Timeline,
  too_late: Timeline,
) {
  require every minute: Minute {
    too_late.holds(minute) == is_too_late(rules, shifts.spans, work.spans, minute)
  }

  claim every day: Minute {
    if work.holds(day - 1) {
      starts_tired(rules, shifts.spans, work.spans, day) == ends_at(too_late, day)
    }
  }
}

proof fn releases_are_ends_of_runs(
  rules: Rules,
  shifts: Timeline,
  work: Timeline,
  orders: Timeline,
  too_late: Timeline,
  tired_orders: Timeline,
  required: Timeline,
) {
  require every minute: Minute {
    tired_orders.holds(minute)
      == starts_order_tired(rules, shifts.spans, work.spans, orders.spans, minute)
  }

  require every minute: Minute {
    too_late.holds(minute) == is_too_late(rules, shifts.spans, work.spans, minute)
  }

  claim every run in work.spans {
    if meets(too_late.spans, run) or meets(tired_orders.spans, run) or required.holds(run.from) {
      is_owed_rest(rules, shifts.spans, work.spans, orders.spans, required.spans, run.to)
    }
  }

  claim every release: Minute {
    if is_owed_rest(rules, shifts.spans, work.spans, orders.spans, required.spans, release) {
      any run in work.spans {
        run.to == release
          and (meets(too_late.spans, run)
            or meets(tired_orders.spans, run)
            or meets(required.spans, run))
      }
    }
  } by {
    prove every run in work.spans { not work.holds(run.to) }
  }
}

proof fn work_is_followed_by_rest(
  rules: Rules,
  shifts: Timeline,
  work: Timeline,
  orders: Timeline,
  recovery: Recovery,
  worked: Int,
  later: Minute,
) {
  require recovery.requires_what_is_owed(rules, shifts.spans, work.spans, orders.spans)
  require work.holds(worked), worked < later <= worked + rules.minutes
  require is_too_late(rules, shifts.spans, work.spans, worked) or recovery.required.holds(worked)
  claim recovery.required.holds(later) or (work.holds(later - 1) and work.holds(later))

  if work.spans.first_where(run => run.from <= worked < run.to) is some(run) {
    prove not work.holds(run.to) and covers_all(work.spans, worked, run.to)
  }
}

proof fn protection_ends_with_whole_rests(
  rules: Rules,
  shifts: Timeline,
  work: Timeline,
  orders: Timeline,
  recovery: Recovery,
) {
  require recovery.requires_what_is_owed(rules, shifts.spans, work.spans, orders.spans)
  require recovery.marks_what_is_unrested(rules, shifts.spans, work.spans, orders.spans)
  require every minute: Minute {
    if recovery.unrested.holds(minute - 1) { recovery.protects(minute) }
  }

  claim recovery.ends_with_whole_rests(rules, work.spans)

  prove every end: Minute {
    if recovery.protects(end - 1) and not recovery.protects(end) {
      recovery.completes_rest(rules, work.spans, end)
    }
  } by {
    // The last release was a whole rest ago, and any work since would have begun another.
    spec release = end - rules.minutes
    prove every minute in release..end { not work.holds(minute) } by {
      if work.holds(minute) {
        work_is_followed_by_rest(rules, shifts, work, orders, recovery, minute, end)
      }
    }
  }
}

proof fn protection_has_an_end(recovery: Recovery, from: Int, to: Int) {
  require from <= to, recovery.protects(from), not recovery.protects(to)
  decreases to - from
  claim any end in from + 1..=to { recovery.protects(end - 1) and not recovery.protects(end) }

  if not recovery.protects(to - 1) { protection_has_an_end(recovery, from, to - 1) }
}

proof fn nobody_is_expected_tired(
  rules: Rules,
  shifts: Timeline,
  work: Timeline,
  orders: Timeline,
  recovery: Recovery,
) {
  require recovery.requires_what_is_owed(rules, shifts.spans, work.spans, orders.spans)
  require recovery.marks_what_is_unrested(rules, shifts.spans, work.spans, orders.spans)
  require recovery.ends_with_whole_rests(rules, work.spans)
  claim recovery.expects_nobody_tired(rules, shifts.spans, work.spans)

  prove every day: Minute {
    if starts_tired(rules, shifts.spans, work.spans, day)
        and was_called(rules, shifts.spans, work.spans, day) {
      recovery.protects(day)
    }
  } by {
    // If no call came this late, a whole rest would have followed the last one.
    prove not covers_none(shifts.spans, day - rules.minutes, day)
      or not covers_none(work.spans, day - rules.minutes, day - rules.minutes + rules.minutes)

    prove every worked in day - rules.minutes..day {
      if work.holds(worked) and covers_none(shifts.spans, worked, day) { recovery.protects(day) }
    } by {
      work_is_followed_by_rest(rules, shifts, work, orders, recovery, worked, day)
    }
  }

  prove every day: Minute {
    every expected: Minute {
      if day <= expected and recovery.protects(day) and not recovery.protects(expected) {
        any end in day + 1..=expected { recovery.completes_rest(rules, work.spans, end) }
      }
    }
  } by {
    protection_has_an_end(recovery, day, expected)
  }
}

// What's true of the timelines is true of the roster's own spans, which may overlap or be out of
// order.
pub proof fn only_minutes_matter(
  rules: Rules,
  shifts: Timeline,
  given_shifts: [Span],
  work: Timeline,
  given_work: [Span],
  orders: Timeline,
  given_orders: [Span],
  recovery: Recovery,
  listed: [Morning],
) {
  require every minute: Minute { shifts.holds(minute) == covers(given_shifts, minute) }
  require every minute: Minute { work.holds(minute) == covers(given_work, minute) }
  require every minute: Minute { orders.holds(minute) == covers(given_orders, minute) }
  require is_judged_rightly(rules, shifts.spans, work.spans, orders.spans, recovery, listed)
  claim is_judged_rightly(rules, given_shifts, given_work, given_orders, recovery, listed)

  prove every day: Minute {
    starts_day(rules, shifts.spans, day) == starts_day(rules, given_shifts, day)
  }

  prove every day: Minute {
    was_called(rules, shifts.spans, work.spans, day)
      == was_called(rules, given_shifts, given_work, day)
  }

  prove every day: Minute {
    has_rest(rules, shifts.spans, work.spans, day, rules.minutes)
      == has_rest(rules, given_shifts, given_work, day, rules.minutes)
  }

  prove every minute: Minute {
    is_too_late(rules, shifts.spans, work.spans, minute)
      == is_too_late(rules, given_shifts, given_work, minute)
  }

  prove every minute: Minute {
    starts_order_tired(rules, shifts.spans, work.spans, orders.spans, minute)
      == starts_order_tired(rules, given_shifts, given_work, given_orders, minute)
  }

  prove every minute: Minute {
    is_owed_rest(rules, shifts.spans, work.spans, orders.spans, recovery.required.spans, minute)
      == is_owed_rest(
        rules, given_shifts, given_work, given_orders, recovery.required.spans, minute,
      )
  }

  prove every morning in listed { morning.is_right(rules, given_shifts, given_work, recovery) } by {
    prove morning.is_right(rules, shifts.spans, work.spans, recovery)
    prove not has_rest(
      rules,
      given_shifts,
      given_work,
      morning.shift_starts,
      morning.longest_rest + 1,
    )
  }
}
