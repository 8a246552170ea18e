// Lemmas on the rules of rest, minute by minute. None depends on how `recover` works.
part of rest

proof fn work_has_an_end(work: [Span], from: Int, to: Int) {
  require from <= to, covers(work, from)
  decreases to - from
  claim covers_all(work, from, to + 1) or any release in from + 1..=to {
    covers_all(work, from, release) and not covers(work, release)
  }

  if from < to { work_has_an_end(work, from, to - 1) }
}

proof fn work_is_followed_by_rest(
  rules: Rules,
  load: Workload,
  recovery: Recovery,
  worked: Int,
  later: Minute,
) {
  require recovery.requires_what_is_owed(rules, load)
  require covers(load.work, worked), worked < later <= worked + rules.minutes
  require is_too_late(rules, load.shifts, load.work, worked) or recovery.required.holds(worked)
  claim recovery.required.holds(later)
    or (covers(load.work, later - 1) and covers(load.work, later))

  work_has_an_end(load.work, worked, later)
}

proof fn protection_ends_with_whole_rests(rules: Rules, load: Workload, recovery: Recovery) {
  require recovery.follows(rules, load)
  require every minute: Minute {
    if recovery.unrested.holds(minute - 1) { recovery.protects(minute) }
  }

  claim recovery.ends_with_whole_rests(rules, load.work)

  prove every end: Minute {
    if recovery.protects(end - 1) and not recovery.protects(end) {
      recovery.completes_rest(rules, load.work, end)
    }
  } by {
    // The last release was a whole rest ago, and any work since would have begun another.
    spec release = end - rules.minutes
    prove every minute in release..end { not covers(load.work, minute) } by {
      if covers(load.work, minute) { work_is_followed_by_rest(rules, load, recovery, minute, end) }
    }
  }
}

proof fn protection_has_an_end(recovery: Recovery, from: Int, to: Int) {
  require from <= to, recovery.protects(from), not recovery.protects(to)
  decreases to - from
  claim any end in from + 1..=to { recovery.protects(end - 1) and not recovery.protects(end) }

  if not recovery.protects(to - 1) { protection_has_an_end(recovery, from, to - 1) }
}

proof fn nobody_is_expected_tired(rules: Rules, load: Workload, recovery: Recovery) {
  require recovery.follows(rules, load), recovery.ends_with_whole_rests(rules, load.work)
  claim recovery.expects_nobody_tired(rules, load.shifts, load.work)

  prove every day: Minute {
    if starts_tired(rules, load.shifts, load.work, day)
        and was_called(rules, load.shifts, load.work, day) {
      recovery.protects(day)
    }
  } by {
    // If no call came this late, a whole rest would have followed the last one.
    prove not covers_none(load.shifts, day - rules.minutes, day)
      or not covers_none(load.work, day - rules.minutes, day - rules.minutes + rules.minutes)

    prove every worked in day - rules.minutes..day {
      if covers(load.work, worked) and covers_none(load.shifts, worked, day) {
        recovery.protects(day)
      }
    } by {
      work_is_followed_by_rest(rules, load, recovery, worked, day)
    }
  }

  prove every day: Minute {
    every expected: Minute {
      if day <= expected and recovery.protects(day) and not recovery.protects(expected) {
        any end in day + 1..=expected { recovery.completes_rest(rules, load.work, end) }
      }
    }
  } by {
    protection_has_an_end(recovery, day, expected)
  }
}

// With no short gap, no shift can end in the `length` minutes before a day.
proof fn day_follows_time_off(rules: Rules, shifts: [Span], day: Int, length: Int) {
  require has_no_short_gap(rules, shifts), starts_day(rules, shifts, day)
  require 1 <= length <= rules.minutes
  decreases length
  claim covers_none(shifts, day - length, day)

  if length > 1 { day_follows_time_off(rules, shifts, day, length - 1) }
}

// Rule 7, for all of a nurse's mornings.
pub proof fn mornings_follow_time_off(rules: Rules, shifts: [Span], listed: [Morning]) {
  require tells_breaks_from_nights(rules, shifts)
  require every morning in listed { starts_day(rules, shifts, morning.shift_starts) }
  claim rules.break_minutes is not none or every morning in listed {
    covers_none(shifts, morning.shift_starts - rules.minutes, morning.shift_starts)
  }

  if rules.break_minutes is none {
    prove every morning in listed {
      covers_none(shifts, morning.shift_starts - rules.minutes, morning.shift_starts)
    } by {
      day_follows_time_off(rules, shifts, morning.shift_starts, rules.minutes)
    }
  }
}

spec fn have_same_minutes(one: [Span], other: [Span]) -> Bool {
  every minute: Minute { covers(one, minute) == covers(other, minute) }
}

// What's true of the `merged` spans that the code works with is true of those that were `given`.
pub proof fn only_minutes_matter(
  rules: Rules,
  merged: Workload,
  given: Workload,
  recovery: Recovery,
  listed: [Morning],
) {
  require have_same_minutes(merged.shifts, given.shifts)
  require have_same_minutes(merged.work, given.work)
  require have_same_minutes(merged.orders, given.orders)
  require is_judged_rightly(rules, merged, recovery, listed)
  claim is_judged_rightly(rules, given, recovery, listed)

  prove every day: Minute {
    starts_day(rules, merged.shifts, day) == starts_day(rules, given.shifts, day)
  }

  prove every day: Minute {
    was_called(rules, merged.shifts, merged.work, day)
      == was_called(rules, given.shifts, given.work, day)
  }

  prove every day: Minute {
    has_rest(rules, merged.shifts, merged.work, day, rules.minutes)
      == has_rest(rules, given.shifts, given.work, day, rules.minutes)
  }

  prove every minute: Minute {
    is_too_late(rules, merged.shifts, merged.work, minute)
      == is_too_late(rules, given.shifts, given.work, minute)
  }

  prove every minute: Minute {
    starts_order_tired(rules, merged, minute) == starts_order_tired(rules, given, minute)
  }

  prove every minute: Minute {
    is_owed_rest(rules, merged, recovery.required.spans, minute)
      == is_owed_rest(rules, given, recovery.required.spans, minute)
  }

  prove every morning in listed { morning.is_right(rules, given.shifts, given.work, recovery) } by {
    prove morning.is_right(rules, merged.shifts, merged.work, recovery)
    prove not has_rest(
      rules,
      given.shifts,
      given.work,
      morning.shift_starts,
      morning.longest_rest + 1,
    )
  }
}
