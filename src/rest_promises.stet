// What the rules about rest mean, minute by minute. Nothing here calls the code that it judges.
part of rest

// One nurse's time. `work` is all the work that breaks rest, apart from the shifts, and `orders` is
// the part of it that's ordered in. The spans may overlap, and needn't be sorted.
pub spec data Workload { shifts: List<Span>, work: List<Span>, orders: List<Span> }

pub spec fn Workload.of(shifts: Timeline, work: Timeline, orders: Timeline) -> Workload {
  Workload { shifts: shifts.spans, work: work.spans, orders: orders.spans }
}

// The same time, with no order to judge. What was ordered in still counts as work.
pub spec fn Workload.without_judging_orders(self) -> Workload { Workload { ..self, orders: [] } }

// One shift ends at `from`, and the next begins at `to`, less than a whole rest later.
pub spec fn is_short_gap(rules: Rules, shifts: [Span], from: Int, to: Int) -> Bool {
  from < to < from + rules.minutes
    and covers(shifts, from - 1)
    and covers_none(shifts, from, to)
    and covers(shifts, to)
}

pub spec fn has_no_short_gap(rules: Rules, shifts: [Span]) -> Bool {
  every from: Minute {
    every to: Minute { not is_short_gap(rules, shifts, from, to) }
  }
}

pub spec fn tells_breaks_from_nights(rules: Rules, shifts: [Span]) -> Bool {
  rules.break_minutes is not none or has_no_short_gap(rules, shifts)
}

pub spec fn starts_day(rules: Rules, shifts: [Span], minute: Int) -> Bool {
  covers(shifts, minute) and covers_none(shifts, minute - (rules.break_minutes else 0) - 1, minute)
}

// The night before this day has `length` unbroken minutes without work.
pub spec fn has_rest(rules: Rules, shifts: [Span], work: [Span], day: Int, length: Int) -> Bool {
  any from in day - rules.window_minutes..=day - length {
    covers_none(shifts, from, day) and covers_none(work, from, from + length)
  }
}

pub spec fn starts_tired(rules: Rules, shifts: [Span], work: [Span], day: Int) -> Bool {
  starts_day(rules, shifts, day) and not has_rest(rules, shifts, work, day, rules.minutes)
}

// The nurse has been off shift for as long as a whole rest, but hasn't had one.
pub spec fn is_tired_off_shift(rules: Rules, shifts: [Span], work: [Span], minute: Int) -> Bool {
  covers_none(shifts, minute - rules.minutes, minute + 1)
    and not has_rest(rules, shifts, work, minute, rules.minutes)
}

// An order begins the nurse's day at this minute, after too little rest.
pub spec fn starts_order_tired(rules: Rules, load: Workload, minute: Int) -> Bool {
  covers(load.orders, minute)
    and covers_none(load.orders, minute - rules.minutes, minute)
    and is_tired_off_shift(rules, load.shifts, load.work, minute)
}

// The next day starts without enough rest, and a whole rest no longer fits after this minute.
pub spec fn is_too_late(rules: Rules, shifts: [Span], work: [Span], minute: Int) -> Bool {
  any day in minute + 1..=minute + rules.minutes {
    starts_tired(rules, shifts, work, day) and covers_none(shifts, minute, day)
  }
}

// The nurse is released now, from work that came too late to recover, met required rest or took in
// an order that began their day tired.
pub spec fn is_owed_rest(rules: Rules, load: Workload, required: [Span], release: Int) -> Bool {
  not covers(load.work, release) and any worked: Minute {
    worked < release
      and covers_all(load.work, worked, release)
      and (is_too_late(rules, load.shifts, load.work, worked)
        or covers(required, worked)
        or starts_order_tired(rules, load, worked))
  }
}

// Rest is required for a whole rest after each such release, and at no other time. This looks only
// at earlier required minutes, so just one answer meets it.
pub spec fn Recovery.requires_what_is_owed(self, rules: Rules, load: Workload) -> Bool {
  every minute: Minute {
    @required.holds(minute) == any release in minute - rules.minutes + 1..=minute {
      is_owed_rest(rules, load, @required.spans, release)
    }
  }
}

// Work is unrested from when it meets required rest, runs on into a day that starts without
// enough, or begins such a day with an order, until the release. No other work is.
pub spec fn Recovery.marks_what_is_unrested(self, rules: Rules, load: Workload) -> Bool {
  every minute: Minute {
    runs_into_day =
      covers(load.work, minute - 1) and starts_tired(rules, load.shifts, load.work, minute)
    begins_day = starts_order_tired(rules, load, minute)
    @unrested.holds(minute)
      == (covers(load.work, minute)
        and (@required.holds(minute) or runs_into_day or begins_day or @unrested.holds(minute - 1)))
  }
}

// These two settle, of every minute, whether it's required rest and whether it's unrested work.
pub spec fn Recovery.follows(self, rules: Rules, load: Workload) -> Bool {
  @requires_what_is_owed(rules, load) and @marks_what_is_unrested(rules, load)
}

pub spec fn Recovery.protects(self, minute: Int) -> Bool {
  @required.holds(minute) or @unrested.holds(minute)
}

pub spec fn was_called(rules: Rules, shifts: [Span], work: [Span], day: Int) -> Bool {
  any minute in day - rules.window_minutes..day {
    covers(work, minute) and covers_none(shifts, minute, day)
  }
}

// A whole rest ends at `end`, in which the nurse did no work and was excused from any shift.
pub spec fn Recovery.completes_rest(self, rules: Rules, work: [Span], end: Int) -> Bool {
  covers_none(work, end - rules.minutes, end)
    and covers_all(@required.spans, end - rules.minutes, end)
}

pub spec fn Recovery.ends_with_whole_rests(self, rules: Rules, work: [Span]) -> Bool {
  every end: Minute {
    if @protects(end - 1) and not @protects(end) { @completes_rest(rules, work, end) }
  }
}

// The harm that the rules are there to stop. After a night with calls and too little rest, there's
// no minute at which the nurse can be expected until they've had a whole rest.
pub spec fn Recovery.expects_nobody_tired(
  self,
  rules: Rules,
  shifts: [Span],
  work: [Span],
) -> Bool {
  every day: Minute {
    every expected: Minute {
      if starts_tired(rules, shifts, work, day)
          and was_called(rules, shifts, work, day)
          and day <= expected
          and not @protects(expected) {
        any end in day + 1..=expected { @completes_rest(rules, work, end) }
      }
    }
  }
}

// A return time is the first minute that isn't protected, and a whole rest leads up to it.
pub spec fn Morning.is_right(
  self,
  rules: Rules,
  shifts: [Span],
  work: [Span],
  recovery: Recovery,
) -> Bool {
  day = @shift_starts
  is_tired = starts_tired(rules, shifts, work, day)
  starts_day(rules, shifts, day)
    and has_rest(rules, shifts, work, day, @longest_rest)
    and not has_rest(rules, shifts, work, day, @longest_rest + 1)
    and match @verdict {
      :rested => not recovery.protects(day) and not is_tired
      :short_turnaround =>
        not recovery.protects(day) and is_tired and not was_called(rules, shifts, work, day)
      :protected_until(back) => day < back
        and (every minute in day..back { recovery.protects(minute) })
        and not recovery.protects(back)
        and recovery.completes_rest(rules, work, back)
    }
}

// Each working day is listed once, in order.
pub spec fn lists_every_day(rules: Rules, shifts: [Span], listed: [Morning]) -> Bool {
  (every day: Minute {
    if starts_day(rules, shifts, day) {
      any morning in listed { morning.shift_starts == day }
    }
  }) and every i in 1..listed.size { listed[i - 1].shift_starts < listed[i].shift_starts }
}

pub spec fn is_judged_rightly(
  rules: Rules,
  load: Workload,
  recovery: Recovery,
  listed: [Morning],
) -> Bool {
  recovery.follows(rules, load)
    and recovery.ends_with_whole_rests(rules, load.work)
    and recovery.expects_nobody_tired(rules, load.shifts, load.work)
    and lists_every_day(rules, load.shifts, listed)
    and every morning in listed { morning.is_right(rules, load.shifts, load.work, recovery) }
}

pub spec fn protect_same_shifts(shifts: [Span], one: Recovery, other: Recovery) -> Bool {
  every minute: Minute {
    if covers(shifts, minute) { one.protects(minute) == other.protects(minute) }
  }
}

pub spec fn give_same_verdicts(one: [Morning], other: [Morning]) -> Bool {
  every a in one {
    every b in other {
      if a.shift_starts == b.shift_starts { a.verdict == b.verdict }
    }
  }
}
