// Connects the runs that the loop in `recover` handles with the minutes that its claims speak of.
part of rest

spec fn meets(spans: [Span], run: Span) -> Bool {
  any minute in run.from..run.to { covers(spans, minute) }
}

spec fn ends_at(minutes: Timeline, end: Int) -> Bool {
  minutes.holds(end - 1) and not minutes.holds(end)
}

spec fn Fatigue.meets(self, run: Span) -> Bool {
  meets(@too_late.spans, run) or meets(@tired_orders.spans, run)
}

spec fn Fatigue.is_right(self, rules: Rules, load: Workload) -> Bool {
  (every minute: Minute {
    @too_late.holds(minute) == is_too_late(rules, load.shifts, load.work, minute)
  })
    and every minute: Minute {
      @tired_orders.holds(minute) == starts_order_tired(rules, load, minute)
    }
}

// `required` has whole rests, and the last ends latest. One follows each run that's `done` and
// meets the fatigue. Any other follows a run that began in required rest.
spec fn are_rests_after(rules: Rules, done: [Span], fatigue: Fatigue, required: [Span]) -> Bool {
  (every rest in required {
    rest.to == rest.from + rules.minutes and rest.to <= required[required.size - 1].to
  })
    and (every run in done {
      if fatigue.meets(run) {
        any rest in required { rest.from == run.to }
      }
    })
    and every rest in required {
      any run in done {
        run.to == rest.from and (fatigue.meets(run) or covers(required, run.from))
      }
    }
}

// Each span of `unrested` is the last part of a run that's `done`. It begins for one of the three
// reasons, and a rest follows it.
spec fn are_unrested_for_a_reason(
  done: [Span],
  fatigue: Fatigue,
  required: [Span],
  unrested: [Span],
) -> Bool {
  (every span in unrested {
    any run in done { run.from <= span.from and span.to == run.to }
  })
    and (every span in unrested {
      covers(required, span.from)
        or (covers(done, span.from - 1) and ends_at(fatigue.too_late, span.from))
        or fatigue.tired_orders.holds(span.from)
    })
    and every span in unrested {
      any rest in required { rest.from == span.to }
    }
}

// In the runs that are `done`, each of the three reasons has begun unrested work.
spec fn misses_no_reason(
  done: [Span],
  fatigue: Fatigue,
  required: [Span],
  unrested: [Span],
) -> Bool {
  (every run in done {
    every rest in required {
      if rest.from < run.to and run.from < rest.to { unrested.has(run) }
    }
  })
    and (every run in done {
      every night in fatigue.too_late.spans {
        if run.from < night.to < run.to { covers(unrested, night.to) }
      }
    })
    and every run in done {
      every minute in run.from..run.to {
        if fatigue.tired_orders.holds(minute) { covers(unrested, minute) }
      }
    }
}

proof fn runs_follow_the_rules(
  rules: Rules,
  load: Workload,
  fatigue: Fatigue,
  required: [Span],
  unrested: [Span],
  recovery: Recovery,
) {
  require timeline.are_apart(load.work), fatigue.is_right(rules, load)
  require every minute: Minute {
    if covers(load.orders, minute) { covers(load.work, minute) }
  }

  require are_rests_after(rules, load.work, fatigue, required)
  require are_unrested_for_a_reason(load.work, fatigue, required, unrested)
  require misses_no_reason(load.work, fatigue, required, unrested)
  require have_same_minutes(recovery.required.spans, required)
  require have_same_minutes(recovery.unrested.spans, unrested)
  claim recovery.follows(rules, load)
  claim every minute: Minute {
    if recovery.unrested.holds(minute - 1) { recovery.protects(minute) }
  }

  too_late_ends_at_tired_days(rules, load, fatigue)
  releases_are_ends_of_runs(rules, load, fatigue, recovery.required)
  prove every rest in required {
    is_owed_rest(rules, load, recovery.required.spans, rest.from)
  }

  prove every run in load.work {
    if meets(recovery.required.spans, run) {
      any rest in required { rest.from == run.to }
    }
  }
}

proof fn too_late_ends_at_tired_days(rules: Rules, load: Workload, fatigue: Fatigue) {
  require fatigue.is_right(rules, load)
  claim every day: Minute {
    if covers(load.work, day - 1) {
      starts_tired(rules, load.shifts, load.work, day) == ends_at(fatigue.too_late, day)
    }
  }
}

proof fn releases_are_ends_of_runs(
  rules: Rules,
  load: Workload,
  fatigue: Fatigue,
  required: Timeline,
) {
  require timeline.are_apart(load.work), fatigue.is_right(rules, load)
  claim every run in load.work {
    if fatigue.meets(run) or required.holds(run.from) {
      is_owed_rest(rules, load, required.spans, run.to)
    }
  }

  claim every release: Minute {
    if is_owed_rest(rules, load, required.spans, release) {
      any run in load.work {
        run.to == release and (fatigue.meets(run) or meets(required.spans, run))
      }
    }
  } by {
    prove every run in load.work { not covers(load.work, run.to) }
  }
}
