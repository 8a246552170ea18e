// Lemmas that connect the runs that the code handles with the minutes that the claims speak of.
part of rest

spec fn meets(spans: [Span], run: Span) -> Bool {
  any minute in run.from..run.to { covers(spans, minute) }
}

spec fn ends_at(minutes: Timeline, end: Int) -> Bool {
  minutes.holds(end - 1) and not minutes.holds(end)
}

proof fn too_late_ends_at_tired_days(
  rules: Rules,
  shifts: Timeline,
  work: Timeline,
  too_late: Timeline,
) {
  require every minute: Minute {
    too_late.holds(minute) == is_too_late(rules, shifts.spans, work.spans, minute)
  }

  claim every day: Minute {
    if work.holds(day - 1) {
      starts_tired(rules, shifts.spans, work.spans, day) == ends_at(too_late, day)
    }
  } by {
    prove if starts_tired(rules, shifts.spans, work.spans, day) {
      is_too_late(rules, shifts.spans, work.spans, day - 1)
    }

    prove if starts_tired(rules, shifts.spans, work.spans, day) {
      not is_too_late(rules, shifts.spans, work.spans, day)
    }
  }
}

proof fn releases_are_ends_of_runs(
  rules: Rules,
  shifts: Timeline,
  work: Timeline,
  too_late: Timeline,
  required: Timeline,
) {
  require every minute: Minute {
    too_late.holds(minute) == is_too_late(rules, shifts.spans, work.spans, minute)
  }

  claim every run in work.spans {
    if meets(too_late.spans, run) or required.holds(run.from) {
      is_owed_rest(rules, shifts.spans, work.spans, required.spans, run.to)
    }
  } by {
    prove not work.holds(run.to)
    prove every minute in run.from..run.to { covers_all(work.spans, minute, run.to) }
  }

  claim every release: Minute {
    if is_owed_rest(rules, shifts.spans, work.spans, required.spans, release) {
      any run in work.spans {
        run.to == release and (meets(too_late.spans, run) or meets(required.spans, run))
      }
    }
  } by {
    prove every run in work.spans { not work.holds(run.to) }
  }
}
