// Lemmas that connect a set of minutes with its runs.
part of timeline

proof fn is_in_one_run(timeline: Timeline, from: Int, to: Int) {
  require from < to, covers_all(timeline.spans, from, to)
  claim any run in timeline.spans { run.from <= from and to <= run.to }

  prove every run in timeline.spans { not timeline.holds(run.to) }
}

proof fn is_no_longer_than(spans: [Span], from: Int, to: Int) {
  require from <= to, are_apart(spans), every span in spans { from <= span.from and span.to <= to }
  claim spans.sum(span => span.to - span.from) <= to - from

  if spans.last() is some(last) { is_no_longer_than(spans[..spans.size - 1], from, last.from) }
}

// A set has no more minutes than a window that it lies in.
pub proof fn fits_in(set: Timeline, window: Span) {
  require every minute: Minute {
    if set.holds(minute) { window.from <= minute < window.to }
  }

  claim set.spans.sum(span => span.to - span.from) <= window.to - window.from

  prove every run in set.spans { set.holds(run.from) and set.holds(run.to - 1) }

  is_no_longer_than(set.spans, window.from, window.to)
}

// A set of minutes can only be written one way.
pub proof fn are_equal(one: Timeline, other: Timeline) {
  require every minute: Minute { one.holds(minute) == other.holds(minute) }
  claim one == other

  prove every run in one.spans { other.spans.has(run) } by { shares_run(one, other, run) }
  prove every run in other.spans { one.spans.has(run) } by { shares_run(other, one, run) }
}

proof fn shares_run(one: Timeline, other: Timeline, run: Span) {
  require every minute: Minute { one.holds(minute) == other.holds(minute) }
  require one.spans.has(run)
  claim other.spans.has(run)

  prove not one.holds(run.from - 1) and not one.holds(run.to)

  is_in_one_run(other, run.from, run.to)
}
