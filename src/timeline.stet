// Stretches of time, and sets of minutes that are made of them.
part proofs/timeline

// Whole minutes since 1970-01-01 00:00 UTC, so that a clock change can't stretch or shrink a night.
pub type Minute = Int

// A length of time.
pub type Minutes = Int where it >= 0

// The minutes from `from` up to, but not including, `to`.
pub data Span { from: Minute, to: Minute } where from < to

pub fn Span.has(self, minute: Minute) -> Bool { @from <= minute < @to }

pub fn Span.minutes(self) -> Int { @to - @from }

// The span without its minutes before `start`, or none if that leaves nothing.
pub fn Span.starting_at(self, start: Minute) -> Span? {
  if start < @to { Span { from: max(@from, start), to: @to } } else { none }
}

pub spec fn covers(spans: [Span], minute: Int) -> Bool {
  any span in spans { span.from <= minute < span.to }
}

pub spec fn covers_all(spans: [Span], from: Int, to: Int) -> Bool {
  every minute in from..to { covers(spans, minute) }
}

pub spec fn covers_none(spans: [Span], from: Int, to: Int) -> Bool {
  every minute in from..to { not covers(spans, minute) }
}

// The spans are in order, and no two overlap or touch.
pub spec fn are_apart(spans: [Span]) -> Bool {
  every j in 0..spans.size {
    every i in 0..j { spans[i].to < spans[j].from }
  }
}

// A set of minutes. Each of its spans is a whole unbroken run.
pub type Timeline { pub readonly spans: List<Span> }
  claim are_apart(@spans)

pub spec fn Timeline.holds(self, minute: Int) -> Bool { covers(@spans, minute) }

// The spans may overlap, and be in any order.
pub fn Timeline.of(spans: [Span]) -> Timeline {
  claim every minute: Minute { result.holds(minute) == covers(spans, minute) }

  sorted = spans.sorted_by(span => span.from)
  var runs = List<Span>()
  for at, span in sorted {
    invariant every run in runs {
      every later in sorted[at..] { run.from <= later.from }
    }

    invariant every minute: Minute { covers(runs, minute) == covers(sorted[..at], minute) }

    if runs.last() is some(last) and span.from <= last.to {
      runs[runs.size - 1] = Span { from: last.from, to: max(last.to, span.to) }
    } else {
      runs.push(span)
    }
  }

  Timeline { spans: runs }
}

pub fn Timeline.plus(self, other: Timeline) -> Timeline {
  claim every minute: Minute {
    result.holds(minute) == (@holds(minute) or other.holds(minute))
  }

  Timeline.of(@spans + other.spans)
}

pub fn Timeline.minus(self, other: Timeline) -> Timeline {
  claim every minute: Minute {
    result.holds(minute) == (@holds(minute) and not other.holds(minute))
  }

  all_time = Span { from: Int.min_value(), to: Int.max_value() }
  @gaps(all_time).plus(other).gaps(all_time)
}

pub fn Timeline.shared_with(self, other: Timeline) -> Timeline {
  claim every minute: Minute {
    result.holds(minute) == (@holds(minute) and other.holds(minute))
  }

  @minus(@minus(other))
}

// The first minute after each run.
pub fn Timeline.ends(self) -> Timeline {
  claim every minute: Minute {
    result.holds(minute) == (@holds(minute - 1) and not @holds(minute))
  }

  Timeline.of(@spans.map(run => Span { from: run.to, to: run.to + 1 }))
}

// The minutes of `window` that aren't in this set.
pub fn Timeline.gaps(self, window: Span) -> Timeline {
  claim every minute: Minute {
    result.holds(minute) == (window.has(minute) and not @holds(minute))
  }

  var gaps = List<Span>(), from = window.from
  runs = @overlapping(window)
  for at, run in runs {
    invariant from == if at == 0 { window.from } else { runs[at - 1].to }
    invariant every minute: Minute {
      covers(gaps, minute) == (window.has(minute) and minute < from and not covers(runs, minute))
    }

    if from < run.from { gaps.push(Span { from, to: run.from }) }
    from = run.to
  }

  if from < window.to { gaps.push(Span { from, to: window.to }) }
  Timeline.of(gaps)
}

// The length of the longest stretch of `window` that has no minute in this set.
pub fn Timeline.longest_gap(self, window: Span) -> Minutes {
  claim any from in window.from..=window.to - result { covers_none(@spans, from, from + result) }
  claim every from in window.from..window.to {
    every to in from..=window.to {
      if covers_none(@spans, from, to) { to - from <= result }
    }
  }

  gaps = @gaps(window)
  longest = gaps.spans.map(gap => gap.minutes()).max() else 0
  prove every gap in gaps.spans { gaps.holds(gap.from) and gaps.holds(gap.to - 1) }
  prove every gap in gaps.spans {
    window.from <= gap.from and gap.to <= window.to and covers_none(@spans, gap.from, gap.to)
  }

  prove every from in window.from..window.to {
    every to in from + 1..=window.to {
      if covers_none(@spans, from, to) { to - from <= longest }
    }
  } by {
    is_in_one_run(gaps, from, to)
  }

  longest
}

// The runs that share a minute with `window`, uncut.
pub fn Timeline.overlapping(self, window: Span) -> [Span] {
  claim are_apart(result)
  claim every run in result {
    @spans.has(run) and window.from < run.to and run.from < window.to
  }

  claim every minute: Minute {
    if window.has(minute) { covers(result, minute) == @holds(minute) }
  }

  first = @spans.partition_point(run => run.to <= window.from)
  end = @spans.partition_point(run => run.from < window.to)
  @spans[first..end]
}

// The first run that shares a minute with `window`, uncut.
pub fn Timeline.first_run_in(self, window: Span) -> Span? {
  claim (result is none) == covers_none(@spans, window.from, window.to)
  claim if result is some(run) {
    @holds(run.from) and @holds(run.to - 1) and not @holds(run.to)
  }

  run = try @overlapping(window).first()
  prove @holds(max(run.from, window.from))
  run
}

// The earliest time from which the rest of `window` has no minute in this set.
pub fn Timeline.clear_since(self, window: Span) -> Minute {
  claim window.from <= result <= window.to and covers_none(@spans, result, window.to)
  claim result == window.from or @holds(result - 1)

  last = @overlapping(window).last() else return window.from
  min(last.to, window.to)
}

// The unbroken run that this minute is in.
pub fn Timeline.run_at(self, minute: Minute) -> Span? {
  claim (result is not none) == @holds(minute)
  claim if result is some(run) {
    minute < run.to and covers_all(@spans, minute, run.to) and not @holds(run.to)
  }

  run = try @spans.get(@spans.partition_point(each => each.to <= minute))
  if run.has(minute) { run } else { none }
}

pub fn Timeline.has(self, minute: Minute) -> Bool {
  claim result == @holds(minute)

  @run_at(minute) is not none
}

pub fn Timeline.has_all(self, span: Span) -> Bool {
  claim result == covers_all(@spans, span.from, span.to)

  @run_at(span.from) is some(run) and span.to <= run.to
}

// The first time after this minute at which a run begins or ends.
pub fn Timeline.next_change(self, minute: Minute) -> Minute? {
  run = try @spans.get(@spans.partition_point(each => each.to <= minute))
  if minute < run.from { run.from } else { run.to }
}

pub fn Timeline.minutes(self) -> Int { @spans.sum(span => span.minutes()) }
