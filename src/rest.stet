// Decides whether a nurse got enough unbroken rest, and what's owed if not.
part rest_promises, rest_tracker, proofs/recover, proofs/rest, proofs/tired_orders

import json { Json }
import ./timeline { Minute, Minutes, Span, Timeline, covers, covers_all, covers_none }

pub data Rules is Json {
  // The unbroken rest that a nurse needs before a working day.
  minutes: Minutes,
  // That rest only counts within this long before the day begins.
  window_minutes: Minutes,
  // Shifts that are no further apart than this, as around lunch, are one working day. It can
  // only be left out if there's no `short_gap`, and then every value would give the same answer.
  break_minutes: Minutes? = none,
  // If this is false, phone advice neither breaks rest nor earns the higher rate.
  phone_is_work: Bool = true,
}
  where minutes >= 1, "minutes must be at least 1",
    window_minutes >= minutes, "window_minutes can't be less than minutes",
    (break_minutes else 0) < minutes, "break_minutes must be less than minutes"

pub type Verdict =
  | rested
  // Nobody called, but the roster itself leaves too little time since the last shift.
  | short_turnaround
  // The nurse can't be expected back before this time.
  | protected_until(Minute)

// How a nurse comes to one working day.
pub data Morning { shift_starts: Minute, longest_rest: Minutes, verdict: Verdict }

pub data Recovery {
  // The rest that's owed after each release. Work that interrupts it is still inside it.
  required: Timeline,
  // Work that was done before the rest was complete, up to the release.
  unrested: Timeline,
}

// The minutes in which the nurse isn't expected at work for ordinary pay.
pub fn Recovery.protected(self) -> Timeline { @required.plus(@unrested) }

// A gap between shifts that has no room for a whole rest. It may be a break, or a short night.
pub fn short_gap(rules: Rules, shifts: [Span]) -> Span? {
  claim (result is none) == has_no_short_gap(rules, shifts)
  claim if result is some(gap) { is_short_gap(rules, shifts, gap.from, gap.to) }

  runs = Timeline.of(shifts).spans
  for at in 1..runs.size {
    gap = Span { from: runs[at - 1].to, to: runs[at].from }
    if gap.minutes() < rules.minutes {
      prove is_short_gap(rules, shifts, gap.from, gap.to)
      return gap
    }
  }

  none
}

// Whether this is all the time before a working day in which rest counts.
spec fn is_rest_window(rules: Rules, shifts: [Span], window: Span) -> Bool {
  day = window.to
  starts_day(rules, shifts, day)
    and day - rules.window_minutes <= window.from
    and covers_none(shifts, window.from, day)
    and (window.from == day - rules.window_minutes or covers(shifts, window.from - 1))
}

// One for each working day, which begins where its window ends.
fn rest_windows(rules: Rules, shifts: Timeline) -> List<Span> {
  claim every window in result { is_rest_window(rules, shifts.spans, window) }
  claim every day: Minute {
    if starts_day(rules, shifts.spans, day) {
      any window in result { window.to == day }
    }
  }

  claim every i in 1..result.size { result[i - 1].to < result[i].to }

  var windows = List<Span>()
  for index, shift in shifts.spans {
    invariant every window in windows { index > 0 and window.to <= shifts.spans[index - 1].from }
    invariant every done in shifts.spans[..index] {
      if starts_day(rules, shifts.spans, done.from) {
        any window in windows { window.to == done.from }
      }
    }

    var from = shift.from - rules.window_minutes
    if index > 0 {
      last_shift_ended = shifts.spans[index - 1].to
      prove shifts.holds(last_shift_ended - 1)
      if shift.from - last_shift_ended <= (rules.break_minutes else 0) { continue }
      from = max(from, last_shift_ended)
    }

    windows.push(Span { from, to: shift.from })
  }

  windows
}

// A rest window, and the longest rest that the work leaves in it.
data Night { span: Span, longest_rest: Minutes }

spec fn Night.is_right(self, rules: Rules, shifts: [Span], work: [Span]) -> Bool {
  day = @span.to
  is_rest_window(rules, shifts, @span)
    and has_rest(rules, shifts, work, day, @longest_rest)
    and not has_rest(rules, shifts, work, day, @longest_rest + 1)
    and starts_tired(rules, shifts, work, day) == (@longest_rest < rules.minutes)
}

fn nights(rules: Rules, shifts: Timeline, work: Timeline) -> List<Night> {
  claim every night in result { night.is_right(rules, shifts.spans, work.spans) }
  claim every day: Minute {
    if starts_day(rules, shifts.spans, day) {
      any night in result { night.span.to == day }
    }
  }

  claim every i in 1..result.size { result[i - 1].span.to < result[i].span.to }

  rest_windows(rules, shifts).map(span => Night { span, longest_rest: work.longest_gap(span) })
}

// In a night without enough rest, work in these minutes leaves no time to make it up before the
// day.
fn too_late_to_recover(rules: Rules, shifts: Timeline, work: Timeline) -> Timeline {
  claim every minute: Minute {
    result.holds(minute) == is_too_late(rules, shifts.spans, work.spans, minute)
  }

  short_nights = nights(rules, shifts, work).filter(night => night.longest_rest < rules.minutes)
  last_hours = short_nights.map(night => Span {
    from: max(night.span.from, night.span.to - rules.minutes),
    to: night.span.to,
  })

  prove every day: Minute {
    if starts_tired(rules, shifts.spans, work.spans, day) {
      any span in last_hours { span.to == day }
    }
  }

  prove every span in last_hours {
    span.from == span.to - rules.minutes or shifts.holds(span.from - 1)
  }

  Timeline.of(last_hours)
}

// The first minute of each order that begins a day after too little rest. Each is a span of one
// minute, so that a Timeline can find the one in a run of work without going through them all.
fn tired_order_starts(
  rules: Rules,
  shifts: Timeline,
  work: Timeline,
  orders: Timeline,
) -> Timeline {
  spec load = Workload.of(shifts, work, orders)
  claim every minute: Minute {
    result.holds(minute) == starts_order_tired(rules, load, minute)
  }

  // A rest that began in one of these minutes would be cut short. They're found just once, since a
  // long window can put the same work before many orders.
  cut_short = Timeline.of(work.spans.map(run => Span { ..run, from: run.from - rules.minutes + 1 }))
  prove every minute: Minute {
    cut_short.holds(minute) != covers_none(work.spans, minute, minute + rules.minutes)
  } by {
    prove every run in work.spans {
      if minute < run.to { work.holds(max(minute, run.from)) }
    }
  }

  var starts = List<Span>()
  for index, order in orders.spans {
    invariant every start in starts {
      start.to == start.from + 1 and starts_order_tired(rules, load, start.from)
    }

    invariant every done in orders.spans[..index] {
      if starts_order_tired(rules, load, done.from) { covers(starts, done.from) }
    }

    prove if index > 0 { orders.holds(orders.spans[index - 1].to - 1) }
    last_chance = order.from - rules.minutes
    if index > 0 and last_chance < orders.spans[index - 1].to { continue }

    window = Span { from: order.from - rules.window_minutes, to: order.from + 1 }
    off_since = shifts.clear_since(window)
    if last_chance < off_since { continue }

    if cut_short.has_all(Span { from: off_since, to: last_chance + 1 }) {
      starts.push(Span { from: order.from, to: order.from + 1 })
    }
  }

  Timeline.of(starts)
}

// The minutes in which work leads to required rest, even if none is running.
data Fatigue { too_late: Timeline, tired_orders: Timeline }

// There are three reasons that a whole rest is owed after a run of work. Each has a time from which
// the work is unrested, and this returns the earliest, or none if no rest is owed.
fn unrested_from(run: Span, last_rest: Span?, fatigue: Fatigue) -> Minute? {
  claim (result is not none)
    == ((last_rest is some(rest) and run.from < rest.to) or fatigue.meets(run))

  // 1. It interrupts required rest. Then all of it is unrested.
  if last_rest is some(rest) and run.from < rest.to { return run.from }

  // 2. It comes too late in a short night. Then it's only unrested if it runs on into the shift.
  shift_starts = fatigue.too_late.first_run_in(run)?.to

  // 3. It takes in an order that begins a tired day. A call that led into the order isn't unrested.
  order_starts = fatigue.tired_orders.first_run_in(run)?.from

  earliest(shift_starts, order_starts)
}

fn earliest(one: Minute?, other: Minute?) -> Minute? {
  if one is some(a) and other is some(b) { min(a, b) } else { one else other }
}

// `work` is all the work that breaks rest, apart from the shifts, so it includes the `orders`. The
// nurse is released at the end of each of its runs.
pub fn recover(rules: Rules, shifts: Timeline, work: Timeline, orders: Timeline) -> Recovery {
  proved require tells_breaks_from_nights(rules, shifts.spans)
  proved require every minute: Minute {
    if orders.holds(minute) { work.holds(minute) }
  }

  spec load = Workload.of(shifts, work, orders)
  claim result.follows(rules, load)
  claim result.ends_with_whole_rests(rules, work.spans)
  claim result.expects_nobody_tired(rules, shifts.spans, work.spans)

  fatigue = Fatigue {
    too_late: too_late_to_recover(rules, shifts, work),
    tired_orders: tired_order_starts(rules, shifts, work, orders),
  }

  var required = List<Span>(), unrested = List<Span>()
  for at, run in work.spans {
    invariant are_rests_after(rules, work.spans[..at], fatigue, required)
    invariant are_unrested_for_a_reason(work.spans[..at], fatigue, required, unrested)
    invariant misses_no_reason(work.spans[..at], fatigue, required, unrested)

    from = unrested_from(run, required.last(), fatigue) else continue
    if run.starting_at(from) is some(span) { unrested.push(span) }
    required.push(Span { from: run.to, to: run.to + rules.minutes })
  }

  recovery = Recovery { required: Timeline.of(required), unrested: Timeline.of(unrested) }
  proof runs_follow_the_rules(rules, load, fatigue, required, unrested, recovery)

  // The other two claims come from that one, whatever the loop does.
  proof protection_ends_with_whole_rests(rules, load, recovery)
  proof nobody_is_expected_tired(rules, load, recovery)
  recovery
}

pub fn mornings(
  rules: Rules,
  shifts: Timeline,
  work: Timeline,
  recovery: Recovery,
) -> List<Morning> {
  proved require tells_breaks_from_nights(rules, shifts.spans)
  proved require recovery.ends_with_whole_rests(rules, work.spans)
  proved require recovery.expects_nobody_tired(rules, shifts.spans, work.spans)
  claim every morning in result { morning.is_right(rules, shifts.spans, work.spans, recovery) }
  claim lists_every_day(rules, shifts.spans, result)

  protected = recovery.protected()
  nights(rules, shifts, work).map(night => {
    shift_starts = night.span.to
    verdict: Verdict = if protected.run_at(shift_starts) is some(run) {
      :protected_until(run.to)
    } else if night.longest_rest >= rules.minutes {
      :rested
    } else {
      :short_turnaround
    }

    Morning { shift_starts, longest_rest: night.longest_rest, verdict }
  })
}
