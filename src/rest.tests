import random
import ./samples { Sketch, at, between, is_in, spans_of }

// Eight unbroken hours, within the eleven before the shift.
const usual = Rules { minutes: 480, window_minutes: 660, break_minutes: 60 }

fn recovery_after(work: [Span], shifts: [Span] = [between(830, 1700)]) -> Recovery {
  recover(usual, Timeline.of(shifts), Timeline.of(work), Timeline.of([]))
}

fn verdicts(work: [Span], shifts: [Span] = [between(830, 1700)]) -> List<Verdict> {
  recovery = recovery_after(work, shifts)
  mornings(usual, Timeline.of(shifts), Timeline.of(work), recovery).map(morning => morning.verdict)
}

test "a call in the small hours delays the shift until a whole rest after it" {
  expect verdicts([]) == [:rested]
  expect verdicts([between(200, 300)]) == [:protected_until(at(1100))]
}

test "exactly enough rest is enough, after a call or before it" {
  expect verdicts([between(0, 30)]) == [:rested]
  expect verdicts([between(0, 31)]) == [:protected_until(at(831))]
  expect verdicts([between(530, 600)]) == [:rested]
  expect verdicts([between(529, 600)]) == [:protected_until(at(1400))]
}

test "a call during required rest is unrested, and starts the rest again" {
  work = [between(100, 200), between(959, 1030)]
  expect recovery_after(work).unrested.spans == [between(959, 1030)]
  expect verdicts(work) == [:protected_until(at(1830))]
}

test "a call just as the rest is complete changes nothing" {
  work = [between(100, 200), between(1000, 1030)]
  expect recovery_after(work).unrested.spans.is_empty()
  expect verdicts(work) == [:protected_until(at(1000))]
}

test "a callout that runs into the shift is unrested only if the night was too short" {
  expect recovery_after([between(300, 900)]).unrested.spans == [between(830, 900)]
  expect verdicts([between(300, 900)]) == [:protected_until(at(1700))]
  expect verdicts([between(730, 900)]) == [:rested]
}

test "a call over lunch doesn't send a nurse home" {
  expect verdicts([between(1220, 1230)], [between(830, 1200), between(1300, 1700)]) == [:rested]
}

test "a short turnaround delays the shift only if there's a call in it" {
  shifts = [between(1500, 2300), between(3000, 3800)]
  expect verdicts([between(2000, 2100)], shifts) == [:rested, :short_turnaround]
  expect verdicts([between(2200, 2330)], shifts) == [:rested, :protected_until(at(3130))]
}

type Hours = Int where 1 <= it <= 12

test "after a night with calls, nobody is expected at work without a whole rest" (
  shift_sketches: List<Sketch>,
  work_sketches: List<Sketch>,
  needed: Hours,
  slack: Hours,
) {
  rules = Rules { minutes: needed, window_minutes: needed + slack - 1, break_minutes: 0 }
  shifts = spans_of(shift_sketches)
  work = spans_of(work_sketches)
  protected = recover(rules, Timeline.of(shifts), Timeline.of(work), Timeline.of([])).protected()

  for shift in shifts {
    // Walk back through the night from the first minute at which the nurse is expected.
    var expected_at = shift.from
    while protected.has(expected_at) { expected_at += 1 }
    var asleep = 0, longest = 0, was_called = false
    for minute in reverse shift.from - rules.window_minutes..expected_at {
      if minute < shift.from and is_in(shifts, minute) and not protected.has(minute) { break }
      if is_in(work, minute) {
        was_called = true
        asleep = 0
      } else {
        asleep += 1
      }

      longest = max(longest, asleep)
    }

    expect not was_called or longest >= needed
  }
}

test "a tracker counts hours lost to rest as rest, and starts the rest again after more work" {
  var tracker = Tracker.new(usual, Timeline.of([between(830, 1700)]), at(-2400))
  tracker.add_work(between(215, 400))
  expect (tracker.back_at, tracker.longest_rest(at(830))) == (at(1200), 285)

  tracker.add_shift(between(830, 905))
  expect tracker.longest_rest(at(905)) == 305

  tracker.add_work(between(905, 1100))
  expect tracker.back_at == at(1900)
}

// Feeds a tracker in pieces of up to `step` minutes, and asks it about the start of each.
fn expect_tracker_agrees(
  rules: Rules,
  shifts: Timeline,
  work: Timeline,
  orders: Timeline,
  step: Int,
) {
  protected = recover(rules, shifts, work, orders).protected()
  busy = shifts.minus(protected).plus(work)
  var tracker = Tracker.new(rules, shifts, -100), now = 0
  while now < 100 {
    window = Span { from: now - rules.window_minutes, to: now }
    expect tracker.longest_rest(now) == busy.longest_gap(window)
    if shifts.has(now) { expect (now < tracker.back_at) == protected.has(now) }

    var to = now + 1
    while to < now + step and (work.has(to), shifts.has(to)) == (work.has(now), shifts.has(now)) {
      to += 1
    }

    if work.has(now) {
      tracker.add_work(Span { from: now, to })
    } else if shifts.has(now) {
      tracker.add_shift(Span { from: now, to })
    }

    now = to
  }
}

fn draw_timeline(edit rng: random.Rng, longest: Size) -> Timeline {
  Timeline.of(spans_of(List.filled_by(rng.below(10), _ => Sketch {
    start: rng.below(80),
    length: 1 + rng.below(longest),
  })))
}

test "a tracker agrees with recover, which sees all the work at once" {
  for seed in 0..3000 {
    var rng = random.new(u32(seed))
    minutes = 1 + rng.below(12)
    window_minutes = minutes + rng.below(if seed % 4 == 0 { 80 } else { 8 })
    rules = Rules { minutes, window_minutes, break_minutes: rng.below(min(minutes, 3)) }
    shifts = draw_timeline(edit rng, 12)
    work = draw_timeline(edit rng, 1 + rng.below(12))
    step = 1 + rng.below(12)
    orders = work.shared_with(draw_timeline(edit rng, 12))
    expect_tracker_agrees(rules, shifts, work, orders, step)
  }
}
