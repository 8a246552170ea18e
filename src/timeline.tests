import ./samples { Sketch, between, is_in, spans_of }

test "spans that overlap or touch become one run" {
  timeline =
    Timeline.of([between(500, 600), between(100, 200), between(200, 300), between(130, 145)])
  expect timeline.spans == [between(100, 300), between(500, 600)]
  expect timeline.minutes() == 180
  expect timeline.run_at(299) is none
  expect timeline.run_at(120) == between(100, 300)
}

test "set operations agree with looking at each minute" (left: List<Sketch>, right: List<Sketch>) {
  a = spans_of(left)
  b = spans_of(right)
  first = Timeline.of(a)
  second = Timeline.of(b)
  either = first.plus(second)
  only_first = first.minus(second)
  both = first.shared_with(second)
  gaps = first.gaps(Span { from: 10, to: 30 })

  var minutes = 0
  for minute in -1..100 {
    if is_in(a, minute) { minutes += 1 }
    expect first.has(minute) == is_in(a, minute)
    expect either.has(minute) == (is_in(a, minute) or is_in(b, minute))
    expect only_first.has(minute) == (is_in(a, minute) and not is_in(b, minute))
    expect both.has(minute) == (is_in(a, minute) and is_in(b, minute))
    expect gaps.has(minute) == (10 <= minute < 30 and not is_in(a, minute))
  }

  expect first.minutes() == minutes
}
