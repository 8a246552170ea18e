import ./samples { Sketch, at, between, is_in, spans_of }

fn morning_with(nurses: [Span]) -> Staffing {
  session = Session { hours: between(830, 1200), needs: 2, opens_with: 1 }
  staffing(session, nurses.map(span => Timeline.of([span])))
}

test "the clinic opens with the first nurse back, and is short until the second" {
  found = morning_with([between(1100, 1700), between(930, 1700)])
  expect found.opens_at == at(930)
  expect found.shortages == [
    Shortage { span: between(830, 930), present: 0, is_closed: true },
    Shortage { span: between(930, 1100), present: 1, is_closed: false },
  ]
}

test "a nurse who is back just as the session ends doesn't open it" {
  expect morning_with([between(1200, 1700)]).opens_at is none
}

test "a handover doesn't split a shortage" {
  expect morning_with([between(800, 1000), between(1000, 1700)]).shortages
    == [Shortage { span: between(830, 1200), present: 1, is_closed: false }]
}

type Few = Int where 1 <= it <= 3

test "shortages agree with a head count at each minute" (
  nurses: List<List<Sketch>>,
  a: Few,
  b: Few,
) {
  session = Session { hours: Span { from: 5, to: 60 }, needs: max(a, b), opens_with: min(a, b) }
  times = nurses.map(sketches => spans_of(sketches))
  found = staffing(session, times.map(spans => Timeline.of(spans)))

  var first_open: Minute? = none
  for minute in 0..100 {
    present = times.count(spans => is_in(spans, minute))
    is_in_session = 5 <= minute < 60
    if is_in_session and present >= min(a, b) and first_open is none { first_open = minute }

    listed = found.shortages.filter(shortage => shortage.span.has(minute))
    if is_in_session and present < max(a, b) {
      expect listed.map(each => (each.present, each.is_closed)) == [(present, present < min(a, b))]
    } else {
      expect listed.is_empty()
    }
  }

  expect found.opens_at == first_open
}
