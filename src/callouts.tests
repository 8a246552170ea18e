import ./roster { CallTerms }
import ./samples { Sketch, as_callouts, at, between, called_out, spans_of, usual_agreement }
import ./timeline { Span }

fn ann() -> Nurse {
  Nurse { name: "Ann", hourly_wage: 60, shifts: [between(830, 1700)] }
}

fn alone(nurse: Nurse, agreement: Agreement = usual_agreement) -> Outcome {
  session = clinic.Session { hours: between(830, 1200), needs: 1, opens_with: 1 }
  assess(Roster { agreement, nurses: [nurse], clinic: [session] })
}

test "a quiet night costs nothing, and the clinic opens on time" {
  outcome = alone(ann())
  expect outcome.nurses[0].pay.total == 0
  expect outcome.clinic[0].shortages.is_empty()
}

test "hours lost to rest are paid in full, and the clinic opens late" {
  outcome = alone(Nurse { ..ann(), callouts: [called_out(200, 300)] })
  expect outcome.nurses[0].pay.callout.amount == 360
  expect outcome.nurses[0].pay.lost_to_rest.amount == 150
  expect outcome.clinic[0].opens_at == at(1100)
}

test "a second callout in the minimum only lifts its own minutes to the higher rate" {
  owed =
    alone(Nurse { ..ann(), callouts: [called_out(200, 300), called_out(400, 430)] }).nurses[0].pay
  expect (owed.callout.minutes, owed.higher.minutes, owed.lost_to_rest.minutes) == (210, 30, 240)
  expect owed.total == 315 + 60 + 240
}

test "the higher rate goes on past the end of the rest, until the nurse is released" {
  outcome =
    alone(Nurse { ..ann(), callouts: [called_out(200, 300)], ordered_in: [between(900, 1300)] })
  owed = outcome.nurses[0].pay
  expect owed.higher.time.spans == [between(900, 1300)]
  expect owed.higher.amount == 480
  expect owed.lost_to_rest.time.spans == [between(830, 900), between(1300, 1700)]
  expect outcome.clinic[0].opens_at == at(900)
}

fn higher_rate_time(nurse: Nurse) -> List<Span> { alone(nurse).nurses[0].pay.higher.time.spans }

test "a tired order gets the higher rate from its own start until the release" {
  nurse = Nurse {
    ..ann(),
    shifts: [],
    callouts: [called_out(200, 900), called_out(1200, 1300)],
    ordered_in: [between(830, 1200)],
  }

  expect higher_rate_time(nurse) == [between(830, 1300)]
  expect alone(nurse).nurses[0].recovery.required.spans == [between(1300, 2100)]
}

test "an order is only judged once there's been time for a whole rest since a shift or order" {
  order = between(2500, 2600)
  nurse = Nurse { ..ann(), shifts: [], callouts: [called_out(1800, 1900)], ordered_in: [order] }
  expect higher_rate_time(Nurse { ..nurse, shifts: [between(830, 1700)] }) == [order]
  expect higher_rate_time(Nurse { ..nurse, shifts: [between(830, 1701)] }).is_empty()
  expect higher_rate_time(Nurse { ..nurse, ordered_in: [order, between(830, 1700)] }) == [order]
  expect higher_rate_time(Nurse { ..nurse, ordered_in: [order, between(830, 1701)] }).is_empty()
}

test "phone advice breaks rest unless the agreement says that it isn't work" {
  nurse = Nurse { ..ann(), phone: [between(300, 305)] }
  expect alone(nurse).nurses[0].mornings[0].verdict == :protected_until(at(1105))

  lenient = Agreement {
    ..usual_agreement,
    rest: rest.Rules { ..usual_agreement.rest, phone_is_work: false },
  }

  expect alone(nurse, lenient).nurses[0].mornings[0].verdict == :rested
  expect alone(nurse, lenient).nurses[0].pay.total == 30
}

test "phone advice in hours lost to rest is paid as worked, even past its minimum" {
  agreement = Agreement {
    ..usual_agreement,
    phone: CallTerms { minimum_minutes: each(0, 30), rate: 1 },
    rest: rest.Rules { ..usual_agreement.rest, phone_is_work: false },
  }

  nurse = Nurse { ..ann(), callouts: [called_out(200, 300)], phone: [between(900, 1030)] }
  owed = alone(nurse, agreement).nurses[0].pay
  expect owed.phone.amount == 90
  expect owed.lost_to_rest.amount == 150
}

test "a callout's own minimum takes the place of the agreement's, and the rest is paid as worked" {
  (own, paid) = each((360, 360), (120, 120), (60, 90), (0, 90))
  nurse = Nurse { ..ann(), callouts: [called_out(2000, 2130, own)] }
  expect alone(nurse).nurses[0].pay.callout.minutes == paid
}

test "a callout that gives no minimum brings the agreement's to a tie" {
  (own, paid) = each((360, 360), (60, 240))
  nurse = Nurse { ..ann(), callouts: [called_out(2000, 2010, own), called_out(2000, 2020)] }
  expect alone(nurse).nurses[0].pay.callout.minutes == paid
}

test "a callout's own minimum may run to the end of the calendar, and no further" {
  longest = calendar.to - at(2000)
  nurse = Nurse { ..ann(), callouts: [called_out(2000, 2100, longest)] }
  expect alone(nurse).nurses[0].pay.callout.minutes == longest

  too_long = Nurse {
    ..ann(),
    callouts: [called_out(2000, 2100, each(longest + 1, Int.max_value()))],
  }

  expect alone(too_long) fails Problem.outside_calendar("Ann")
}

test "a roster that can't be priced is refused" {
  underpaying = Agreement { ..usual_agreement, higher_rate: 1.49 }
  expect alone(ann(), underpaying) fails Problem.higher_rate_is_lower

  twice = Roster { agreement: usual_agreement, nurses: [ann(), ann()] }
  expect assess(twice) fails Problem.repeated_name("Ann")

  forever = Span { from: Int.min_value(), to: Int.max_value() }
  expect alone(Nurse { ..ann(), phone: [forever] }) fails Problem.outside_calendar("Ann")

  costly = Nurse { ..ann(), hourly_wage: 900_000_000_000_000, callouts: [called_out(0, 100_000)] }
  expect alone(costly) fails Problem.pay_too_large("Ann")
}

test "a nurse can't be listed twice by typing their name another way" {
  again = each("Zoë ", "\u{A0}Zoë", "ZOË", "Zoe\u{308}")
  nurses: List<Nurse> = [Nurse { ..ann(), name: "Zoë" }, ann(), Nurse { ..ann(), name: again }]
  expect assess(Roster { agreement: usual_agreement, nurses }) fails Problem.repeated_name(again)
}

test "names that differ by an accent are two nurses, and are kept as typed" {
  nurses: List<Nurse> = [Nurse { ..ann(), name: "Zoë" }, Nurse { ..ann(), name: "Zoe" }]
  expect assess(Roster { agreement: usual_agreement, nurses }).nurses.map(nurse => nurse.name)
    == ["Zoë", "Zoe"]
}

test "without break_minutes, any nurse's gap that's a minute short of a rest is refused" {
  // The second shift is inside the first, so its end begins no gap.
  shifts: List<Span> = [between(2459, 3000), between(900, 1000), between(830, 1700)]
  nurses: List<Nurse> = [ann(), Nurse { ..ann(), name: "Bo", shifts }]
  expect assess(Roster { agreement: usual_agreement, nurses }) fails Problem.needs_break_minutes(
    "Bo",
    between(1700, 2459),
  )
}

test "a caller with no time zone is told of the gap in UTC" {
  expect Problem.needs_break_minutes("Ann", between(1200, 1300))
    .text()
    .starts_with("Ann's gap between shifts, 1970-01-01T12:00:00.000Z to 1970-01-01T13:00:00.000Z, ")
}

type ShortRest = Int where 1 <= it <= 12

test "an answer without break_minutes is the answer for every break_minutes" (
  shifts: List<Sketch>,
  callouts: List<Sketch>,
  minutes: ShortRest,
) {
  nurse = Nurse { ..ann(), shifts: spans_of(shifts), callouts: as_callouts(spans_of(callouts)) }
  rules = rest.Rules { minutes, window_minutes: minutes + 3 }
  outcome = alone(nurse, Agreement { ..usual_agreement, rest: rules }) catch _ { return }
  for break_minutes in 0..minutes {
    with_breaks = Agreement { ..usual_agreement, rest: rest.Rules { ..rules, break_minutes } }
    expect alone(nurse, with_breaks) == outcome
  }
}

test "the clinic never counts more nurses in a minute than there are" (hours: List<Sketch>) {
  sessions = spans_of(hours).map(span => clinic.Session { hours: span, needs: 1, opens_with: 1 })
  nurse = Nurse { ..ann(), shifts: [Span { from: 0, to: 100 }] }
  roster = Roster { agreement: usual_agreement, nurses: [nurse], clinic: sessions }
  outcome = assess(roster) catch _ { return }
  for minute in 0..100 {
    staffed =
      outcome.clinic.count(each => each.session.hours.has(minute) and each.shortages.is_empty())
    expect staffed <= 1
  }
}

test "any roster is assessed or refused, without a panic" (roster: Roster) {
  outcome = assess(roster) catch _ { return }
  expect outcome.nurses.map(nurse => nurse.name) == roster.nurses.map(nurse => nurse.name)
}

// The claims are about calls that return, so this looks for an overflow at their limits.
test "the longest and dearest roster that's promised an answer gets one" {
  from = calendar.from + 660
  to = calendar.to - 660
  nurse = Nurse {
    name: "Ann",
    hourly_wage: 1_000_000,
    shifts: [Span { from: from + 480, to }],
    callouts: as_callouts([Span { from, to }]),
  }

  agreement = Agreement { ..usual_agreement, higher_rate: 100 }
  found = alone(nurse, agreement).nurses[0]
  expect found.mornings[0].verdict == :protected_until(to + 480)
  expect found.pay.higher.amount.units == (to - from - 480) / 60 * 100_000_000 * 100

  longer = each(Span { from: from - 1, to }, Span { from, to: to + 1 })
  expect alone(
    Nurse { ..nurse, callouts: as_callouts([longer]) },
    agreement,
  ) fails Problem.outside_calendar("Ann")
}

// The claims about refusals share this constant with the code.
test "the calendar is the years 1 to 9998" {
  expect "{Moment.from_seconds(calendar.from * 60)}" == "0001-01-01T00:00:00.000Z"
  expect "{Moment.from_seconds(calendar.to * 60)}" == "9999-01-01T00:00:00.000Z"
}
