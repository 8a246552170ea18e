// Compares the whole report on long rosters with a model that shares no code with it or with
// wall_clock. The proofs stop at the outcome, so they wouldn't notice a line that's lost here.
import random
import tzdata
import ./roster { Agreement, CallTerms, Nurse, Roster }
import ./samples { as_callouts }
import ./timeline { Minute, Span }

// Its clocks stay five hours behind UTC.
fn atikokan() -> Zone { tzdata.load("America/Atikokan") else panic("that's a zone") }

fn expected_time(minute: Minute) -> Text {
  "{Moment.from_seconds((minute - 5 * 60) * 60)}".first_bytes(16).replace("T", " ")
}

fn expected_span(span: Span) -> Text {
  from = expected_time(span.from)
  "{from} to {expected_time(span.to).trim_prefix(from.first_bytes(11))}"
}

fn in_parts(count: Int, per_whole: Int, mark: Str) -> Text {
  "{count / per_whole}{mark}{count % per_whole / 10}{count % per_whole % 10}"
}

fn expected_kind(kind: calls.Kind) -> Text {
  if kind is :phone { "phone advice" } else { "callout" }
}

fn expected_clinic(staffing: clinic.Staffing) -> List<Text> {
  session = staffing.session
  var opening = "can't open"
  if staffing.opens_at is some(minute) { opening = "opens late, at {expected_time(minute)}" }
  if staffing.opens_at == session.hours.from { opening = "opens on time" }

  var lines: List<Text> = ["Clinic {expected_span(session.hours)}: {opening}"]
  if staffing.shortages.is_empty() { lines.push("  fully staffed") }
  for shortage in staffing.shortages {
    state = if shortage.present < session.opens_with { "closed" } else { "short" }
    needed = if session.needs == 1 { "1 nurse" } else { "{session.needs} nurses" }
    lines.push("  {state} {expected_span(shortage.span)}, with {shortage.present} of {needed}")
  }

  lines
}

fn expected_nurse(nurse: NurseOutcome) -> List<Text> {
  var lines: List<Text> = [nurse.name]
  for group in nurse.groups {
    if group.minimum_minutes == 0 {
      lines.push("  No minimum")
    } else {
      minimum = Span { from: group.start, to: group.start + group.minimum_minutes }
      lines.push("  Minimum for {expected_kind(group.kind)} {expected_span(minimum)}")
    }

    for call in group.calls {
      lines.push("    {expected_kind(call.kind)} {expected_span(call.span)}")
    }
  }

  for morning in nurse.mornings {
    verdict = match morning.verdict {
      :rested => "rested"
      :short_turnaround => "not delayed, but the roster leaves too little rest"
      :protected_until(minute) => "protected until {expected_time(minute)}"
    }

    longest = in_parts(morning.longest_rest, 60, "h")
    lines.push("  Shift {expected_time(morning.shift_starts)}, longest rest {longest}: {verdict}")
  }

  lines
    + nurse.pay.higher.time.spans.map(
      span => "  Worked before rest was complete {expected_span(span)}"
    )
    + nurse.pay.lost_to_rest.time.spans.map(span => "  Lost to rest {expected_span(span)}")
    + expected_pay(nurse.pay)
}

fn expected_pay(owed: pay.Pay) -> List<Text> {
  var rows = List<List<Text>>()
  for (label, line) in [
    ("Callout pay", owed.callout),
    ("Phone pay", owed.phone),
    ("Higher rate", owed.higher),
    ("Rest pay", owed.lost_to_rest),
  ] {
    if line.time.spans.is_empty() { continue }
    rate = "x {in_parts(line.rate.units, 100, ".")}"
    rows.push([label, in_parts(line.minutes, 60, "h"), rate, in_parts(line.amount.units, 100, ".")])
  }

  rows.push(["Total", "", "", in_parts(owed.total.units, 100, ".")])
  widths = List.filled_by(4, column => rows.map(row => row[column].size).max() else 0)
  rows.map(row => {
    left = "{row[0].pad_end(widths[0])}  {row[1].pad_start(widths[1])}"
    "  {left}  {row[2].pad_end(widths[2])}  {row[3].pad_start(widths[3])}"
  })
}

// From 1 to 2^bits, and as likely to have few digits as many.
fn draw_size(edit rng: random.Rng, bits: Size) -> Int { 1 + rng.below(1 << rng.below(bits + 1)) }

// Spans in order, from December 2026. They and the gaps between them are up to `scale` minutes
// long.
fn draw_spans(edit rng: random.Rng, count: Int, scale: Int) -> List<Span> {
  var spans = List<Span>(), to = 29_970_000
  for _ in 0..count {
    from = to + rng.below(scale)
    to = from + 1 + rng.below(scale)
    spans.push(Span { from, to })
  }

  spans
}

fn draw_terms(edit rng: random.Rng, scale: Int) -> CallTerms {
  CallTerms {
    minimum_minutes: rng.below(4) * rng.below(scale),
    rate: pay.Multiple.units(draw_size(edit rng, 12)),
  }
}

// A shift takes anything from minutes to years, so that hours and amounts come in every size.
fn draw_roster(seed: u32) -> Roster {
  var rng = random.new(seed)
  scale = 8 << rng.below(18)
  needed = 1 + rng.below(scale)
  callout = draw_terms(edit rng, scale)
  phone = draw_terms(edit rng, scale / 4)
  agreement = Agreement {
    callout,
    phone,
    rest: rest.Rules {
      minutes: needed,
      window_minutes: needed + rng.below(scale),
      break_minutes: rng.below(needed) / 4,
      phone_is_work: rng.below(2) == 0,
    },
    higher_rate: pay.Multiple.units(99 + max(callout.rate.units, phone.rate.units)),
  }

  nurses = List.filled_by(draw_size(edit rng, 6), number => Nurse {
    name: "Nurse {"é".repeat(rng.below(40))}{number}",
    hourly_wage: pay.FineMoney.units(draw_size(edit rng, 30)),
    shifts: draw_spans(edit rng, rng.below(30), scale),
    callouts: as_callouts(draw_spans(edit rng, draw_size(edit rng, 6) - 1, scale / 2)),
    phone: draw_spans(edit rng, draw_size(edit rng, 6) - 1, scale / 4),
    ordered_in: draw_spans(edit rng, draw_size(edit rng, 4) - 1, scale),
  })

  var sessions = List<clinic.Session>()
  for hours in draw_spans(edit rng, rng.below(15), scale * draw_size(edit rng, 4)) {
    needs = draw_size(edit rng, 7)
    session = clinic.Session { hours, needs, opens_with: 1 + rng.below(needs) }
    sessions.insert(rng.below(sessions.size + 1), session)
  }

  Roster { agreement, nurses, clinic: sessions }
}

fn expect_whole_report(outcome: Outcome) {
  var expected = List<Text>()
  for staffing in outcome.clinic { expected += expected_clinic(staffing) + [""] }
  for nurse in outcome.nurses { expected += expected_nurse(nurse) + [""] }

  // They're compared a line at a time, so that a failure shows the one that's wrong.
  printed = write(atikokan(), outcome)
  lines = printed.split('\n').list()
  for at, line in expected { expect lines.get(at) == line[..] }
  expect lines.size == expected.size
}

test "the report shows all that was worked out, on long rosters" {
  set_time_limit(120s)
  outcomes = List.filled_by(200, seed => callouts.assess(draw_roster(u32(seed))))
  for outcome in outcomes { expect_whole_report(outcome) }

  // Each list and figure has to get long, or one that's cut short would pass.
  sessions = outcomes.flat_map(outcome => outcome.clinic)
  nurses = outcomes.flat_map(outcome => outcome.nurses)
  expect outcomes.any(outcome => outcome.clinic.size > 10 and outcome.nurses.size > 10)
  expect sessions.any(
    each => each.shortages.size > 100 and each.shortages.any(short => short.present > 10)
  )
  expect nurses.any(nurse => nurse.groups.size > 20 and nurse.mornings.size > 20)
  expect nurses.any(nurse => nurse.groups.any(group => group.calls.size > 10))
  expect nurses.any(nurse => nurse.mornings.any(morning => morning.longest_rest > 60 * 10_000))
  expect nurses.any(nurse => nurse.pay.higher.time.spans.size > 10)
  expect nurses.any(nurse => nurse.pay.lost_to_rest.time.spans.size > 10)
  expect nurses.any(nurse => nurse.pay.total > 1_000_000_000)
}

// This one gives `stet test --for` new rosters to try.
test "the report shows all that was worked out, on any seed" (seed: u32) {
  expect_whole_report(callouts.assess(draw_roster(seed)))
}
