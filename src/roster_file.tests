import ./samples { Sketch, spans_of }

const example: [u8] = embed "../examples/night.json"

fn mistake_after(before: Str, after: Str) -> Text {
  _ = read(example.replace(before, after)) catch e { return e.message }
  "no mistake"
}

test "the example is read" {
  found = read(example).roster
  expect found.nurses.map(nurse => (nurse.hourly_wage, nurse.callouts.size)) == [(60, 2), (55.5, 1)]
  expect found.nurses[0].phone[0].minutes() == 10
  expect found.nurses[1].ordered_in[0].minutes() == 210
  expect found.clinic[0].hours.minutes() == 210
}

test "a mistake is refused, with its place" {
  expect mistake_after("Iqaluit", "Igloolik") == `time_zone: no zone is named "America/Igloolik"`
  expect mistake_after("08 00:15", "07 00:15") == "nurses[0].callouts[0]: must end after it begins"
  expect mistake_after("2027-01-08 13:00", "1pm")
    == `nurses[1].ordered_in[0].to: "1pm" isn't a time like 2027-01-08 08:30`
  expect mistake_after(`"callouts"`, `"callout"`)
    == "nurses[0].callout: line 18: callout isn't allowed here. Did you mean callouts?"
  expect mistake_after("660", "479") == "agreement.rest: window_minutes can't be less than minutes"
  expect mistake_after("55.5", "0") == "nurses[1].hourly_wage: must be more than 0"
  expect mistake_after("240", "-1") == "agreement.callout.minimum_minutes: must be at least 0"
  expect mistake_after(`"opens_with": 1`, `"opens_with": 3`)
    == "clinic[0]: opens_with can't be more than needs"
}

test "a number is refused, and not rounded, if it's out of range or has too many places" {
  expect mistake_after("55.5", "55.50001")
    == "nurses[1].hourly_wage: must have at most 4 digits after the point"
  expect mistake_after("1.5", "1.505")
    == "agreement.callout.rate: must have at most 2 digits after the point"
  expect mistake_after("1.5", "0") == "agreement.callout.rate: must be more than 0"
  expect mistake_after("480", "0") == "agreement.rest: minutes must be at least 1"
  expect mistake_after("660", `660, "break_minutes": 480`)
    == "agreement.rest: break_minutes must be less than minutes"
}

test "a span with no length, or a second list of callouts, is refused" {
  expect mistake_after("07 22:20", "07 22:10") == "nurses[0].phone[0]: must end after it begins"
  expect mistake_after(`"phone": [`, `"callouts": [`) == "nurses[0].callouts: appears twice"
}

test "an offset that isn't the station's is refused" {
  expect mistake_after("08 04:00", "08 04:00-04:00")
    == `nurses[1].callouts[0].to: "2027-01-08 04:00-04:00" has an offset that isn't the station's at that time`
}

test "the advice for a time that happens twice gives the station's own offsets" {
  edited = example.replace("Iqaluit", "Cambridge_Bay")
  expect read(edited.replace("2027-01-08 04:00", "2025-11-02 01:15")) fails Mistake {
    message: `nurses[1].callouts[0].to: "2025-11-02 01:15" happens twice, because the clocks go back. Write 01:15-06:00 for the first, or 01:15-07:00 for the second`,
  }
}

// 2027-01-08 00:00 in Iqaluit, which is 05:00 UTC.
const midnight = 20_826 * 24 * 60 + 5 * 60

fn written(sketches: [Sketch]) -> List<Times> {
  spans_of(sketches).map(span => Times { from: time_text(span.from), to: time_text(span.to) })
}

fn time_text(minute: Int) -> Text {
  "2027-01-08 {(minute / 60).zero_pad(2)}:{(minute % 60).zero_pad(2)}"
}

fn meant(sketches: [Sketch]) -> List<Span> {
  spans_of(sketches).map(span => Span { from: midnight + span.from, to: midnight + span.to })
}

fn written_callout(sketch: Sketch, minimum_minutes: Minutes?) -> Callout {
  times = written([sketch])[0]
  Callout { from: times.from, to: times.to, minimum_minutes }
}

fn meant_callout(sketch: Sketch, minimum_minutes: Minutes?) -> roster.Callout {
  roster.Callout { span: meant([sketch])[0], minimum_minutes }
}

// The proofs start from the Roster, so they wouldn't notice a call that was lost on the way to it.
test "every span reaches the library, in its own list and at its own time" (
  hourly_wage: pay.Wage,
  shifts: List<Sketch>,
  callouts: List<(Sketch, Minutes?)>,
  phone: List<Sketch>,
  ordered_in: List<Sketch>,
) {
  nurse = Nurse {
    name: "Ann",
    hourly_wage,
    shifts: written(shifts),
    callouts: callouts.map(((sketch, minimum)) => written_callout(sketch, minimum)),
    phone: written(phone),
    ordered_in: written(ordered_in),
  }

  document = Document { ..json.decode<Document>(example), nurses: [nurse] }
  expect read(json.encode(document)).roster.nurses == [
    roster.Nurse {
      name: "Ann",
      hourly_wage,
      shifts: meant(shifts),
      callouts: callouts.map(((sketch, minimum)) => meant_callout(sketch, minimum)),
      phone: meant(phone),
      ordered_in: meant(ordered_in),
    },
  ]
}
