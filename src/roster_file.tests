const example: [u8] = embed "../examples/night.json"

fn mistake_after(before: Str, after: Str) -> Text {
  _ = read(example.replace(before, after)) catch e { return e.message }
  "no mistake"
}

test "the example is read" {
  found = read(example).roster
  expect found.nurses.map(nurse => (nurse.hourly_wage, nurse.callouts.size)) == [(60, 2), (55.5, 1)]
  expect found.nurses[0].phone[0].minutes() == 10
  expect found.nurses[1].ordered_in[0].minutes() == 210
  expect found.clinic[0].hours.minutes() == 210
}

test "a mistake is refused, with its place" {
  expect mistake_after("Iqaluit", "Igloolik") == `time_zone: no zone is named "America/Igloolik"`
  expect mistake_after("08 00:15", "07 00:15") == "nurses[0].callouts[0]: must end after it begins"
  expect mistake_after("2027-01-08 13:00", "1pm")
    == `nurses[1].ordered_in[0].to: "1pm" isn't a time like 2027-01-08 08:30`
  expect mistake_after(`"callouts"`, `"callout"`)
    == "nurses[0].callout: line 18: callout isn't allowed here. Did you mean callouts?"
  expect mistake_after("660", "479") == "agreement.rest: window_minutes can't be less than minutes"
  expect mistake_after("55.5", "0") == "nurses[1].hourly_wage: must be more than 0"
  expect mistake_after("240", "-1") == "agreement.callout.minimum_minutes: must be at least 0"
  expect mistake_after(`"opens_with": 1`, `"opens_with": 3`)
    == "clinic[0]: opens_with can't be more than needs"
}
