import tzdata

fn iqaluit() -> Zone { tzdata.load("America/Iqaluit") else panic("that's a zone") }

test "a night is an hour shorter when the clocks go forward" {
  expect read(iqaluit(), "2026-03-08 08:30") - read(iqaluit(), "2026-03-08T00:30") == 7 * 60
  expect read(iqaluit(), "2026-03-08 02:30") fails BadTime.skipped
}

test "a time that happens twice needs its offset, and is shown with it" {
  expect read(iqaluit(), "2026-11-01 01:30") fails BadTime.repeated

  from = read(iqaluit(), "2026-11-01 01:30-04:00")
  expect show_span(iqaluit(), Span { from, to: from + 60 })
    == "2026-11-01 01:30-04:00 to 01:30-05:00"
}

test "a time has to name one whole minute" {
  expect read(
    iqaluit(),
    each("", "08:30", "2027-01-08", "2027-02-30 08:30"),
  ) fails BadTime.unreadable
  expect read(iqaluit(), "2027-01-08 08:30:01") fails BadTime.has_seconds
  expect read(iqaluit(), "2027-01-08 08:30:00") == read(iqaluit(), "2027-01-08 13:30Z")
}

test "a time that's shown reads back" (minute: u32) {
  within_a_century = Int(minute) % 52_000_000
  expect read(iqaluit(), show(iqaluit(), within_a_century)) == within_a_century
}
