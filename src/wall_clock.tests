import tzdata

fn iqaluit() -> Zone { tzdata.load("America/Iqaluit") else panic("that's a zone") }

test "a night is an hour shorter when the clocks go forward" {
  expect read(iqaluit(), "2026-03-08 08:30") - read(iqaluit(), "2026-03-08T00:30") == 7 * 60
  expect read(iqaluit(), "2026-03-08 02:30") fails BadTime.skipped
}

test "a time that happens twice needs its offset, and is shown with it" {
  expect read(iqaluit(), "2026-11-01 01:30") fails BadTime.repeated("01:30-04:00", "01:30-05:00")

  from = read(iqaluit(), "2026-11-01 01:30-04:00")
  expect show_span(iqaluit(), Span { from, to: from + 60 })
    == "2026-11-01 01:30-04:00 to 01:30-05:00"
}

test "a time has to name one whole minute" {
  expect read(
    iqaluit(),
    each("", "08:30", "2027-01-08", "2027-02-30 08:30"),
  ) fails BadTime.unreadable
  expect read(iqaluit(), "2027-01-08 08:30:01") fails BadTime.has_seconds
  expect read(iqaluit(), "2027-01-08 08:30:00") == read(iqaluit(), "2027-01-08 13:30Z")
}

test "in every way of writing a time, the seconds have to be zero" {
  (minute, separator) = each(
    ("2027-01-08 02:00", ":"),
    ("2027-12-31T23:59", ":"),
    ("2027-03-14t01:59", ":"),
    ("2060-060 06:06", ":"),
    ("2027-W01-5 02:00", ":"),
    ("20270108T0216", ""),
  )

  // A time is only read if it has a colon.
  offset = if separator.is_empty() {
    "-05:00"
  } else {
    each("", "Z", "-05", " -0500", "-05:00[GMT-05:00]")
  }

  whole = read(iqaluit(), "{minute}{offset}")
  zeros: List<Text> = ["", ".0", ".000", ",000000000"]
  slivers: List<Text> = [".5", ".001", ",0001", ".000000001"]
  for second in 0..=60 {
    for fraction in zeros + slivers {
      text = "{minute}{separator}{second.zero_pad(2)}{fraction}{offset}"
      if second == 0 and zeros.has(fraction) {
        expect read(iqaluit(), text) == whole
      } else {
        expect read(iqaluit(), text) fails BadTime.has_seconds
      }
    }
  }
}

test "a time that's shown reads back" (minute: u32) {
  within_a_century = Int(minute) % 52_000_000
  expect read(iqaluit(), show(iqaluit(), within_a_century)) == within_a_century
}

// These lie on both sides of UTC. One has no clock changes, and one is off by half an hour.
const time_zones: List<Text> = [
  "America/Nome",
  "America/Cambridge_Bay",
  "America/Iqaluit",
  "America/St_Johns",
  "America/Nuuk",
  "Atlantic/Faroe",
  "Arctic/Longyearbyen",
  "Asia/Anadyr",
]

test "with or without an offset, a time is only ever read as what the station's clock shows" {
  time_zone = tzdata.load(each(time_zones)) else panic("that's a zone")
  day = each("2025-01-08", "2025-03-09", "2025-03-30", "2025-07-01", "2025-10-26", "2025-11-02")
  wall = "{day} {each("01:30", "02:30", "23:30")}"

  // Offsets are whole half hours, so these are all the minutes at which the clock shows that.
  var shown_at = List<Minute>(), read_as = List<Minute>()
  for offset in -14 * 60..=14 * 60 by 30 {
    minute = read(time_zone, "{wall}Z") - offset
    if time_zone.format("%F %R", Moment.from_seconds(minute * 60)) == wall { shown_at.push(minute) }

    sign = if offset < 0 { "-" } else { "+" }
    text = "{wall}{sign}{(offset.abs() / 60).zero_pad(2)}:{(offset.abs() % 60).zero_pad(2)}"
    read_as.push(read(time_zone, text) catch _ { continue })
  }

  expect read_as == shown_at
  if shown_at is [only] {
    expect read(time_zone, wall) == only
  } else {
    expect read(time_zone, wall) fails _
  }
}
