// Converts between the library's minutes and what the station's clock shows.
import zone { Zone }
import ./timeline { Minute, Span }

const with_offset = "%H:%M%:z"
const after_date = ascii_set("Tt ")
const in_time_of_day = ascii_set("0123456789:.,")

pub type BadTime =
  | unreadable
  | has_seconds
  | skipped
  // How to write the earlier time, and the later one.
  | repeated(Text, Text)
  | wrong_offset

pub BadTime is Shown {
  fn text(self) -> Text {
    match self {
      :unreadable => "isn't a time like 2027-01-08 08:30"
      :has_seconds => "isn't a whole minute"
      :skipped => "never happens, because the clocks go forward"
      :repeated(first, second) => "happens twice, because the clocks go back. Write {first} for the first, or {second} for the second"
      :wrong_offset => "has an offset that isn't the station's at that time"
    }
  }
}

// Either guess at a time in a clock change could move an hour's pay or rest, so it's refused.
pub fn read(time_zone: Zone, text: Str) -> Minute {
  // The parser would take a date alone for midnight.
  if not text.has(':') { fail BadTime.unreadable }
  parsed = zone.parse_iso8601(text) else fail BadTime.unreadable
  if has_seconds(text) { fail BadTime.has_seconds }
  moment = match parsed.moment_in(time_zone) {
    :unique(moment) => moment
    :ambiguous(first, second) => fail BadTime.repeated(
      time_zone.format(with_offset, first),
      time_zone.format(with_offset, second),
    )
    :skipped(_, _) => fail BadTime.skipped
  }

  // Another season's or station's offset would move the time. Only Z plainly means another clock.
  is_utc = text.upper_ascii().ends_with("Z")
  if parsed.offset is some(offset)
      and offset != time_zone.offset_at(moment).seconds
      and not is_utc {
    fail BadTime.wrong_offset
  }

  // Long ago, some zones weren't a whole number of minutes from UTC.
  if moment.round_down(1m) != moment { fail BadTime.has_seconds }
  moment.seconds() / 60
}

// Whether a time that parses has anything but zeros after the four digits of its hour and minute.
// This has to go by the text, since the parser takes second 60 for the next minute.
fn has_seconds(text: Str) -> Bool {
  clock = text.split_in(after_date).get(1) else return false
  digits = clock.bytes[..clock.skip(0, in_time_of_day)].filter(byte => byte.is_digit())
  digits.size > 4 and digits[4..].any(digit => digit != '0')
}

pub fn show(time_zone: Zone, minute: Minute) -> Text {
  "{date(time_zone, minute)} {time_of_day(time_zone, minute)}"
}

// The end's date is left out if it's the same as the start's.
pub fn show_span(time_zone: Zone, span: Span) -> Text {
  is_one_day = date(time_zone, span.from) == date(time_zone, span.to)
  end = if is_one_day { time_of_day(time_zone, span.to) } else { show(time_zone, span.to) }
  "{show(time_zone, span.from)} to {end}"
}

fn date(time_zone: Zone, minute: Minute) -> Text {
  time_zone.format("%F", Moment.from_seconds(minute * 60))
}

fn time_of_day(time_zone: Zone, minute: Minute) -> Text {
  moment = Moment.from_seconds(minute * 60)
  is_repeated = time_zone.to_moment(time_zone.to_local(moment)) is :ambiguous(_, _)
  time_zone.format(if is_repeated { with_offset } else { "%H:%M" }, moment)
}
