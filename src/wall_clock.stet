// Converts between the library's minutes and what the station's clock shows.
import zone { Zone }
import ./timeline { Minute, Span }

pub table BadTime | reason: Str {
  unreadable      | "isn't a time like 2027-01-08 08:30"
  has_seconds     | "isn't a whole minute"
  skipped         | "never happens, because the clocks go forward"
  repeated        | "happens twice, because the clocks go back. Add its offset, as in 01:30-04:00"
}

// Either guess at a time in a clock change could move an hour's pay or rest, so it's refused.
pub fn read(station: Zone, text: Str) -> Minute {
  // The parser would take a date alone for midnight.
  if not text.has(':') { fail BadTime.unreadable }
  parsed = zone.parse_iso8601(text) else fail BadTime.unreadable
  moment = match parsed.moment_in(station) {
    :unique(moment) => moment
    :ambiguous(_, _) => fail BadTime.repeated
    :skipped(_, _) => fail BadTime.skipped
  }

  if moment.round_down(1m) != moment { fail BadTime.has_seconds }
  moment.seconds() / 60
}

pub fn show(station: Zone, minute: Minute) -> Text {
  "{date(station, minute)} {time_of_day(station, minute)}"
}

// The end's date is left out if it's the same as the start's.
pub fn show_span(station: Zone, span: Span) -> Text {
  is_one_day = date(station, span.from) == date(station, span.to)
  end = if is_one_day { time_of_day(station, span.to) } else { show(station, span.to) }
  "{show(station, span.from)} to {end}"
}

fn date(station: Zone, minute: Minute) -> Text {
  station.format("%F", Moment.from_seconds(minute * 60))
}

fn time_of_day(station: Zone, minute: Minute) -> Text {
  moment = Moment.from_seconds(minute * 60)
  is_repeated = station.to_moment(station.to_local(moment)) is :ambiguous(_, _)
  station.format(if is_repeated { "%H:%M%:z" } else { "%H:%M" }, moment)
}
