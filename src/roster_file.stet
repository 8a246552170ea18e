// Reads a roster from JSON, in which the times are as the station's clock shows them.
import json { Json }
import tzdata
import zone { Zone }
import ./clinic { Headcount }
import ./pay
import ./roster { Agreement, Roster }
import ./timeline { Minutes, Span }
import ./wall_clock

data Document is Json {
  time_zone: Text,
  agreement: Agreement,
  clinic: List<Session> = [],
  nurses: List<Nurse>,
}

data Times is Json { from: Text, to: Text }

data Callout is Json { from: Text, to: Text, minimum_minutes: Minutes? = none }

data Session is Json { from: Text, to: Text, needs: Headcount, opens_with: Headcount }
  where opens_with <= needs, "opens_with can't be more than needs"

data Nurse is Json {
  name: Text,
  hourly_wage: pay.Wage,
  shifts: List<Times>,
  callouts: List<Callout> = [],
  phone: List<Times> = [],
  ordered_in: List<Times> = [],
  available: List<Times> = [],
}

pub data Station { zone: Zone, roster: Roster }

// The message says where the mistake is, as in nurses[0].shifts[1].to.
pub data Mistake { message: Text }

pub fn read(source: [u8]) -> Station {
  // A misspelled field is refused, since skipping it would leave calls unpaid.
  document = json.decode_strict<Document>(source) catch e {
    fail Mistake { message: if e.path.is_empty() { "{e.reason}" } else { "{e.path}: {e.reason}" } }
  }

  time_zone = tzdata.load(document.time_zone)
    else fail Mistake { message: "time_zone: no zone is named {json.quote(document.time_zone)}" }

  var sessions = List<clinic.Session>()
  for index, session in document.clinic {
    hours = read_span(time_zone, "clinic[{index}]", session.from, session.to)
    sessions.push(clinic.Session { hours, needs: session.needs, opens_with: session.opens_with })
  }

  var nurses = List<roster.Nurse>()
  for index, nurse in document.nurses {
    nurses.push(roster.Nurse {
      name: nurse.name,
      hourly_wage: nurse.hourly_wage,
      shifts: read_spans(time_zone, "nurses[{index}].shifts", nurse.shifts),
      callouts: read_callouts(time_zone, "nurses[{index}].callouts", nurse.callouts),
      phone: read_spans(time_zone, "nurses[{index}].phone", nurse.phone),
      ordered_in: read_spans(time_zone, "nurses[{index}].ordered_in", nurse.ordered_in),
      available: read_spans(time_zone, "nurses[{index}].available", nurse.available),
    })
  }

  Station {
    zone: time_zone,
    roster: Roster { agreement: document.agreement, nurses, clinic: sessions },
  }
}

fn read_spans(time_zone: Zone, place: Str, entries: [Times]) -> List<Span> {
  var spans = List<Span>()
  for index, times in entries {
    spans.push(read_span(time_zone, "{place}[{index}]", times.from, times.to))
  }

  spans
}

fn read_callouts(time_zone: Zone, place: Str, entries: [Callout]) -> List<roster.Callout> {
  var callouts = List<roster.Callout>()
  for index, entry in entries {
    span = read_span(time_zone, "{place}[{index}]", entry.from, entry.to)
    callouts.push(roster.Callout { span, minimum_minutes: entry.minimum_minutes })
  }

  callouts
}

fn read_span(time_zone: Zone, place: Str, from_text: Str, to_text: Str) -> Span {
  from = read_time(time_zone, "{place}.from", from_text)
  to = read_time(time_zone, "{place}.to", to_text)
  if to <= from {
    fail Mistake { message: "{place}: must end after it begins" }
  }

  Span { from, to }
}

fn read_time(time_zone: Zone, place: Str, text: Str) -> timeline.Minute {
  wall_clock.read(time_zone, text) catch e {
    fail Mistake { message: "{place}: {json.quote(text)} {e.text()}" }
  }
}
