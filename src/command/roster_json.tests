// Writes rosters as JSON, for the tests of the command. The station is at Iqaluit.

pub fn roster_text(clinic: [Text], nurses: [Text], terms: Str = usual_terms) -> Text {
  """
    \{ "time_zone": "America/Iqaluit", "agreement": {terms},
      "clinic": {list(clinic)}, "nurses": {list(nurses)} }
    """
}

const usual_terms = agreement()

// By default, this is the examples' agreement, which leaves out the optional fields.
pub fn agreement(
  rest_minutes: Int = 480,
  window_minutes: Int = 660,
  break_minutes: Int? = none,
  phone_is_work: Bool = true,
  phone_rate: Str = "1",
) -> Text {
  var rest = "\"minutes\": {rest_minutes}, \"window_minutes\": {window_minutes}"
  if break_minutes is some(minutes) { rest.add(", \"break_minutes\": {minutes}") }
  if not phone_is_work { rest.add(`, "phone_is_work": false`) }
  """
    \{ "callout": \{ "minimum_minutes": 240, "rate": 1.5 },
      "phone": \{ "minimum_minutes": 30, "rate": {phone_rate} },
      "rest": \{ {rest} }, "higher_rate": 2 }
    """
}

// By default, the nurse is on shift all day, after a quiet night.
pub fn nurse(
  name: Str,
  wage: Str = "60",
  shifts: [Text] = [all_day],
  callouts: [Text] = [],
  phone: [Text] = [],
  ordered_in: [Text] = [],
  available: [Text] = [],
) -> Text {
  var text = "\{ \"name\": \"{name}\", \"hourly_wage\": {wage}, \"shifts\": {list(shifts)}"
  if not callouts.is_empty() { text.add(", \"callouts\": {list(callouts)}") }
  if not phone.is_empty() { text.add(", \"phone\": {list(phone)}") }
  if not ordered_in.is_empty() { text.add(", \"ordered_in\": {list(ordered_in)}") }
  if not available.is_empty() { text.add(", \"available\": {list(available)}") }
  text + " }"
}

// The times are in January 2027, and written as in "08 12:30".
pub fn span(from: Str, to: Str, more_fields: Str = "") -> Text {
  "\{ \"from\": \"2027-01-{from}\", \"to\": \"2027-01-{to}\"{more_fields} }"
}

pub const all_day = span("08 08:30", "08 17:00")

// A span with a minimum of its own, which may be any JSON value.
pub fn own_minimum(from: Str, to: Str, minimum: Str) -> Text {
  span(from, to, ", \"minimum_minutes\": {minimum}")
}

pub fn session(from: Str, to: Str, needs: Int = 1, opens_with: Int = 1) -> Text {
  span(from, to, ", \"needs\": {needs}, \"opens_with\": {opens_with}")
}

fn list(entries: [Text]) -> Text { "[{entries.join(", ")}]" }
