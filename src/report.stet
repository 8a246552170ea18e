// Writes an outcome as text for the nurse in charge.
import printf
import unicode
import zone { Zone }
import ./callouts { NurseOutcome, Outcome }
import ./calls
import ./clinic
import ./cover
import ./pay
import ./rest
import ./timeline { Minutes }
import ./wall_clock { show, show_span }

pub fn write(time_zone: Zone, outcome: Outcome) -> Text {
  sessions = outcome.clinic.map(staffing => clinic_section(time_zone, staffing))
  nurses = outcome.nurses.map(nurse => nurse_section(time_zone, nurse))
  (sessions + nurses).join("\n")
}

// The plan, and then the usual report for the roster with its orders added.
pub fn write_plan(time_zone: Zone, plan: cover.Plan) -> Text {
  var text = "Cover from {show(time_zone, plan.from)}\n"
  for order in plan.orders {
    name = printf.replace_control_chars(plan.outcome.nurses[order.nurse].name)
    times = show_span(time_zone, order.span)
    text.add("  order in {name} {times}, longest rest {hours(order.longest_rest)}\n")
  }

  if plan.orders.is_empty() { text.add("  no orders\n") }
  text.add("  closed {hours(plan.closed.before)} before, {hours(plan.closed.after)} after\n")
  text.add("  short {hours(plan.short.before)} before, {hours(plan.short.after)} after\n")
  text.add("  extra cost {plan.extra_cost.text()}\n\n")
  text + write(time_zone, plan.outcome)
}

fn clinic_section(time_zone: Zone, staffing: clinic.Staffing) -> Text {
  session = staffing.session
  opening = match staffing.opens_at {
    none => "can't open"
    some(minute) if minute == session.hours.from => "opens on time"
    some(minute) => "opens late, at {show(time_zone, minute)}"
  }

  var text = "Clinic {show_span(time_zone, session.hours)}: {opening}\n"
  for shortage in staffing.shortages {
    state = if shortage.is_closed { "closed" } else { "short" }
    headcount = "{shortage.present} of {session.needs.with_noun("nurse", "nurses")}"
    text.add("  {state} {show_span(time_zone, shortage.span)}, with {headcount}\n")
  }

  if staffing.shortages.is_empty() { text.add("  fully staffed\n") }
  text
}

fn nurse_section(time_zone: Zone, nurse: NurseOutcome) -> Text {
  var text = "{printf.replace_control_chars(nurse.name)}\n"
  for group in nurse.groups { text.add(group_lines(time_zone, group)) }
  for morning in nurse.mornings { text.add(morning_line(time_zone, morning)) }
  for span in nurse.pay.higher.time.spans {
    text.add("  Worked before rest was complete {show_span(time_zone, span)}\n")
  }

  for span in nurse.pay.lost_to_rest.time.spans {
    text.add("  Lost to rest {show_span(time_zone, span)}\n")
  }

  for line in pay_table(nurse.pay).lines() { text.add("  {line}\n") }
  text
}

fn group_lines(time_zone: Zone, group: calls.Group) -> Text {
  var text = match group.minimum() {
    some(minimum) => "  Minimum for {group.kind.label} {show_span(time_zone, minimum)}\n"
    none => "  No minimum\n"
  }

  for call in group.calls {
    text.add("    {call.kind.label} {show_span(time_zone, call.span)}\n")
  }

  text
}

fn morning_line(time_zone: Zone, morning: rest.Morning) -> Text {
  verdict = match morning.verdict {
    :rested => "rested"
    :short_turnaround => "not delayed, but the roster leaves too little rest"
    :protected_until(minute) => "protected until {show(time_zone, minute)}"
  }

  "  Shift {show(time_zone, morning.shift_starts)}, longest rest {hours(morning.longest_rest)}: {verdict}\n"
}

fn pay_table(owed: pay.Pay) -> Text {
  var rows = List<List<Text>>()
  add_row(edit rows, "Callout pay", owed.callout)
  add_row(edit rows, "Phone pay", owed.phone)
  add_row(edit rows, "Higher rate", owed.higher)
  add_row(edit rows, "Rest pay", owed.lost_to_rest)
  rows.push(["Total", "", "", owed.total.text()])
  unicode.format_table(rows, [:left, :right, :left, :right])
}

fn add_row(edit rows: List<List<Text>>, label: Str, line: pay.Line) {
  if line.minutes > 0 {
    rows.push([label, hours(line.minutes), "x {line.rate}", line.amount.text()])
  }
}

fn hours(minutes: Minutes) -> Text { "{minutes / 60}h{(minutes % 60).zero_pad(2)}" }
