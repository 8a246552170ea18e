// What the nurse in charge supplies, and the checks that it has to pass.
import json { Json }
import unicode
import ./clinic
import ./pay
import ./rest
import ./timeline { Minutes, Span }

pub data CallTerms is Json { minimum_minutes: Minutes, rate: pay.Rate }

pub data Agreement is Json {
  callout: CallTerms,
  phone: CallTerms,
  rest: rest.Rules,
  higher_rate: pay.Rate,
}

pub fn Agreement.rates(self) -> pay.Rates {
  pay.Rates { callout: @callout.rate, phone: @phone.rate, higher: @higher_rate }
}

// If it starts a minimum, that's `minimum_minutes` long, or the agreement's if it gives none.
pub data Callout { span: Span, minimum_minutes: Minutes? = none }

// The spans may overlap, and be in any order.
pub data Nurse {
  name: Text,
  hourly_wage: pay.Wage,
  shifts: List<Span> = [],
  callouts: List<Callout> = [],
  phone: List<Span> = [],
  // Time in the clinic on instruction, rested or not. Each span ends at the nurse's release.
  ordered_in: List<Span> = [],
  // Time off shift in which a plan may order the nurse in. By itself it earns nothing.
  available: List<Span> = [],
}

pub fn Nurse.callout_spans(self) -> List<Span> { @callouts.map(callout => callout.span) }

// Names with the same key are one nurse's. It ignores case, how an accent or an apostrophe was
// typed, whitespace at either end, and what kind or how much of it is between two words.
pub fn name_key(name: Str) -> Text {
  unicode.words(unicode.name_key(name)).join(" ").replace("‘", "'").replace("’", "'")
}

pub data Roster { agreement: Agreement, nurses: List<Nurse>, clinic: List<clinic.Session> = [] }

pub type Problem =
  | higher_rate_is_lower
  | repeated_name(Text)
  | outside_calendar(Text)
  | clinic_outside_calendar
  | pay_too_large(Text)
  | cost_too_large
  | needs_break_minutes(name: Text, gap: Span)
  // Two places in the roster's `clinic`.
  | clinic_overlaps(Int, Int)

pub Problem is Shown {
  fn text(self) -> Text { @explain(in_utc) }
}

fn in_utc(span: Span) -> Text {
  "{Moment.from_seconds(span.from * 60)} to {Moment.from_seconds(span.to * 60)}"
}

// A roster has no time zone, so a caller who knows the station's can say how to show a span.
pub fn Problem.explain(self, show_span: fn(Span) -> Text) -> Text {
  match self {
    :higher_rate_is_lower => "higher_rate can't be less than 1, the callout rate or the phone rate"
    :repeated_name(name) => "two nurses are named {name}"
    :outside_calendar(name) =>
      "{name}'s times, with their rest and minimums, go outside the years 1 to 9998"
    :clinic_outside_calendar => "the clinic's hours go outside the years 1 to 9998"
    :pay_too_large(name) => "{name}'s pay is too large to work out"
    :cost_too_large => "the plan's extra cost is too large to work out"
    :needs_break_minutes(name, gap) => "{name}'s gap between shifts, {show_span(gap)}, could be a break or a short night. Set agreement.rest.break_minutes to the longest break in a working day, or to 0 if there's none"
    :clinic_overlaps(first, second) => "clinic[{first}] and clinic[{second}] overlap. Write the hours that they share as a span of their own, with all the nurses that it needs"
  }
}

// The years 1 to 9998, which can be written as dates in every time zone.
pub const calendar = Span { from: -1_035_593_280, to: 4_222_846_080 }

pub spec fn Agreement.has_no_rate_above_higher(self) -> Bool {
  @higher_rate >= 1 and @higher_rate >= @callout.rate and @higher_rate >= @phone.rate
}

// The nurse's times are far enough inside the calendar to leave room for any window or minimum.
pub spec fn Agreement.has_room_for(self, nurse: Nurse) -> Bool {
  called_out = nurse.callouts.map(callout => callout.span)
  (every span in nurse.shifts + called_out + nurse.phone + nurse.ordered_in + nurse.available {
    room = min(span.from - calendar.from, calendar.to - span.to)
    @rest.window_minutes <= room
      and @callout.minimum_minutes <= room
      and @phone.minimum_minutes <= room
  })
    and every callout in nurse.callouts {
      callout.span.from + (callout.minimum_minutes else 0) <= calendar.to
    }
}

pub spec fn Roster.is_valid(self) -> Bool {
  @agreement.has_no_rate_above_higher()
    and (every session in @clinic {
      calendar.from <= session.hours.from and session.hours.to <= calendar.to
    })
    and (every j, nurse in @nurses {
      @agreement.has_room_for(nurse)
        and every i in 0..j { name_key(@nurses[i].name) != name_key(nurse.name) }
    })
    and (every nurse in @nurses { rest.tells_breaks_from_nights(@agreement.rest, nurse.shifts) })
    and clinic.have_no_overlap(@clinic)
}

pub fn Roster.check(self) {
  claim succeeds == @is_valid()

  // A lower rate would cut the pay of a nurse who works without rest.
  others = [pay.ordinary_rate, @agreement.callout.rate, @agreement.phone.rate]
  if others.any(rate => rate > @agreement.higher_rate) { fail Problem.higher_rate_is_lower }

  if @clinic.any(session => session.hours.from < calendar.from or session.hours.to > calendar.to) {
    fail Problem.clinic_outside_calendar
  }

  var names = Set<Text>()
  for at, nurse in @nurses {
    invariant every name: Text {
      names.has(name) == any i in 0..at { name_key(@nurses[i].name) == name }
    }

    invariant every j in 0..at {
      @agreement.has_room_for(@nurses[j])
        and every i in 0..j { name_key(@nurses[i].name) != name_key(@nurses[j].name) }
    }

    // A nurse who was listed twice would get two minimums, and count as two in the clinic.
    if not names.add(name_key(nurse.name)) { fail Problem.repeated_name(nurse.name) }

    spans = nurse.shifts + nurse.callout_spans() + nurse.phone + nurse.ordered_in + nurse.available
    if not spans.all(span => @agreement.fits_calendar(span))
        or nurse.callouts.any(callout => callout.outlasts_calendar()) {
      fail Problem.outside_calendar(nurse.name)
    }
  }

  // Either guess could be wrong: a call at lunch would send a nurse home, or one at night wouldn't.
  if @agreement.rest.break_minutes is none {
    for nurse in @nurses {
      if rest.short_gap(@agreement.rest, nurse.shifts) is some(gap) {
        fail Problem.needs_break_minutes(nurse.name, gap)
      }
    }
  }

  // Each session is staffed by all who are present, so one nurse would count in both.
  if clinic.find_overlap(@clinic) is some((first, second)) {
    fail Problem.clinic_overlaps(first, second)
  }
}

// Whether every time that the rules can work out from this span is in the calendar.
fn Agreement.fits_calendar(self, span: Span) -> Bool {
  reach = max(@rest.window_minutes, max(@callout.minimum_minutes, @phone.minimum_minutes))
  reach < calendar.minutes()
    and calendar.from + reach <= span.from
    and span.to <= calendar.to - reach
}

fn Callout.outlasts_calendar(self) -> Bool {
  @minimum_minutes is some(minutes) and @span.from > calendar.to - minutes
}
