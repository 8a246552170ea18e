// Helpers that the tests share.
import ./rest
import ./roster { Agreement, CallTerms, Callout, Nurse }
import ./timeline { Minute, Minutes, Span }

// A time on the 24-hour clock, so 130 is 01:30. Hours go on past 24, and -100 is 23:00 the day
// before.
pub fn at(clock: Int) -> Minute { clock / 100 * 60 + clock % 100 }

pub fn between(from: Int, to: Int) -> Span { Span { from: at(from), to: at(to) } }

pub fn called_out(from: Int, to: Int, minimum_minutes: Minutes? = none) -> Callout {
  Callout { span: between(from, to), minimum_minutes }
}

pub fn as_callouts(spans: [Span]) -> List<Callout> { spans.map(span => Callout { span }) }

pub type Start = Int where 0 <= it < 80
pub type Length = Int where 1 <= it <= 12

// A span in a world that's small enough for generated ones to overlap and touch.
pub data Sketch { start: Start, length: Length }

pub fn spans_of(sketches: [Sketch]) -> List<Span> {
  sketches.map(sketch => Span { from: sketch.start, to: sketch.start + sketch.length })
}

pub fn is_in(spans: [Span], minute: Minute) -> Bool {
  spans.any(span => span.from <= minute and minute < span.to)
}

pub const usual_agreement = Agreement {
  callout: CallTerms { minimum_minutes: 240, rate: 1.5 },
  phone: CallTerms { minimum_minutes: 30, rate: 1 },
  rest: rest.Rules { minutes: 480, window_minutes: 660 },
  higher_rate: 2,
}

// On shift all day, and protected until 11:00.
pub fn tired(name: Str) -> Nurse {
  Nurse { name, hourly_wage: 60, shifts: [between(830, 1700)], callouts: [called_out(200, 300)] }
}

pub fn off_duty(name: Str) -> Nurse {
  Nurse { name, hourly_wage: 60, available: [between(0, 2400)] }
}
