// Decides which rate each minute earns, and turns minutes into money.
import ./timeline { Minute, Minutes, Timeline }

pub type Money = Decimal(2)

pub type FineMoney = Decimal(4)
pub type Wage = FineMoney where it > 0

// A multiple of the hourly wage, such as 1.5.
pub type Multiple = Decimal(2)
pub type Rate = Multiple where it > 0

pub const ordinary_rate: Rate = 1

pub data Rates { callout: Rate, phone: Rate, higher: Rate }

// What one nurse did, and what they're owed for.
pub data Facts {
  shifts: Timeline,
  in_person: Timeline,
  on_phone: Timeline,
  callout_minimums: Timeline,
  phone_minimums: Timeline,
  required_rest: Timeline,
  unrested: Timeline,
}

// The minutes that are paid at each rate. Ordinary hours on shift aren't among them.
pub data PaidTime { callout: Timeline, phone: Timeline, higher: Timeline, lost_to_rest: Timeline }

// Whether this kind of work, with these minimums, earns its call rate in this minute.
pub spec fn Facts.earns(self, worked: Timeline, minimums: Timeline, minute: Int) -> Bool {
  is_lost = @required_rest.holds(minute) and not @unrested.holds(minute)
  if @shifts.holds(minute) and not is_lost { return minimums.holds(minute) }
  (minimums.holds(minute) or worked.holds(minute)) and not @unrested.holds(minute)
}

pub spec fn PaidTime.splits_call_time(self, rates: Rates, facts: Facts) -> Bool {
  every minute: Minute {
    earns_callout = facts.earns(facts.in_person, facts.callout_minimums, minute)
    is_phone_best = facts.earns(facts.on_phone, facts.phone_minimums, minute)
      and (not earns_callout or rates.phone > rates.callout)
    @phone.holds(minute) == is_phone_best
      and @callout.holds(minute) == (earns_callout and not is_phone_best)
  }
}

// The higher rate replaces one thing: the wage during a shift, and the call rate outside one. So
// where a minimum runs on into a shift, it's still paid in full.
pub fn paid_time(rates: Rates, facts: Facts) -> PaidTime {
  claim every minute: Minute { result.higher.holds(minute) == facts.unrested.holds(minute) }

  // A scheduled minute in required rest is paid as lost, unless it was worked at the higher rate.
  claim every minute: Minute {
    result.lost_to_rest.holds(minute)
      == (facts.shifts.holds(minute)
        and facts.required_rest.holds(minute)
        and not result.higher.holds(minute))
  }

  // Every minute of a call or a minimum is paid somehow.
  claim every minute: Minute {
    spec is_paid =
      result.callout.holds(minute) or result.phone.holds(minute) or result.higher.holds(minute)
    spec is_worked = facts.in_person.holds(minute) or facts.on_phone.holds(minute)
    spec is_guaranteed = facts.callout_minimums.holds(minute) or facts.phone_minimums.holds(minute)
    spec is_expected = facts.shifts.holds(minute) and not facts.required_rest.holds(minute)
    if is_guaranteed or (is_worked and not is_expected) { is_paid }
  }

  // A call rate is only paid for that kind of work, or in its minimum.
  claim every minute: Minute {
    (if result.callout.holds(minute) {
      facts.in_person.holds(minute) or facts.callout_minimums.holds(minute)
    })
      and if result.phone.holds(minute) {
        facts.on_phone.holds(minute) or facts.phone_minimums.holds(minute)
      }
  }

  // A minute that earns both call rates gets the better.
  claim result.splits_call_time(rates, facts)

  // No minute is paid at both call rates.
  claim every minute: Minute {
    not (result.callout.holds(minute) and result.phone.holds(minute))
  }

  lost_to_rest = facts.shifts.shared_with(facts.required_rest).minus(facts.unrested)
  shifts_worked = facts.shifts.minus(lost_to_rest)
  var callout = call_time(facts, facts.in_person.minus(shifts_worked), facts.callout_minimums)
  var phone = call_time(facts, facts.on_phone.minus(shifts_worked), facts.phone_minimums)
  if rates.phone > rates.callout {
    callout = callout.minus(phone)
  } else {
    phone = phone.minus(callout)
  }

  PaidTime { callout, phone, higher: facts.unrested, lost_to_rest }
}

fn call_time(facts: Facts, extra_work: Timeline, minimums: Timeline) -> Timeline {
  extra_work.plus(minimums).minus(facts.unrested.minus(facts.shifts))
}

// One line of a pay slip.
pub data Line { time: Timeline, minutes: Minutes, rate: Rate, amount: Money }

pub data Pay { callout: Line, phone: Line, higher: Line, lost_to_rest: Line, total: Money }

pub spec fn Pay.adds_up(self) -> Bool {
  @total == @callout.amount + @phone.amount + @higher.amount + @lost_to_rest.amount
}

// Ten thousand years at a hundred times a wage of a million still fit in Money, on all four lines.
pub spec fn is_sure_to_fit(time: Timeline, wage: Wage, rate: Rate) -> Bool {
  time.spans.sum(span => span.to - span.from) <= 5_300_000_000 and wage <= 1_000_000 and rate <= 100
}

// Returns none if an amount is too large for Money.
pub fn price(wage: Wage, rates: Rates, time: PaidTime) -> Pay? {
  // Hours lost to rest are paid at the whole wage, and unrested work at the higher rate.
  claim if result is some(pay) { is_priced(pay.lost_to_rest, time.lost_to_rest, wage, 1) }
  claim if result is some(pay) { is_priced(pay.higher, time.higher, wage, rates.higher) }
  claim if result is some(pay) { is_priced(pay.callout, time.callout, wage, rates.callout) }
  claim if result is some(pay) { is_priced(pay.phone, time.phone, wage, rates.phone) }
  claim if result is some(pay) { pay.adds_up() }
  claim if is_sure_to_fit(time.callout, wage, rates.callout)
      and is_sure_to_fit(time.phone, wage, rates.phone)
      and is_sure_to_fit(time.higher, wage, rates.higher)
      and is_sure_to_fit(time.lost_to_rest, wage, 1) {
    result is not none
  }

  callout = try line(time.callout, wage, rates.callout)
  phone = try line(time.phone, wage, rates.phone)
  higher = try line(time.higher, wage, rates.higher)
  lost_to_rest = try line(time.lost_to_rest, wage, ordinary_rate)
  for_calls = try callout.amount.checked_add(phone.amount)
  for_rest = try higher.amount.checked_add(lost_to_rest.amount)
  Pay { callout, phone, higher, lost_to_rest, total: try for_calls.checked_add(for_rest) }
}

// Rounded as a line of pay is. Returns none if it's too large for Money.
pub fn ordinary_wages(wage: Wage, time: Timeline) -> Money? {
  line(time, wage, ordinary_rate)?.amount
}

// The line's amount is the exact pay for this time, to the nearest cent, with half a cent going to
// the nurse. A cent is 600,000 of these units: 100 for the wage, 100 for the rate and 60 minutes.
pub spec fn is_priced(paid: Line, time: Timeline, wage: Wage, rate: Rate) -> Bool {
  minutes = time.spans.sum(span => span.to - span.from)
  exact = wage.units * (rate.units * minutes)
  paid.time == time
    and paid.minutes == minutes
    and paid.rate == rate
    and -300_000 < paid.amount.units * 600_000 - exact <= 300_000
}

fn line(time: Timeline, wage: Wage, rate: Rate) -> Line? {
  claim if result is some(paid) { is_priced(paid, time, wage, rate) }
  claim if is_sure_to_fit(time, wage, rate) {
    result is some(paid) and 0 <= paid.amount.units < 1 << 60
  }

  minutes = time.minutes()
  weighted_minutes = try rate.units.checked_mul(minutes)
  cents = try wage.units.mul_div(weighted_minutes, 100 * 100 * 60, :half_up)
  Line { time, minutes, rate, amount: Money.units(cents) }
}
