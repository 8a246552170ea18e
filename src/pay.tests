import ./samples { between }
import ./timeline { Span }

const usual = Rates { callout: 1.5, phone: 1, higher: 2 }

fn only(from: Int, to: Int) -> Timeline { Timeline.of([between(from, to)]) }

fn quiet_day() -> Facts {
  empty = Timeline.of([])
  Facts {
    shifts: only(830, 1700),
    in_person: empty,
    on_phone: empty,
    callout_minimums: empty,
    phone_minimums: empty,
    required_rest: empty,
    unrested: empty,
  }
}

test "a minute in two minimums is paid once, at the better rate" {
  facts = Facts { ..quiet_day(), phone_minimums: only(100, 130), callout_minimums: only(115, 515) }
  expect paid_time(usual, facts).phone == only(100, 115)
  expect paid_time(usual, facts).callout == only(115, 515)
  expect paid_time(Rates { ..usual, phone: 1.75 }, facts).callout == only(130, 515)
}

test "a callout during a shift is only paid from the end of the shift" {
  expect paid_time(usual, Facts { ..quiet_day(), in_person: only(1630, 1730) }).callout
    == only(1700, 1730)
}

test "working through required rest never pays less than resting" {
  resting = Facts {
    ..quiet_day(),
    callout_minimums: only(500, 900),
    required_rest: only(600, 1400),
  }

  working = Facts { ..resting, in_person: only(830, 900), unrested: only(830, 900) }
  expect price(60, usual, paid_time(usual, resting))?.total == 690
  expect price(60, usual, paid_time(usual, working))?.total == 720
}

test "half a cent goes to the nurse" {
  expect line(only(0, 1), 60.30, 1)?.amount == 1.01
  expect line(only(0, 1), 60.2999, 1)?.amount == 1.00
}

test "an amount that doesn't fit is refused" {
  expect line(Timeline.of([Span { from: 0, to: 1 << 40 }]), 900_000_000_000, 2) is none
}
