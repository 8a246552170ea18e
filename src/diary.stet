// One nurse's time as a plan goes through it: what the roster says, and the plan's orders so far.
import ./rest
import ./roster { Nurse, calendar }
import ./timeline { Minute, Minutes, Span, Timeline }

// What the roster says of a nurse, up to the next time that any of it changes.
data Duties {
  is_scheduled: Bool = false,
  is_available: Bool = false,
  is_on_callout: Bool = false,
  is_ordered_in: Bool = false,
  is_working_by_phone: Bool = false,
  until: Minute,
}

pub type Diary {
  shifts: Timeline,
  available: Timeline,
  on_callout: Timeline,
  ordered_in: Timeline,
  working_by_phone: Timeline,
  // The fields below take in everything before this minute.
  now: Minute,
  duties: Duties,
  tracker: rest.Tracker,
  pub readonly last_order_ended: Minute? = none,
}

// The nurse has to be from a roster that has passed its checks.
pub fn Diary.new(rules: rest.Rules, nurse: Nurse) -> Diary {
  shifts = Timeline.of(nurse.shifts)
  var diary = Diary {
    shifts,
    available: Timeline.of(nurse.available),
    on_callout: Timeline.of(nurse.callout_spans()),
    ordered_in: Timeline.of(nurse.ordered_in),
    working_by_phone: Timeline.of(if rules.phone_is_work { nurse.phone } else { [] }),
    now: calendar.from,
    duties: Duties { until: calendar.from },
    tracker: rest.Tracker.new(rules, shifts, calendar.from),
  }

  diary.duties = diary.read_duties()
  diary
}

// Whether the nurse staffs the clinic now, with no new order.
pub fn Diary.is_counted(self) -> Bool {
  is_expected = @duties.is_scheduled and @now >= @tracker.back_at
  (is_expected or @duties.is_ordered_in) and not @duties.is_on_callout
}

pub fn Diary.can_be_ordered_in(self) -> Bool {
  (@duties.is_scheduled or @duties.is_available) and not @duties.is_on_callout and not @is_counted()
}

pub fn Diary.longest_rest(self) -> Minutes { @tracker.longest_rest(@now) }

// `is_counted` and `can_be_ordered_in` stay as they are until this time.
pub fn Diary.next_change(self, has_new_order: Bool) -> Minute {
  // A nurse who is working gets no nearer to the end of their rest.
  is_resting = @now < @tracker.back_at and not @is_working(has_new_order)
  if @duties.is_scheduled and is_resting {
    min(@duties.until, @tracker.back_at)
  } else {
    @duties.until
  }
}

// With `has_new_order`, the plan orders the nurse in for all the time until then.
pub fn Diary.move_to(edit self, later: Minute, has_new_order: Bool = false) {
  require later <= calendar.to

  while @now < later {
    span = Span { from: @now, to: min(later, @duties.until) }
    if @is_working(has_new_order) {
      @tracker.add_work(span)
    } else if @duties.is_scheduled {
      @tracker.add_shift(span)
    }

    if has_new_order or @duties.is_ordered_in { @last_order_ended = span.to }
    @now = span.to
    if @now == @duties.until { @duties = @read_duties() }
  }
}

fn Diary.is_working(self, has_new_order: Bool) -> Bool {
  has_new_order or @duties.is_ordered_in or @duties.is_on_callout or @duties.is_working_by_phone
}

fn Diary.read_duties(self) -> Duties {
  changes = [
    @shifts.next_change(@now),
    @available.next_change(@now),
    @on_callout.next_change(@now),
    @ordered_in.next_change(@now),
    @working_by_phone.next_change(@now),
  ]

  Duties {
    is_scheduled: @shifts.has(@now),
    is_available: @available.has(@now),
    is_on_callout: @on_callout.has(@now),
    is_ordered_in: @ordered_in.has(@now),
    is_working_by_phone: @working_by_phone.has(@now),
    until: changes.filter_map(change => change).min() else calendar.to,
  }
}
