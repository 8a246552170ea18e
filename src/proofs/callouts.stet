// Why no credible pay is too large: all the paid time is in the calendar, which limits its length.
part of callouts

proof fn minimums_fit_calendar(agreement: Agreement, nurse: Nurse, groups: [calls.Group]) {
  require agreement.has_room_for(nurse), calls.open_when_due(groups, calls_of(agreement, nurse))
  require every group in groups {
    group.minimum_minutes == 0 or group.has_whole_minimum(calls_of(agreement, nurse))
  }

  claim every group in groups {
    calendar.from <= group.start and group.start + group.minimum_minutes <= calendar.to
  }
}

// Each of these minutes is in one of the nurse's spans, or in a minimum.
spec fn is_accounted_for(paid: Timeline, nurse: Nurse, groups: [calls.Group]) -> Bool {
  every minute: Minute {
    if paid.holds(minute) {
      covers(nurse.shifts, minute)
        or covers(time_called_out(nurse), minute)
        or covers(nurse.phone, minute)
        or covers(nurse.ordered_in, minute)
        or is_in_minimum(groups, :callout, minute)
        or is_in_minimum(groups, :phone, minute)
    }
  }
}

spec fn fits_calendar(paid: Timeline) -> Bool {
  paid.spans.sum(span => span.to - span.from) <= calendar.to - calendar.from
}

proof fn paid_time_fits_calendar(
  agreement: Agreement,
  nurse: Nurse,
  groups: [calls.Group],
  time: pay.PaidTime,
) {
  require agreement.has_room_for(nurse), calls.open_when_due(groups, calls_of(agreement, nurse))
  require every group in groups {
    group.minimum_minutes == 0 or group.has_whole_minimum(calls_of(agreement, nurse))
  }

  require is_accounted_for(time.callout, nurse, groups), is_accounted_for(time.phone, nurse, groups)
  require is_accounted_for(time.higher, nurse, groups)
  require is_accounted_for(time.lost_to_rest, nurse, groups)
  claim fits_calendar(time.callout) and fits_calendar(time.phone)
  claim fits_calendar(time.higher) and fits_calendar(time.lost_to_rest)

  minimums_fit_calendar(agreement, nurse, groups)
  timeline.fits_in(time.callout, calendar)
  timeline.fits_in(time.phone, calendar)
  timeline.fits_in(time.higher, calendar)
  timeline.fits_in(time.lost_to_rest, calendar)
}
