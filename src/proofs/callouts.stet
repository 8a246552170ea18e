// What the proof of `assess_nurse` needs.
part of callouts

proof fn minimums_fit_calendar(agreement: Agreement, nurse: Nurse, groups: [calls.Group]) {
  require agreement.has_room_for(nurse), calls.open_when_due(groups, calls_of(agreement, nurse))
  require every group in groups {
    group.minimum_minutes == 0 or group.has_whole_minimum(calls_of(agreement, nurse))
  }

  claim every group in groups {
    calendar.from <= group.start and group.start + group.minimum_minutes <= calendar.to
  }
}
