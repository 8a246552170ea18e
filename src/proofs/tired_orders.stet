// Why judging rest before an order changes no shift. It only makes a difference while the nurse is
// tired and off shift. If a shift comes before they've rested, it's owed that same rest anyway.
part of rest

spec fn Recovery.agrees_with(self, other: Recovery, minute: Int) -> Bool {
  @required.holds(minute) == other.required.holds(minute)
    and @unrested.holds(minute) == other.unrested.holds(minute)
}

// Without a whole rest, a nurse is still tired a minute later, whether or not a shift begins then.
proof fn stays_tired(rules: Rules, shifts: [Span], work: [Span], minute: Int) {
  require is_tired_off_shift(rules, shifts, work, minute - 1)
  require not covers_none(work, minute - rules.minutes, minute)
  claim is_tired_off_shift(rules, shifts, work, minute) or starts_tired(rules, shifts, work, minute)
}

// Until a whole rest after tired work, the nurse is still tired, or else has come to a shift for
// which that work was too late.
proof fn tired_work_lingers(
  rules: Rules,
  shifts: [Span],
  work: [Span],
  worked: Int,
  release: Int,
  minute: Int,
) {
  require is_tired_off_shift(rules, shifts, work, worked)
  require worked < release, covers_all(work, worked, release)
  require worked <= minute < release + rules.minutes
  claim is_tired_off_shift(rules, shifts, work, minute)
    or any late in worked..release { is_too_late(rules, shifts, work, late) }
  decreases minute - worked

  if worked < minute {
    tired_work_lingers(rules, shifts, work, worked, release, minute - 1)
  }
}

// Before `time`, the two differ only where the nurse is tired and off shift.
spec fn agree_before(
  rules: Rules,
  load: Workload,
  one: Recovery,
  other: Recovery,
  time: Int,
) -> Bool {
  every minute: Minute {
    minute >= time
      or is_tired_off_shift(rules, load.shifts, load.work, minute)
      or one.agrees_with(other, minute)
  }
}

spec fn differ_only_in_orders(one: Workload, other: Workload) -> Bool {
  one.shifts == other.shifts and one.work == other.work
}

proof fn rest_is_owed_anyway(
  rules: Rules,
  load: Workload,
  one: Recovery,
  other_load: Workload,
  other: Recovery,
  release: Int,
  minute: Minute,
) {
  require differ_only_in_orders(load, other_load), agree_before(rules, load, one, other, minute)
  require not is_tired_off_shift(rules, load.shifts, load.work, minute)
  require release <= minute < release + rules.minutes
  require is_owed_rest(rules, load, one.required.spans, release)
  claim is_owed_rest(rules, other_load, other.required.spans, release)

  prove every worked: Minute {
    if worked < release
        and covers_all(load.work, worked, release)
        and is_tired_off_shift(rules, load.shifts, load.work, worked) {
      is_owed_rest(rules, other_load, other.required.spans, release)
    }
  } by {
    tired_work_lingers(rules, load.shifts, load.work, worked, release, minute)
  }
}

proof fn is_protected_anyway(
  rules: Rules,
  load: Workload,
  one: Recovery,
  other_load: Workload,
  other: Recovery,
  minute: Minute,
) {
  require one.follows(rules, load), other.follows(rules, other_load)
  require differ_only_in_orders(load, other_load), agree_before(rules, load, one, other, minute)
  require not is_tired_off_shift(rules, load.shifts, load.work, minute)
  claim if one.required.holds(minute) { other.required.holds(minute) }
  claim if one.unrested.holds(minute) { other.unrested.holds(minute) }

  prove every release in minute - rules.minutes + 1..=minute {
    if is_owed_rest(rules, load, one.required.spans, release) {
      is_owed_rest(rules, other_load, other.required.spans, release)
    }
  } by {
    rest_is_owed_anyway(rules, load, one, other_load, other, release, minute)
  }

  if covers(load.work, minute - 1)
      and is_tired_off_shift(rules, load.shifts, load.work, minute - 1) {
    stays_tired(rules, load.shifts, load.work, minute)
  }
}

proof fn differ_only_while_tired(
  rules: Rules,
  load: Workload,
  judged: Recovery,
  unjudged: Recovery,
  time: Int,
) {
  spec unjudged_load = load.without_judging_orders()

  require judged.follows(rules, load), unjudged.follows(rules, unjudged_load)
  require time <= Int.max_value() + 1

  claim agree_before(rules, load, judged, unjudged, time)

  decreases time - Int.min_value()

  if time > Int.min_value() {
    differ_only_while_tired(rules, load, judged, unjudged, time - 1)
    if not is_tired_off_shift(rules, load.shifts, load.work, time - 1) {
      is_protected_anyway(rules, load, judged, unjudged_load, unjudged, time - 1)
      is_protected_anyway(rules, unjudged_load, unjudged, load, judged, time - 1)
    }
  }
}

pub proof fn orders_change_no_shift(
  rules: Rules,
  load: Workload,
  judged: Recovery,
  judged_mornings: [Morning],
  unjudged: Recovery,
  unjudged_mornings: [Morning],
) {
  require is_judged_rightly(rules, load, judged, judged_mornings)
  require is_judged_rightly(rules, load.without_judging_orders(), unjudged, unjudged_mornings)
  claim protect_same_shifts(load.shifts, judged, unjudged)
  claim give_same_verdicts(judged_mornings, unjudged_mornings)

  differ_only_while_tired(rules, load, judged, unjudged, Int.max_value() + 1)

  // A nurse isn't tired at a return time, so neither can protect them past the other's.
  prove every back: Minute {
    if judged.completes_rest(rules, load.work, back)
        or unjudged.completes_rest(rules, load.work, back) {
      judged.protects(back) == unjudged.protects(back)
    }
  } by {
    prove not is_tired_off_shift(rules, load.shifts, load.work, back)
  }
}
