// What the proof that shuffling callouts changes no pay needs. `a` is the outcome for the nurse
// `one`, and `b` is for `other`.
part of callouts

spec fn have_same_calls(one: [Call], other: [Call]) -> Bool {
  (every call in one { other.has(call) }) and every call in other { one.has(call) }
}

spec fn work_alike(one: Nurse, other: Nurse) -> Bool {
  other == Nurse { ..one, callouts: other.callouts } and every minute: Minute {
    covers(time_called_out(one), minute) == covers(time_called_out(other), minute)
  }
}

spec fn have_same_minimums(a: [calls.Group], b: [calls.Group]) -> Bool {
  every kind: calls.Kind {
    every minute: Minute {
      is_in_minimum(a, kind, minute) == is_in_minimum(b, kind, minute)
    }
  }
}

proof fn same_calls(agreement: Agreement, one: Nurse, other: Nurse) {
  require other == Nurse { ..one, callouts: other.callouts }
  require is_permutation(other.callouts, one.callouts)
  claim work_alike(one, other)
  claim have_same_calls(calls_of(agreement, one), calls_of(agreement, other))
}

proof fn same_recovery(agreement: Agreement, one: Nurse, other: Nurse) {
  require can_assess(agreement, one), can_assess(agreement, other), work_alike(one, other)
  claim if assess_nurse(agreement, one) returns a and assess_nurse(agreement, other) returns b {
    a.recovery == b.recovery
  }

  timeline.are_equal(Timeline.of(one.callout_spans()), Timeline.of(other.callout_spans()))
}

proof fn same_minimums(
  agreement: Agreement,
  one: Nurse,
  other: Nurse,
  a: NurseOutcome,
  b: NurseOutcome,
) {
  require work_alike(one, other), a.recovery == b.recovery
  require have_same_calls(calls_of(agreement, one), calls_of(agreement, other))
  require a.groups_calls(agreement, one), b.groups_calls(agreement, other)
  claim have_same_minimums(a.groups, b.groups)

  calls.shuffling_is_ignored(b.groups, calls_of(agreement, other), calls_of(agreement, one))
  calls.open_alike(a.groups, b.groups, calls_of(agreement, one), Int.max_value())
}

proof fn same_pay(
  agreement: Agreement,
  one: Nurse,
  other: Nurse,
  a: NurseOutcome,
  b: NurseOutcome,
) {
  require work_alike(one, other), a.recovery == b.recovery, have_same_minimums(a.groups, b.groups)
  require a.pay.adds_up(), b.pay.adds_up()
  require a.pays_higher_rate(agreement, one), b.pays_higher_rate(agreement, other)
  require a.pays_for_rest(one), b.pays_for_rest(other)
  require a.pays_for_calls(agreement, one), b.pays_for_calls(agreement, other)
  claim a.pay == b.pay

  timeline.are_equal(a.pay.higher.time, b.pay.higher.time)
  timeline.are_equal(a.pay.lost_to_rest.time, b.pay.lost_to_rest.time)
  timeline.are_equal(a.pay.phone.time, b.pay.phone.time)
  timeline.are_equal(a.pay.callout.time, b.pay.callout.time)
}
