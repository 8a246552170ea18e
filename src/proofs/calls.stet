// What the loop in `group` keeps true, and lemmas on how two groupings compare.
part of calls

spec fn Reach.comes_from(self, groups: [Group]) -> Bool {
  groups.get(@group) is some(joined)
    and (@until == joined.start + joined.minimum_minutes
      or any call in joined.calls { @until == call.span.to + 1 })
}

spec fn Reaches.of(self, kind: Kind) -> Reach? {
  if kind is :callout { @callout } else { @phone }
}

// The reach is the furthest of this kind's minimums and of the calls that are `done`.
spec fn Reaches.is_right(self, kind: Kind, groups: [Group], done: [Call]) -> Bool {
  reach = @of(kind) else return every call in done { call.kind != kind }
  (every call in done {
    if call.kind == kind { call.span.to < reach.until }
  })
    and ((any call in done { call.kind == kind and call.span.to + 1 == reach.until })
      or any each in groups {
        each.kind == kind and each.start + each.minimum_minutes == reach.until
      })
}

pub proof fn shuffling_is_ignored(groups: [Group], sorted: [Call], calls: [Call]) {
  require every call in calls { sorted.has(call) }, every call in sorted { calls.has(call) }
  require open_when_due(groups, sorted)
  claim open_when_due(groups, calls)

  // A call is covered by the same calls in either list.
  prove every call in calls {
    if is_covered(call.kind, call.span.from, groups, sorted) {
      is_covered(call.kind, call.span.from, groups, calls)
    }
  }
}

// Each group in `one` that starts by `time` has its kind, start and minimum in `other` too.
pub spec fn are_matched(one: [Group], other: [Group], time: Int) -> Bool {
  every each in one {
    each.start > time or any twin in other {
      twin.kind == each.kind
        and twin.start == each.start
        and twin.minimum_minutes == each.minimum_minutes
    }
  }
}

// Whether a call opens a group depends only on what came before it, so two groupings of the same
// calls can't begin to differ.
pub proof fn open_alike(one: [Group], other: [Group], calls: [Call], time: Int) {
  require open_when_due(one, calls), open_when_due(other, calls)
  require every a in one {
    every b in other {
      if a.kind == b.kind and a.start == b.start { a.minimum_minutes == b.minimum_minutes }
    }
  }

  claim are_matched(one, other, time) and are_matched(other, one, time)
  decreases time - Int.min_value() + 1

  if time >= Int.min_value() { open_alike(one, other, calls, time - 1) }
}
