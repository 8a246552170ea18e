// Groups the calls that fall within one paid minimum.
import ./timeline { Minute, Minutes, Span, Timeline }

pub table Kind | label: Str {
  callout      | "callout"
  phone        | "phone advice"
}

// `minimum_minutes` is the length of the minimum that it would start by itself.
pub data Call { kind: Kind, span: Span, minimum_minutes: Minutes }

// Calls that share one minimum. The kind and the start are those of the call that opened it.
pub data Group { kind: Kind, start: Minute, minimum_minutes: Minutes, calls: List<Call> }

// This is none if the nurse was already at work, or if the first call's minimum is 0.
pub fn Group.minimum(self) -> Span? {
  if @minimum_minutes == 0 { none } else { Span { from: @start, to: @start + @minimum_minutes } }
}

// A call that begins before `until` joins the group with this index.
data Reach { group: Size, until: Minute }

spec fn Reach.comes_from(self, groups: [Group]) -> Bool {
  groups.get(@group) is some(joined)
    and (@until == joined.start + joined.minimum_minutes
      or any call in joined.calls { @until == call.span.to + 1 })
}

// How far the calls so far reach, for each kind.
data Reaches { callout: Reach? = none, phone: Reach? = none }

spec fn Reaches.of(self, kind: Kind) -> Reach? {
  if kind is :callout { @callout } else { @phone }
}

// The reach is the furthest of this kind's minimums and of the calls that are `done`.
spec fn Reaches.is_right(self, kind: Kind, groups: [Group], done: [Call]) -> Bool {
  reach = @of(kind) else return every call in done { call.kind != kind }
  (every call in done {
    if call.kind == kind { call.span.to < reach.until }
  })
    and ((any call in done { call.kind == kind and call.span.to + 1 == reach.until })
      or any each in groups {
        each.kind == kind and each.start + each.minimum_minutes == reach.until
      })
}

// Any call joins a callout's group, but a callout never joins a phone call's. If it did, a nurse
// would lose the larger minimum by giving advice first.
fn Reaches.group_for(self, call: Call) -> Size? {
  if @callout is some(reach) and call.span.from < reach.until { return reach.group }
  if call.kind is :phone and @phone is some(reach) and call.span.from < reach.until {
    return reach.group
  }

  none
}

fn Reaches.extend(edit self, kind: Kind, group: Size, until: Minute) {
  edit reach = if kind is :callout { @callout } else { @phone }
  if reach is some(current) and current.until >= until { return }
  reach = Reach { group, until }
}

// No callout starts a minimum inside another callout's, and no phone call starts one inside any.
pub spec fn minimums_are_apart(groups: [Group]) -> Bool {
  every later in 0..groups.size {
    every earlier in 0..later {
      if groups[earlier].kind is :callout or groups[later].kind is :phone {
        groups[earlier].start + groups[earlier].minimum_minutes <= groups[later].start
      }
    }
  }
}

// Whether a call of this kind that begins at `start` comes under an earlier call or minimum, of the
// kind `cover`. A callout counts as earlier than phone advice that begins in the same minute.
spec fn comes_under(kind: Kind, start: Int, cover: Kind, from: Int, until: Int) -> Bool {
  start < until and if cover == kind { from < start } else { cover is :callout and from <= start }
}

// It begins in a minimum that covers it, or during or straight after a call that does.
spec fn is_covered(kind: Kind, start: Int, groups: [Group], calls: [Call]) -> Bool {
  (any each in groups {
    comes_under(kind, start, each.kind, each.start, each.start + each.minimum_minutes)
  })
    or any call in calls {
      comes_under(kind, start, call.kind, call.span.from, call.span.to + 1)
    }
}

// Every call that isn't covered opens a group, and nothing else does.
pub spec fn open_when_due(groups: [Group], calls: [Call]) -> Bool {
  (every call in calls {
    is_covered(call.kind, call.span.from, groups, calls)
      or any each in groups { each.kind == call.kind and each.start == call.span.from }
  })
    and every each in groups {
      not is_covered(each.kind, each.start, groups, calls)
        and any call in calls { each.kind == call.kind and each.start == call.span.from }
    }
}

// No call is dropped or counted twice.
pub spec fn list_each_once(groups: [Group], calls: [Call]) -> Bool {
  every call: Call {
    groups.sum(each => each.calls.count(other => other == call))
      == calls.count(other => other == call)
  }
}

// The first call is the one that opened the group. Each of the others begins in its minimum, or
// during or straight after a call that's listed before it. A phone call's group has no callouts.
pub spec fn Group.belongs_together(self) -> Bool {
  @calls.first() is some(first)
    and first.kind == @kind
    and first.span.from == @start
    and every i in 1..@calls.size {
      call = @calls[i]
      (@kind is :callout or call.kind is :phone)
        and @start <= call.span.from
        and (call.span.from < @start + @minimum_minutes
          or any j in 0..i { call.span.from <= @calls[j].span.to })
    }
}

// The group's minimum is the longest among the calls of its kind that begin as it does.
pub spec fn Group.has_whole_minimum(self, calls: [Call]) -> Bool {
  (any call in calls {
    call.kind == @kind and call.span.from == @start and call.minimum_minutes == @minimum_minutes
  })
    and every call in calls {
      if call.kind == @kind and call.span.from == @start {
        call.minimum_minutes <= @minimum_minutes
      }
    }
}

// The calls may overlap, and be in any order. One that begins in a minute of `no_minimum` starts
// none.
pub fn group(calls: [Call], no_minimum: Timeline) -> List<Group> {
  claim minimums_are_apart(result)
  claim open_when_due(result, calls)
  claim list_each_once(result, calls)
  claim every each in result { each.belongs_together() }

  // The groups are in order of time.
  claim every later in 0..result.size {
    every earlier in 0..later { result[earlier].start <= result[later].start }
  }

  // A group that began away from work has its whole minimum.
  claim every each in result {
    if no_minimum.holds(each.start) {
      each.minimum_minutes == 0
    } else {
      each.has_whole_minimum(calls)
    }
  }

  var groups = List<Group>(), reaches = Reaches {}

  // Of calls that begin together, the longest minimum goes first, however they were listed.
  sorted = calls.sorted_by(each => (each.span.from, Int(each.kind), -each.minimum_minutes))
  for at, call in sorted {
    invariant every each in groups {
      reaches.of(each.kind) is some(reach) and each.start + each.minimum_minutes <= reach.until
    }

    invariant every each in groups {
      every next in sorted[at..] { each.start <= next.span.from }
    }

    invariant every wanted: Call {
      groups.sum(each => each.calls.count(other => other == wanted))
        == sorted[..at].count(other => other == wanted)
    }

    invariant if reaches.callout is some(reach) {
      reach.comes_from(groups) and groups[reach.group].kind is :callout
    }

    invariant if reaches.phone is some(reach) { reach.comes_from(groups) }

    // The two reaches stand for all the earlier calls and minimums.
    invariant every kind: Kind { reaches.is_right(kind, groups, sorted[..at]) }
    invariant every done in sorted[..at] {
      is_covered(done.kind, done.span.from, groups, sorted)
        or any each in groups { each.kind == done.kind and each.start == done.span.from }
    }

    prove reaches.is_right(:callout, groups, sorted[..at])
      and reaches.is_right(:phone, groups, sorted[..at])
    prove every next in sorted[at..] {
      call.span.from < next.span.from
        or (call.span.from == next.span.from and (call.kind is :callout or next.kind is :phone))
    }

    // A call that begins just as this one ends is the same stretch of work, so it's in reach too.
    just_after = call.span.to + 1
    if reaches.group_for(call) is some(index) {
      groups[index].calls.push(call)
      reaches.extend(call.kind, index, just_after)
    } else {
      start = call.span.from
      minimum_minutes = if no_minimum.has(start) { 0 } else { call.minimum_minutes }
      reaches.extend(call.kind, groups.size, max(just_after, start + minimum_minutes))
      groups.push(Group { kind: call.kind, start, minimum_minutes, calls: [call] })
    }
  }

  proof shuffling_is_ignored(groups, sorted, calls)
  groups
}

pub proof fn shuffling_is_ignored(groups: [Group], sorted: [Call], calls: [Call]) {
  require every call in calls { sorted.has(call) }, every call in sorted { calls.has(call) }
  require open_when_due(groups, sorted)
  claim open_when_due(groups, calls)

  // A call is covered by the same calls in either list.
  prove every call in calls {
    if is_covered(call.kind, call.span.from, groups, sorted) {
      is_covered(call.kind, call.span.from, groups, calls)
    }
  }
}

// Each group in `one` that starts by `time` has its kind, start and minimum in `other` too.
pub spec fn are_matched(one: [Group], other: [Group], time: Int) -> Bool {
  every each in one {
    each.start > time or any twin in other {
      twin.kind == each.kind
        and twin.start == each.start
        and twin.minimum_minutes == each.minimum_minutes
    }
  }
}

// Whether a call opens a group depends only on what came before it, so two groupings of the same
// calls can't begin to differ.
pub proof fn open_alike(one: [Group], other: [Group], calls: [Call], time: Int) {
  require open_when_due(one, calls), open_when_due(other, calls)
  require every a in one {
    every b in other {
      if a.kind == b.kind and a.start == b.start { a.minimum_minutes == b.minimum_minutes }
    }
  }

  claim are_matched(one, other, time) and are_matched(other, one, time)
  decreases time - Int.min_value() + 1

  if time >= Int.min_value() { open_alike(one, other, calls, time - 1) }
}
