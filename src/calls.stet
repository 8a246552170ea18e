// Groups the calls that fall within one paid minimum.
part calls_promises, proofs/calls

import ./timeline { Minute, Minutes, Span, Timeline }

pub table Kind | label: Str {
  callout      | "callout"
  phone        | "phone advice"
}

// `minimum_minutes` is the length of the minimum that it would start by itself.
pub data Call { kind: Kind, span: Span, minimum_minutes: Minutes }

// Calls that share one minimum. The kind and the start are those of the call that opened it.
pub data Group { kind: Kind, start: Minute, minimum_minutes: Minutes, calls: List<Call> }

// This is none if the first call's minimum is 0, or if that call took the nurse from work, as one
// may that begins just as an order ends.
pub fn Group.minimum(self) -> Span? {
  if @minimum_minutes == 0 { none } else { Span { from: @start, to: @start + @minimum_minutes } }
}

// A call that begins before `until` joins the group with this index.
data Reach { group: Size, until: Minute }

// How far the calls so far reach, for each kind.
data Reaches { callout: Reach? = none, phone: Reach? = none }

// Any call joins a callout's group, but a callout never joins a phone call's. If it did, a nurse
// would lose the larger minimum by giving advice first.
fn Reaches.group_for(self, call: Call) -> Size? {
  if @callout is some(reach) and call.span.from < reach.until { return reach.group }
  if call.kind is :phone and @phone is some(reach) and call.span.from < reach.until {
    return reach.group
  }

  none
}

fn Reaches.extend(edit self, kind: Kind, group: Size, until: Minute) {
  edit reach = if kind is :callout { @callout } else { @phone }
  if reach is some(current) and current.until >= until { return }
  reach = Reach { group, until }
}

// The calls may overlap, and be in any order. `no_minimum` has the minutes in which a call would
// take the nurse from work, whether they're still at it or an order has only just ended.
pub fn group(calls: [Call], no_minimum: Timeline) -> List<Group> {
  claim minimums_are_apart(result)
  claim open_when_due(result, calls)
  claim list_each_once(result, calls)
  claim every each in result { each.belongs_together() }

  // The groups are in order of time.
  claim every later in 0..result.size {
    every earlier in 0..later { result[earlier].start <= result[later].start }
  }

  // A group has no minimum if it begins in a minute of `no_minimum`, and otherwise a whole one.
  claim every each in result {
    if no_minimum.holds(each.start) {
      each.minimum_minutes == 0
    } else {
      each.has_whole_minimum(calls)
    }
  }

  var groups = List<Group>(), reaches = Reaches {}

  // Of calls that begin together, the longest minimum goes first, however they were listed.
  sorted = calls.sorted_by(each => (each.span.from, Int(each.kind), -each.minimum_minutes))
  for at, call in sorted {
    invariant every each in groups {
      reaches.of(each.kind) is some(reach) and each.start + each.minimum_minutes <= reach.until
    }

    invariant every each in groups {
      every next in sorted[at..] { each.start <= next.span.from }
    }

    invariant every wanted: Call {
      groups.sum(each => each.calls.count(other => other == wanted))
        == sorted[..at].count(other => other == wanted)
    }

    invariant if reaches.callout is some(reach) {
      reach.comes_from(groups) and groups[reach.group].kind is :callout
    }

    invariant if reaches.phone is some(reach) { reach.comes_from(groups) }

    // The two reaches stand for all the earlier calls and minimums.
    invariant every kind: Kind { reaches.is_right(kind, groups, sorted[..at]) }
    invariant every done in sorted[..at] {
      is_covered(done.kind, done.span.from, groups, sorted)
        or any each in groups { each.kind == done.kind and each.start == done.span.from }
    }

    prove reaches.is_right(:callout, groups, sorted[..at])
      and reaches.is_right(:phone, groups, sorted[..at])
    prove every next in sorted[at..] {
      call.span.from < next.span.from
        or (call.span.from == next.span.from and (call.kind is :callout or next.kind is :phone))
    }

    // A call that begins just as this one ends is the same stretch of work, so it's in reach too.
    just_after = call.span.to + 1
    if reaches.group_for(call) is some(index) {
      groups[index].calls.push(call)
      reaches.extend(call.kind, index, just_after)
    } else {
      start = call.span.from
      minimum_minutes = if no_minimum.has(start) { 0 } else { call.minimum_minutes }
      reaches.extend(call.kind, groups.size, max(just_after, start + minimum_minutes))
      groups.push(Group { kind: call.kind, start, minimum_minutes, calls: [call] })
    }
  }

  proof shuffling_is_ignored(groups, sorted, calls)
  groups
}
