// What the claims of `group` mean. Nothing here calls the code that it judges.
part of calls

// No callout starts a minimum inside another callout's, and no phone call starts one inside any.
pub spec fn minimums_are_apart(groups: [Group]) -> Bool {
  every later in 0..groups.size {
    every earlier in 0..later {
      if groups[earlier].kind is :callout or groups[later].kind is :phone {
        groups[earlier].start + groups[earlier].minimum_minutes <= groups[later].start
      }
    }
  }
}

// Whether a call of this kind that begins at `start` comes under an earlier call or minimum, of the
// kind `cover`. A callout counts as earlier than phone advice that begins in the same minute.
spec fn comes_under(kind: Kind, start: Int, cover: Kind, from: Int, until: Int) -> Bool {
  start < until and if cover == kind { from < start } else { cover is :callout and from <= start }
}

// It begins in a minimum that covers it, or during or straight after a call that does.
spec fn is_covered(kind: Kind, start: Int, groups: [Group], calls: [Call]) -> Bool {
  (any each in groups {
    comes_under(kind, start, each.kind, each.start, each.start + each.minimum_minutes)
  })
    or any call in calls {
      comes_under(kind, start, call.kind, call.span.from, call.span.to + 1)
    }
}

// Every call that isn't covered opens a group, and nothing else does.
pub spec fn open_when_due(groups: [Group], calls: [Call]) -> Bool {
  (every call in calls {
    is_covered(call.kind, call.span.from, groups, calls)
      or any each in groups { each.kind == call.kind and each.start == call.span.from }
  })
    and every each in groups {
      not is_covered(each.kind, each.start, groups, calls)
        and any call in calls { each.kind == call.kind and each.start == call.span.from }
    }
}

// No call is dropped or counted twice.
pub spec fn list_each_once(groups: [Group], calls: [Call]) -> Bool {
  every call: Call {
    groups.sum(each => each.calls.count(other => other == call))
      == calls.count(other => other == call)
  }
}

// The first call is the one that opened the group. Each of the others begins in its minimum, or
// during or straight after a call that's listed before it. A phone call's group has no callouts.
pub spec fn Group.belongs_together(self) -> Bool {
  @calls.first() is some(first)
    and first.kind == @kind
    and first.span.from == @start
    and every i in 1..@calls.size {
      call = @calls[i]
      (@kind is :callout or call.kind is :phone)
        and @start <= call.span.from
        and (call.span.from < @start + @minimum_minutes
          or any j in 0..i { call.span.from <= @calls[j].span.to })
    }
}

// The group's minimum is the longest among the calls of its kind that begin as it does.
pub spec fn Group.has_whole_minimum(self, calls: [Call]) -> Bool {
  (any call in calls {
    call.kind == @kind and call.span.from == @start and call.minimum_minutes == @minimum_minutes
  })
    and every call in calls {
      if call.kind == @kind and call.span.from == @start {
        call.minimum_minutes <= @minimum_minutes
      }
    }
}
