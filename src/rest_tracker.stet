// Follows one nurse's rest forward in time. `recover` needs all the work at once, but a plan only
// learns of its orders as it goes. Later work never changes whether a nurse is protected now, so
// the two agree about every minute on shift. The rest that follows a tired order changes none of
// those, so it isn't followed here.
part of rest

// It's told of the nurse's work and shifts in order of time, and a run may come in any pieces.
pub type Tracker {
  rules: Rules,
  nights: List<Span>,
  rests: Rests,
  // Unless there's more work, the nurse is excused from any shift until this time.
  pub readonly back_at: Minute,
}

// Nothing may happen before `start`, not even a rest window.
pub fn Tracker.new(rules: Rules, shifts: Timeline, start: Minute) -> Tracker {
  Tracker {
    rules,
    nights: rest_windows(rules, shifts),
    rests: Rests { last_worked_until: start },
    back_at: start,
  }
}

// Work that breaks rest, whether or not it's in a shift.
pub fn Tracker.add_work(edit self, span: Span) {
  if span.from < @back_at or @is_too_late_to_recover(span) { @back_at = span.to + @rules.minutes }
  @rests.interrupt(span)
}

// Shift hours with no other work in them. Those that are lost to rest count as rest.
pub fn Tracker.add_shift(edit self, span: Span) {
  if span.starting_at(@back_at) is some(worked) { @rests.interrupt(worked) }
}

// The longest unbroken rest in the agreement's window before `now`.
pub fn Tracker.longest_rest(self, now: Minute) -> Minutes {
  @rests.longest(now - @rules.window_minutes, now)
}

// No whole rest fits after work in a night's last hours, so only the rest before it matters.
fn Tracker.is_too_late_to_recover(self, work: Span) -> Bool {
  first = @nights.partition_point(night => night.to <= work.from)
  end = @nights.partition_point(night => max(night.from, night.to - @rules.minutes) < work.to)
  @nights[first..end].any(night => @rests.longest(night.from, work.from) < @rules.minutes)
}

// A rest is forgotten once a later one is as long, since any window that has the first has all of
// the second. So those in `ended` get shorter, and a long window takes no longer to search.
type Rests { ended: List<Span> = [], last_worked_until: Minute }

fn Rests.interrupt(edit self, work: Span) {
  require @last_worked_until <= work.from

  if @last_worked_until < work.from {
    latest = Span { from: @last_worked_until, to: work.from }
    @ended.truncate(@ended.partition_point(earlier => earlier.minutes() > latest.minutes()))
    @ended.push(latest)
  }

  @last_worked_until = work.to
}

fn Rests.longest(self, from: Minute, now: Minute) -> Minutes {
  require @last_worked_until <= now

  var longest = max(now - max(from, @last_worked_until), 0)

  // The window may cut the first of its rests short, and then the second could be longer.
  first = @ended.partition_point(ended => ended.to <= from)
  for ended in @ended[first..].first_items(2) {
    longest = max(longest, ended.to - max(from, ended.from))
  }

  longest
}
