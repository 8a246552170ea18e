// Finds the hours in which the clinic is short of nurses, and when it can open.
part proofs/clinic

import ./timeline { Minute, Span, Timeline, covers }

pub type Headcount = Int where it >= 1

// Opening hours. With fewer nurses than it `needs`, the clinic is short, and with fewer than it
// `opens_with`, it's closed.
pub data Session { hours: Span, needs: Headcount, opens_with: Headcount }
  where opens_with <= needs, "opens_with can't be more than needs"

pub spec fn Session.overlaps(self, other: Session) -> Bool {
  @hours.from < other.hours.to and other.hours.from < @hours.to
}

pub spec fn have_no_overlap(sessions: [Session]) -> Bool {
  every j in 0..sessions.size {
    every i in 0..j { not sessions[i].overlaps(sessions[j]) }
  }
}

// The places of two sessions that share a minute, the lower first. They may be in any order.
pub fn find_overlap(sessions: [Session]) -> (Int, Int)? {
  claim (result is none) == have_no_overlap(sessions)
  claim if result is some((i, j)) {
    0 <= i < j < sessions.size and sessions[i].overlaps(sessions[j])
  }

  places =
    List.filled_by(sessions.size, place => place).sorted_by(place => sessions[place].hours.from)
  for at in 1..places.size {
    earlier = places[at - 1]
    later = places[at]
    if sessions[later].hours.from < sessions[earlier].hours.to {
      return (min(earlier, later), max(earlier, later))
    }
  }

  none
}

pub data Shortage { span: Span, present: Int, is_closed: Bool }

// `opens_at` is none if the clinic is closed for the whole session.
pub data Staffing { session: Session, opens_at: Minute?, shortages: List<Shortage> }

pub spec fn head_count(presence: [Timeline], minute: Int) -> Int {
  presence.count(nurse => nurse.holds(minute))
}

// The shortages are all the session's short minutes and no others, in order, with true head counts.
pub spec fn Staffing.lists_shortages(self, presence: [Timeline]) -> Bool {
  hours = @session.hours
  (every minute in hours.from..hours.to {
    if head_count(presence, minute) < @session.needs {
      any each in @shortages { each.span.from <= minute < each.span.to }
    }
  })
    and (every each in @shortages {
      hours.from <= each.span.from
        and each.span.to <= hours.to
        and each.present < @session.needs
        and each.is_closed == (each.present < @session.opens_with)
        and every minute in each.span.from..each.span.to {
          head_count(presence, minute) == each.present
        }
    })
    and every j in 0..@shortages.size {
      every i in 0..j { @shortages[i].span.to <= @shortages[j].span.from }
    }
}

// The clinic opens at the session's first minute with enough nurses, if there is one.
pub spec fn Staffing.opens_when_it_can(self, presence: [Timeline]) -> Bool {
  hours = @session.hours
  (if @opens_at is some(minute) {
    hours.from <= minute < hours.to and head_count(presence, minute) >= @session.opens_with
  })
    and every minute in hours.from..(@opens_at else hours.to) {
      head_count(presence, minute) < @session.opens_with
    }
}

// `presence` has each nurse's time in the clinic.
pub fn staffing(session: Session, presence: [Timeline]) -> Staffing {
  claim result.session == session
  claim result.lists_shortages(presence)
  claim result.opens_when_it_can(presence)

  levels = levels(session.hours, presence)
  opening = levels.first_where(level => level.present >= session.opens_with)
  shortages = levels.filter(level => level.present < session.needs).map(level => Shortage {
    span: level.span,
    present: level.present,
    is_closed: level.present < session.opens_with,
  })

  Staffing { session, opens_at: opening?.span.from, shortages }
}

// The minutes of these hours in which more than `count` nurses are in the clinic.
pub fn time_with_more_than(count: Int, hours: Span, presence: [Timeline]) -> Timeline {
  claim every minute: Minute {
    result.holds(minute) == (hours.has(minute) and head_count(presence, minute) > count)
  }

  Timeline.of(
    levels(hours, presence).filter(level => level.present > count).map(level => level.span)
  )
}

data Level { span: Span, present: Int }

// Splits the hours wherever the number of nurses changes.
fn levels(hours: Span, presence: [Timeline]) -> List<Level> {
  claim are_levels(result, hours.from, hours.to, presence)

  var present = 0, changes = Map<Minute, Int>()
  for counted, nurse in presence {
    invariant present == head_count(presence[..counted], hours.from)
    invariant every minute in hours.from + 1..hours.to {
      (changes.get(minute) else 0) == change_at(presence[..counted], minute)
    }

    runs = nurse.overlapping(hours)
    for at, run in runs {
      invariant present
        == head_count(presence[..counted], hours.from) + Int(covers(runs[..at], hours.from))
      invariant every minute, _ in changes { hours.from < minute < hours.to }
      invariant every minute in hours.from + 1..hours.to {
        (changes.get(minute) else 0)
          == change_at(presence[..counted], minute)
            + Int(covers(runs[..at], minute))
            - Int(covers(runs[..at], minute - 1))
      }

      if run.from <= hours.from { present += 1 } else { changes.get_or_insert(run.from, 0) += 1 }
      if run.to < hours.to { changes.get_or_insert(run.to, 0) -= 1 }
    }
  }

  var found = List<Level>(), from = hours.from
  sorted = changes.entry_list().sorted_by(entry => entry.key)
  prove every change in sorted {
    hours.from < change.key < hours.to and change.value == change_at(presence, change.key)
  }

  prove every minute in hours.from + 1..hours.to {
    change_at(presence, minute) == 0 or any change in sorted { change.key == minute }
  }

  for at, change in sorted {
    invariant are_levels(found, hours.from, from, presence)
    invariant hours.from <= from < hours.to and present == head_count(presence, from)
    invariant every done in sorted[..at] { done.key <= from or done.value == 0 }
    invariant every later in sorted[at..] { from < later.key }

    if change.value == 0 { continue }  // One nurse took over from another.
    proof stays_level(presence, from, change.key)
    found.push(Level { span: Span { from, to: change.key }, present })
    from = change.key
    present += change.value
  }

  proof stays_level(presence, from, hours.to)
  found.push(Level { span: Span { from, to: hours.to }, present })
  found
}
