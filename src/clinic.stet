// Finds the hours in which the clinic is short of nurses, and when it can open.
import ./timeline { Minute, Span, Timeline }

pub type Headcount = Int where it >= 1

// Opening hours. With fewer nurses than it `needs`, the clinic is short, and with fewer than it
// `opens_with`, it's closed.
pub data Session { hours: Span, needs: Headcount, opens_with: Headcount }
  where opens_with <= needs, "opens_with can't be more than needs"

pub data Shortage { span: Span, present: Int, is_closed: Bool }

// `opens_at` is none if the clinic is closed for the whole session.
pub data Staffing { session: Session, opens_at: Minute?, shortages: List<Shortage> }

// `presence` has each nurse's time in the clinic.
pub fn staffing(session: Session, presence: [Timeline]) -> Staffing {
  levels = levels(session.hours, presence)
  opening = levels.first_where(level => level.present >= session.opens_with)
  shortages = levels.filter(level => level.present < session.needs).map(level => Shortage {
    span: level.span,
    present: level.present,
    is_closed: level.present < session.opens_with,
  })

  Staffing { session, opens_at: opening?.span.from, shortages }
}

data Level { span: Span, present: Int }

// Splits the hours wherever the number of nurses changes.
fn levels(hours: Span, presence: [Timeline]) -> List<Level> {
  var present = 0, changes = Map<Minute, Int>()
  for nurse in presence {
    for run in nurse.overlapping(hours) {
      if run.from <= hours.from { present += 1 } else { changes.get_or_insert(run.from, 0) += 1 }
      if run.to < hours.to { changes.get_or_insert(run.to, 0) -= 1 }
    }
  }

  var found = List<Level>(), from = hours.from
  for change in changes.entry_list().sorted_by(entry => entry.key) {
    if change.value == 0 { continue }  // One nurse took over from another.
    found.push(Level { span: Span { from, to: change.key }, present })
    from = change.key
    present += change.value
  }

  found.push(Level { span: Span { from, to: hours.to }, present })
  found
}
