// Decides whom to order in, going through the clinic's hours in order of time.
import ./clinic { Headcount, Session }
import ./diary { Diary }
import ./pay
import ./roster { Roster, name_key }
import ./timeline { Minute, Minutes, Span }

// Enough nurses to open the clinic, or all that it needs.
pub type Aim = open | full

pub fn Aim.headcount(self, session: Session) -> Headcount {
  match self {
    :open => session.opens_with
    :full => session.needs
  }
}

// `spared` has the names of the nurses who are kept out of the plan.
pub data Request { from: Minute, aim: Aim = :open, spared: List<Text> = [] }

pub data UnknownNurse { name: Text }

pub UnknownNurse is Shown {
  fn text(self) -> Text { "no nurse is named {@name}" }
}

// An unbroken run of new minutes. `nurse` is a place in the roster, and the rest is as it stood at
// the first minute.
pub data Order { nurse: Size, span: Span, longest_rest: Minutes }

// The roster has to have passed its checks. The orders are listed by start, and then by nurse.
pub fn work_out(roster: Roster, request: Request) -> List<Order> {
  is_spared = find_spared(roster, request.spared)
  var diaries = roster.nurses.map(nurse => Diary.new(roster.agreement.rest, nurse))
  var orders = roster.nurses.map(_ => List<Order>())
  for session in roster.clinic.sorted_by(each => each.hours.from) {
    hours = session.hours.starting_at(request.from) else continue
    for edit each in diaries { each.move_to(hours.from) }

    var now = hours.from
    while now < hours.to {
      chosen = choose_now(roster, diaries, is_spared, session, request.aim, now)
      var has_new_order = List.filled(diaries.size, false)
      for candidate in chosen { has_new_order[candidate.nurse] = true }

      // Those who were chosen are now the most recent, so the choice stands until something
      // changes.
      var until = hours.to
      for place, each in diaries { until = min(until, each.next_change(has_new_order[place])) }
      for candidate in chosen {
        extend(edit orders[candidate.nurse], candidate, Span { from: now, to: until })
      }

      for place in 0..diaries.size { diaries[place].move_to(until, has_new_order[place]) }
      now = until
    }
  }

  orders.flat_map(each => each).sorted_by(order => (order.span.from, order.nurse))
}

// Whether each of the roster's nurses has one of these names.
fn find_spared(roster: Roster, names: [Text]) -> List<Bool> {
  keys = roster.nurses.map(nurse => name_key(nurse.name))
  for name in names {
    if not keys.has(name_key(name)) { fail UnknownNurse { name } }
  }

  spared = Set.of(names.map(name => name_key(name)))
  keys.map(key => spared.has(key))
}

// Adds the span to a nurse's last order if it follows straight on, or else as a new one.
fn extend(edit orders: List<Order>, candidate: Candidate, span: Span) {
  if orders.last() is some(last) and last.span.to == span.from {
    orders[orders.size - 1] = Order { ..last, span: Span { from: last.span.from, to: span.to } }
  } else {
    orders.push(Order { nurse: candidate.nurse, span, longest_rest: candidate.longest_rest })
  }
}

// A nurse who could be ordered in. `since_order` stops at a whole rest, which stands for no order.
data Candidate { nurse: Size, since_order: Minutes, longest_rest: Minutes, wage: pay.Wage }

fn choose_now(
  roster: Roster,
  diaries: [Diary],
  is_spared: [Bool],
  session: Session,
  aim: Aim,
  now: Minute,
) -> List<Candidate> {
  present = diaries.count(each => each.is_counted())
  if present >= aim.headcount(session) { return [] }

  whole_rest = roster.agreement.rest.minutes
  var candidates = List<Candidate>()
  for place, each in diaries {
    if is_spared[place] or not each.can_be_ordered_in() { continue }
    candidates.push(Candidate {
      nurse: place,
      since_order: each.last_order_ended.map(ended => min(now - ended, whole_rest)) else whole_rest,
      longest_rest: each.longest_rest(),
      wage: roster.nurses[place].hourly_wage,
    })
  }

  choose(candidates, aim.headcount(session) - present, session.opens_with - present)
}

spec fn is_preferred(one: Candidate, other: Candidate) -> Bool {
  if one.since_order != other.since_order { return one.since_order < other.since_order }
  if one.longest_rest != other.longest_rest { return one.longest_rest > other.longest_rest }
  if one.wage != other.wage { return one.wage < other.wage }
  one.nurse < other.nurse
}

// Takes as many as are `missing`, or all if there are too few, but nobody if the clinic would still
// be closed.
fn choose(candidates: [Candidate], missing: Headcount, missing_to_open: Int) -> List<Candidate> {
  claim result.size
    == if candidates.size < missing_to_open { 0 } else { min(missing, candidates.size) }
  claim every chosen in result { candidates.has(chosen) }

  // Nobody is passed over for a nurse who comes after them.
  claim every chosen in result {
    every other in candidates { result.has(other) or is_preferred(chosen, other) }
  }

  if candidates.size < missing_to_open { return [] }
  var ranked =
    candidates.sorted_by(each => (each.since_order, -each.longest_rest, each.wage, each.nurse))
  ranked.truncate(missing)
  ranked
}
