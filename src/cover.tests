import random
import ./roster { Agreement, CallTerms }
import ./samples { at, between, called_out, off_duty, tired, usual_agreement }

fn one_day(nurses: [Nurse], needs: Int = 1, agreement: Agreement = usual_agreement) -> Roster {
  Roster {
    agreement,
    nurses,
    clinic: [Session { hours: between(830, 1700), needs, opens_with: 1 }],
  }
}

test "closed and short minutes are counted from the given time" {
  found = plan(one_day([tired("Ann"), tired("Bo")], needs: 2), Request { from: at(1000) })
  expect found.closed == Change { before: 60, after: 0 }
  expect found.short == Change { before: 0, after: 420 }
  expect found.outcome.clinic[0].opens_at == at(1000)
}

test "wages that were owed anyway aren't an extra cost" {
  // All 8h30 are paid twice over, where they'd have been paid once.
  expect plan(one_day([tired("Ann")]), Request { from: 0 }).extra_cost == 510

  // Off shift, no wages were owed.
  expect plan(one_day([off_duty("Ann")]), Request { from: 0 }).extra_cost == 765
}

test "each nurse's wages that were owed anyway are rounded once, and up from half a cent" {
  // From 10:59 to 11:01, each total rises from 0.75 to 0.77, and half a cent of that was owed.
  nurses = ["Ann", "Bo"].map(name => Nurse {
    ..tired(name),
    hourly_wage: 0.3,
    shifts: [between(830, 1101)],
  })

  expect plan(one_day(nurses, needs: 2), Request { from: at(1059), aim: :full }).extra_cost == 0.02
}

test "an order can save money, since a call at work starts no minimum" {
  ann = Nurse { ..off_duty("Ann"), available: [between(830, 900)], phone: [between(859, 900)] }
  agreement = Agreement { ..usual_agreement, phone: CallTerms { minimum_minutes: 60, rate: 1 } }
  expect plan(one_day([ann], agreement: agreement), Request { from: 0 }).extra_cost == 45 - 60
}

test "a roster that assess refuses is refused, as is a cost that's too large to add up" {
  expect plan(one_day([tired("Ann"), tired("ann")]), Request {
    from: 0,
  }) fails Problem.repeated_name("ann")

  nurses = List.filled_by(9, n => Nurse { ..off_duty("{n}"), hourly_wage: 900_000_000_000_000 })
  expect plan(one_day(nurses, needs: 9), Request {
    from: 0,
    aim: :full,
  }) fails Problem.cost_too_large
}

// No two of these are the same nurse. The last three only look like one of the others.
const plain_names: List<Text> = [
  "o'neil",
  "oneil",
  "o neil",
  "o' neil",
  "o''neil",
  "zoë d'arc o'neil",
  "o`neil",
  "o\u{2BC}neil",
  "o\u{200B}neil",
]

fn any_of(edit rng: random.Rng, characters: Str) -> Text {
  choices = characters.char_list()
  "{choices[rng.below(choices.size)]}"
}

fn whitespace(edit rng: random.Rng, fewest: Size) -> Text {
  List
    .filled_by(
      fewest + rng.below(3),
      _ => any_of(edit rng, " \t\r\n\u{85}\u{A0}\u{2003}\u{202F}\u{3000}"),
    )
    .join("")
}

// One of the ways in which someone might type this name.
fn typed(edit rng: random.Rng, name: Str) -> Text {
  var text = whitespace(edit rng, 0)
  for character in name.chars {
    text += match character {
      ' ' => whitespace(edit rng, 1)
      '\'' => any_of(edit rng, "'‘’")
      'ë' if rng.below(2) == 0 => "E\u{308}"
      else => any_of(edit rng, "{character}" + "{character}".upper_ascii())
    }
  }

  text + whitespace(edit rng, 0)
}

test "a name is refused as repeated, and found to be spared, just when it's the same name" {
  first = each(plain_names)
  second = each(plain_names)
  var rng = random.new(1)
  for _ in 0..30 {
    listed = tired(typed(edit rng, first))
    again = typed(edit rng, second)
    both = one_day([listed, tired(again)])
    sparing = Request { from: 0, spared: [again] }
    if first == second {
      expect callouts.assess(both) fails Problem.repeated_name(again)
      expect plan(one_day([listed]), sparing).orders.is_empty()
    } else {
      expect callouts.assess(both).nurses.map(nurse => nurse.name) == [listed.name, again]
      expect plan(one_day([listed]), sparing) fails orders.UnknownNurse { name: again }
    }
  }
}

// What the two checks make of ordering the first nurse in for this span.
fn verdicts(roster: Roster, span: Span, aim: Aim = :open) -> (Bool, Bool) {
  planned = [Order { nurse: 0, span, longest_rest: 0 }]
  after = callouts.assess(with_orders(roster, planned))
  (
    stays_open(roster.clinic, callouts.assess(roster), after),
    are_all_needed(roster.clinic, aim, planned, after),
  )
}

test "the obvious guess, an order until the return time, is seen to close the afternoon" {
  expect verdicts(one_day([tired("Ann")]), between(830, each(1100, 1659))) == (false, true)
  expect verdicts(one_day([tired("Ann")]), between(830, 1700)) == (true, true)
}

test "an order is seen to be wasted if it's a minute too long, or the clinic stays closed" {
  pair = one_day([tired("Ann"), tired("Bo")], needs: 2)
  expect verdicts(pair, between(830, 1100)) == (true, true)
  expect verdicts(pair, each(between(829, 1100), between(830, 1101))) == (true, false)
  expect verdicts(pair, between(830, 1101), aim: :full) == (true, true)

  both = Session { hours: between(830, 1100), needs: 2, opens_with: 2 }
  expect verdicts(Roster { ..pair, clinic: [both] }, between(830, 1100)) == (true, false)

  called_away = Nurse { ..off_duty("Ann"), callouts: [called_out(1200, 1300)] }
  expect verdicts(one_day([called_away, tired("Bo")]), between(1200, 1300)) == (true, false)
}
