import ./samples { at, between, tired, usual_agreement }

fn diary_at(
  clock: Int,
  nurse: Nurse = tired("Ann"),
  rules: rest.Rules = usual_agreement.rest,
) -> Diary {
  var diary = Diary.new(rules, nurse)
  diary.move_to(at(clock))
  diary
}

fn Diary.standing(self) -> (Bool, Bool) { (@is_counted(), @can_be_ordered_in()) }

test "a nurse can be ordered in from the start of the shift until their rest ends" {
  expect diary_at(829).standing() == (false, false)
  expect diary_at(830).standing() == (false, true)
  expect diary_at(830).next_change(false) == at(1100)
  expect diary_at(1100).standing() == (true, false)
}

test "an order starts the rest again" {
  var diary = diary_at(830)
  expect diary.next_change(true) == at(1700)
  diary.move_to(at(1100), has_new_order: true)
  expect diary.standing() == (false, true)
  expect (diary.last_order_ended, diary.longest_rest()) == (at(1100), 330)
}

test "a nurse who is available can be ordered in, but not from a callout" {
  nurse = Nurse { ..tired("Ann"), available: [between(100, 400)] }
  expect diary_at(each(100, 300), nurse).standing() == (false, true)
  expect diary_at(each(59, 200, 400), nurse).standing() == (false, false)
}

test "the roster's own order counts once it has happened" {
  nurse = Nurse { ..tired("Ann"), ordered_in: [between(900, 1000)] }
  expect diary_at(900, nurse).standing() == (true, false)
  expect diary_at(900, nurse).last_order_ended is none
  expect diary_at(1200, nurse).last_order_ended == at(1000)
}

test "phone advice breaks rest only if it's work" {
  nurse = Nurse { ..tired("Ann"), phone: [between(500, 510)] }
  expect diary_at(830, nurse).longest_rest() == 270

  lenient = rest.Rules { ..usual_agreement.rest, phone_is_work: false }
  expect diary_at(830, nurse, lenient).longest_rest() == 330
}
