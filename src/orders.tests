import ./roster { Nurse }
import ./samples { at, between, called_out, off_duty, tired, usual_agreement }

fn orders_for(
  nurses: [Nurse],
  request: Request = Request { from: 0 },
  needs: Headcount = 1,
  opens_with: Headcount = 1,
) -> List<(Text, Span)> {
  session = Session { hours: between(830, 1700), needs, opens_with }
  work_out(Roster { agreement: usual_agreement, nurses, clinic: [session] }, request)
    .map(order => (nurses[order.nurse].name, order.span))
}

test "a lone nurse is kept past her return time, since the order restarts her rest" {
  expect orders_for([tired("Ann")]) == [("Ann", between(830, 1700))]
}

test "a nurse is released when another is back" {
  expect orders_for([tired("Ann"), tired("Bo")]) == [("Ann", between(830, 1100))]
}

test "nothing is planned before the given time" {
  expect orders_for([tired("Ann")], Request { from: at(1059) }) == [("Ann", between(1059, 1700))]
  expect orders_for([tired("Ann")], Request { from: each(at(1100), Int.max_value()) }).is_empty()
  expect orders_for([tired("Ann")], Request { from: Int.min_value() }).size == 1
}

test "too few nurses are all ordered in, unless the clinic would still be closed" {
  request = Request { from: 0, aim: :full }
  expect orders_for([tired("Ann"), tired("Bo")], request, needs: 3, opens_with: 2).size == 2
  expect orders_for([tired("Ann"), tired("Bo")], request, needs: 3, opens_with: 3).is_empty()
}

test "the longer rest is preferred, then the lower wage, and then the earlier place" {
  cheap_and_tired = Nurse { ..tired("Ann"), hourly_wage: 1 }
  cheap = Nurse { ..off_duty("Cy"), hourly_wage: 59.9999 }
  expect orders_for([cheap_and_tired, off_duty("Bo")])[0].0 == "Bo"
  expect orders_for([off_duty("Bo"), cheap])[0].0 == "Cy"
  expect orders_for([off_duty("Di"), off_duty("Bo")])[0].0 == "Di"
}

test "an earlier order comes first, unless it ended a whole rest ago" {
  recent = Nurse { ..off_duty("Bo"), ordered_in: [between(0, 31)] }
  expect orders_for([off_duty("Ann"), recent])[0].0 == "Bo"
  expect orders_for([off_duty("Ann"), Nurse { ..recent, ordered_in: [between(0, 30)] }])[0].0
    == "Ann"
}

test "a new order stops for a callout, and leaves out the roster's own" {
  ann = Nurse {
    ..tired("Ann"),
    callouts: [called_out(200, 300), called_out(900, 1000)],
    ordered_in: [between(1200, 1300)],
  }

  expect orders_for([ann]).map(order => order.1)
    == [between(830, 900), between(1000, 1200), between(1300, 1700)]
}

test "a spared nurse is found by any spelling of their name" {
  nurses = [tired("Ren\u{E9}e"), tired("Bo")]
  expect orders_for(nurses, Request { from: 0, spared: [" RENE\u{301}E "] })
    == [("Bo", between(830, 1100))]
  expect orders_for(nurses, Request { from: 0, spared: ["Bo", "Renee"] }) fails UnknownNurse {
    name: "Renee",
  }
}
