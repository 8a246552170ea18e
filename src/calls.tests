import ./samples { between }

fn callout(from: Int, to: Int, minimum_minutes: Minutes = 240) -> Call {
  Call { kind: :callout, span: between(from, to), minimum_minutes }
}

fn phone(from: Int, to: Int) -> Call {
  Call { kind: :phone, span: between(from, to), minimum_minutes: 30 }
}

// Each group's minimum and its number of calls, for a nurse who is at work from 08:30 to 17:00.
fn grouped(calls: [Call]) -> List<(Span?, Int)> {
  groups = group(calls, Timeline.of([between(830, 1700)]))
  groups.map(each => (each.minimum(), each.calls.size))
}

test "a second callout inside a minimum neither starts another nor extends it" {
  expect grouped([callout(100, 130), callout(459, 510)]) == [(between(100, 500), 2)]
  expect grouped([callout(520, 530), callout(100, 130), callout(430, 440)])
    == [(between(100, 500), 2), (between(520, 920), 1)]
}

test "a callout just as the minimum ends starts another, unless the nurse was never released" {
  expect grouped([callout(100, 130), callout(500, 510)])
    == [(between(100, 500), 1), (between(500, 900), 1)]
  expect grouped([callout(100, 500), callout(500, 510)]) == [(between(100, 500), 2)]
}

test "phone advice joins a callout's minimum, or an earlier phone call's" {
  expect grouped([callout(100, 130), phone(300, 305)]) == [(between(100, 500), 2)]
  expect grouped([phone(100, 105), callout(100, 130)]) == [(between(100, 500), 2)]
  expect grouped([phone(100, 105), phone(129, 135)]) == [(between(100, 130), 2)]
}

test "giving advice first doesn't cost a nurse the callout minimum" {
  expect grouped([phone(100, 110), callout(115, 200)])
    == [(between(100, 130), 1), (between(115, 515), 1)]
}

test "a call that begins at work has no minimum, and doesn't use up the next one's" {
  expect grouped([callout(1630, 1730), callout(1800, 1830)])
    == [(none, 1), (between(1800, 2200), 1)]
}

test "a longer minimum of its own gives a second callout nothing, until the first one ends" {
  expect grouped([callout(100, 110, 60), callout(159, 300, 360)]) == [(between(100, 200), 2)]
  expect grouped([callout(100, 110, 60), callout(200, 300, 360)])
    == [(between(100, 200), 1), (between(200, 800), 1)]
}

test "a minimum that was never started doesn't use up a later call's" {
  expect grouped([callout(100, 110, 60), callout(130, 140, 360), callout(300, 310)])
    == [(between(100, 200), 2), (between(300, 700), 1)]
}

test "a nurse who was never released starts no minimum, even after a callout that had none" {
  expect grouped([callout(100, 130, 0), callout(each(101, 130), 200, 360)]) == [(none, 2)]
}

test "callouts that begin together share the longest minimum, in either order" {
  short = callout(100, each(105, 130), each(0, 60, 240))
  long = callout(100, 110, 360)
  expect grouped(each([short, long], [long, short])) == [(between(100, 700), 2)]
}
