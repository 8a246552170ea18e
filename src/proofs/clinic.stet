// What the proof of the head count needs.
part of clinic

spec fn change_at(presence: [Timeline], minute: Int) -> Int {
  head_count(presence, minute) - head_count(presence, minute - 1)
}

// The levels fill `from..to` in order, and each has the true head count throughout.
spec fn are_levels(found: [Level], from: Int, to: Int, presence: [Timeline]) -> Bool {
  (every minute in from..to {
    any level in found { level.span.from <= minute < level.span.to }
  })
    and (every level in found {
      from <= level.span.from
        and level.span.to <= to
        and every minute in level.span.from..level.span.to {
          head_count(presence, minute) == level.present
        }
    })
    and every j in 0..found.size {
      every i in 0..j { found[i].span.to <= found[j].span.from }
    }
}

proof fn stays_level(presence: [Timeline], from: Int, to: Int) {
  require from < to, every minute in from + 1..to { change_at(presence, minute) == 0 }
  decreases to - from
  claim every minute in from..to { head_count(presence, minute) == head_count(presence, from) }

  if from + 1 < to { stays_level(presence, from, to - 1) }
}
