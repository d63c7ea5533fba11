fn by(offset: Int) -> Shift {
  Shift { direction: if offset > 0 { :later } else { :earlier }, weeks: offset.abs() }
}

expect by(1).label() == "1 week later" and by(-12).label() == "12 weeks earlier"

// Week 9 of 2027.
const now = 2_983

test "the remaining weeks move, gaps included" {
  offered = Weekly.starting(now - 1, [5, 0, 80, 0, 60])
  expect by(2).applied_to(offered, now) == Weekly.starting(now + 3, [80, 0, 60])
  expect by(-1).applied_to(offered, now) == Weekly.starting(now, [80, 0, 60])
}

test "crates can land from this week to two years ahead" {
  (offered, unsigned) = (Weekly.starting(now + 1, [80; 103]), Weekly {})
  expect by(each(-1, 1)).refusal(offered, unsigned, now) is none
  expect by(-2).refusal(offered, unsigned, now) == "That would put crates in W8, which is over."
  expect by(2).refusal(offered, unsigned, now) == "That would put crates more than two years ahead."
}

test "crates in a week that's over are none to move" {
  expect by(5).refusal(Weekly.starting(now - 1, [each(0, 80)]), Weekly {}, now)
    == "This offer has no crates in the remaining weeks, so there's nothing to move."
}

test "a signed offer has to cover what's still agreed" {
  offered = Weekly.starting(now - 1, [9, 50, 40, 30])
  agreed = Weekly.starting(now - 1, [9, 0, 0, 30])
  expect by(each(1, 2)).refusal(offered, agreed, now) is none
  expect by(3).refusal(offered, agreed, now)
    == "This offer is signed for 30 in W11, and that would leave 0 on offer there. A manager can amend or end the agreement."
}
