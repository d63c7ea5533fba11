// Weeks 10 to 13 each need 100 crates, and it's week 11. Two agreements supply 20, 130, 70 and 0.
pub fn strawberries() -> Outlook {
  need = Weekly.starting(10, [100, 100, 100, 100])
  agreements = [Weekly.starting(10, [20, 100, 30]), Weekly.starting(11, [30, 40])]
  Outlook.of(weekly.span([need]), need, agreements, 11)
}

test "a surplus doesn't make up for another week, and a week that's over isn't short" {
  outlook = strawberries()
  expect outlook.balances.map(balance => balance.shortage()) == [0, 0, 30, 100]
  expect outlook.shortage() == 130 and outlook.need() == 300 and outlook.short_weeks() == [12, 13]
}

test "an offer gets credit in each week only up to that week's shortage" {
  offered = Weekly.starting(10, [500, 500, 500, 40, 500])
  expect strawberries().credit(offered) == 70
  expect strawberries().weeks_helped(offered) == [12, 13]
  expect strawberries().credit(Weekly {}) == 0
}

test "signing adds nothing to a week that's over" {
  after = strawberries().after_signing(Weekly.starting(10, [5, 5, 5, 5]))
  expect after.balances.map(balance => balance.signed) == [20, 135, 75, 5]
}

test "one missing crate isn't shown as fully covered" {
  expect percent_covered(1_000, 1) == 99 and percent_covered(1_000, 0) == 100
  expect percent_covered(0, 0) == 100
}
