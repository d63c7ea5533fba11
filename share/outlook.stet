// A crop's signed supply against its need, and what signing another grower would do to that.
import ./weekly { Crates, Weekly }
import ./weeks { Week }

pub data Balance { key week: Week, need: Crates, signed: Size, is_over: Bool }

// The crates that are still to be found for this week.
pub fn Balance.shortage(self) -> Size {
  claim result == if @is_over { 0 } else { max(0, @need - @signed) }

  if @is_over or @signed >= @need { 0 } else { @need - @signed }
}

// The signed crates that are wanted. The rest are surplus.
pub fn Balance.covered(self) -> Size {
  claim @is_over or result + @shortage() == @need
  claim result <= @need and (result == @signed or @signed > @need == result)

  min(@signed, @need)
}

// How many of the offered crates count in this week.
pub fn Balance.credit(self, offered: Weekly) -> Size {
  claim result <= @shortage() and result <= offered.at(@week)
  claim result == @shortage() or result == offered.at(@week)

  min(offered.at(@week), @shortage())
}

// What would still be short if the offered crates were signed too.
spec fn Balance.shortage_with(self, offered: Weekly) -> Int {
  if @is_over { 0 } else { max(0, @need - (@signed + offered.at(@week))) }
}

// An agreement can't supply a week that's over.
pub fn Balance.after_signing(self, offered: Weekly) -> Balance {
  claim result.shortage() == @shortage_with(offered)
  claim result.week == @week and result.need == @need and result.is_over == @is_over
  claim result.signed == @signed + if @is_over { 0 } else { offered.at(@week) }

  if @is_over { self } else { Balance { ..self, signed: @signed + offered.at(@week) } }
}

pub data Outlook { balances: List<Balance> }

// Has a balance for each week that's `shown`.
pub fn Outlook.of(shown: [Week], need: Weekly, agreements: [Weekly], this_week: Week) -> Outlook {
  claim result.balances.map(balance => balance.week) == shown
  claim every balance in result.balances {
    balance.need == need.at(balance.week)
      and balance.signed == agreements.sum(agreed => Int(agreed.at(balance.week)))
      and balance.is_over == (balance.week < this_week)
  }

  claim every balance in result.balances {
    balance.shortage()
      == if balance.week < this_week {
        0
      } else {
        max(0, need.at(balance.week) - agreements.sum(agreed => Int(agreed.at(balance.week))))
      }
  }

  Outlook {
    balances: shown.map(week => Balance {
      week,
      need: need.at(week),
      signed: agreements.sum(agreed => Int(agreed.at(week))),
      is_over: week < this_week,
    }),
  }
}

pub fn Outlook.remaining(self) -> List<Balance> { @balances.filter(balance => not balance.is_over) }

// The crates that are wanted in the remaining weeks.
pub fn Outlook.need(self) -> Int {
  claim result == @balances.sum(balance => if balance.is_over { 0 } else { Int(balance.need) })

  @remaining().sum(balance => Int(balance.need))
}

pub fn Outlook.shortage(self) -> Int {
  // A surplus in one week doesn't make up for another.
  claim result == @balances.sum(balance => if balance.is_over {
    0
  } else {
    max(0, balance.need - balance.signed)
  })

  @balances.sum(balance => Int(balance.shortage()))
}

pub fn Outlook.shortage_in(self, week: Week) -> Int {
  @balances.first_where(balance => balance.week == week)?.shortage() else 0
}

pub fn Outlook.short_weeks(self) -> List<Week> {
  @balances.filter(balance => balance.shortage() > 0).map(balance => balance.week)
}

// This rounds down, so that it's only 100 when nothing is short.
pub fn percent_covered(need: Int, shortage: Int) -> Int {
  claim if 0 <= shortage <= need { 0 <= result <= 100 and (result == 100) == (shortage == 0) }

  if need == 0 { 100 } else { (need - shortage) * 100 / need }
}

pub fn Outlook.after_signing(self, offered: Weekly) -> Outlook {
  claim result.balances.size == @balances.size
  claim every i, was in @balances {
    result.balances[i].week == was.week
      and result.balances[i].need == was.need
      and result.balances[i].is_over == was.is_over
      and result.balances[i].signed
        == was.signed + if was.is_over { 0 } else { offered.at(was.week) }
  }

  Outlook { balances: @balances.map(balance => balance.after_signing(offered)) }
}

// The crates of shortage that an offer would remove.
pub fn Outlook.credit(self, offered: Weekly) -> Int {
  // The manager is never promised more, or less, than signing turns out to give.
  claim result == @shortage() - @balances.sum(balance => balance.shortage_with(offered))
  claim 0 <= result <= @shortage()

  @balances.sum(balance => Int(balance.credit(offered)))
}

// The weeks in which an offer would remove any shortage.
pub fn Outlook.weeks_helped(self, offered: Weekly) -> List<Week> {
  @balances.filter(balance => balance.credit(offered) > 0).map(balance => balance.week)
}

// The credit that the manager is shown is what the shortage on the chart then falls by.
pub proof fn credit_is_what_signing_removes(outlook: Outlook, offered: Weekly) {
  claim if outlook.after_signing(offered) returns after {
    outlook.credit(offered) == outlook.shortage() - after.shortage()
  }
}
