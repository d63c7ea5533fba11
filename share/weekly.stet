// A number of crates for each week. A crop's need is one of these, and so are an offer and an
// agreement.
import ./weeks { Week }

pub type Crates = Int where 0 <= it <= 99_999, "Enter a whole number of crates, up to 99,999."

// A week that has no crates is left out, so that two with the same crates are equal.
pub data Weekly { crates: Map<Week, Crates> = Map() }

// `crates` has the first week's, then the next's, and so on.
pub fn Weekly.starting(first: Week, crates: [Crates]) -> Weekly {
  var weekly = Weekly {}
  for i, count in crates { weekly.set(first + i, count) }
  weekly
}

pub fn Weekly.at(self, week: Week) -> Crates {
  claim if @crates.has(week) { result == @crates[week] } else { result == 0 }

  @crates.get(week) else 0
}

// The same, for a number that may not be a week.
pub spec fn Weekly.at_any(self, number: Int) -> Int {
  if Week.of(number) is some(week) { @at(week) } else { 0 }
}

pub fn Weekly.set(edit self, week: Week, count: Crates) {
  claim @at(week) == count and @crates.has(week) == (count > 0)
  claim every other: Week {
    other == week or @crates.get(other) == (old @crates).get(other)
  }

  if count == 0 { _ = @crates.swap_remove(week) } else { @crates[week] = count }
}

pub fn Weekly.is_empty(self) -> Bool { @crates.size == 0 }

pub fn Weekly.total(self) -> Int {
  claim result == @crates.keys().sum(week => Int(@at(week)))

  @crates.values().sum(count => Int(count))
}

// The weeks that have any crates, in order.
pub fn Weekly.weeks(self) -> List<Week> { @crates.keys().sorted() }

// The first week that has any crates, and the last.
pub fn Weekly.first_and_last(self) -> (Week, Week)? {
  claim (result is none) == every week: Week { @at(week) == 0 }
  claim if result is some((first, last)) {
    @at(first) > 0
      and @at(last) > 0
      and every week: Week { @at(week) == 0 or first <= week <= last }
  }

  used = @crates.keys().filter(week => @at(week) > 0)
  (try used.min(), try used.max())
}

// Keeps the weeks before `start`, and takes the rest from `later`. That's how a change to a need,
// an offer or an agreement leaves the past alone. An amendment's drop in the offer uses
// `following_cuts` instead, on just the remaining weeks.
pub fn Weekly.replaced_from(self, start: Week, later: Weekly) -> Weekly {
  claim every week: Week {
    result.at(week) == if week < start { @at(week) } else { later.at(week) }
  }

  var crates = copy @crates
  crates.retain((week, _) => week < start)
  for week, count in later.crates {
    if week >= start { crates[week] = count }
  }

  Weekly { crates }
}

// Leaves out the weeks before `start`.
pub fn Weekly.since(self, start: Week) -> Weekly {
  claim every week: Week {
    result.at(week) == if week < start { 0 } else { @at(week) }
  }

  Weekly {}.replaced_from(start, self)
}

// What's left in each week once `taken` has gone.
pub fn Weekly.less(self, taken: Weekly) -> Weekly {
  claim every week: Week { result.at(week) == max(0, @at(week) - taken.at(week)) }

  var left = Weekly {}
  for week, count in @crates {
    if count > taken.at(week) { left.set(week, count - taken.at(week)) }
  }

  left
}

// Takes `now`'s figure in each week where that's less than `was`'s, and keeps the other weeks.
pub fn Weekly.following_cuts(self, was: Weekly, now: Weekly) -> Weekly {
  claim every week: Week {
    result.at(week) == if now.at(week) < was.at(week) { now.at(week) } else { @at(week) }
  }

  var followed = copy self
  for week, count in was.crates {
    if now.at(week) < count { followed.set(week, now.at(week)) }
  }

  followed
}

// The same crates, `offset` weeks later.
pub fn Weekly.shifted(self, offset: Int) -> Weekly {
  claim every week: Week { result.at(week) == @at_any(week - offset) }
  claim every week: Week { result.at_any(week + offset) == @at(week) }

  // No crate is added or lost.
  claim result.total() == @total()

  var moved = Weekly {}
  for week, count in @crates {
    invariant every landed: Week {
      moved.at(landed)
        == if Week.of(landed - offset) is some(source) and not _rest.has(source) {
          @at(source)
        } else {
          0
        }
    }

    invariant every source, _ in @crates {
      _rest.has(source) or Week.of(source + offset) is not none
    }

    invariant moved.crates.values().sum(it => Int(it))
      == @crates.keys().sum(source => if _rest.has(source) { 0 } else { Int(@at(source)) })

    moved.set(week + offset, count)
  }

  moved
}

// The same crates at the same time of the next year.
pub fn Weekly.a_year_later(self) -> Weekly { @shifted(52) }

// Whether the two have the same crates in every week that passes `is_compared`.
pub fn Weekly.matches(self, other: Weekly, is_compared: fn(Week) -> Bool) -> Bool {
  // The rules on signed supply and on past weeks rest on this.
  claim result == every week: Week { not is_compared(week) or @at(week) == other.at(week) }

  @crates.all((week, _) => not is_compared(week) or @at(week) == other.at(week))
    and other.crates.all((week, _) => not is_compared(week) or @at(week) == other.at(week))
}

// The first week from `start` on that has more crates than `limit` does.
pub fn Weekly.first_above(self, limit: Weekly, start: Week) -> Week? {
  // The rule that an agreement is within its offer rests on this.
  claim (result is none) == every week: Week { week < start or @at(week) <= limit.at(week) }
  claim if result is some(week) { week >= start and @at(week) > limit.at(week) }

  @crates.keys().filter(week => week >= start and @at(week) > limit.at(week)).min()
}

// Every week from the first that any of these has crates in, to the last.
pub fn span(all: [Weekly]) -> List<Week> {
  // No week is missed, and none is counted twice.
  claim every weekly in all {
    every week: Week { weekly.at(week) == 0 or result.has(week) }
  }

  claim every i in 0..result.size { result[i] == result[0] + i }

  used = all.flat_map(weekly => weekly.crates.keys())
  first = used.min() else return []
  last = used.max() else return []
  spanned = List.filled_by(last - first + 1, i => Week(first + i))

  prove every week in used { first <= week <= last and spanned[week - first] == week }
  spanned
}

// The order of the weeks makes no difference to a total.
pub proof fn same_crates_same_total(one: Weekly, other: Weekly) {
  require every week: Week { one.at(week) == other.at(week) }
  claim one.total() == other.total()

  same_sums(SpecMap.of(one.crates), SpecMap.of(other.crates))
}

proof fn same_sums(one: SpecMap<Week, Crates>, other: SpecMap<Week, Crates>) {
  require every week: Week { (one.get(week) else 0) == (other.get(week) else 0) }
  claim one.entry_list().sum(it => Int(it.value)) == other.entry_list().sum(it => Int(it.value))
  decreases one.size()

  if one.keys().first() is some(week) { same_sums(one.without(week), other.without(week)) }
}
