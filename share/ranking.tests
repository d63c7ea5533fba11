import ./outlook { strawberries }
import ./weekly

fn prospect(id: Str, first: Int, crates: [weekly.Crates]) -> Prospect {
  Prospect { id, offered: Weekly.starting(first, crates) }
}

fn scores(ranking: [Ranked]) -> List<Text> {
  ranking.map(ranked => "{ranked.prospect.id} {ranked.credit}")
}

test "a small late harvest outranks a large one at the peak" {
  ranking = rank(strawberries(), [prospect("peak", 11, [900, 900]), prospect("late", 13, [45])])
  expect scores(ranking) == ["late 45", "peak 30"] and ranking[1].surplus() == 1_770
}

test "of two with equal credit, the one with less surplus is first, and then the earlier" {
  tied = [prospect("big", 12, [90]), prospect("b", 12, [30]), prospect("a", 12, [30])]
  expect scores(rank(strawberries(), tied)) == ["b 30", "a 30", "big 30"]
}

test "the shortlist passes over a grower whose weeks are already taken" {
  prospects = [
    prospect("twin", 13, [100]),
    prospect("best", 12, [5, 100]),
    prospect("gap", 12, [20]),
  ]
  chosen = shortlist(strawberries(), prospects)
  expect scores(chosen.picks) == ["best 105", "gap 20"]
  expect chosen.rest.shortage() == 5 and chosen.rest.short_weeks() == [12]
  expect shortlist(strawberries(), []).rest == strawberries()
}

type Few = Int where 0 <= it <= 9

// The model adds up every offer at once, with none of the code's helpers.
test "the shortlist fills as much as signing everyone would" (
  need: [Few; 5],
  signed: [Few; 5],
  offers: List<[Few; 5]>,
  this_week: Few,
) {
  (wanted, agreed) = (to_weekly(need), to_weekly(signed))
  outlook = Outlook.of(weekly.span([wanted, agreed]), wanted, [agreed], this_week)
  var prospects = List<Prospect>(), unfilled = 0
  for i, offer in offers {
    prospects.push(Prospect { id: "{i}", offered: to_weekly(offer) })
  }

  for week in this_week..5 {
    unfilled += max(0, need[week] - signed[week] - offers.sum(offer => Int(offer[week])))
  }

  chosen = shortlist(outlook, prospects)
  expect chosen.rest.shortage() == unfilled
  expect chosen.picks.sum(pick => pick.credit) == outlook.shortage() - unfilled
  expect chosen.picks.all(pick => pick.credit > 0)
}

fn to_weekly(crates: [Few]) -> Weekly {
  Weekly.starting(0, crates.map(count => weekly.Crates(count)))
}
