// A crop with all of its offers. The server reads it in one go, so `revision` stands for exactly
// these figures.
import time
import ./costs { Cost }
import ./outlook { Outlook }
import ./prices { Price }
import ./ranking { Prospect }
import ./stages { Stage }
import ./weekly { Weekly }
import ./weeks { Week }

pub data Source {
  key grower_id: Text,
  grower: Text,     // This has their town too, if another source has their name.
  is_sample: Bool,  // This is about the grower, who may be real though the crop isn't.
  stage: Stage,
  buyer: Text,
  follow_up: time.Date?,
  price: Price?,
  offered: Weekly,  // This has only the remaining weeks.
  agreed: Weekly,   // This has the past weeks of an agreement that has ended too.
}

// The crates that are offered in the remaining weeks, and aren't agreed.
pub fn Source.spare(self) -> Weekly {
  claim every week: Week {
    result.at(week) == max(0, @offered.at(week) - @agreed.at(week))
  }

  // No crate counts twice, so taking the spare ones never agrees more than the grower offers.
  claim every week: Week {
    result.at(week) == 0 or @agreed.at(week) + result.at(week) <= @offered.at(week)
  }

  @offered.less(@agreed)
}

// The remaining crates to show beside a grower's stage: those agreed if they've signed, and
// otherwise those offered.
pub fn Source.listed(self, this_week: Week) -> Weekly {
  if @stage is :signed { @agreed.since(this_week) } else { @offered }
}

pub data Supply {
  key crop_id: Text,
  name: Text,
  crate: Text,
  is_sample: Bool,
  revision: Int,
  this_week: Week,
  need: Weekly,
  sources: List<Source>,  // by the grower's name
}

// Covers the season, and any week outside it that has crates signed, or in `also_shown`.
pub fn Supply.outlook(self, also_shown: Weekly = Weekly {}) -> Outlook {
  // Each week has the crop's need and its agreements' crates. What's only offered doesn't count.
  claim every balance in result.balances {
    balance.need == @need.at(balance.week)
      and balance.signed == @sources.sum(source => Int(source.agreed.at(balance.week)))
      and balance.is_over == (balance.week < @this_week)
  }

  // No shortage goes unseen, and none is counted twice.
  claim every week: Week {
    if @need.at(week) > 0
        or also_shown.at(week) > 0
        or @sources.any(source => source.agreed.at(week) > 0) {
      result.balances.any(balance => balance.week == week)
    }
  }

  claim every i in 0..result.balances.size {
    result.balances[i].week == result.balances[0].week + i
  }

  agreements = @sources.map(source => source.agreed)
  shown = weekly.span(agreements + [@need, also_shown])
  Outlook.of(shown, @need, agreements, @this_week)
}

// The outlook with the other agreements alone, from this week on.
pub fn Supply.outlook_without(self, grower_id: Str, also_shown: Weekly) -> Outlook {
  claim every balance in result.balances {
    balance.need == @need.at(balance.week)
      and balance.is_over == (balance.week < @this_week)
      and balance.signed == @sources.sum(source => {
        if source.grower_id == grower_id and not balance.is_over {
          0
        } else {
          Int(source.agreed.at(balance.week))
        }
      })
  }

  sources = @sources.map(source => if source.grower_id == grower_id {
    Source { ..source, agreed: source.agreed.replaced_from(@this_week, Weekly {}) }
  } else {
    copy source
  })

  Supply { ..self, sources }.outlook(also_shown: also_shown)
}

// Those who haven't signed or refused, and those who have signed and whose spare crates would
// remove any shortage.
pub fn Supply.prospects(self) -> List<Prospect> {
  spec ranked = @sources.filter(source => {
    source.stage is not (:signed | :refused)
      or (source.stage is :signed and @outlook().credit(source.spare()) > 0)
  })

  claim result.map(prospect => prospect.id) == ranked.map(source => source.grower_id)
  claim result.map(prospect => prospect.offered) == ranked.map(source => source.spare())

  now = @outlook()
  @sources
    .filter(
      source => source.stage.is_open or (source.stage is :signed and now.credit(source.spare()) > 0)
    )
    .map(source => Prospect { id: source.grower_id, offered: source.spare() })
}

// The outlook if these growers' unsigned crates were signed too. One who is no longer ranked makes
// no difference.
pub fn Supply.outlook_with(self, grower_ids: [Text]) -> Outlook {
  var trial = @outlook()
  for prospect in @prospects() {
    if grower_ids.has(prospect.id) { trial = trial.after_signing(prospect.offered) }
  }

  trial
}

// What the signed crates in the remaining weeks cost.
pub fn Supply.cost(self) -> Cost {
  claim result.cents == @sources.sum(
    source => source.agreed.since(@this_week).total() * (source.price?.units else 0)
  )
  claim result.unpriced == @sources.sum(source => if source.price is none {
    source.agreed.since(@this_week).total()
  } else {
    0
  })

  costs = @sources.map(source => Cost.of(source.agreed.since(@this_week).total(), source.price))
  Cost {
    cents: costs.sum(cost => cost.cents),
    priced: costs.sum(cost => cost.priced),
    unpriced: costs.sum(cost => cost.unpriced),
  }
}

pub fn Supply.source(self, grower_id: Str) -> Source? {
  @sources.first_where(source => source.grower_id == grower_id)
}

pub fn Supply.is_over(self) -> Bool { @need.since(@this_week).is_empty() }
