// Rules on what's agreed with a grower, and on the offer behind it.
part of rules

// Whether no agreement has been signed, amended or ended.
pub fn agreements_are_untouched(before: State, after: State) -> Bool {
  after.offers.all_changes(before.offers, (_, old_offer, new_offer) => {
    old_offer?.signed_on_revision == new_offer?.signed_on_revision
      and agreed(old_offer) == agreed(new_offer)
  })
}

// In each remaining week, a signed offer supplies no more than it offers, and any other supplies
// nothing.
pub fn agreements_are_within_offers(before: State, after: State, this_week: Week) -> Bool {
  after.offers.all_changes(before.offers, (_, old_offer, new_offer) => {
    offer = new_offer else return true
    if old_offer is some(was) and promised(was) == promised(offer) and was.agreed == offer.agreed {
      return true
    }

    offer.agreed == promised(offer) or offer.agreed.first_above(promised(offer), this_week) is none
  })
}

fn promised(offer: Offer) -> Weekly {
  if offer.stage is :signed { offer.terms.crates } else { Weekly {} }
}

// An agreement only runs out of crates as its weeks pass.
pub fn agreements_have_crates(before: State, after: State, this_week: Week) -> Bool {
  after.offers.all_changes(before.offers, (key, old_offer, new_offer) => {
    offer = new_offer else return true
    offer.stage is not :signed
      or (old_offer is some(was) and was.stage is :signed and was.agreed == offer.agreed)
      or is_sample_coming_or_going(before, after, key.0)
      or offer.agreed.since(this_week).total() > 0
  })
}

// A signed offer keeps its price, and isn't removed. Ending its agreement keeps all of its crates.
pub fn signed_offers_are_kept(before: State, after: State) -> Bool {
  after.offers.all_changes(before.offers, (key, old_offer, new_offer) => {
    was = old_offer else return true
    if was.stage is not :signed or is_sample_coming_or_going(before, after, key.0) { return true }
    now = new_offer else return false
    if now.stage is :signed { now.terms.price == was.terms.price } else { now.terms == was.terms }
  })
}

// An amendment either leaves the offer alone, or drops it to what's agreed in just the cut weeks.
pub fn amendments_only_drop_cut_weeks(before: State, after: State) -> Bool {
  after.offers.all_changes(before.offers, (_, old_offer, new_offer) => {
    (some(was), some(now)) = (old_offer, new_offer) else return true
    if was.stage is not :signed or was.agreed == now.agreed or was.terms == now.terms {
      return true
    }

    now.terms.crates.matches(now.agreed, week => now.agreed.at(week) < was.agreed.at(week))
      and now.terms.crates.matches(
        was.terms.crates,
        week => now.agreed.at(week) >= was.agreed.at(week),
      )
  })
}

// What gets signed was already in the book, as an open offer with the same crates and price.
pub fn signings_are_of_open_offers(before: State, after: State) -> Bool {
  after.offers.all_changes(before.offers, (key, old_offer, new_offer) => {
    offer = new_offer else return true
    offer.stage is not :signed
      or old_offer?.stage == :signed
      or (old_offer is some(was) and was.stage is not :refused and was.terms == offer.terms)
      or is_sample_coming_or_going(before, after, key.0)
  })
}

pub fn past_supply_is_fixed(before: State, after: State, this_week: Week) -> Bool {
  after.offers.all_changes(before.offers, (key, old_offer, new_offer) => {
    is_sample_coming_or_going(before, after, key.0)
      or agreed(old_offer).matches(agreed(new_offer), week => week < this_week)
  })
}

fn agreed(offer: Offer?) -> Weekly { offer?.agreed else Weekly {} }
