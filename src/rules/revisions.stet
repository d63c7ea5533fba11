// Rules that together stop a signing or an amendment from a screen that's out of date.
part of rules

// A revision is never used twice, so a change can't be hidden by undoing it.
pub fn new_plans_are_counted(before: State, after: State) -> Bool {
  after.crops.all_changes(before.crops, (_, old_crop, new_crop) => {
    (some(was), some(now)) = (old_crop, new_crop) else return true
    now.revision > was.revision or now == was
  })
}

pub fn supply_changes_are_counted(before: State, after: State) -> Bool {
  after.offers.all_changes(before.offers, (key, old_offer, new_offer) => {
    (some(was), some(now)) = (before.crops.get(key.0), after.crops.get(key.0)) else return true
    now.revision > was.revision or is_same_supply(old_offer, new_offer)
  })
}

fn is_same_supply(old_offer: Offer?, new_offer: Offer?) -> Bool {
  (some(was), some(now)) = (old_offer, new_offer) else return false
  was.terms == now.terms
    and was.agreed == now.agreed
    and (was.stage == now.stage or (was.stage.is_open and now.stage.is_open))
}

// What's agreed only changes with the latest revision, or by ending the agreement.
pub fn agreements_saw_the_latest(before: State, after: State) -> Bool {
  after.offers.all_changes(before.offers, (key, old_offer, new_offer) => {
    seen = new_offer?.signed_on_revision else return true
    before.crops.get(key.0)?.revision == seen
      or (old_offer?.signed_on_revision == seen and agreed(old_offer) == agreed(new_offer))
      or is_sample_coming_or_going(before, after, key.0)
  })
}
