// Rules that keep the sample apart from real work, and the exception that other rules make for it.
part of rules

pub fn real_crops_stay_real(before: State, after: State) -> Bool {
  after.crops.all_changes(before.crops, (_, old_crop, new_crop) => {
    old_crop?.is_sample != false or new_crop?.is_sample != true
  })
}

// An earlier release may have saved such an offer, so this only tests the new ones.
pub fn new_offers_keep_the_sample_apart(before: State, after: State) -> Bool {
  after.offers.all_changes(before.offers, (key, old_offer, new_offer) => {
    (none, some(_)) = (old_offer, new_offer) else return true
    (after.crops.get(key.0)?.is_sample == true) == is_sample(after.growers.get(key.1))
  })
}

// So nothing that someone has typed about a grower can go with the sample.
pub fn sample_growers_stay_made_up(before: State, after: State) -> Bool {
  after.growers.all_changes(before.growers, (_, old_row, new_row) => {
    (some(was), some(now)) = (grower_in(old_row), grower_in(new_row)) else return true
    if was.is_sample { now.profile == was.profile } else { not now.is_sample }
  })
}

// The rules above let a sample crop take its agreements with it. This leaves it only its own.
pub fn real_agreements_stay(before: State, after: State) -> Bool {
  after.offers.all_changes(before.offers, (key, old_offer, new_offer) => {
    old_offer?.stage != :signed or new_offer is not none or is_sample(before.growers.get(key.1))
  })
}

pub fn is_sample(stored: Private<Grower>?) -> Bool { grower_in(stored)?.is_sample == true }

// The sample's crops come with a past, into a book that has no crops, and take it away with them.
fn is_sample_coming_or_going(before: State, after: State, crop_id: Str) -> Bool {
  (before.crops.size() == 0 and after.crops.get(crop_id)?.is_sample == true)
    or (not after.crops.has(crop_id) and before.crops.get(crop_id)?.is_sample == true)
}

fn is_just_the_sample(before: State, after: State) -> Bool {
  after.offers.all_changes(
    before.offers,
    (key, _, _) => is_sample_coming_or_going(before, after, key.0),
  )
    and after.crops.all_changes(
      before.crops,
      (id, _, _) => is_sample_coming_or_going(before, after, id),
    )
}
