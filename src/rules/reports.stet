// Rules that a new entry in the history tells the truth about the change that it came with.
part of rules

// Whether each entry that the change added passes `is_true`, which is given its crop's id too.
fn all_new_entries(before: State, after: State, is_true: fn(Text, Entry) -> Bool) -> Bool {
  after.history.all_changes(before.history, (key, old_entry, new_entry) => {
    (none, some(stored)) = (old_entry, new_entry) else return true
    entry = inside(stored) else return false
    is_true(key.0, entry)
  })
}

// The offer that an entry is about, just before the change and just after it.
fn offer_around(before: State, after: State, crop_id: Text, entry: Entry) -> (Offer?, Offer?) {
  key = (crop_id, entry.grower_id else return (none, none))
  (before.offers.get(key), after.offers.get(key))
}

// An entry only tells of a signing or an ending if there was one, and counts just its remaining
// weeks.
pub fn agreements_are_reported_truly(before: State, after: State, this_week: Week) -> Bool {
  all_new_entries(before, after, (crop_id, entry) => {
    if entry.event is :signed(..) { return false }  // That leaves out what was offered.
    (:signed_out_of(crates, _, _) | :ended(crates, _)) = entry.event else return true
    (some(was), some(now)) = offer_around(before, after, crop_id, entry) else return false
    if entry.event is :signed_out_of(_, offered, _) {
      was.stage is not :signed
        and now.stage is :signed
        and crates == now.agreed.since(this_week).total()
        and offered == now.terms.crates.since(this_week).total()
    } else {
      was.stage is :signed
        and now.stage is not :signed
        and crates == was.agreed.since(this_week).total()
    }
  })
}

// An entry only tells of an amendment that changed something. It has the remaining weeks' figures
// from just before and just after, and says whether the offer changed too.
pub fn amendments_are_reported_truly(before: State, after: State, this_week: Week) -> Bool {
  all_new_entries(before, after, (crop_id, entry) => {
    :amended(told) = entry.event else return true
    (some(was), some(now)) = offer_around(before, after, crop_id, entry) else return false
    was.stage is :signed
      and now.stage is :signed
      and not told.was.matches(told.now, _ => true)
      and told.was.matches(was.agreed.since(this_week), _ => true)
      and told.now.matches(now.agreed.since(this_week), _ => true)
      and told.is_offer_dropped != now.terms.crates.matches(was.terms.crates, _ => true)
  })
}

// An entry only tells of a move if every crate in the remaining weeks went just that far, and
// nothing else about the offer changed.
pub fn moves_are_reported_truly(before: State, after: State, this_week: Week) -> Bool {
  all_new_entries(before, after, (crop_id, entry) => {
    :harvest_moved(told) = entry.event else return true
    (some(was), some(now)) = offer_around(before, after, crop_id, entry) else return false
    was.stage is not :refused
      and differ_only_in_crates(was, now)
      and is_true_move(told, was.terms.crates, now.terms.crates, this_week)
  })
}

fn differ_only_in_crates(was: Offer, now: Offer) -> Bool {
  now.terms.price == was.terms.price
    and now.stage == was.stage
    and now.buyer_id == was.buyer_id
    and now.follow_up == was.follow_up
    and now.agreed == was.agreed
}

fn is_true_move(told: HarvestMove, was: Weekly, now: Weekly, this_week: Week) -> Bool {
  (taken, landed) = (was.since(this_week), now.since(this_week))
  now.matches(was, week => week < this_week)
    and landed.matches(taken.shifted(told.shift.offset()), _ => true)
    and told.crates == taken.total()
    and told.crates == landed.total()
    and taken.first_and_last() == told.was
    and landed.first_and_last() == told.now
}

// If a crop's name or its crate changes, any entry that goes with that says how, and says how its
// need changed too. No entry tells of such a change if there wasn't one.
pub fn redefinitions_are_reported_truly(before: State, after: State, this_week: Week) -> Bool {
  all_new_entries(before, after, (crop_id, entry) => {
    (some(was), some(now)) = (before.crops.get(crop_id)?.plan, after.crops.get(crop_id)?.plan)
      else return entry.event is not :redefined(_)
    :redefined(told) = entry.event else return was.name == now.name and was.crate == now.crate
    is_true_rewording(told.name, was.name, now.name)
      and is_true_rewording(told.crate, was.crate, now.crate)
      and if told.need is some(totals) {
        totals == (was.need.since(this_week).total(), now.need.since(this_week).total())
      } else {
        was.need == now.need
      }
  })
}

fn is_true_rewording(told: Rewording?, was: Str, now: Str) -> Bool {
  rewording = told else return was == now
  was != now and rewording.was == was and rewording.now == now
}

// An entry for an offer that's new, changed or signed has its prices, and no entry has any others.
pub fn prices_are_reported_truly(before: State, after: State) -> Bool {
  all_new_entries(before, after, (crop_id, entry) => {
    prices = entry.prices else return not needs_prices(entry.event)
    (was, some(now)) = offer_around(before, after, crop_id, entry) else return false
    prices.was == was?.terms.price and prices.now == now.terms.price
  })
}

fn needs_prices(event: Event) -> Bool {
  event is :offered(_)
    | :offer_changed(..)
    | :repriced
    | :signed(..)
    | :signed_out_of(..)
    | :amended(_)
    | :harvest_moved(_)
}

// Whether an entry says nothing that these rules compare with the book: nothing of an agreement, a
// moved harvest, a price, or a crop's name or crate.
pub spec fn has_no_facts_to_check(entry: Entry) -> Bool {
  entry.event is not (:ended(..) | :redefined(_))
    and not needs_prices(entry.event)
    and entry.prices is none
}
